import ./model { Side }

fn step(from: Str, min: Int, to: Str, max: Int) -> Frozen<Step> {
  Frozen.of(Step { relationship: "link", end: :first, from, min, to, max })
}

test "a cycle is a contradiction, tight or neither, as its products compare" {
  (max, is_contradiction, is_tight) = each((2, true, false), (3, false, true), (4, false, false))
  chain = Chain([step("A", 3, "B", 2), step("B", 2, "A", max)])
  expect "{chain.min_product} {chain.max_product}" == "6 {2 * max}"
  expect chain.is_contradiction() == is_contradiction and chain.is_tight() == is_tight
}

test "a chain that isn't a cycle is only a contradiction if it ends in a maximum of 0" {
  expect not Chain([step("A", 3, "B", 1)]).is_contradiction()
  expect not Chain([step("A", 1, "B", 1)]).is_tight()
  expect Chain([step("A", 1, "B", 0)]).is_contradiction()
  expect not Chain([step("A", 1, "B", 0), step("B", 1, "C", 1)]).is_contradiction()
}

test "products that no float or Int could tell apart are compared exactly" {
  n = Int.max_value() - 1
  chain = Chain([step("A", n, "B", n - 1), step("B", n, "A", n + 1)])
  expect "{chain.min_product}" == "85070591730234615828950163710522949636"
  expect "{chain.max_product}" == "85070591730234615828950163710522949635"
  expect chain.is_contradiction()
}

test "a step is only declared if all of it matches the model" {
  var model = Model(["A", "B"])
  model.relate("link", Side { each: "A", has: :at_least(3) }, Side { each: "B", has: :at_most(2) })
  real = Step.across("link", model.relationships["link"], :first)
  expect real == step("A", 3, "B", 2).value and real.is_declared_in(model)

  forged = each(
    Step { ..real, relationship: "other" },
    Step { ..real, end: :second },
    Step { ..real, from: "B" },
    Step { ..real, min: 4 },
    Step { ..real, to: "A" },
    Step { ..real, max: 1 },
    Step.across("link", model.relationships["link"], :second),  // This direction is optional.
  )
  expect not forged.is_declared_in(model)
}
