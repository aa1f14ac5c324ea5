import ./internal/samples { empty_names, model_of, teams }
import ./tests/builders { nearly_tight }

test "teams of three can't all be led by their own members" {
  report = analyze(teams(:at_least(3)))
  expect not report.is_satisfiable()
  expect report.empty_types.map(empty => empty.name) == ["Team", "Person"]
  for empty in report.empty_types {
    chain = empty.contradiction
    expect empty.path.is_empty()
    expect chain.steps.map(step => step.relationship) == ["membership", "leadership"]
    expect "{chain.min_product} > {chain.max_product}" == "3 > 1"
  }
}

test "a model with nothing in it is satisfiable" { expect analyze(Model([])).is_satisfiable() }

test "emptiness spreads to the types that need an empty one, and no further" {
  model = model_of([
    ("parenthood", "Person", :exactly(2), "Person", :at_most(1)),
    ("holder", "Badge", :exactly(1), "Person", :any_number),
    ("scanned", "Scan", :at_least(1), "Badge", :any_number),
    ("home", "Person", :exactly(1), "City", :any_number),
    ("visitor", "Museum", :at_most(9), "Person", :at_least(1)),
  ])

  expect empty_names(model) == ["Person", "Badge", "Scan"]
  scan = analyze(model).empty_types[2]
  expect scan.path.map(step => step.relationship) == ["scanned", "holder"]
}

test "a type that needs links which the other side forbids is empty" {
  model = model_of([("ban", "A", :at_least(1), "B", :exactly(0))])
  expect empty_names(model) == ["A"]
  expect not analyze(model).is_satisfiable()
}

test "a cycle is harmless once any of its maximums is lifted or its minimums made optional" {
  (leads, leaders): (Bounds, Bounds) = each((:exactly(1), :at_least(1)), (:at_most(1), :exactly(1)))
  model = model_of([
    ("membership", "Team", :at_least(3), "Person", :exactly(1)),
    ("leadership", "Person", leads, "Team", leaders),
  ])

  expect analyze(model).is_satisfiable()
}

test "a cycle that's off by one part in 10^37 is found" {
  n = Int.max_value() - 1
  model = model_of([
    ("there", "A", :at_least(n), "B", :at_most(n - 1)),
    ("back", "B", :at_least(n), "A", :at_most(n + 1)),
  ])

  expect empty_names(model) == ["A", "B"]
}

test "an explanation with any part wrong is rejected" {
  model = model_of([
    ("parenthood", "Person", :exactly(2), "Person", :at_most(1)),
    ("holder", "Badge", :exactly(1), "Person", :at_most(5)),
    ("scanned", "Scan", :at_least(1), "Badge", :any_number),
  ])

  scan = analyze(model).empty_types[2]
  forged = each(
    EmptyType { ..scan, name: "Badge" },
    EmptyType { ..scan, path: [] },
    EmptyType { ..scan, path: [scan.path[0]] },
    EmptyType { ..scan, path: [scan.path[0], scan.contradiction.steps[0]] },
    EmptyType { ..scan, path: [Frozen.of(Step { ..scan.path[0].value, to: "Person" })] },
    EmptyType { ..scan, path: [scan.path[0]], contradiction: Frozen.of(Chain([scan.path[1]])) },
    EmptyType { ..scan, contradiction: analyze(teams(:at_least(3))).empty_types[0].contradiction },
  )

  expect not forged.follows_from(model)
}

fn limits_of(model: Model) -> List<Text> {
  analyze(model).unreachable_limits.map(found => {
    "{found.relationship} {found.end.name} {found.limit.name} {found.forced_count}"
  })
}

test "if everyone leads a team, no team has a second member" {
  model = teams(each(:between(1, 5), :at_least(1)))
  expect analyze(model).is_satisfiable()
  expect limits_of(model) == ["membership first maximum 1"]
}

test "a tight cycle holds one side to its minimum and the other to its maximum" {
  model = model_of([("mentoring", "Person", :between(2, 4), "Person", :at_most(2))])
  expect limits_of(model) == ["mentoring first maximum 2", "mentoring second minimum 2"]
}

test "ratios of 2/3, 3/5 and 5/2 are tight, and a little slack frees every limit" {
  last_max = each(2, 3)
  model = model_of([
    ("ab", "A", :between(2, 9), "B", :exactly(3)),
    ("bc", "B", :exactly(3), "C", :between(1, 5)),
    ("ca", "C", :exactly(5), "A", :between(2, last_max)),
  ])

  expected: List<Text> = if last_max == 2 {
    ["ab first maximum 2", "bc second minimum 5"]
  } else {
    []
  }

  expect limits_of(model) == expected
}

test "an optional relationship to an empty type goes unused, and its own type keeps its records" {
  model = model_of([
    ("parenthood", "Person", :exactly(2), "Person", :at_most(1)),
    ("driver", "Car", :at_most(1), "Person", :at_most(3)),
  ])

  expect empty_names(model) == ["Person"]
  expect limits_of(model) == ["driver first maximum 0"]
}

test "a relationship that one side forbids goes unused on the other" {
  model = model_of([("ban", "A", :exactly(0), "B", :any_number)])
  expect analyze(model).is_satisfiable()
  expect limits_of(model) == ["ban second maximum 0"]
}

test "an unreachable limit with any part wrong is rejected" {
  model = model_of([
    ("mentoring", "Person", :between(2, 4), "Person", :at_most(2)),
    ("advising", "Person", :between(2, 4), "Person", :at_most(3)),
    ("parenthood", "Robot", :exactly(2), "Robot", :at_most(1)),
    ("owner", "Person", :at_most(1), "Car", :at_most(1)),
  ])

  report = analyze(model)
  real = report.unreachable_limits[0]
  advising = Frozen.of(Step.across("advising", model.relationships["advising"], :first))
  owner = model.relationships["owner"]
  unused = UnreachableLimit { ..real, relationship: "owner", side: owner.first, forced_count: 0 }
  forged = each(
    UnreachableLimit { ..real, relationship: "advising" },
    UnreachableLimit {
      ..real,
      relationship: "advising",
      cause: :tight_cycle(Frozen.of(Chain([advising]))),
    },
    UnreachableLimit { ..real, end: :second },
    UnreachableLimit { ..real, forced_count: 3 },
    UnreachableLimit { ..real, other_role: Role("mentor", "mentors") },
    UnreachableLimit { ..real, limit: :minimum, forced_count: 4 },
    UnreachableLimit { ..unused, cause: :other_type_is_empty(report.empty_types[0]) },
    UnreachableLimit { ..unused, cause: :other_side_allows_none(owner.second) },
  )

  expect not forged.follows_from(model)
}

fn sizes(populations: Populations) -> Text {
  records = populations.records.map((name, count) => "{name}={count}")
  links = populations.links.map((name, count) => "{name}={count}")
  (records + links).join(" ")
}

test "once leading is optional, one team of three works" {
  model = model_of([
    ("membership", "Team", :at_least(3), "Person", :exactly(1)),
    ("leadership", "Person", :at_most(1), "Team", :exactly(1)),
  ])

  suggested = analyze(model).populations
  expect sizes(suggested) == "Team=1 Person=3 membership=3 leadership=1"
  expect suggested.are_smallest
}

test "there are enough records for each to have different partners, other than itself" {
  model = model_of([
    ("enrollment", "Student", :at_least(4), "Course", :at_least(10)),
    ("review", "Tutor", :exactly(2), "Tutor", :any_number),
  ])

  expect sizes(analyze(model).populations) == "Student=10 Course=4 Tutor=3 enrollment=40 review=6"
}

test "exact ratios are met by whole numbers" {
  model = model_of([
    ("ab", "A", :exactly(2), "B", :exactly(3)),
    ("bc", "B", :exactly(5), "C", :exactly(7)),
  ])

  expect sizes(analyze(model).populations) == "A=21 B=14 C=10 ab=42 bc=70"
}

test "populations can outgrow an Int" {
  model = model_of([
    ("ab", "A", :exactly(1_000_000_000_000), "B", :exactly(1)),
    ("bc", "B", :exactly(1_000_000_000_000), "C", :exactly(1)),
  ])

  expect "{analyze(model).populations.records["C"]}" == "1" + "0".repeat(24)
}

test "huge exact ratios go straight to the smallest multiple of their proportions" {
  model = model_of([
    ("ab", "A", :exactly(1_000_003), "B", :exactly(1_000_033)),
    ("bc", "B", :exactly(1_000_037), "C", :exactly(1_000_039)),
    ("needed", "Z", :at_least(2_000_000_000_000), "A", :any_number),
    ("needs", "C", :exactly(2), "D", :at_most(1)),
  ])

  suggested = analyze(model).populations
  expect suggested.are_smallest
  expect "{suggested.records["A"]}" == "{2 * 1_000_033 * 1_000_039}"
  expect "{suggested.records["D"]}" == "{4 * 1_000_003 * 1_000_037}"
}

test "a nearly tight cycle that would take too long to settle gets a multiple of its weights" {
  n = 1_000_000
  model = model_of(
    nearly_tight(n) + [
      ("needed", "Z", :at_least(2 * n + 1), "A", :any_number),
      ("needs", "B", :exactly(2), "D", :at_most(1)),
    ]
  )

  suggested = analyze(model).populations
  expect not suggested.are_smallest
  expect "{suggested.records["A"]}" == "{3 * n}"
  expect "{suggested.records["D"]}" == "{6 * (n + 1)}"
}

test "only the wanted types and what they need get records" {
  model = model_of([
    ("membership", "Team", :at_least(3), "Person", :at_most(1)),
    ("owner", "Person", :at_most(2), "Car", :exactly(1)),
  ])

  expect sizes(populations_for(model, [])) == "Team=0 Person=0 Car=0 membership=0 owner=0"
  expect sizes(populations_for(model, ["Person"])) == "Team=0 Person=1 Car=0 membership=0 owner=0"
  expect sizes(populations_for(model, ["Team"])) == "Team=1 Person=3 Car=0 membership=3 owner=0"
  expect sizes(populations_for(model, ["Car"])) == "Team=0 Person=1 Car=1 membership=0 owner=1"
}

test "asking for an unknown or an empty type fails" {
  model = teams(:at_least(3))
  expect populations_for(model, ["Crew"]) fails ModelError.unknown_type("Crew")
  expect populations_for(model, ["Person"]) fails EmptyType { name: "Person", .. }
}

test "an empty type is reported wherever it stands among those asked for" {
  model = model_of([
    ("parenthood", "Person", :exactly(2), "Person", :at_most(1)),
    ("holder", "Badge", :exactly(1), "Person", :any_number),
    ("home", "Person", :exactly(1), "City", :any_number),
  ])

  expect populations_for(model, ["City", "Badge"]) fails EmptyType { name: "Badge", .. }
  expect populations_for(model, ["Badge", "City"]) fails EmptyType { name: "Badge", .. }
  expect populations_for(model, ["City", "City", "Person"]) fails EmptyType { name: "Person", .. }
  expect populations_for(model, ["Badge", "Person"]) fails EmptyType { name: "Badge", .. }
  expect populations_for(model, ["Badge", "Town", "Village"]) fails ModelError.unknown_type("Town")
  expect populations_for(model, ["City", "City"]) == populations_for(model, ["City"])
}
