// Models with relationships that are exact on both sides, which get full answers and short reasons.

import random
import ../cardinality { Bounds, Model, Planned, Role, Side, analyze, check_plan, populations_for }
import ../internal/samples {
  exact_ratio_model, model_of, outing, plan_of, printed, small, teams_and_tables,
}

// Each shortfall's headline, from a full answer in which no reason is longer than `max_lines`.
fn headlines(model: Model, plan: [Planned], max_lines: Int) -> List<Text> {
  verdict = check_plan(model, plan)
  :cannot_be_met(:too_low(low)) = verdict else panic("a maximum is too low, but: {verdict}")
  expect not "{verdict}".contains("More may be needed")
  low.shortfalls.map(shortfall => {
    text = "{shortfall}"
    expect text.lines().size - 1 <= max_lines
    Text(text.lines()[0])
  })
}

test "a few exact ratios get the smallest populations, with no warning" {
  expect "{analyze(outing())}" == """
    These populations work.
      Records: Person 161700, Team 14700, Table 13475, Class 6468, Bus 3300
      Links: plays 161700, dines 161700, attends 161700, rides 161700
    """

  expect populations_for(outing(), ["Bus"]) == analyze(outing()).populations
}

test "a plan that falls between their multiples is told the next one" {
  (records, needed, most): (Bounds, Int, Int) = each(
    (:between(1, 100_000), 161_700, 100_000),
    (:exactly(500), 161_700, 500),
    (:between(161_701, 323_399), 323_400, 323_399),
  )

  expect headlines(outing(), plan_of([("Person", records)]), 20)
    == ["It takes at least {needed} Person, but the plan has at most {most}."]
}

test "a reason goes straight to a multiple, after the limits that force it" {
  expect printed(outing(), [("Person", :at_least(500)), ("Bus", :at_most(20))]) == """
    The plan can't be met.

    It takes at least 3300 Bus, but the plan has at most 20.
      The plan has at least 500 Person.
      In plays, each Person has exactly 1 Team and each Team has exactly 11 Person, so 1 × Person = 11 × Team.
      In dines, each Person has exactly 1 Table and each Table has exactly 12 Person, so 1 × Person = 12 × Table.
      In attends, each Person has exactly 1 Class and each Class has exactly 25 Person, so 1 × Person = 25 × Class.
      In rides, each Person has exactly 1 Bus and each Bus has exactly 49 Person, so 1 × Person = 49 × Bus.
      By the limits above, the number of Person is a multiple of 161700, so it takes at least 161700 Person.
      In rides, each Person has at least 1 Bus and each Bus has at most 49 Person, so it takes at least 3300 Bus.
    """
}

test "a program can read a multiple's limits, and they're printed with their roles" {
  var model = Model(["Person", "Table"])
  model.relate(
    "dines",
    Side { each: "Table", has: :exactly(97), role: Role("guest", "guests") },
    Side { each: "Person", has: :exactly(89), role: Role("seat", "seats") },
  )

  verdict = check_plan(model, plan_of([("Person", :exactly(100))]))
  :cannot_be_met(:too_low(low)) = verdict else panic("100 isn't a multiple of 97")
  [_, demand] = low.shortfalls[0].reason() else panic("one step follows the plan's")
  :multiple(multiple) = demand.basis else panic("that step is a multiple")
  expect (small(multiple.stride), small(demand.records)) == (97, 194)
  expect multiple.steps.map(
    step => "{step.relationship} {step.end.name} {step.min} {step.max else 0}"
  ) == ["dines second 89 97", "dines first 97 89"]

  expect "{demand}" == """
    In dines, each Person has exactly 89 seats and each Table has exactly 97 guests, so 89 × Person = 97 × Table.
    By the limits above, the number of Person is a multiple of 97, so it takes at least 194 Person.
    """
}

test "a tight cycle of loose limits forces a multiple too" {
  model = model_of([
    ("ab", "A", :at_least(10), "B", :at_most(11)),
    ("ba", "B", :at_least(11), "A", :at_most(10)),
  ])

  expect printed(model, [("A", :exactly(166))]).ends_with("""
    The plan has at least 166 A.
      In ab, each A has at least 10 B and each B has at most 11 A, so 10 × A ≤ 11 × B.
      In ba, each B has at least 11 A and each A has at most 10 B, so 11 × B ≤ 10 × A.
      By the limits above, the number of A is a multiple of 11, so it takes at least 176 A.
    """)
}

test "a reason that comes back to a multiple only gives its limits once" {
  model = model_of([
    ("ab", "A", :exactly(89), "B", :exactly(97)),
    ("cd", "C", :exactly(59), "D", :exactly(67)),
    ("ac", "A", :between(10, 11), "C", :exactly(10)),
  ])

  text = printed(model, [("A", :exactly(200))])
  expect text.count("is a multiple of 97") >= 2
  expect text.count("each B has exactly 97 A") == 1
}

test "a reason that has gone to a multiple once goes straight to the next" {
  model = model_of([
    ("ab", "A", :exactly(4), "B", :exactly(5)),
    ("ac", "A", :exactly(1), "C", :between(7, 8)),
  ])

  expect printed(model, [("A", :exactly(21))]) == """
    The plan can't be met.

    It takes at least 30 A, but the plan has at most 21.
      The plan has at least 21 A.
      In ab, each A has exactly 4 B and each B has exactly 5 A, so 4 × A = 5 × B.
      By the limits above, the number of A is a multiple of 5, so it takes at least 25 A.
      In ac, each A has at least 1 C and each C has at most 8 A, so it takes at least 4 C.
      In ac, each C has at least 7 A and each A has at most 1 C, so it takes at least 28 A.
      By the limits above, the number of A is a multiple of 5, so it takes at least 30 A.
    """
}

test "a type that needs a multiple of others has no records until there's room for one" {
  model = teams_and_tables([("hosts", "Hall", :between(1, 50), "Table", :at_most(1))])
  suggested = populations_for(model, ["Team"])
  expect suggested.records.values().map(small) == [132, 12, 11, 0] and suggested.are_smallest

  (people, most) = each(
    (131, "Person 0, Team 0, Table 0, Hall 0"),
    (132, "Person 132, Team 12, Table 11, Hall 11"),
  )

  expect printed(model, [("Person", :at_most(people))]) == """
    The plan works.
      Records: Person 0, Team 0, Table 0, Hall 0
      Links: plays 0, dines 0, hosts 0
      Most records: {most}
    """
}

test "a cycle of exact relationships works if its ratios agree" {
  model = teams_and_tables([("visits", "Team", :exactly(11), "Table", :exactly(12))])
  expect "{analyze(model)}" == """
    These populations work.
      Records: Person 132, Team 12, Table 11
      Links: plays 132, dines 132, visits 132
    """
}

test "a cycle of exact relationships empties all of its types if its ratios don't" {
  report = analyze(teams_and_tables([("visits", "Team", :exactly(12), "Table", :exactly(11))]))
  expect report.empty_types.map(empty => empty.name) == ["Person", "Team", "Table"]
  for empty in report.empty_types {
    expect "{empty}".ends_with(
      "That gives 144 × Team ≤ 121 × Team, which only holds if there's no Team."
    )
  }
}

test "a plan with room for two multiples gets the first, and the second as its most" {
  expect printed(outing(), [("Person", :between(1, 400_000))]) == """
    The plan works.
      Records: Person 161700, Team 14700, Table 13475, Class 6468, Bus 3300
      Links: plays 161700, dines 161700, attends 161700, rides 161700
      Most records: Person 323400, Team 29400, Table 26950, Class 12936, Bus 6600
    """
}

test "leagues of teams and loose relationships get full answers too" {
  model = outing([
    ("competes", "League", :exactly(8), "Team", :exactly(1)),
    ("parks", "Depot", :between(1, 40), "Bus", :exactly(1)),
  ])

  expect printed(model, [("Person", :between(1, 1_000_000))]) == """
    The plan works.
      Records: Person 323400, Team 29400, Table 26950, Class 12936, Bus 6600, League 3675, Depot 165
      Links: plays 323400, dines 323400, attends 323400, rides 323400, competes 29400, parks 6600
      Most records: Person 970200, Team 88200, Table 80850, Class 38808, Bus 19800, League 11025, Depot 19800
    """

  expect headlines(model, plan_of([("Person", :at_least(500)), ("Depot", :at_most(100))]), 20)
    == ["It takes at least 165 Depot, but the plan has at most 100."]
}

// Each person is in one club of each of 99 kinds, whose sizes go round from 2 to 12.
fn many_clubs() -> Model {
  var model = Model(List.filled_by(100, at => if at == 0 { "Person" } else { "G{at}" }))
  for at in 1..100 {
    model.relate(
      "in{at}",
      Side { each: "G{at}", has: :exactly(2 + (at - 1) % 11) },
      Side { each: "Person", has: :exactly(1) },
    )
  }

  model
}

test "99 kinds of club all get their most records" {
  text = printed(many_clubs(), [("Person", :between(1, 1_000_000))])
  expect text.starts_with("The plan works.\n  Records: Person 27720, ")
  expect text.contains("\n  Most records: Person 997920, G1 498960, ")
  expect text.contains(", G11 83160, ")
  expect not text.contains("not known") and not text.contains("cut short")
}

test "99 kinds of club all get short reasons" {
  model = many_clubs()
  plan = model.types.map(name => {
    Planned { name, records: if name == "Person" { :exactly(500) } else { :at_most(100) } }
  })

  // Five kinds of club are enough to force the multiple, and three more lines go around those.
  found = headlines(model, plan, 8)
  expect found.size == 100
  expect found[0] == "It takes at least 27720 Person, but the plan has at most 500."
  expect found[1] == "It takes at least 13860 G1, but the plan has at most 100."
  expect found[11] == "It takes at least 2310 G11, but the plan has at most 100."
}

// An answer that's given in full is proved to be right, so these only have to show that it's full.

test "no model of exact and ordinary loose relationships cuts its sizing short" {
  for seed in 0..150 {
    model = exact_ratio_model(seed, if seed < 100 { 12 } else { 100 })
    report = analyze(model)
    expect report.is_satisfiable() and report.populations.are_smallest
    expect populations_for(model, [model.types.key_at(seed % model.types.size)]).are_smallest
  }
}

// A few types, with bounds of any size that an Int can hold.
fn wide_plan(model: Model, seed: Int) -> List<Planned> {
  var rng = random.new(seed), names = model.types.keys()
  rng.shuffle(edit names)
  names.first_items(1 + rng.below(3)).map(name => {
    least = rng.below(Int(10).pow(rng.below(10)))
    Planned { name, records: :between(least, least + rng.below(Int(10).pow(rng.below(19)))) }
  })
}

test "every plan for such a model gets a full answer, with at most a few lines for each type" {
  var worked = 0, too_low = 0
  for seed in 0..300 {
    model = exact_ratio_model(seed, if seed < 200 { 12 } else { 100 })
    plan = wide_plan(model, seed)
    if check_plan(model, plan) is :works(found) {
      expect found.populations.are_smallest
      expect found.most_records.all((_, most) => most is not :not_known)
      worked += 1
    } else {
      too_low += Int(headlines(model, plan, 20 + 2 * model.types.size).size > 0)
    }
  }

  expect worked >= 50 and too_low >= 50
}
