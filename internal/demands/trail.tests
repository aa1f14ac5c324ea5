import ./search { find_demands }
import ../plan { bounds_by_number }
import ../samples { model_of, outing, plan_of, school, small }
import ../search_space { SearchSpace }
import ../survey { Survey }

fn demands_of(model: Model, rows: [(Str, Bounds)]) -> Demands {
  survey = Survey.of(model)
  space = SearchSpace.of(survey)
  find_demands(space, bounds_by_number(model, plan_of(rows)))
}

test "a planned minimum forces records of the types that it needs, whatever their maximums" {
  demands = demands_of(school(), [("Student", :at_least(500)), ("Room", :at_most(1))])
  expect List.filled_by(5, number => small(demands.records(number))) == [1, 14, 67, 500, 12]
  expect not demands.is_cut_short
}

test "a type that isn't needed has no records and no chain" {
  demands = demands_of(school(), [("Room", :exactly(2))])
  expect List.filled_by(5, number => demands.chain_to(number).size) == [0, 0, 0, 0, 1]
  expect demands.records(0).is_zero()
}

test "a chain gives each step's limits and the number that they force" {
  model = model_of([
    ("enrolment", "Student", :at_least(4), "Class", :any_number),
    ("held_in", "Class", :exactly(2), "Room", :at_most(3)),
  ])

  expect demands_of(model, [("Student", :exactly(1))]).chain_to(2).map(demand => "{demand}") == [
    "The plan has at least 1 Student.",
    "In enrolment, each Student has at least 4 Class, all different, so it takes at least 4 Class.",
    "In held_in, each Class has at least 2 Room and each Room has at most 3 Class, so it takes at least 3 Room.",
  ]
}

test "the check rejects a trail in which any number is one too large or too small" {
  bounds = bounds_by_number(school(), plan_of([("Student", :at_least(500))]))
  var demands = demands_of(school(), [("Student", :at_least(500))])
  edit demand = demands.trail[each(0..demands.trail.size)].demand
  demand.records = nat(small(demand.records) + each(-1, 1))
  expect not demands.follow_from(school(), bounds)
}

test "the check rejects a multiple that's off, or that its limits don't force" {
  bounds = bounds_by_number(outing(), plan_of([("Person", :at_least(500))]))
  var demands = demands_of(outing(), [("Person", :at_least(500))])
  real = demands.multiples["Person"].value
  undeclared = Frozen.of(Step { ..real.steps[0].value, relationship: "other" })
  (multiple, records) = each(
    (real, 161_699),
    (real, 323_400),
    (Multiple { ..real, stride: nat(323_400) }, 323_400),
    (Multiple { ..real, steps: real.steps[1..] }, 161_700),
    (Multiple { ..real, steps: real.steps + [undeclared] }, 161_700),
  )

  // The trail is cut at the forgery, so that no later step gives it away.
  place = demands.latest[0] else panic("Person has records")
  demands.trail.truncate(place + 1)
  demands.latest = List.filled(5, none)
  expect demands.follow_from(outing(), bounds)

  demands.multiples["Person"] = Frozen.of(multiple)
  demands.trail[place].demand = Demand {
    name: "Person",
    records: nat(records),
    basis: :multiple(Frozen.of(multiple)),
  }

  expect not demands.follow_from(outing(), bounds)
}
