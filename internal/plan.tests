import ./samples { plan_of, school }

fn read_plan(rows: [(Str, Bounds)]) -> List<Bounds> { bounds_by_number(school(), plan_of(rows)) }

test "each type gets its planned bounds, and the others may have any number" {
  expect read_plan([("Room", :at_most(20)), ("School", :exactly(1))])
    == [:exactly(1), :any_number, :any_number, :any_number, :at_most(20)]
}

test "a plan is refused for an undeclared type, a repeated one or bad bounds" {
  expect read_plan([("Rooms", :at_most(20))]) fails PlanError.unknown_type("Rooms")
  expect read_plan([("Room", :at_least(5)), ("Room", :at_most(20))]) fails PlanError.duplicate_type(
    "Room"
  )
  expect read_plan([("Room", :any_number), ("Room", :any_number)]) fails PlanError.duplicate_type(
    "Room"
  )

  bad: Bounds = each(:between(20, 5), :at_least(-1), :at_most(-1), :exactly(-1), :between(-1, 5))
  expect read_plan([("Room", bad)]) fails PlanError.invalid_bounds("Room")
}

test "the first entry at fault is named, whatever is wrong with the later ones" {
  faults = plan_of([("Rooms", :any_number), ("School", :any_number), ("Class", :at_most(-1))])
  (first, second) = (faults[each(0..3)], faults[each(0..3)])
  plan = plan_of([("School", :exactly(1))]) + [first, second]
  _ = bounds_by_number(school(), plan) catch mistake {
    expect "{mistake}".contains(" {first.name} ")
    return
  }

  panic("the plan should have been refused")
}
