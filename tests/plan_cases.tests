// Plans whose answers were worked out by hand, word for word.

import ../cardinality { Bounds, Model, PlanError, Side, check_plan }
import ../internal/samples { model_of, plan_of, printed, school, slow_ring, small }

test "a plan that works gets the smallest populations, and each type's most records" {
  expect printed(school(), [
    ("School", :exactly(1)),
    ("Student", :at_least(500)),
    ("Room", :at_most(20)),
  ]) == """
    The plan works.
      Records: School 1, Teacher 14, Class 67, Student 500, Room 12
      Links: employs 14, teaches 67, enrolment 2000, held_in 67
      Most records: School 1, Teacher 60, Class 120, Student 900, Room 20
    """
}

fn large_school(rooms: Int, teachers: Int) -> List<(Str, Bounds)> {
  [("Room", :at_most(rooms)), ("Student", :at_least(1000)), ("Teacher", :at_most(teachers))]
}

test "every maximum that's too low is listed, in the model's order, and raising them repairs it" {
  expect printed(school(), large_school(20, 25)) == """
    The plan can't be met.

    It takes at least 27 Teacher, but the plan has at most 25.
      The plan has at least 1000 Student.
      In enrolment, each Student has at least 4 Class and each Class has at most 30 Student, so it takes at least 134 Class.
      In teaches, each Class has at least 1 Teacher and each Teacher has at most 5 Class, so it takes at least 27 Teacher.

    It takes at least 23 Room, but the plan has at most 20.
      The plan has at least 1000 Student.
      In enrolment, each Student has at least 4 Class and each Class has at most 30 Student, so it takes at least 134 Class.
      In held_in, each Class has at least 1 Room and each Room has at most 6 Class, so it takes at least 23 Room.
    """

  repaired = printed(school(), large_school(23, 27))
  expect repaired.starts_with("The plan works.\n")
  expect repaired.ends_with(
    "\n  Most records: School 5, Teacher 27, Class 135, Student 1012, Room 23"
  )
}

test "a program can read a shortfall's numbers and steps" {
  verdict = check_plan(school(), plan_of(large_school(20, 27)))
  :cannot_be_met(:too_low(low)) = verdict else panic("there are too few rooms")
  [rooms] = low.shortfalls else panic("there are enough teachers")
  expect (rooms.name, small(rooms.needed), rooms.planned_max) == ("Room", 23, 20)
  expect rooms.reason().map(demand => small(demand.records)) == [1000, 134, 23]
  expect rooms.reason()[0].basis is :planned_minimum
  expect rooms.reason()[2].basis is :ratio(step)
    and step.relationship == "held_in"
    and step.max == 6
  expect not low.is_cut_short

  expect verdict == check_plan(school(), plan_of(large_school(20, 28)))
  expect verdict != check_plan(school(), plan_of(large_school(21, 27)))
}

fn teams_of_three() -> Model {
  model_of([("membership", "Team", :exactly(3), "Person", :exactly(1))])
}

test "a chain may come back to the type that it started from" {
  expect printed(teams_of_three(), [("Person", :exactly(10))]) == """
    The plan can't be met.

    It takes at least 12 Person, but the plan has at most 10.
      The plan has at least 10 Person.
      In membership, each Person has at least 1 Team and each Team has at most 3 Person, so it takes at least 4 Team.
      In membership, each Team has at least 3 Person and each Person has at most 1 Team, so it takes at least 12 Person.
    """

  expect printed(teams_of_three(), [("Person", :between(10, 20))]) == """
    The plan works.
      Records: Team 4, Person 12
      Links: membership 12
      Most records: Team 6, Person 18
    """
}

test "a plan that names no type works with no records" {
  expect printed(teams_of_three(), []) == """
    The plan works.
      Records: Team 0, Person 0
      Links: membership 0
      Most records: Team no limit, Person no limit
    """

  expect printed(Model([]), [])
    == "The plan works.\n  Records: none\n  Links: none\n  Most records: none"
}

test "a record's links all need different partners" {
  knows = model_of([("knows", "Person", :at_least(3), "Person", :any_number)])
  expect printed(knows, [("Person", :between(1, 3))]) == """
    The plan can't be met.

    It takes at least 4 Person, but the plan has at most 3.
      The plan has at least 1 Person.
      In knows, each Person has at least 3 outgoing links, all with different records other than itself, so it takes at least 4 Person.
    """

  known = model_of([("knows", "Person", :any_number, "Person", :at_least(3))])
  expect printed(known, [("Person", :exactly(3))]).contains("has at least 3 incoming links, all ")

  enrolment = model_of([("enrolment", "Class", :between(10, 30), "Student", :between(4, 6))])
  expect printed(enrolment, [("Student", :at_least(1)), ("Class", :at_most(3))]).ends_with(
    "\n  In enrolment, each Student has at least 4 Class, all different, so it takes at least 4 Class."
  )
}

test "only the types that the minimums need get records, and a low maximum can rule a type out" {
  model = model_of([
    ("places", "Customer", :any_number, "Order", :exactly(1)),
    ("uses", "Order", :at_most(1), "Coupon", :any_number),
    ("issues", "Campaign", :at_least(50), "Coupon", :exactly(1)),
  ])

  expect printed(model, [("Order", :at_least(100)), ("Coupon", :at_most(40))]) == """
    The plan works.
      Records: Customer 1, Order 100, Coupon 0, Campaign 0
      Links: places 100, uses 0, issues 0
      Most records: Customer no limit, Order no limit, Coupon 0, Campaign 0
    """
}

test "a type that must be empty only spoils a plan that asks for some" {
  var model = Model(["Person", "Venue"])
  model.relate(
    "parenthood",
    Side { each: "Person", has: :at_least(2) },
    Side { each: "Person", has: :at_most(1) },
  )

  expect printed(model, [("Venue", :exactly(2)), ("Person", :at_most(5))]) == """
    The plan works.
      Records: Person 0, Venue 2
      Links: parenthood 0
      Most records: Person 0, Venue 2
    """

  expect printed(model, [("Person", :at_least(1))]) == """
    The plan can't be met.

    Person must be empty.
      In parenthood, each Person has at least 2 outgoing links and each Person has at most 1 incoming link, so 2 × Person ≤ 1 × Person.
      That gives 2 × Person ≤ 1 × Person, which only holds if there's no Person.
    """
}

test "the first empty type in the plan is given, ahead of any maximum that's too low" {
  model = model_of([
    ("parenthood", "Person", :at_least(2), "Person", :at_most(1)),
    ("holder", "Badge", :exactly(1), "Person", :any_number),
    ("sites", "Firm", :at_least(2), "Venue", :any_number),
  ])

  low: List<(Str, Bounds)> = [("Firm", :exactly(1)), ("Venue", :at_most(1))]
  expect printed(model, low + [("Badge", :exactly(1)), ("Person", :exactly(1))]).starts_with(
    "The plan can't be met.\n\nBadge must be empty, because Person must be.\n  In holder"
  )
}

test "populations that are slow to find are never taken for impossible" {
  counts = "A 20520, B 14617, C 28190, D 6656, E 11856"
  exact = printed(slow_ring(), [("A", :exactly(20520))])
  expect exact.starts_with("The plan works.\n  Records: {counts}\n")
  expect exact.ends_with("\n  Most records: {counts}")

  wide = printed(slow_ring(), [("A", :between(1, 30000))])
  expect wide.starts_with("The plan works.\n  Records: {counts}\n")
    or wide == "The plan isn't settled: the search was cut short."
}

test "a faulty plan is refused, naming the type" {
  expect printed(school(), [("Rooms", :at_most(20))]) fails PlanError.unknown_type("Rooms")
  expect printed(school(), [
    ("Room", :at_least(5)),
    ("Room", :at_most(20)),
  ]) fails PlanError.duplicate_type("Room")
  expect printed(school(), [("Room", :between(20, 5))]) fails PlanError.invalid_bounds("Room")
  expect printed(school(), [("Room", :at_least(-1))]) fails PlanError.invalid_bounds("Room")
}

test "each refusal of a plan is put into words" {
  (rows, words): (List<(Str, Bounds)>, Str) = each(
    ([("Teams", :at_most(5))], "the record type Teams is planned, but isn't declared"),
    ([("Team", :at_least(1)), ("Team", :at_least(1))], "the record type Team is planned twice"),
    ([("Team", :between(5, 2))], "the planned bounds on Team are negative or in the wrong order"),
  )

  expect printed(teams_of_three(), rows) fails PlanError(mistake) and "{mistake}" == words
}
