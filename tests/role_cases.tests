// Models with roles, whose findings and verdicts were worked out by hand, word for word.

import ../cardinality { Bounds, Model, Role, Side, Step, analyze, check_plan }
import ../internal/samples { printed }

// A role is written as "parent/parents", and a side has none if it's left out.
fn side(type_name: Str, has: Bounds, role: Str = "") -> Side {
  (singular, rest) = role.cut('/')
  Side { each: type_name, has, role: rest.map(plural => Role(singular, plural)) }
}

fn related(name: Str, first: Side, second: Side) -> Model {
  var model = Model(Set.of([first.each, second.each]).keys())
  model.relate(name, first, second)
  model
}

test "a side of a self-relationship is printed with its role, or else with its direction" {
  (role, most) = each(("child/children", "1 child"), ("", "1 incoming link"))
  model = related(
    "parenthood",
    side("Person", :at_least(2), "parent/parents"),
    side("Person", :at_most(1), role),
  )

  expect "{analyze(model)}" == """
    Person must be empty.
      In parenthood, each Person has at least 2 parents and each Person has at most {most}, so 2 × Person ≤ 1 × Person.
      That gives 2 × Person ≤ 1 × Person, which only holds if there's no Person.

    No type can have any records.
    """
}

test "a role with a line break goes on at its reason's indent" {
  model = related(
    "parenthood",
    side("Person", :at_least(2), "parent/birth\nparents"),
    side("Person", :at_most(1), "child/children"),
  )

  expect "{analyze(model)}" == """
    Person must be empty.
      In parenthood, each Person has at least 2 birth
      parents and each Person has at most 1 child, so 2 × Person ≤ 1 × Person.
      That gives 2 × Person ≤ 1 × Person, which only holds if there's no Person.

    No type can have any records.
    """
}

test "headlines have roles too" {
  model = related(
    "reports_to",
    side("Employee", :between(0, 1), "manager/managers"),
    side("Employee", :between(1, 5), "direct report/direct reports"),
  )

  expect "{analyze(model)}" == """
    In reports_to, each Employee always has 1 manager, never its minimum of 0.
    In reports_to, each Employee always has 1 direct report, never its maximum of 5.
      In reports_to, each Employee has at least 1 direct report and each Employee has at most 1 manager, so 1 × Employee ≤ 1 × Employee.
      That gives 1 × Employee ≤ 1 × Employee, so a single link away from any of these limits would break it.

    These populations work.
      Records: Employee 2
      Links: reports_to 2
    """
}

test "a role stands in for the other type's name, but not in a number of records" {
  var model =
    related("membership", side("Team", :at_least(3), "member/members"), side("Person", :exactly(1)))

  model.relate(
    "leadership",
    side("Person", :exactly(1)),
    side("Team", :exactly(1), "leader/leaders"),
  )

  expect "{analyze(model)}" == """
    Team must be empty.
    Person must be empty.
      In membership, each Team has at least 3 members and each Person has at most 1 Team, so 3 × Team ≤ 1 × Person.
      In leadership, each Person has at least 1 Team and each Team has at most 1 leader, so 1 × Person ≤ 1 × Team.
      That gives 3 × Team ≤ 1 × Team, which only holds if there's no Team.

    No type can have any records.
    """
}

test "a count of 0 takes the plural, in a finding that's printed by itself" {
  model = related(
    "holds",
    side("Account", :at_most(3), "spare card/spare cards"),
    side("Card", :exactly(0), "owner/owners"),
  )

  [found] = analyze(model).unreachable_limits else panic("only one limit is unreachable")
  expect "{found}" == """
    In holds, each Account always has 0 spare cards, never its maximum of 3.
      Each Card has at most 0 owners.
    """
}

test "roles are printed all along a knock-on effect" {
  var model = Model(["Door", "Badge", "Guest"])
  model.relate("opens", side("Door", :any_number, "key/keys"), side("Badge", :any_number))
  model.relate("holder", side("Badge", :exactly(1), "wearer/wearers"), side("Guest", :any_number))
  model.relate("invites", side("Guest", :exactly(0)), side("Guest", :exactly(1), "host/hosts"))
  expect "{analyze(model).unreachable_limits[0]}" == """
    In opens, each Door always has 0 keys, though it has no maximum.
      Badge must be empty, because Guest must be.
        In holder, each Badge has at least 1 wearer.
        In invites, each Guest has at least 1 host and each Guest has at most 0 outgoing links, so 1 × Guest ≤ 0 × Guest.
        That gives 1 × Guest ≤ 0 × Guest, which only holds if there's no Guest.
    """
}

test "a step that's printed by itself has its roles just as they were given" {
  model = related(
    "seating",
    side("Hall", :between(1000, 2000), `Platz/ {Plätze}, "frei"`),
    side("Seat", :exactly(1), "HALL /halls"),
  )

  expect "{Step.across("seating", model.relationships["seating"], :first)}"
    == `In seating, each Hall has at least 1000  {Plätze}, "frei" and each Seat has at most 1 HALL , `
      + "so 1000 × Hall ≤ 1 × Seat."
}

test "partners of a record's own type are worded by whether their side has a role" {
  (role, partners) = each(
    ("parent/parents", "2 parents, all different and none of them itself"),
    ("", "2 outgoing links, all with different records other than itself"),
  )

  model = related(
    "parenthood",
    side("Person", :exactly(2), role),
    side("Person", :any_number, "child/children"),
  )

  expect printed(model, [("Person", :between(1, 2))]) == """
    The plan can't be met.

    It takes at least 3 Person, but the plan has at most 2.
      The plan has at least 1 Person.
      In parenthood, each Person has at least {partners}, so it takes at least 3 Person.
    """
}

test "a ratio in a plan's reason has both of its roles" {
  model = related(
    "arrives",
    side("Flight", :exactly(1), "destination/destinations"),
    side("Airport", :at_most(30), "arrival/arrivals"),
  )

  expect printed(model, [("Flight", :at_least(100)), ("Airport", :at_most(3))]) == """
    The plan can't be met.

    It takes at least 4 Airport, but the plan has at most 3.
      The plan has at least 100 Flight.
      In arrives, each Flight has at least 1 destination and each Airport has at most 30 arrivals, so it takes at least 4 Airport.
    """
}

test "partners of another type are only said to be different" {
  model =
    related("reviews", side("Paper", :at_least(3), "referee/referees"), side("Person", :at_most(5)))

  expect printed(model, [("Paper", :exactly(1)), ("Person", :at_most(2))]).ends_with(
    "\n  In reviews, each Paper has at least 3 referees, all different, so it takes at least 3 Person."
  )
}

test "a role that both sides of a self-relationship have is followed by its direction" {
  friends = "friend/friends"
  tight =
    related("knows", side("Person", :between(2, 4), friends), side("Person", :at_most(2), friends))
  expect "{analyze(tight)}".starts_with("""
    In knows, each Person always has 2 friends (outgoing), never its maximum of 4.
    In knows, each Person always has 2 friends (incoming), never its minimum of 0.
      In knows, each Person has at least 2 friends (outgoing) and each Person has at most 2 friends (incoming), so 2 × Person ≤ 2 × Person.
    """)

  expect printed(tight, [("Person", :exactly(2))]).ends_with(
    "at least 2 friends (outgoing), all different and none of them itself, so it takes at least 3 Person."
  )

  unused =
    related("knows", side("Person", :exactly(0), friends), side("Person", :at_most(3), friends))
  expect "{analyze(unused).unreachable_limits[0]}" == """
    In knows, each Person always has 0 friends (incoming), never its maximum of 3.
      Each Person has at most 0 friends (outgoing).
    """
}

test "a role only gets its direction where the other side would have the same words" {
  (first, second, least, most) = each(
    ("aide/staff", "boss/staff", "2 staff (outgoing)", "1 boss"),
    ("peer/seniors", "peer/juniors", "2 seniors", "1 peer (incoming)"),
    ("aide/staff", "staff/bosses", "2 staff", "1 staff"),
    ("peer/peers", "Peer/Peers", "2 peers", "1 Peer"),
    ("incoming link/incoming links", "", "2 incoming links (outgoing)", "1 incoming link"),
    ("outgoing link/outgoing links", "", "2 outgoing links", "1 incoming link"),
    ("", "outgoing link/outgoing links", "2 outgoing links", "1 outgoing link (incoming)"),
  )

  model = related("helps", side("A", :at_least(2), first), side("A", :at_most(1), second))
  expect "{Step.across("helps", model.relationships["helps"], :first)}"
    == "In helps, each A has at least {least} and each A has at most {most}, so 2 × A ≤ 1 × A."
}

test "two types that have the same role are told apart by their names alone" {
  model =
    related("deals", side("A", :at_least(2), "ally/allies"), side("B", :at_most(2), "ally/allies"))
  expect "{Step.across("deals", model.relationships["deals"], :first)}"
    == "In deals, each A has at least 2 allies and each B has at most 2 allies, so 2 × A ≤ 2 × B."
}
