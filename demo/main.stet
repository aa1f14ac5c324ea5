// A program that uses the package. It checks three drafts of a club's rules, each a repair of the
// one before.

import cardinality { Bounds, Model, Side, analyze, populations_for }

fn club(members_per_team: Bounds, teams_led: Bounds) -> Model {
  var model = Model(["Team", "Person", "Trophy"])
  model.relate(
    "membership",
    Side { each: "Team", has: members_per_team },
    Side { each: "Person", has: :exactly(1) },
  )

  model.relate(
    "leadership",
    Side { each: "Person", has: teams_led },
    Side { each: "Team", has: :exactly(1) },
  )

  model.relate(
    "winner",
    Side { each: "Trophy", has: :at_most(1) },
    Side { each: "Team", has: :any_number },
  )

  model
}

fn main() {
  Console.print("# Teams have at least three members, and everyone leads one\n")
  Console.print("{analyze(club(:at_least(3), :exactly(1)))}\n")

  Console.print("# Teams may have one to five members\n")
  Console.print("{analyze(club(:between(1, 5), :exactly(1)))}\n")

  Console.print("# Teams have at least three members, and leading is optional\n")
  repaired = club(:at_least(3), :at_most(1))
  Console.print("{analyze(repaired)}\n")

  Console.print("# The least that it takes to have a team\n")
  Console.print("{populations_for(repaired, ["Team"])}")
}
