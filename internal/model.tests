test "each way of writing bounds has the minimum and maximum that it says" {
  written: List<Bounds> = [:exactly(2), :at_least(3), :at_most(4), :between(5, 6), :any_number]
  expect written.map(bounds => bounds.min()) == [2, 3, 0, 5, 0]
  expect written.map(bounds => bounds.max()) == [2, none, 4, 6, none]
}

test "a model keeps what was declared, exactly as written and in order" {
  var model = Model(["team", "Team", " Team", ""])
  squad = Relationship {
    first: Side { each: "Team", has: :at_least(3) },
    second: Side { each: "team", has: :exactly(1) },
  }

  // This one joins the same types, and has the name of one of them.
  captain = Relationship { ..squad, first: Side { each: "Team", has: :at_most(1) } }
  model.relate("squad", squad.first, squad.second)
  model.relate("Team", captain.first, captain.second)
  expect model.types.keys() == ["team", "Team", " Team", ""]
  expect model.relationships.keys() == ["squad", "Team"]
  expect model.relationships.values() == [squad, captain]
}

test "a name can only be declared once" {
  expect Model(["Team", "Person", "Team"]) fails :duplicate_type("Team")

  var model = Model(["Team"])
  side = Side { each: "Team", has: :any_number }
  model.relate("rivalry", side, side)
  expect model.relate("rivalry", side, side) fails :duplicate_relationship("rivalry")
}

test "a misspelled type is refused on either side" {
  var model = Model(["Team"])
  good = Side { each: "Team", has: :any_number }
  bad = Side { each: "team", has: :any_number }
  expect model.relate("rivalry", good, bad) fails :unknown_type("team")
  expect model.relate("rivalry", bad, good) fails :unknown_type("team")
  expect model.relationships.is_empty()
}

test "bounds that are negative or in the wrong order are refused" {
  var model = Model(["Team"])
  has: Bounds = each(:exactly(-1), :at_least(-1), :at_most(-1), :between(-1, 1), :between(3, 2))
  bad = Side { each: "Team", has }
  good = Side { each: "Team", has: :exactly(0) }
  expect model.relate("rivalry", good, bad) fails :invalid_bounds(bad)
}

test "each mistake is put into words" {
  side = Side { each: "Team", has: :between(3, 2) }
  (mistake, words): (ModelError, Str) = each(
    (:duplicate_type("Team"), "the record type Team is declared twice"),
    (:duplicate_relationship("rivalry"), "the relationship rivalry is declared twice"),
    (:unknown_type("team"), "the record type team isn't declared"),
    (:invalid_bounds(side), "the bounds on each Team are negative or in the wrong order"),
  )

  expect "{mistake}" == words
}
