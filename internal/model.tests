test "each way of writing bounds has the minimum and maximum that it says" {
  written: List<Bounds> = [:exactly(2), :at_least(3), :at_most(4), :between(5, 6), :any_number]
  expect written.map(bounds => bounds.min()) == [2, 3, 0, 5, 0]
  expect written.map(bounds => bounds.max()) == [2, none, 4, 6, none]
}

test "a model keeps what was declared, exactly as written and in order" {
  var model = Model(["team", "Team", " Team", ""])
  squad = Relationship {
    first: Side { each: "Team", has: :at_least(3) },
    second: Side { each: "team", has: :exactly(1) },
  }

  // This one joins the same types, and has the name of one of them.
  captain = Relationship { ..squad, first: Side { each: "Team", has: :at_most(1) } }
  model.relate("squad", squad.first, squad.second)
  model.relate("Team", captain.first, captain.second)
  expect model.types.keys() == ["team", "Team", " Team", ""]
  expect model.relationships.keys() == ["squad", "Team"]
  expect model.relationships.values() == [squad, captain]
}

test "a name can only be declared once" {
  expect Model(["Team", "Person", "Team"]) fails :duplicate_type("Team")

  var model = Model(["Team"])
  side = Side { each: "Team", has: :any_number }
  model.relate("rivalry", side, side)
  expect model.relate("rivalry", side, side) fails :duplicate_relationship("rivalry")
}

test "a misspelled type is refused on either side" {
  var model = Model(["Team"])
  good = Side { each: "Team", has: :any_number }
  bad = Side { each: "team", has: :any_number }
  expect model.relate("rivalry", good, bad) fails :unknown_type("team")
  expect model.relate("rivalry", bad, good) fails :unknown_type("team")
  expect model.relationships.is_empty()
}

test "bounds that are negative or in the wrong order are refused" {
  var model = Model(["Team"])
  has: Bounds = each(:exactly(-1), :at_least(-1), :at_most(-1), :between(-1, 1), :between(3, 2))
  bad = Side { each: "Team", has }
  good = Side { each: "Team", has: :exactly(0) }
  expect model.relate("rivalry", good, bad) fails :invalid_bounds(bad, :second)
}

test "a role can be read back from the side that it was given to, in the very same words" {
  var model = Model(["Paper", "Person"])
  (singular, plural) = (each("referee", " ", "Gutachter*in\n"), each("referees", " "))
  model.relate(
    "reviews",
    Side { each: "Paper", has: :at_least(3), role: Role(singular, plural) },
    Side { each: "Person", has: :at_most(5) },
  )

  role = model.relationships["reviews"].first.role else panic("the first side has a role")
  expect role.singular() == singular and role.plural() == plural
  expect role == Role(singular, plural) and role != Role(singular, "others")
  expect model.relationships["reviews"].second.role is none
}

test "a role with an empty word is refused on either side, and can then be declared properly" {
  var model = Model(["Paper", "Person"])
  paper = Side { each: "Paper", has: :at_least(3), role: Role("referee", "referees") }

  person = Side { each: "Person", has: :at_most(5) }
  (singular, plural) = each(("referee", ""), ("", "referees"), ("", ""))
  bad = Side { ..paper, role: Role(singular, plural) }
  expect model.relate("reviews", bad, person) fails :empty_role(bad, none)
  expect model.relate("reviews", person, bad) fails :empty_role(bad, none)
  expect model.relationships.is_empty()

  model.relate("reviews", paper, person)
  expect model.relationships.values() == [Relationship { first: paper, second: person }]
}

test "a printed side only mentions a role if it has one" {
  side = Side { each: "Team", has: :between(0, 3) }
  expect "{side}" == `Side { each: "Team", has: between(0, 3) }`
  expect "{[Side { ..side, each: "[\"é\"]\n" }]}"
    == `[Side { each: "[\"é\"]\n", has: between(0, 3) }]`
  expect "{Side { ..side, role: Role("cap", "caps") }}"
    == `Side { each: "Team", has: between(0, 3), role: cap/caps }`
}

data Named { each: Text }

test "a side's name is quoted just as in any record" (name: Text) {
  ascii = List.filled_by(128, code => "{Char(u8(code))}").join("")
  for text in [name, ascii + "é\u{85}\u{2028}\u{202e}😀"] {
    expect "{Named { each: text }}" == "Named \{ each: {quoted(text)} }"
  }
}

test "each mistake is put into words" {
  side = Side { each: "Team", has: :between(3, 2) }
  (mistake, words): (ModelError, Str) = each(
    (:duplicate_type("Team"), "the record type Team is declared twice"),
    (:duplicate_relationship("rivalry"), "the relationship rivalry is declared twice"),
    (:unknown_type("team"), "the record type team isn't declared"),
    (:invalid_bounds(side, none), "the bounds on each Team are negative or in the wrong order"),
    (:empty_role(side, none), "the role for each Team has an empty singular or plural"),
  )

  expect "{mistake}" == words
}

test "of several faults, a repeated name is given first, then a side's type, and then its bounds" {
  var model = Model(["Person", "Team"])
  team = Side { each: "Team", has: :exactly(3) }
  model.relate("membership", team, Side { each: "Person", has: :exactly(1) })

  bad_crew = Side { each: "Crew", has: :between(3, 2) }
  bad_team = Side { each: "Team", has: :between(3, 2), role: Role("coach", "") }
  (name, first, second, words) = each(
    ("membership", bad_crew, "Person", "the relationship membership is declared twice"),
    ("trains", bad_crew, "Person", "the record type Crew isn't declared"),
    ("trains", bad_team, "Crew", "the bounds on each Team are negative or in the wrong order"),
  )

  expect model.relate(name, first, Side { each: second, has: :any_number }) fails ModelError(
    mistake
  ) and "{mistake}" == words
}

test "a refusal says which side of a self-relationship is at fault" {
  good = Side { each: "Person", has: :any_number }
  reversed = Side { ..good, has: :between(3, 2) }
  wordless = Side { ..good, role: Role("friend", "") }
  (first, second, words) = each(
    (
      reversed,
      good,
      "the bounds on each Person's outgoing links are negative or in the wrong order",
    ),
    (
      reversed,
      reversed,
      "the bounds on each Person's outgoing links are negative or in the wrong order",
    ),
    (
      good,
      reversed,
      "the bounds on each Person's incoming links are negative or in the wrong order",
    ),
    (good, wordless, "the role for each Person's incoming links has an empty singular or plural"),
  )

  var model = Model(["Person"])
  expect model.relate("knows", first, second) fails ModelError(mistake) and "{mistake}" == words
  expect model == Model(["Person"])
}

type Kind = a | b

data Draft { kind: Kind, has: Bounds, words: (Text, Text)? }

fn Draft.side(self) -> Side {
  Side { each: @kind.name, has: @has, role: @words.map(words => Role(words.0, words.1)) }
}

// What a refusal should say of a side that it calls `place`, if there's anything wrong with it.
fn Draft.complaint(self, place: Str) -> Text? {
  if not @has.is_valid() {
    return "the bounds on {place} are negative or in the wrong order"
  }

  (singular, plural) = try @words
  if singular != "" and plural != "" { return none }
  "the role for {place} has an empty singular or plural"
}

test "any refusal tells the first side at fault from the other" (first: Draft, second: Draft) {
  (outgoing, incoming) = if first.kind == second.kind {
    ("'s outgoing links", "'s incoming links")
  } else {
    ("", "")
  }

  complaint = first.complaint("each {first.kind.name}{outgoing}")
    else second.complaint("each {second.kind.name}{incoming}")

  var model = Model(["a", "b"])
  if complaint is some(words) {
    expect model.relate("r", first.side(), second.side()) fails ModelError(mistake)
      and "{mistake}" == words
  } else {
    expect model.relate("r", first.side(), second.side()) succeeds
  }
}
