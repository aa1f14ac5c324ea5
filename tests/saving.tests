// Saves and loads declarations inside a caller's own records.

import bytes { Bytes }
import cardinality { Bounds, End, Limit, Model, Planned, Relationship, Role, Side }
import codec
import json { Json }

data Saved is Json, Bytes { relationships: Map<Text, Relationship> }

fn membership(role: Role?) -> Saved {
  var model = Model(["Team", "Person"])
  model.relate(
    "membership",
    Side { each: "Team", has: :at_least(3), role },
    Side { each: "Person", has: :exactly(1) },
  )

  Saved { relationships: model.relationships }
}

fn membership_json(first: Str) -> Text {
  second = `{"each":"Person","has":{"exactly":1}}`
  `{"relationships":{"membership":{"first":` + first + `,"second":` + second + "}}}"
}

test "a side's JSON only has a role if the side does, and either form loads back equal" {
  (role, first): (Role?, Str) = each(
    (none, `{"each":"Team","has":{"at_least":3}}`),
    (
      Role("member", "members"),
      `{"each":"Team","has":{"at_least":3},"role":{"singular":"member","plural":"members"}}`,
    ),
  )

  saved = membership(role)
  expect json.encode(saved) == membership_json(first)
  expect json.decode<Saved>(json.encode(saved)) == saved
  expect bytes.try_decode<Saved>(bytes.encode(saved)) == saved
}

// The package wrote these bytes before it had roles.
test "relationships that were saved as bytes before there were roles still load" {
  written = "81782d624a6d656d6265727368697082257fc0908252b55ce246506572736f6ec1a53201"
    + "8252b55ce2445465616dc10ccb03"

  expect codec.from_hex(written) is some(raw) and bytes.try_decode<Saved>(raw) == membership(none)
}

test "relationships that were saved as bytes with a role still load" {
  written = "81782d624a6d656d6265727368697082257fc09083e63d52b55ce2e046506572736f6ec1a53201"
    + "83e63d52b55ce2823d1bf0ef476d656d62657273466d656d626572445465616dc10ccb03"

  expect codec.from_hex(written) is some(raw)
    and bytes.try_decode<Saved>(raw) == membership(Role("member", "members"))
}

test "a loaded side is checked when it's declared" {
  edited = json.encode(membership(Role("member", "members"))).replace(`"members"`, `""`)
  loaded = json.decode<Saved>(edited).relationships["membership"]
  var model = Model(["Team", "Person"])
  expect model.relate("membership", loaded.first, loaded.second) fails :empty_role(
    loaded.first, none,
  )
  expect model.relationships.is_empty()
}

// Each of the package's types that a caller can save. One that stops being savable won't compile.
data Everything is Json, Bytes {
  relationships: Map<Text, Relationship>,
  sides: List<Side>,
  roles: List<Role>,
  bounds: List<Bounds>,
  ends: List<End>,
  limits: List<Limit>,
  plan: List<Planned>,
}

test "whatever a caller can save loads back equal, whether or not it's valid" (saved: Everything) {
  expect json.decode<Everything>(json.encode(saved)) == saved
  expect bytes.try_decode<Everything>(bytes.encode(saved)) == saved
}

data Sides is Json, Bytes { my_sides: List<Side> }

// The package wrote both of these before it had roles.
test "sides with every form of bounds are still read as they were written" {
  text = `{"my_sides":[{"each":"A","has":{"exactly":1}},{"each":"B","has":{"at_least":300}},`
    + `{"each":"C","has":{"at_most":4}},{"each":"D","has":{"between":[2,5]}},`
    + `{"each":"É","has":"any_number"}]}`

  written = "817256a50252b55ce24141c1a532014142c10ccb192c014143c19939044144c281a3020542c389c00e4d"
  saved = Sides {
    my_sides: [
      Side { each: "A", has: :exactly(1) },
      Side { each: "B", has: :at_least(300) },
      Side { each: "C", has: :at_most(4) },
      Side { each: "D", has: :between(2, 5) },
      Side { each: "É", has: :any_number },
    ],
  }

  expect json.encode(saved) == text and json.decode<Sides>(text) == saved
  expect codec.from_hex(written) is some(raw) and bytes.try_decode<Sides>(raw) == saved
}
