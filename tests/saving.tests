// Saves and loads declarations inside a caller's own records.

import bytes { Bytes }
import cardinality { Model, Relationship, Role, Side }
import codec
import json { Json }

data Saved is Json, Bytes { relationships: Map<Text, Relationship> }

fn membership(role: Role?) -> Saved {
  var model = Model(["Team", "Person"])
  model.relate(
    "membership",
    Side { each: "Team", has: :at_least(3), role },
    Side { each: "Person", has: :exactly(1) },
  )

  Saved { relationships: model.relationships }
}

fn membership_json(first: Str) -> Text {
  second = `{"each":"Person","has":{"exactly":1}}`
  `{"relationships":{"membership":{"first":` + first + `,"second":` + second + "}}}"
}

test "a side's JSON only has a role if the side does, and either form loads back equal" {
  (role, first): (Role?, Str) = each(
    (none, `{"each":"Team","has":{"at_least":3}}`),
    (
      Role("member", "members"),
      `{"each":"Team","has":{"at_least":3},"role":{"singular":"member","plural":"members"}}`,
    ),
  )

  saved = membership(role)
  expect json.encode(saved) == membership_json(first)
  expect json.decode<Saved>(json.encode(saved)) == saved
  expect bytes.try_decode<Saved>(bytes.encode(saved)) == saved
}

// The package wrote these bytes before it had roles.
test "relationships that were saved as bytes before there were roles still load" {
  written = "81782d624a6d656d6265727368697082257fc0908252b55ce246506572736f6ec1a53201"
    + "8252b55ce2445465616dc10ccb03"

  expect codec.from_hex(written) is some(raw) and bytes.try_decode<Saved>(raw) == membership(none)
}

test "a loaded side is checked when it's declared" {
  edited = json.encode(membership(Role("member", "members"))).replace(`"members"`, `""`)
  loaded = json.decode<Saved>(edited).relationships["membership"]
  var model = Model(["Team", "Person"])
  expect model.relate("membership", loaded.first, loaded.second) fails :empty_role(loaded.first)
  expect model.relationships.is_empty()
}
