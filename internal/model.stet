// The record types and counted relationships that a caller declares.

import bytes { Bytes }
import json { Json }

// How many links one record may have in one relationship.
pub type Bounds = exactly(Int) | at_least(Int) | at_most(Int) | between(Int, Int) | any_number

pub fn Bounds.min(self) -> Int {
  match self {
    :exactly(count) | :at_least(count) | :between(count, _) => count
    :at_most(_) | :any_number => 0
  }
}

// Returns none if there's no maximum.
pub fn Bounds.max(self) -> Int? {
  match self {
    :exactly(count) | :at_most(count) | :between(_, count) => count
    :at_least(_) | :any_number => none
  }
}

// Whether some number of links is within these bounds, and neither bound is negative.
pub fn Bounds.is_valid(self) -> Bool {
  claim result == match self {
    :exactly(count) | :at_least(count) | :at_most(count) => count >= 0
    :between(least, most) => 0 <= least <= most
    :any_number => true
  }

  0 <= @min() <= (@max() else @min())
}

// The caller's own words for what each record on a side has, as in `Role("parent", "parents")`.
// They're behind a pointer to keep sides and steps small. Inline, they made long chains 40% slower
// to check, even in models with no roles.
pub type Role { words: Frozen<Words> }

pub data Words { singular: Text, plural: Text }

pub Role is Equal

// A role is saved as its words. Any will load, since they're checked when their side is declared.
pub Role is StandIn {
  fn stand_in(self) -> Words { @words.value }

  fn from_stand_in(take words: Words) -> Role? { Role { words: Frozen.of(words) } }
}

pub Role is Shown {
  fn text(self) -> Text { "{@singular()}/{@plural()}" }
}

pub fn Role.new(take singular: Text, take plural: Text) -> Role {
  claim result.singular() == singular and result.plural() == plural

  Role { words: Frozen.of(Words { singular, plural }) }
}

pub fn Role.singular(self) -> Str { @words.singular }

pub fn Role.plural(self) -> Str { @words.plural }

pub fn Role.is_valid(self) -> Bool { not @singular().is_empty() and not @plural().is_empty() }

pub fn Role.words_for(self, count: Int) -> Str {
  if count == 1 { @singular() } else { @plural() }
}

// One side of a relationship. `Side { each: "Team", has: :at_least(3) }` says that each team is
// linked to at least three records of the other side's type.
pub data Side { each: Text, has: Bounds, role: Role? = none }

// Callers have saved these, so a new field needs a default.
pub Side is Json, Bytes

// A side prints as any record does, except that a role that wasn't given is left out.
pub Side is Shown {
  fn text(self) -> Text {
    role = if @role is some(given) { ", role: {given}" } else { "" }
    "Side \{ each: {quoted(@each)}, has: {@has}{role} }"
  }
}

// Quotes a text as a printed record does. JSON's escapes aren't the same.
fn quoted(text: Str) -> Text {
  var escaped = ""
  for char in text.chars {
    match char {
      '"' | '\\' => escaped.add("\\{char}")
      '\n' => escaped.add("\\n")
      '\0'..='\x1f' => escaped.add("\\x{Int(char).hex(2)}")
      else => escaped.push_char(char)
    }
  }

  "\"{escaped}\""
}

// Which side of a relationship is meant. A type's name can't say, since both sides may have the
// same.
pub type End = first | second

pub fn End.other(self) -> End {
  match self {
    :first => :second
    :second => :first
  }
}

// What this side's links are called, where both sides are the same type.
internal fn End.direction(self) -> Str {
  match self {
    :first => "outgoing"
    :second => "incoming"
  }
}

pub data Relationship { first: Side, second: Side }

pub Relationship is Json, Bytes

pub fn Relationship.side(self, end: End) -> read Side {
  match end {
    :first => @first
    :second => @second
  }
}

// A side that's at fault comes with its end just when both sides are the same type.
pub type ModelError =
  | duplicate_type(Text)
  | duplicate_relationship(Text)
  | unknown_type(Text)
  | invalid_bounds(Side, End?)
  | empty_role(Side, End?)

ModelError is Shown {
  fn text(self) -> Text {
    match self {
      :duplicate_type(name) => "the record type {name} is declared twice"
      :duplicate_relationship(name) => "the relationship {name} is declared twice"
      :unknown_type(name) => "the record type {name} isn't declared"
      :invalid_bounds(side, end) =>
        "the bounds on {side_name(side, end)} are negative or in the wrong order"
      :empty_role(side, end) =>
        "the role for {side_name(side, end)} has an empty singular or plural"
    }
  }
}

fn side_name(side: Side, end: End?) -> Text {
  given = end else return "each {side.each}"
  "each {side.each}'s {given.direction()} links"
}

// Record types and relationships, both in the order that they were declared.
pub type Model {
  pub readonly types: Set<Text>,
  pub readonly relationships: Map<Text, Relationship>,
}
  claim every _, relationship in @relationships {
    is_valid_side(@types, relationship.first) and is_valid_side(@types, relationship.second)
  }

pub spec fn is_valid_side(types: Set<Text>, side: Side) -> Bool {
  types.has(side.each)
    and side.has.is_valid()
    and if side.role is some(role) { role.singular() != "" and role.plural() != "" }
}

// Types have to be declared, because a misspelled name would otherwise hide a cycle.
pub fn Model.new(type_names: [Text]) -> Model fails ModelError {
  claim if succeeds {
    result.types.keys() == type_names and result.relationships.is_empty()
  }

  claim succeeds == every later in 0..type_names.size {
    every earlier in 0..later { type_names[earlier] != type_names[later] }
  }

  var types = Set<Text>()
  for at, name in type_names {
    invariant types.keys() == type_names[..at]

    if types.has(name) { fail :duplicate_type(name) }
    types.add(name)
  }

  Model { types, relationships: Map() }
}

// Declares a relationship. If it's refused, the model stays as it was.
pub fn Model.relate(edit self, name: Str, first: Side, second: Side) fails ModelError {
  claim succeeds
    == (not (old @relationships).has(name)
      and is_valid_side(@types, first)
      and is_valid_side(@types, second))
  claim if succeeds { @relationships.get(name) == Relationship { first, second } }
  claim if fails { identical(self, old self) }

  // A refusal gives the first side that's at fault, and which end that is if its type can't say.
  claim if fails ModelError(mistake)
      and mistake is :invalid_bounds(side, end) | :empty_role(side, end) {
    at_fault: End = if is_valid_side(@types, first) { :second } else { :first }
    side == Relationship { first, second }.side(at_fault)
      and if first.each == second.each { end == at_fault } else { end is none }
  }

  // Nothing that was declared earlier is changed, moved or lost.
  claim identical(@types, old @types)
  claim every other: Text {
    other == name or @relationships.get(other) == (old @relationships).get(other)
  }

  claim if succeeds {
    @relationships.keys() == (old @relationships).keys() + [name]
  }

  if @relationships.has(name) { fail :duplicate_relationship(name) }
  is_one_type = first.each == second.each
  @check_side(first, if is_one_type { some(End.first) } else { none })
  @check_side(second, if is_one_type { some(End.second) } else { none })
  @relationships[name] = Relationship { first, second }
}

fn Model.check_side(self, side: Side, end: End?) fails ModelError {
  if not @types.has(side.each) { fail :unknown_type(side.each) }
  if not side.has.is_valid() { fail :invalid_bounds(side, end) }
  if side.role is some(role) and not role.is_valid() { fail :empty_role(side, end) }
}
