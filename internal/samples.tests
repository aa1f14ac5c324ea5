// Models and helpers that the tests share.

import big { Nat }
import random
import ../cardinality { Bounds, Model, Planned, Side, analyze, check_plan }
import ../tests/builders { Row, link, numbered_types }

// Declares `first_types`, and then the other types as they appear.
pub fn model_of(rows: [Row], first_types: [Text] = []) -> Model {
  var types = copy first_types
  for (_, first, _, second, _) in rows {
    types.push_unique(first)
    types.push_unique(second)
  }

  var model = Model(types)
  for (name, first, first_has, second, second_has) in rows {
    model.relate(name, Side { each: first, has: first_has }, Side { each: second, has: second_has })
  }

  model
}

// The model in SPEC.md, whose teams have at least 3 members.
pub fn teams(team_size: Bounds) -> Model {
  model_of([
    ("membership", "Team", team_size, "Person", :exactly(1)),
    ("leadership", "Person", :exactly(1), "Team", :exactly(1)),
  ])
}

pub fn school() -> Model {
  model_of([
    ("employs", "School", :between(5, 60), "Teacher", :exactly(1)),
    ("teaches", "Teacher", :between(1, 5), "Class", :exactly(1)),
    ("enrolment", "Class", :between(10, 30), "Student", :between(4, 6)),
    ("held_in", "Class", :exactly(1), "Room", :at_most(6)),
  ])
}

// Each person is in one team and at one table, so it takes a multiple of 132 people.
pub fn teams_and_tables(more: [Row]) -> Model {
  rows: List<Row> = [
    ("plays", "Team", :exactly(11), "Person", :exactly(1)),
    ("dines", "Table", :exactly(12), "Person", :exactly(1)),
  ]

  model_of(rows + more, first_types: ["Person"])
}

// With a class and a bus as well, it takes a multiple of 161700.
pub fn outing(more: [Row] = []) -> Model {
  rows: List<Row> = [
    ("attends", "Class", :exactly(25), "Person", :exactly(1)),
    ("rides", "Bus", :exactly(49), "Person", :exactly(1)),
  ]

  teams_and_tables(rows + more)
}

// Its ratios multiply to just under 1. The smallest populations, with 20520 records of A, take
// 5,824 laps to reach.
pub fn slow_ring() -> Model {
  model_of([
    ("r1", "A", :at_least(52), "B", :at_most(73)),
    ("r2", "B", :at_least(27), "C", :at_most(14)),
    ("r3", "C", :at_least(17), "D", :at_most(72)),
    ("r4", "D", :at_least(57), "E", :at_most(32)),
    ("r5", "E", :at_least(45), "A", :at_most(26)),
  ])
}

pub fn plan_of(rows: [(Str, Bounds)]) -> List<Planned> {
  rows.map(((name, records)) => Planned { name, records })
}

// The verdict on a plan, in words.
pub fn printed(model: Model, rows: [(Str, Bounds)]) -> Text { "{check_plan(model, plan_of(rows))}" }

pub fn empty_names(model: Model) -> List<Text> {
  analyze(model).empty_types.map(empty => empty.name)
}

// Bounds picked blindly make nearly every model impossible. So most of these are picked around
// hidden populations, often touching them, which gives many cycles that are tight or nearly so.
pub fn random_model(seed: Int, max_types: Int) -> Model {
  var rng = random.new(seed)
  type_count = 1 + rng.below(max_types)
  hidden = List.filled_by(type_count, _ => 1 + rng.below(4))
  var model = numbered_types(type_count)
  for number in 0..rng.below(2 * type_count + 2) {
    first = rng.below(type_count)
    second = rng.below(type_count)
    links = common_multiple(hidden[first], hidden[second]) * (1 + rng.below(2))
    model.relate(
      "r{number}",
      Side { each: "T{first}", has: bounds_near(links / hidden[first], edit rng) },
      Side { each: "T{second}", has: bounds_near(links / hidden[second], edit rng) },
    )
  }

  model
}

// A satisfiable model of 24 to 72 types. Most relationships join types that are close in number, so
// there are cycles of many lengths.
pub fn everyday_model(seed: Int) -> Model {
  var rng = random.new(seed)
  type_count = 24 + rng.below(49)
  hidden = List.filled_by(type_count, _ => 1 + rng.below(12))
  var model = numbered_types(type_count)
  for number in 0..type_count + rng.below(2 * type_count) {
    first = rng.below(type_count)
    second = (first + rng.below(6)) % type_count
    links = common_multiple(hidden[first], hidden[second])
    model.relate(
      "r{number}",
      Side { each: "T{first}", has: bounds_around(links / hidden[first], edit rng) },
      Side { each: "T{second}", has: bounds_around(links / hidden[second], edit rng) },
    )
  }

  model
}

// A satisfiable model in which most types are in an exact ratio to an earlier one, in anything from
// a star to a chain. Its other relationships leave at least a quarter to spare, and close cycles.
pub fn exact_ratio_model(seed: Int, max_types: Int) -> Model {
  var rng = random.new(seed)
  type_count = 2 + rng.below(max_types - 1)
  (reach, exact_share) = (1 + rng.below(type_count), 5 + rng.below(6))
  var model = numbered_types(type_count), hidden: List<F64> = [1.0]
  for child in 1..type_count {
    parent = if seed % 2 == 0 {
      rng.below(min(reach, child))
    } else {
      child - 1 - rng.below(min(reach, child))
    }

    (size, other) = (2 + rng.below(60), if rng.below(4) == 0 { 1 + rng.below(12) } else { 1 })
    (own, parents) = if rng.below(3) == 0 { (other, size) } else { (size, other) }
    hidden.push(hidden[parent] * F64(parents) / F64(own))
    if rng.below(10) < exact_share {
      link(edit model, child, :exactly(own), parent, :exactly(parents))
    } else {
      link_loosely(edit model, hidden, child, parent, edit rng)
    }
  }

  for _ in 0..rng.below(type_count) {
    link_loosely(edit model, hidden, rng.below(type_count), rng.below(type_count), edit rng)
  }

  model
}

fn link_loosely(edit model: Model, hidden: [F64], a: Int, b: Int, edit rng: random.Rng) {
  (few, many) = if hidden[a] <= hidden[b] { (a, b) } else { (b, a) }
  size = (hidden[many] / hidden[few]).to_int(0, 1_000_000) else return
  least = if rng.below(2) == 0 { 1 } else { max(size * 3 / 4, 1) }
  link(edit model, few, :between(least, size * 5 / 4 + 1), many, :exactly(1))
}

// A few of the model's types in any order, with bounds of every form.
pub fn random_plan(model: Model, seed: Int) -> List<Planned> {
  var rng = random.new(seed), names = model.types.keys()
  rng.shuffle(edit names)
  names.first_items(rng.below(6)).map(name => {
    count = rng.below(if rng.below(2) == 0 { 6 } else { 200 })
    records: Bounds = match rng.below(7) {
      0 => :exactly(count)
      1 | 2 => :at_least(count)
      3 | 4 => :at_most(count)
      5 => :between(count, count + rng.below(100))
      else => :any_number
    }

    Planned { name, records }
  })
}

fn common_multiple(a: Int, b: Int) -> Int { a * b / a.gcd(b) }

fn bounds_near(fitting: Int, edit rng: random.Rng) -> Bounds {
  count = if rng.below(10) == 0 { rng.below(5) } else { fitting }
  bounds_around(count, edit rng)
}

fn bounds_around(count: Int, edit rng: random.Rng) -> Bounds {
  match rng.below(8) {
    0 | 1 => :exactly(count)
    2 => :at_least(count)
    3 => :at_most(count)
    4 => :any_number
    else => :between(max(count - rng.below(2), 0), count + rng.below(2))
  }
}

pub fn small(count: Nat) -> Int {
  count.to_integer().to_int() else panic("the tests' models are small")
}
