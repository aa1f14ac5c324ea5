// Pieces of models for both the tests and test/large_models.stet, which can't import a .tests file.

import ../cardinality { Bounds, Model, Side }

// A relationship's name, and then each side's type and bounds.
pub type Row = (Str, Str, Bounds, Str, Bounds)

pub fn numbered_types(count: Int) -> Model { Model(List.filled_by(count, number => "T{number}")) }

// Relates two of the types that `numbered_types` declared.
pub fn link(edit model: Model, first: Int, first_has: Bounds, second: Int, second_has: Bounds) {
  model.relate(
    "r{model.relationships.size}",
    Side { each: "T{first}", has: first_has },
    Side { each: "T{second}", has: second_has },
  )
}

// A cycle that cuts searches short, since its ratios multiply to almost 1. It only works with
// between k × (n - 1) and k × n records of A, for some k, and a search crosses the gaps between
// those one record at a time.
pub fn nearly_tight(n: Int) -> List<Row> {
  [("ab", "A", :at_least(n + 1), "B", :at_most(n)), ("ba", "B", :at_least(n - 1), "A", :at_most(n))]
}

// Adds that cycle to a model of numbered types, with `a` as its A and `b` as its B.
pub fn link_nearly_tight(edit model: Model, a: Int, b: Int, n: Int) {
  [(_, _, a_least, _, b_most), (_, _, b_least, _, a_most)] =
    nearly_tight(n) else panic("the cycle has two relationships")
  link(edit model, a, a_least, b, b_most)
  link(edit model, b, b_least, a, a_most)
}
