// Populations that are called the smallest are proved to be. These show that everyday models do get
// them, and that the fallback's numbers are workable but never passed off as the smallest.

import random
import ../cardinality { Bounds, End, Model, Populations, Side, analyze, populations_for }
import ../internal/samples { everyday_model, model_of, small }
import ./builders { Row, link, nearly_tight, numbered_types }

// Adds one record at a time wherever a limit is unmet. It only ends if the wanted types are
// possible.
fn count_up(model: Model, wanted: [Text]) -> List<Int> {
  var records = Map.of(model.types.keys(), name => (name, Int(wanted.has(name))))
  loop {
    var is_settled = true
    for _, relationship in model.relationships {
      for end in End.all {
        (near, far) = (relationship.side(end), relationship.side(end.other()))
        while is_short(near, records[near.each], far, records[far.each]) {
          records[far.each] += 1
          is_settled = false
        }
      }
    }

    if is_settled { return records.values() }
  }
}

// Whether the far side has too few records to take the links that the near side must have.
fn is_short(near: Side, near_records: Int, far: Side, far_records: Int) -> Bool {
  partners = if near.each == far.each { near_records - 1 } else { near_records }
  near.has.min() * near_records > min(far.has.max() else partners, partners) * far_records
}

fn counts(populations: Populations) -> List<Int> { populations.records.values().map(small) }

test "models of dozens of types get the smallest populations" {
  for seed in 0..100 {
    model = everyday_model(seed)
    names = model.types.keys()
    suggested = analyze(model).populations
    expect suggested.are_smallest
    expect counts(suggested) == count_up(model, names)

    wanted = [names[seed % names.size], names[0]]
    chosen = populations_for(model, wanted)
    expect chosen.are_smallest
    expect counts(chosen) == count_up(model, wanted)
  }
}

test "a few types get the smallest populations, even if those are in the thousands" {
  model = model_of([
    ("ab", "A", :exactly(59), "B", :exactly(61)),
    ("bc", "B", :exactly(47), "C", :exactly(53)),
  ])

  suggested = analyze(model).populations
  expect suggested.are_smallest
  expect counts(suggested) == [61 * 53, 59 * 53, 59 * 47]
}

test "so do 200 types that hand a demand from one to the next, in either order" {
  is_forward = each(true, false)
  var model = numbered_types(200)
  for number in 1..200 {
    (from, to) = if is_forward { (number - 1, number) } else { (number, number - 1) }
    model.relate(
      "r{number}",
      Side { each: "T{from}", has: :exactly(2) },
      Side { each: "T{to}", has: :exactly(1) },
    )
  }

  suggested = analyze(model).populations
  expect suggested.are_smallest
  (least, most) = if is_forward { ("T0", "T199") } else { ("T199", "T0") }
  expect small(suggested.records[least]) == 1
  expect suggested.records[most] == suggested.records[least].shl(199)
}

test "one group that falls back spoils the claim to be smallest, whatever comes before or after" {
  before: List<Row> = [
    ("before", "Y", :exactly(1), "Z", :exactly(1)),
    ("needed", "Z", :at_least(2_000_001), "A", :any_number),
  ]

  after: List<Row> = [
    ("needs", "B", :exactly(1), "D", :at_most(1)),
    ("after", "D", :exactly(1), "E", :exactly(1)),
  ]

  model = model_of(before + nearly_tight(1_000_000) + after)
  expect not analyze(model).populations.are_smallest
  expect not populations_for(model, ["Y"]).are_smallest
  expect populations_for(model, ["D"]).are_smallest
}

test "exact ratios don't multiply the populations of the types around them" {
  model = model_of([
    ("ab", "A", :exactly(89), "B", :exactly(97)),
    ("bc", "B", :exactly(79), "C", :exactly(83)),
    ("ad", "A", :between(30, 31), "D", :between(6, 7)),
    ("de", "D", :between(24, 25), "E", :between(10, 11)),
    ("ef", "E", :between(20, 25), "F", :between(12, 13)),
  ])

  expect counts(analyze(model).populations) == count_up(model, model.types.keys())
}

// A model of 5 to 100 types, and populations that are known to fit it. Each is a product of three
// factors, and shares two with its parent's, so limits are small though the populations aren't.
fn model_with_known_answer(seed: Int) -> (Model, List<Int>) {
  var rng = random.new(seed)
  type_count = 5 + rng.below(96)
  var model = numbered_types(type_count)
  var factors: List<List<Int>> = [List.filled_by(3, _ => 20 + rng.below(80))]
  var known: List<Int> = [product(factors[0])], parents: List<Int> = [0]
  for child in 1..type_count {
    parent = rng.below(child)
    parents.push(parent)
    factors.push(copy factors[parent])
    factors[child][rng.below(3)] = 20 + rng.below(80)
    known.push(product(factors[child]))

    if rng.below(2) == 0 {
      // Each side has less than one link of room.
      links = (2 + rng.below(60)) * known[parent]
      link(edit model, parent, around(links, known[parent]), child, around(links, known[child]))
    } else {
      // This is an exact ratio if it leads straight back, and else may close a longer tight cycle.
      force_ratio(edit model, known, parent, child)
      force_ratio(
        edit model,
        known,
        child,
        if rng.below(2) == 0 { parent } else { parents[parent] },
      )
    }
  }

  (model, known)
}

fn product(factors: [Int]) -> Int { factors[0] * factors[1] * factors[2] }

fn around(links: Int, records: Int) -> Bounds { :between(links / records, links / records + 1) }

fn force_ratio(edit model: Model, known: [Int], from: Int, to: Int) {
  common = known[from].gcd(known[to])
  link(edit model, from, :at_least(known[to] / common), to, :at_most(known[from] / common))
}

test "tight cycles get the smallest populations, which are within those that are known to fit" {
  for seed in 0..100 {
    (model, known) = model_with_known_answer(seed)
    suggested = analyze(model).populations
    for at, count in suggested.records.values() {
      expect count.to_integer().to_int() is some(records) and records <= known[at]
    }

    expect suggested.are_smallest
  }
}
