// Limits too large for a brute-force search. `analyze` checks every answer that it gives, so these
// mostly show that it always finds one.

import random
import ../cardinality { Bounds, Model, Side, analyze }
import ./builders { link_nearly_tight }

type Kind = a | b | c

test "any limits at all get an answer" (rows: List<(Kind, Bounds, Kind, Bounds)>) {
  var model = Model(["a", "b", "c"])
  for at, (first, first_has, second, second_has) in rows {
    sides = (Side { each: first.name, has: first_has }, Side { each: second.name, has: second_has })
    if first_has.is_valid() and second_has.is_valid() {
      model.relate("r{at}", sides.0, sides.1)
    } else {
      expect model.relate("r{at}", sides.0, sides.1) fails :invalid_bounds(_, _)
    }
  }

  report = analyze(model)
  for name in model.types {
    expect report.populations.has_records(name)
      != report.empty_types.any(empty => empty.name == name)
  }
}

test "huge ratios that are exact, or a hair from it, get populations" {
  var fallbacks = 0
  for seed in 0..80 {
    var rng = random.new(seed)
    hidden = List.filled_by(5, _ => 2 + rng.below(1_000_000_000))
    var model = Model(["T0", "T1", "T2", "T3", "T4", "T5"])
    for number in 0..7 {
      (a, b) = (rng.below(5), rng.below(5))
      (per_a, per_b) = (hidden[b] * 1000, hidden[a] * 1000)
      model.relate(
        "r{number}",
        Side { each: "T{a}", has: :between(per_a - rng.below(2), per_a) },
        Side { each: "T{b}", has: :between(per_b, per_b + rng.below(2)) },
      )
    }

    // The last few get a nearly tight cycle too.
    if seed >= 60 { link_nearly_tight(edit model, 0, 5, 300 * hidden[0]) }

    report = analyze(model)
    expect report.is_satisfiable()
    if not report.populations.are_smallest { fallbacks += 1 }
  }

  // Both ways of sizing a group were tried.
  expect 0 < fallbacks <= 20
}
