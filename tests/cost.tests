// Shows that the work of an analysis grows in step with a model that has no long chains. Every step
// of exact arithmetic allocates, so bytes stand in for time, and are the same on every run.

import random
import sim
import ../cardinality { Bounds, Model, analyze }
import ./builders { link, link_nearly_tight, numbered_types }

// How three types limit each other. The exact core goes straight to a huge multiple, and the nearly
// tight one keeps its search busy until that's cut short.
type Core = loose | exact | nearly_tight

// A core, and `width` more types, each tied to one of the first `hub_count` by `spoke_has`.
fn wide_model(core: Core, hub_count: Int, spoke_has: Bounds, width: Int) -> Model {
  var model = numbered_types(3 + width)
  n = 1_000_000
  match core {
    :loose => link(edit model, 0, :between(2, 3), 1, :between(5, 7))
    :exact => {
      link(edit model, 0, :exactly(n + 3), 1, :exactly(n + 33))
      link(edit model, 0, :exactly(n + 37), 2, :exactly(n + 39))
    }
    :nearly_tight => {
      link_nearly_tight(edit model, 0, 1, n)
      link(edit model, 2, :at_least(n + 1), 0, :any_number)
    }
  }

  var rng = random.new(hub_count)
  for spoke in 3..3 + width {
    link(edit model, rng.below(min(hub_count, spoke)), :between(1, 5), spoke, spoke_has)
  }

  model
}

fn work_of(model: Model) -> Int {
  sim.bytes_allocated(() => { expect analyze(model).is_satisfiable() })
}

test "a model that's ten times as wide takes at most twenty times the work" {
  (core, hub_count) = (each(Core.all), each(1, 3, 30, 1000))

  // Spokes that grow with their hub, spokes that never have to, and two kinds that don't need it.
  spoke_has: Bounds = each(:between(1, 5), :between(1, Int.max_value()), :any_number, :at_most(9))
  narrow = work_of(wide_model(core, hub_count, spoke_has, 100))
  wide = work_of(wide_model(core, hub_count, spoke_has, 1000))
  expect wide <= 20 * narrow
}

// Each type is a few steps from all the others, and most relationships are on a tight cycle.
fn knit_model(links_per_type: Int, is_one_to_one: Bool, count: Int) -> Model {
  var model = numbered_types(count), rng = random.new(links_per_type)
  hidden = List.filled_by(count, _ => if is_one_to_one { 1 } else { 1 + rng.below(4) })
  for _ in 0..links_per_type * count {
    (a, b) = (rng.below(count), rng.below(count))
    link(edit model, a, :between(hidden[b], hidden[b] + 1), b, :at_most(hidden[a]))
  }

  model
}

test "a tightly knit model that's doubled three times takes under three times the work for each" {
  (links_per_type, is_one_to_one) = (each(2, 3, 6), each(true, false))
  small = work_of(knit_model(links_per_type, is_one_to_one, 500))
  large = work_of(knit_model(links_per_type, is_one_to_one, 4000))
  expect large < 3 * 3 * 3 * small
}
