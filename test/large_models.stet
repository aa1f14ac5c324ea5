// Times the analysis of large models of several shapes, and the checking of plans for them, and
// fails if an answer is wrong or far too slow.
//
// It can be given two numbers: how many types the broad models have, and how many the deep ones
// have, where a single chain runs through every type.

import cardinality {
  Bounds, Model, Planned, Role, Side, Verdict, analyze, check_plan, populations_for,
}
import random
import ../tests/builders { link, link_nearly_tight, numbered_types }

// Three relationships for each type, between random types, all of which some hidden sizes satisfy.
fn tangle(count: Int, slack: Int) -> Model {
  var model = numbered_types(count), rng = random.new(1)
  hidden = List.filled_by(count, _ => 3 + rng.below(40))
  for _ in 0..3 * count {
    (a, b) = (rng.below(count), rng.below(count))
    link(edit model, a, :between(hidden[b] - slack, hidden[b] + 1), b, :between(1, hidden[a]))
  }

  model
}

fn broken_tangle(count: Int) -> Model {
  var model = tangle(count, 1)
  for number in 1..count {
    link(edit model, number, :exactly(1), number / 2, :at_least(1))
  }

  link(edit model, 0, :exactly(1000), 1, :exactly(1))
  link(edit model, 1, :exactly(1), 0, :exactly(1))
  model
}

// Nearly every relationship is on a tight cycle, and each type is a few steps from all the others.
fn knit(count: Int) -> Model {
  var model = numbered_types(count), rng = random.new(4)
  for _ in 0..3 * count {
    link(edit model, rng.below(count), :between(1, 2), rng.below(count), :at_most(1))
  }

  model
}

// Each spoke is on a tight cycle with the hub.
fn star(count: Int) -> Model {
  var model = numbered_types(count)
  for spoke in 1..count {
    link(edit model, 0, :between(2, 3), spoke, :exactly(1))
    link(edit model, spoke, :exactly(1), 0, :exactly(2))
  }

  model
}

// The hub is at large exact ratios to two types.
fn exact_hub(count: Int) -> Model {
  var model = numbered_types(count)
  link(edit model, 0, :exactly(997), 1, :exactly(991))
  link(edit model, 0, :exactly(983), 2, :exactly(977))
  with_spokes(model)
}

// The hub is on a nearly tight cycle, which is slow to size.
fn restless_hub(count: Int) -> Model {
  var model = numbered_types(count)
  link_nearly_tight(edit model, 0, 1, 1_000_000)
  link(edit model, 2, :at_least(2_000_001), 0, :any_number)
  with_spokes(model)
}

// Ties the first type loosely to all but the first three.
fn with_spokes(take model: Model) -> Model {
  for spoke in 3..model.types.size {
    link(edit model, 0, :between(1, 5), spoke, :between(1, 1_000_000))
  }

  model
}

// Each type has twice the records of the next, so the populations have `count` bits.
fn doubling(count: Int) -> Model {
  var model = numbered_types(count)
  for number in 1..count {
    link(edit model, number, :exactly(2), number - 1, :exactly(1))
  }

  model
}

fn ring(count: Int, last_min: Int) -> Model {
  var model = numbered_types(count)
  for number in 0..count {
    min = if number == 0 { last_min } else { 2 }
    link(edit model, number, :between(min, 5), (number + 1) % count, :at_most(2))
  }

  model
}

// Each type needs the one before it, and the first is impossible.
fn dominoes(count: Int) -> Model {
  var model = numbered_types(count)
  link(edit model, 0, :exactly(2), 0, :exactly(1))
  for number in 1..count {
    link(edit model, number, :exactly(1), number - 1, :exactly(1))
  }

  model
}

// Each type has a few records for each of its parent's, or else an exact number of them.
fn hierarchy(count: Int) -> Model {
  var model = numbered_types(count), rng = random.new(2)
  for child in 1..count {
    least = 1 + rng.below(3)
    link(edit model, rng.below(child), :between(least, least + rng.below(4)), child, :exactly(1))
  }

  model
}

// Limits in the hundreds with little room between them, so whole numbers are slow to find all
// along.
fn snug_chain(count: Int) -> Model {
  var model = numbered_types(count), rng = random.new(3)
  hidden = List.filled_by(count, _ => 2 + rng.below(500))
  for b in 1..count {
    a = b - 1
    link(edit model, a, :between(hidden[b] - rng.below(2), hidden[b]), b, :exactly(hidden[a]))
  }

  model
}

// The same model, with a role on every side.
fn with_roles(plain: Model) -> Model {
  var model = Model(plain.types.keys())
  for name, relationship in plain.relationships {
    model.relate(
      name,
      Side { ..relationship.first, role: Role("supplier", "suppliers") },
      Side { ..relationship.second, role: Role("customer", "customers") },
    )
  }

  model
}

data WrongAnswer { shape: Text }
data TooSlow { shape: Text }

// The slowest shape needs a few seconds, so this leaves room for a much slower machine.
const time_limit = 60s

fn measure(shape: Str, model: Model, empty: Int, unreachable: Int?, may_fall_back: Bool = false) {
  start = Clock.monotonic()
  report = analyze(model)
  text = "{report}"
  elapsed = Clock.monotonic() - start
  Console.print(
    "{shape}: {elapsed}, {report.empty_types.size} empty, "
      + "{report.unreachable_limits.size} unreachable, {text.size} bytes of text, "
      + "smallest: {report.populations.are_smallest}"
  )

  if elapsed > time_limit { fail TooSlow { shape } }
  if report.empty_types.size != empty { fail WrongAnswer { shape } }
  if not (report.populations.are_smallest or may_fall_back) { fail WrongAnswer { shape } }
  if unreachable is some(count) and report.unreachable_limits.size != count {
    fail WrongAnswer { shape }
  }
}

// This shape has a tighter limit than the others: 40,000 types have to take at most 10 seconds.
fn measure_knit() {
  model = knit(40_000)
  start = Clock.monotonic()
  report = analyze(model)
  elapsed = Clock.monotonic() - start
  Console.print("knit: {elapsed}, {report.unreachable_limits.size} unreachable")
  if not report.is_satisfiable() or report.unreachable_limits.size != 212_022 {
    fail WrongAnswer { shape: "knit" }
  }

  if elapsed > 10s { fail TooSlow { shape: "knit" } }
}

// Asking for every type of a satisfiable model gives the populations that its report does.
fn measure_request(shape: Str, model: Model) {
  start = Clock.monotonic()
  suggested = populations_for(model, model.types.keys())
  Console.print("{shape}, asking for every type: {Clock.monotonic() - start}")
  if suggested != analyze(model).populations { fail WrongAnswer { shape } }
}

type Outcome = works | works_in_part | empty | too_low | too_low_in_part | not_settled

fn outcome_of(verdict: Verdict) -> Outcome {
  match verdict {
    :works(workable) => {
      is_whole = workable.populations.are_smallest
        and workable.most_records.all((_, most) => most is not :not_known)
      if is_whole { :works } else { :works_in_part }
    }
    :cannot_be_met(:must_be_empty(_)) => :empty
    :cannot_be_met(:too_low(low)) => if low.is_cut_short { :too_low_in_part } else { :too_low }
    :not_settled => :not_settled
  }
}

// The reasons along a long chain can come to gigabytes in all, so only the last is printed.
fn measure_plan(shape: Str, model: Model, plan: [Planned], expected: Outcome) {
  start = Clock.monotonic()
  verdict = check_plan(model, plan)
  text = match verdict {
    :cannot_be_met(:too_low(low)) => "{low.shortfalls[low.shortfalls.size - 1]}"
    else => "{verdict}"
  }

  elapsed = Clock.monotonic() - start
  Console.print("{shape}: {elapsed}, {outcome_of(verdict).name}, {text.size} bytes of text")
  if elapsed > time_limit { fail TooSlow { shape } }
  if outcome_of(verdict) != expected { fail WrongAnswer { shape } }
}

fn plan_each(model: Model, bounds_of: fn(Int) -> Bounds) -> List<Planned> {
  List.filled_by(model.types.size, number => Planned {
    name: "T{number}",
    records: bounds_of(number),
  })
}

// Every type of the model can have records, and no search in it should be cut short.
fn measure_plans(shape: Str, model: Model) {
  huge = Int.max_value()
  first = [Planned { name: "T0", records: :between(1000, 1_000_000) }]
  measure_plan("{shape}, one type planned", model, first, :works)
  measure_plan(
    "{shape}, huge minimums",
    model,
    plan_each(model, at => :at_least(huge - at)),
    :works,
  )
  measure_plan("{shape}, huge maximums", model, plan_each(model, at => :at_most(huge - at)), :works)
  measure_plan("{shape}, all exact", model, plan_each(model, at => :exactly(at + 1)), :too_low)
}

fn main() -> u8 {
  (broad, deep) = match Env.args().map(arg => arg.to_int()) {
    [] => (10_000, 3000)
    [some(first), some(second)] => (first, second)
    else => {
      Log.line("usage: large_models [BROAD DEEP]")
      return 2
    }
  }

  measure("loose tangle", tangle(broad, 1), 0, 0)
  measure("tight tangle", tangle(broad, 0), 0, none)
  measure("broken tangle", broken_tangle(broad), broad, 0)
  measure("star", star(broad), 0, broad - 1)
  measure("hierarchy", hierarchy(broad), 0, 0)
  measure("snug chain", snug_chain(broad), 0, 0)
  measure("exact hub", exact_hub(broad), 0, 0)
  measure("restless hub", restless_hub(broad), 0, 0, may_fall_back: true)
  measure("doubling", doubling(deep), 0, 0)
  measure("tight ring", ring(deep, 2), 0, 2 * deep)
  measure("broken ring", ring(deep, 3), deep, 0)
  measure("dominoes", dominoes(deep), deep, 0)
  measure("star with roles", with_roles(star(broad)), 0, broad - 1)
  measure("tight ring with roles", with_roles(ring(deep, 2)), 0, 2 * deep)
  measure_knit()
  measure_request("loose tangle", tangle(broad, 1))

  measure_plans("loose tangle", tangle(broad, 1))
  measure_plans("tight tangle", tangle(broad, 0))
  measure_plans("star", star(broad))
  measure_plans("hierarchy", hierarchy(broad))
  measure_plans("snug chain", snug_chain(broad))
  measure_plans("tight ring", ring(deep, 2))
  measure_plans("loose tangle with roles", with_roles(tangle(broad, 1)))

  some_records = [Planned { name: "T1", records: :between(1, 1_000_000_000_000) }]
  measure_plan("broken tangle, one type planned", broken_tangle(broad), some_records, :empty)
  measure_plan("doubling, one type planned", doubling(deep), some_records, :too_low)
  measure_plan("dominoes, one type planned", dominoes(deep), some_records, :empty)

  exact = exact_hub(broad)
  measure_plan("exact hub, one type planned", exact, some_records, :works)
  measure_plan("exact hub, all exact", exact, plan_each(exact, _ => :exactly(1)), :too_low)

  hub = restless_hub(broad)
  in_a_gap = [Planned { name: "T1", records: :between(1, 2_500_000) }]
  measure_plan("restless hub, one type planned", hub, in_a_gap, :works_in_part)
  measure_plan("restless hub, all exact", hub, plan_each(hub, _ => :exactly(1)), :too_low_in_part)
  0
}
