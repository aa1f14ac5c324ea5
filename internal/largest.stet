// What it means for a type to have its most records. This file is only here for proofs.

import big { Nat }
import ./chain { Step }
import ./model { Bounds, Model }
import ./plan { are_valid, keeps_maximums, reaches_minimums }
import ./rivals { Rival, step_is_met }

// A number of records, which may be too large for an Int.
pub spec data Goal { records: Int }

// Some numbers that meet the model and the planned bounds give the type at least this many records.
pub spec fn can_have(model: Model, bounds: [Bounds], type_number: Int, records: Int) -> Bool {
  opaque

  any rival: Rival {
    rival.meets_steps(model)
      and reaches_minimums(rival, bounds)
      and keeps_maximums(rival, bounds)
      and rival.count(type_number) >= records
  }
}

// Here and below, a count of none stands for one that's as large as anyone likes.
pub spec fn is_under(rival: Rival, ceilings: [Nat?]) -> Bool {
  every number, ceiling in ceilings {
    if ceiling is some(most) { rival.count(number) <= most.value() }
  }
}

pub spec fn lies_within(count: Nat?, bounds: Bounds) -> Bool {
  records = count else return bounds.max() is none
  records.value() >= bounds.min() and if bounds.max() is some(max) { records.value() <= max }
}

pub spec fn step_allows(step: Step, from: Nat?, to: Nat?) -> Bool {
  targets = to else return true
  if from is some(sources) { return step_is_met(step, sources.value(), targets.value()) }
  step.max is none and step_is_met(step, 1, targets.value())
}

pub spec fn step_allows_counts(step: Step, counts: [Nat?], model: Model) -> Bool {
  model.types.position(step.from) is some(from)
    and model.types.position(step.to) is some(to)
    and counts.get(from) is some(sources)
    and counts.get(to) is some(targets)
    and step_allows(step, sources, targets)
}

pub spec fn all_steps_allow(counts: [Nat?], model: Model) -> Bool {
  opaque

  every step: Step {
    if step.is_declared_in(model) { step_allows_counts(step, counts, model) }
  }
}

// `reached` meets the model and the plan, and `unit` meets the model with records of the same
// types.
pub spec fn are_reachable(reached: [Nat?], unit: [Nat?], model: Model, bounds: [Bounds]) -> Bool {
  reached.size == bounds.size
    and unit.size == bounds.size
    and all_steps_allow(reached, model)
    and all_steps_allow(unit, model)
    and every number, most in reached {
      lies_within(most, bounds[number])
        and unit[number] is some(size)
        and (size.value() > 0 or (most is some(records) and records.value() == 0))
    }
}

// A multiple of one solution, held down to another, is a solution too.
spec fn capped(most: Nat?, unit: Nat?, factor: Int) -> Int {
  multiple = if unit is some(size) { factor * size.value() } else { 0 }
  if most is some(records) { min(records.value(), multiple) } else { multiple }
}

proof fn capped_meets_step(
  step: Step,
  from: Nat?,
  to: Nat?,
  unit_from: Nat?,
  unit_to: Nat?,
  factor: Int,
) {
  require step.min >= 1, (step.max else 0) >= 0, factor >= 1
  require unit_from is not none, unit_to is not none
  require step_allows(step, from, to), step_allows(step, unit_from, unit_to)
  claim step_is_met(step, capped(from, unit_from, factor), capped(to, unit_to, factor))
}

spec fn capped_rival(reached: [Nat?], unit: [Nat?], factor: Int) -> Rival {
  opaque

  claim every number, most in reached {
    result.count(number) == max(capped(most, unit.get(number) else none, factor), 0)
  }

  Rival {
    counts: range_list(0, reached.size).map(number => {
      capped(reached.get(number) else none, unit.get(number) else none, factor)
    }),
  }
}

pub proof fn reachable_counts_can_be_had(
  reached: [Nat?],
  unit: [Nat?],
  model: Model,
  bounds: [Bounds],
  type_number: Int,
  records: Int,
) {
  require are_valid(bounds, model), are_reachable(reached, unit, model, bounds)
  require 0 <= type_number < reached.size
  require if reached[type_number] is some(most) { records <= most.value() }
  claim can_have(model, bounds, type_number, records)

  // This is past every planned minimum as well.
  factor = max(records, Int.max_value())
  rival = capped_rival(reached, unit, factor)
  prove every step: Step {
    if step.is_declared_in(model) {
      step_is_met(step, rival.count_of(step.from, model), rival.count_of(step.to, model))
    }
  } by {
    if step.is_declared_in(model)
        and model.types.position(step.from) is some(from)
        and model.types.position(step.to) is some(to) {
      capped_meets_step(step, reached[from], reached[to], unit[from], unit[to], factor)
    }
  }
}
