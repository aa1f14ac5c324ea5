// The most records that each type can have under a plan's maximums.
//
// Read backward, every limit only pushes a population down. So lowering each to what the others
// allow arrives at the largest solution, in which every type has its most records at once.

import big { Nat }
import ./agenda { Agenda }
import ./chain { Step }
import ./largest {
  Goal, all_steps_allow, are_reachable, can_have, is_under, lies_within,
  reachable_counts_can_be_had, step_allows, step_allows_counts,
}
import ./model { Bounds, Model }
import ./network { Arc, Network, number_of }
import ./plan { are_valid, keeps_maximums }
import ./ratio { floor_div, nat }
import ./rivals { Rival }
import ./search_space { SearchSpace }
import ./sizing { grow, least_partners }

pub type Most = records(Nat) | no_limit | not_known

pub Most is Shown {
  fn text(self) -> Text {
    match self {
      :records(count) => "{count}"
      :no_limit => "no limit"
      :not_known => "not known"
    }
  }
}

pub spec fn leaves_empty(rival: Rival, is_empty: [Bool]) -> Bool {
  every number, must_be_empty in is_empty {
    if must_be_empty { rival.count(number) == 0 }
  }
}

// Returns a number that each type can't exceed, or none if nothing holds it down. Where the search
// is cut short, the type may not be able to reach it.
pub fn find_ceilings(space: SearchSpace, bounds: [Bounds], is_empty: [Bool]) -> List<Nat?> {
  claim result.size == space.network.type_count
  claim every rival: Rival {
    if rival.meets_arcs(space.network)
        and keeps_maximums(rival, bounds)
        and leaves_empty(rival, is_empty) {
      is_under(rival, result)
    }
  }

  var ceilings = List.filled_by(space.network.type_count, number => {
    if is_empty[number] { some(nat(0)) } else { bounds[number].max().map(max => nat(max)) }
  })

  for group in 0..space.group_count() {
    if not is_empty[space.members(group)[0]] { settle(edit ceilings, space, group) }
  }

  // This can come last, since a type that drops to 0 does nothing but take others down to 0.
  spread_back(space.network, arc => lower_by_partners(edit ceilings, arc))

  ceilings
}

// Lowers a group's ceilings until its ratios hold or the agenda gives up, and then passes them on.
fn settle(edit ceilings: List<Nat?>, space: SearchSpace, group: Size) {
  claim ceilings.size == old ceilings.size
  claim every rival: Rival {
    if rival.meets_arcs(space.network) and is_under(rival, old ceilings) {
      is_under(rival, ceilings)
    }
  }

  members = space.members(group)
  var agenda = Agenda(:falling, space, group)
  for member in members {
    if ceilings[member] is some(most) { agenda.add(member, most) }
  }

  while agenda.next() is some(to) {
    space.strides.round_down(edit ceilings, to)
    for number in space.network.entering[to] {
      arc = space.network.arcs[number]
      if not space.is_within_group(arc) { continue }
      if lower_by_ratio(edit ceilings, arc) and ceilings[arc.from] is some(most) {
        agenda.add(arc.from, most)
      }
    }
  }

  for member in members {
    for number in space.network.entering[member] {
      _ = lower_by_ratio(edit ceilings, space.network.arcs[number])
    }
  }
}

// Makes an arc's source as small as its ratio demands, and returns whether that changed it.
fn lower_by_ratio(edit ceilings: List<Nat?>, arc: Arc) -> Bool {
  claim ceilings.size == old ceilings.size
  claim every rival: Rival {
    if rival.meets_arc(arc) and is_under(rival, old ceilings) { is_under(rival, ceilings) }
  }

  ratio = arc.ratio else return false
  most = ceilings[arc.to] else return false
  allowed = floor_div(most.mul(ratio.denominator), ratio.numerator)
  lower(edit ceilings[arc.from], allowed)
}

// Leaves an arc's source no records if one wouldn't find enough partners. Returns whether it had
// any.
fn lower_by_partners(edit ceilings: List<Nat?>, arc: Arc) -> Bool {
  claim ceilings.size == old ceilings.size
  claim every rival: Rival {
    if rival.meets_arc(arc)
        and (arc.from == arc.to) == (arc.step.from == arc.step.to)
        and is_under(rival, old ceilings) {
      is_under(rival, ceilings)
    }
  }

  most = ceilings[arc.to] else return false
  most.compare(arc.step.partners()) < 0 and lower(edit ceilings[arc.from], nat(0))
}

fn lower(edit ceiling: Nat?, take allowed: Nat) -> Bool {
  if ceiling is some(most) and most.compare(allowed) <= 0 { return false }
  ceiling = allowed
  true
}

// Tries every arc, and again whenever its target has changed. `change_source` says if it did.
fn spread_back(network: Network, change_source: fn(Arc) -> Bool) {
  var pending = List.filled_by(network.type_count, number => number)
  while pending.pop() is some(to) {
    for number in network.entering[to] {
      if change_source(network.arcs[number]) { pending.push(network.arcs[number].from) }
    }
  }
}

// Says which ceilings can be reached, by each type's number. `fitting` are sizes that fit both the
// model and the plan.
pub fn find_most(
  space: SearchSpace,
  bounds: [Bounds],
  ceilings: [Nat?],
  fitting: [Nat],
) -> List<Most> {
  proved require are_valid(bounds, space.model), ceilings.size == bounds.size
  claim result.size == ceilings.size
  claim every number, most in result {
    if most is :records(count) {
      ceilings[number] is some(ceiling)
        and ceiling.value() == count.value()
        and can_have(space.model, bounds, number, count.value())
    }
  }

  claim every number, most in result {
    if most is :no_limit {
      every goal: Goal { can_have(space.model, bounds, number, goal.records) }
    }
  }

  model = space.model

  // A search that was cut short leaves some steps unmet. Their sources fall back on what fits.
  var reached = copy ceilings
  spread_back(space.network, arc => {
    if is_met(arc.step.value, reached[arc.from], reached[arc.to]) { return false }
    lower(edit reached[arc.from], fitting[arc.from])
  })

  // Multiples of any sizes that fit the model show that the types with no limit can really grow.
  var sizes = least_partners(space, reached.map(most => most != nat(0)))
  _ = grow(edit sizes, space)
  unit = sizes.map(size => some(size))
  if not can_be_reached(reached, unit, model, bounds) { panic("the most records break a bound") }

  prove every number, most in reached {
    every goal: Goal {
      if most is none { can_have(model, bounds, number, goal.records) }
    }
  } by {
    if most is none {
      reachable_counts_can_be_had(reached, unit, model, bounds, number, goal.records)
    }
  }

  prove every number, most in reached {
    if most is some(count) { can_have(model, bounds, number, count.value()) }
  } by {
    if most is some(count) {
      reachable_counts_can_be_had(reached, unit, model, bounds, number, count.value())
    }
  }

  List.filled_by(ceilings.size, number => {
    if reached[number] != ceilings[number] { return Most.not_known }
    if reached[number] is some(most) { :records(most) } else { :no_limit }
  })
}

// Checks the numbers against the model and the planned bounds alone, without trusting the search.
fn can_be_reached(reached: [Nat?], unit: [Nat?], model: Model, bounds: [Bounds]) -> Bool {
  claim if result { are_reachable(reached, unit, model, bounds) }

  if reached.size != bounds.size or unit.size != bounds.size { return false }
  for number, most in reached {
    if not is_within(most, bounds[number]) { return false }
    size = unit[number] else return false
    if size.is_zero() and most != nat(0) { return false }
  }

  meet_steps(reached, model) and meet_steps(unit, model)
}

// Here and below, a count of none stands for one that's as large as anyone likes.
pub fn is_within(count: Nat?, bounds: Bounds) -> Bool {
  claim if result { lies_within(count, bounds) }

  records = count else return bounds.max() is none
  if records.compare(nat(bounds.min())) < 0 { return false }
  max = bounds.max() else return true
  records.compare(nat(max)) <= 0
}

fn meet_steps(counts: [Nat?], model: Model) -> Bool {
  claim if result { all_steps_allow(counts, model) }

  for name, relationship in model.relationships {
    if not meet_step(counts, Step.across(name, relationship, :first), model) { return false }
    if not meet_step(counts, Step.across(name, relationship, :second), model) { return false }
  }

  true
}

fn meet_step(counts: [Nat?], step: Step, model: Model) -> Bool {
  claim if result and step.is_declared_in(model) { step_allows_counts(step, counts, model) }

  step.min == 0
    or is_met(step, counts[number_of(model, step.from)], counts[number_of(model, step.to)])
}

fn is_met(step: Step, from: Nat?, to: Nat?) -> Bool {
  claim if result and step.min >= 1 and (step.max else 0) >= 0 { step_allows(step, from, to) }

  if from == nat(0) { return true }
  targets = to else return true
  if targets.compare(step.partners()) < 0 { return false }
  max = step.max else return true
  from is some(sources) and sources.mul(nat(step.min)).compare(targets.mul(nat(max))) <= 0
}
