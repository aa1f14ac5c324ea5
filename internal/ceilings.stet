// The most records that each type can have under a plan's maximums.
//
// Read backward, every limit only pushes a population down. So lowering each to what the others
// allow arrives at the largest solution, in which every type has its most records at once.

import big { Nat }
import ./agenda { Agenda }
import ./balance { Balance }
import ./chain { Step }
import ./model { Bounds, End, Model }
import ./network { Arc, Network, number_of }
import ./ratio { floor_div, nat }
import ./sizing { grow, least_partners }

pub type Most = records(Nat) | no_limit | not_known

pub Most is Shown {
  fn text(self) -> Text {
    match self {
      :records(count) => "{count}"
      :no_limit => "no limit"
      :not_known => "not known"
    }
  }
}

// Returns a number that each type can't exceed, or none if nothing holds it down. Where the search
// is cut short, the type may not be able to reach it.
pub fn find_ceilings(
  network: Network,
  balance: Balance,
  bounds: [Bounds],
  is_empty: [Bool],
) -> List<Nat?> {
  var ceilings = List.filled_by(network.type_count, number => {
    if is_empty[number] { some(nat(0)) } else { bounds[number].max().map(max => nat(max)) }
  })

  for group in 0..balance.groups.count {
    if not is_empty[balance.groups.members(group)[0]] {
      settle(edit ceilings, network, balance, group)
    }
  }

  // This can come last, since a type that drops to 0 does nothing but take others down to 0.
  spread_back(network, arc => {
    lacks_partners = ceilings[arc.to] is some(most) and most.compare(arc.step.partners()) < 0
    lacks_partners and lower(edit ceilings[arc.from], nat(0))
  })

  ceilings
}

// Lowers a group's ceilings until its ratios hold or the agenda gives up, and then passes them on.
fn settle(edit ceilings: List<Nat?>, network: Network, balance: Balance, group: Size) {
  members = balance.groups.members(group)
  var agenda = Agenda(:falling, network, balance, group)
  for member in members {
    if ceilings[member] is some(most) { agenda.add(balance, member, most) }
  }

  while agenda.next(network) is some(to) {
    for number in network.entering[to] {
      arc = network.arcs[number]
      if balance.groups.labels[arc.from] != group { continue }
      if lower_by_ratio(edit ceilings, arc) and ceilings[arc.from] is some(most) {
        agenda.add(balance, arc.from, most)
      }
    }
  }

  for member in members {
    for number in network.entering[member] {
      _ = lower_by_ratio(edit ceilings, network.arcs[number])
    }
  }
}

// Makes an arc's source as small as its ratio demands, and returns whether that changed it.
fn lower_by_ratio(edit ceilings: List<Nat?>, arc: Arc) -> Bool {
  ratio = arc.ratio else return false
  most = ceilings[arc.to] else return false
  allowed = floor_div(most.mul(ratio.denominator), ratio.numerator)
  lower(edit ceilings[arc.from], allowed)
}

fn lower(edit ceiling: Nat?, take allowed: Nat) -> Bool {
  if ceiling is some(most) and most.compare(allowed) <= 0 { return false }
  ceiling = allowed
  true
}

// Tries every arc, and again whenever its target has changed. `change_source` says if it did.
fn spread_back(network: Network, change_source: fn(Arc) -> Bool) {
  var pending = List.filled_by(network.type_count, number => number)
  while pending.pop() is some(to) {
    for number in network.entering[to] {
      if change_source(network.arcs[number]) { pending.push(network.arcs[number].from) }
    }
  }
}

// Says which ceilings can be reached, by each type's number. `fitting` are sizes that fit both the
// model and the plan.
pub fn find_most(
  model: Model,
  network: Network,
  balance: Balance,
  bounds: [Bounds],
  ceilings: [Nat?],
  fitting: [Nat],
) -> List<Most> {
  // A search that was cut short leaves some steps unmet. Their sources fall back on what fits.
  var reached = copy ceilings
  spread_back(network, arc => {
    if is_met(arc.step.value, reached[arc.from], reached[arc.to]) { return false }
    lower(edit reached[arc.from], fitting[arc.from])
  })

  // Multiples of any sizes that fit the model show that the types with no limit can really grow.
  var unit = least_partners(network, reached.map(most => most != nat(0)))
  _ = grow(edit unit, network, balance)
  if not can_be_reached(reached, unit, model, bounds) { panic("the most records break a bound") }

  List.filled_by(ceilings.size, number => {
    if reached[number] != ceilings[number] { return Most.not_known }
    if reached[number] is some(most) { :records(most) } else { :no_limit }
  })
}

// Checks the numbers against the model and the planned bounds alone, without trusting the search.
fn can_be_reached(reached: [Nat?], unit: [Nat], model: Model, bounds: [Bounds]) -> Bool {
  for number, most in reached {
    if not is_within(most, bounds[number]) { return false }
    if unit[number].is_zero() and most != nat(0) { return false }
  }

  meet_steps(reached, model) and meet_steps(unit.map(size => some(size)), model)
}

// Here and below, a count of none stands for one that's as large as anyone likes.
pub fn is_within(count: Nat?, bounds: Bounds) -> Bool {
  claim if result and count is some(size) {
    size.value() >= bounds.min() and if bounds.max() is some(most) { size.value() <= most }
  }

  claim if result and count is none { bounds.max() is none }

  records = count else return bounds.max() is none
  if records.compare(nat(bounds.min())) < 0 { return false }
  max = bounds.max() else return true
  records.compare(nat(max)) <= 0
}

fn meet_steps(counts: [Nat?], model: Model) -> Bool {
  for name, relationship in model.relationships {
    for end in End.all {
      step = Step.across(name, relationship, end)
      (from, to) = (number_of(model, step.from), number_of(model, step.to))
      if step.min >= 1 and not is_met(step, counts[from], counts[to]) { return false }
    }
  }

  true
}

fn is_met(step: Step, from: Nat?, to: Nat?) -> Bool {
  if from == nat(0) { return true }
  targets = to else return true
  if targets.compare(step.partners()) < 0 { return false }
  max = step.max else return true
  from is some(sources) and sources.mul(nat(step.min)).compare(targets.mul(nat(max))) <= 0
}
