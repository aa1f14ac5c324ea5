// The fewest records that a plan's minimums force, and the chain of steps that forces each number.

import big { Nat }
import ./agenda { Agenda }
import ./balance { Balance }
import ./chain { Step }
import ./model { Bounds, Model }
import ./network { Arc, Network }
import ./plan { reaches_minimums }
import ./ratio { ceil_div, nat }
import ./smallest { Rival, step_is_met }

// It takes at least this many records of a type.
pub data Demand { name: Text, records: Nat, basis: Basis }

// A step leads to the demand's type, from that of the demand before it.
pub type Basis =
  | planned_minimum
  // The records before, times the step's minimum over its maximum, rounded up.
  | ratio(Frozen<Step>)
  // One record's links all go to different records, and none of those is the record itself.
  | partners(Frozen<Step>)

pub Demand is Shown {
  fn text(self) -> Text {
    limits = match @basis {
      :planned_minimum => return "The plan has at least {@records} {@name}."
      :ratio(step) => step.limits()
      :partners(step) => if step.from != step.to {
        "{step.need()}, all different"
      } else if step.from_role is none {
        "{step.need()}, all with different records other than itself"
      } else {
        "{step.need()}, all different and none of them itself"
      }
    }

    "{limits}, so it takes at least {@records} {@name}."
  }
}

// The demand is a planned minimum, or exactly what declared limits make of the demand before it.
pub spec fn is_forced(demand: Demand, before: Demand, model: Model, bounds: [Bounds]) -> Bool {
  (records, earlier) = (demand.records.value(), before.records.value())
  records > 0 and match demand.basis {
    :planned_minimum => model.types.position(demand.name) is some(number)
      and bounds.get(number) is some(planned)
      and records == planned.min()
    :ratio(step) => demand.is_across(step.value, before, model)
      and step.max is some(max)
      and (records - 1) * max < earlier * step.min <= records * max
    :partners(step) => demand.is_across(step.value, before, model)
      and earlier > 0
      and records == step.min + Int(step.from == step.to)
  }
}

// The demands start at a planned minimum, and each is forced by the one before it.
pub spec fn is_chain(chain: [Demand], model: Model, bounds: [Bounds]) -> Bool {
  every at, demand in chain {
    (demand.basis is :planned_minimum) == (at == 0)
      and is_forced(demand, chain[max(at - 1, 0)], model, bounds)
  }
}

// Checks one step against the model and the planned bounds alone, without trusting the search.
fn Demand.follows_from(self, before: Demand, model: Model, bounds: [Bounds]) -> Bool {
  claim if result { is_forced(self, before, model, bounds) }

  not @records.is_zero() and match @basis {
    :planned_minimum =>
      model.types.position(@name) is some(number) and @records == nat(bounds[number].min())
    :ratio(step) => @is_across(step.value, before, model)
      and step.max is some(max)
      and max >= 1
      and @records == ceil_div(before.records.mul(nat(step.min)), nat(max))
    :partners(step) => @is_across(step.value, before, model)
      and not before.records.is_zero()
      and @records == step.partners()
  }
}

fn Demand.is_across(self, step: Step, before: Demand, model: Model) -> Bool {
  step.is_declared_in(model) and step.from == before.name and step.to == @name
}

// A demand, and the place in the trail of the one that it rests on. A planned minimum has its own.
data Traced { demand: Demand, before: Size }

// Every demand that raised a type's number, in the order that they were made. Chains that begin
// alike share their steps here, or many long ones would take far more room than the search did.
pub type Demands {
  trail: List<Traced> = [],
  // The place of each type's latest demand, by its number.
  latest: List<Size?>,
  // If so, the minimums may force still more.
  pub readonly is_cut_short: Bool = false,
}

pub spec fn Demands.count(self, type_number: Int) -> Int {
  place = @latest.get(type_number) else return 0
  if place is some(at) and @trail.get(at) is some(traced) {
    traced.demand.records.value()
  } else {
    0
  }
}

spec fn Demands.is_sound_at(self, at: Int, model: Model, bounds: [Bounds]) -> Bool {
  @trail.get(at) is some(traced)
    and (if traced.demand.basis is :planned_minimum {
      traced.before == at
    } else {
      traced.before < at
    })
    and is_forced(traced.demand, @trail[traced.before].demand, model, bounds)
}

pub spec fn Demands.are_sound(self, model: Model, bounds: [Bounds]) -> Bool {
  opaque

  (every at in 0..@trail.size { @is_sound_at(at, model, bounds) })
    and @latest.size == model.types.size
    and every number, place in @latest {
      if place is some(at) {
        at < @trail.size and @trail[at].demand.name == model.types.key_at(number)
      }
    }
}

// No type with a planned minimum above 0 may be empty. The planned maximums play no part.
pub fn Demands.of(model: Model, network: Network, balance: Balance, bounds: [Bounds]) -> Demands {
  claim result.are_sound(model, bounds)

  var demands = Demands { latest: List.filled(network.type_count, none) }
  demands.start(model, network, bounds)
  for group in reverse 0..balance.groups.count { demands.settle(network, balance, group) }

  if not demands.follow_from(model, bounds) {
    panic("records were demanded for a reason that doesn't hold")
  }

  demands
}

pub fn Demands.records(self, type_number: Size) -> Nat {
  claim result.value() == @count(type_number)

  if @latest[type_number] is some(at) { @trail[at].demand.records } else { nat(0) }
}

pub fn Demands.sizes(self) -> List<Nat> {
  claim result.size == @latest.size
  claim every number, size in result { size.value() == @count(number) }

  List.filled_by(@latest.size, number => @records(number))
}

// The demands that lead from a planned minimum to a type's number. There are none if that's 0.
pub fn Demands.chain_to(self, type_number: Size) -> List<Demand> {
  claim if @latest[type_number] is some(last) { result.last() == @trail[last].demand }
  claim every at, demand in result {
    (demand.basis is :planned_minimum) == (at == 0)
      and if at == 0 { @has_demand(demand) } else { @has_step(result[at - 1], demand) }
  }

  last = @latest[type_number] else return []
  var chain: List<Demand> = [@trail[last].demand], at = last
  while @trail[at].demand.basis is not :planned_minimum {
    invariant at < @trail.size and chain.last() == @trail[at].demand
    invariant every later in 0..chain.size - 1 {
      chain[later].basis is not :planned_minimum and @has_step(chain[later + 1], chain[later])
    }

    at = @trail[at].before
    chain.push(@trail[at].demand)
  }

  chain.reversed()
}

spec fn Demands.has_demand(self, demand: Demand) -> Bool {
  any traced in @trail { traced.demand == demand }
}

spec fn Demands.has_step(self, before: Demand, demand: Demand) -> Bool {
  opaque

  any traced in @trail {
    traced.demand == demand
      and @trail.get(traced.before) is some(earlier)
      and earlier.demand == before
  }
}

// Makes the planned minimums' demands, and gives partners to each type that they lead to.
fn Demands.start(edit self, model: Model, network: Network, bounds: [Bounds]) {
  var queue = Deque<Size>()
  for number, planned in bounds {
    if planned.min() == 0 { continue }
    name = model.types.key_at(number)
    @add(number, Demand { name, records: nat(planned.min()), basis: :planned_minimum }, @trail.size)
    queue.push_back(number)
  }

  while queue.pop_front() is some(from) {
    for number in network.leaving[from] {
      arc = network.arcs[number]
      if @latest[arc.to] is none { queue.push_back(arc.to) }
      _ = @raise(arc, arc.step.partners(), :partners(arc.step))
    }
  }
}

// Raises a group's numbers until its ratios hold or the agenda gives up, and then passes them on.
fn Demands.settle(edit self, network: Network, balance: Balance, group: Size) {
  members = balance.groups.members(group)
  if @latest[members[0]] is none { return }

  var agenda = Agenda(:rising, network, balance, group)
  for member in members.sorted() { agenda.add(balance, member, @records(member)) }

  while agenda.next(network) is some(from) {
    for number in network.leaving[from] {
      arc = network.arcs[number]
      if balance.groups.labels[arc.to] == group and @raise_by_ratio(arc) {
        agenda.add(balance, arc.to, @records(arc.to))
      }
    }
  }

  if agenda.is_cut_short { @is_cut_short = true }
  for member in members {
    for number in network.leaving[member] {
      arc = network.arcs[number]
      if balance.groups.labels[arc.to] != group { _ = @raise_by_ratio(arc) }
    }
  }
}

fn Demands.raise_by_ratio(edit self, arc: Arc) -> Bool {
  ratio = arc.ratio else return false
  records = ceil_div(@records(arc.from).mul(ratio.numerator), ratio.denominator)
  @raise(arc, records, :ratio(arc.step))
}

// Demands some records of an arc's target, and returns whether that's more than it had.
fn Demands.raise(edit self, arc: Arc, take records: Nat, take basis: Basis) -> Bool {
  if records.compare(@records(arc.to)) <= 0 { return false }
  before = @latest[arc.from] else panic("only a type with records makes demands")
  @add(arc.to, Demand { name: arc.step.to, records, basis }, before)
  true
}

fn Demands.add(edit self, type_number: Size, take demand: Demand, before: Size) {
  @latest[type_number] = @trail.size
  @trail.push(Traced { demand, before })
}

fn Demands.follow_from(self, model: Model, bounds: [Bounds]) -> Bool {
  claim if result { @are_sound(model, bounds) }

  for at, traced in @trail {
    is_start = traced.demand.basis is :planned_minimum
    if traced.before > at or (traced.before == at) != is_start { return false }
    if not traced.demand.follows_from(@trail[traced.before].demand, model, bounds) { return false }
  }

  for number, place in @latest {
    if place is some(at) and @trail[at].demand.name != model.types.key_at(number) { return false }
  }

  @latest.size == model.types.size
}

proof fn demand_is_met(demands: Demands, at: Int, model: Model, bounds: [Bounds], rival: Rival) {
  require demands.are_sound(model, bounds), 0 <= at < demands.trail.size
  require rival.meets_steps(model), reaches_minimums(rival, bounds)

  spec demand = demands.trail[at].demand
  claim demand.records.value() <= rival.count_of(demand.name, model)

  decreases at

  prove demands.is_sound_at(at, model, bounds)
  if demand.basis is :ratio(step) | :partners(step) {
    demand_is_met(demands, demands.trail[at].before, model, bounds, rival)
    prove step_is_met(step.value, rival.count_of(step.from, model), rival.count_of(step.to, model))
  }
}

pub proof fn demands_are_met(demands: Demands, model: Model, bounds: [Bounds], rival: Rival) {
  require demands.are_sound(model, bounds)
  require rival.meets_steps(model), reaches_minimums(rival, bounds)
  claim every number in 0..model.types.size { demands.count(number) <= rival.count(number) } by {
    if demands.latest[number] is some(at) { demand_is_met(demands, at, model, bounds, rival) }
  }
}

pub proof fn chains_are_sound(demands: Demands, type_number: Size, model: Model, bounds: [Bounds]) {
  require demands.are_sound(model, bounds), demands.count(type_number) > 0
  claim if demands.chain_to(type_number) returns chain {
    is_chain(chain, model, bounds)
      and chain.last() is some(last)
      and last.name == model.types.key_at(type_number)
      and last.records.value() == demands.count(type_number)
  }
}
