// The fewest records that a plan's minimums force, and the chain of steps that forces each number.

import big { Nat }
import ./agenda { Agenda }
import ./balance { Balance }
import ./chain { Step }
import ./model { Bounds, Model }
import ./network { Arc, Network }
import ./ratio { ceil_div, nat }

// It takes at least this many records of a type.
pub data Demand { name: Text, records: Nat, basis: Basis }

// A step leads to the demand's type, from that of the demand before it.
pub type Basis =
  | planned_minimum
  // The records before, times the step's minimum over its maximum, rounded up.
  | ratio(Frozen<Step>)
  // One record's links all go to different records, and none of those is the record itself.
  | partners(Frozen<Step>)

pub Demand is Shown {
  fn text(self) -> Text {
    limits = match @basis {
      :planned_minimum => return "The plan has at least {@records} {@name}."
      :ratio(step) => step.limits()
      :partners(step) => if step.from == step.to {
        "{step.need()}, all with different records other than itself"
      } else {
        "{step.need()}, all different"
      }
    }

    "{limits}, so it takes at least {@records} {@name}."
  }
}

// Checks one step against the model and the planned bounds alone, without trusting the search.
fn Demand.follows_from(self, before: Demand, model: Model, bounds: [Bounds]) -> Bool {
  match @basis {
    :planned_minimum =>
      model.types.position(@name) is some(number) and @records == nat(bounds[number].min())
    :ratio(step) => @is_across(step.value, before, model)
      and step.max is some(max)
      and max >= 1
      and @records == ceil_div(before.records.mul(nat(step.min)), nat(max))
    :partners(step) => @is_across(step.value, before, model)
      and not before.records.is_zero()
      and @records == step.partners()
  }
}

fn Demand.is_across(self, step: Step, before: Demand, model: Model) -> Bool {
  step.is_declared_in(model) and step.from == before.name and step.to == @name
}

// A demand, and the place in the trail of the one that it rests on. A planned minimum has its own.
data Traced { demand: Demand, before: Size }

// Every demand that raised a type's number, in the order that they were made. Chains that begin
// alike share their steps here, or many long ones would take far more room than the search did.
pub type Demands {
  trail: List<Traced> = [],
  // The place of each type's latest demand, by its number.
  latest: List<Size?>,
  // If so, the minimums may force still more.
  pub readonly is_cut_short: Bool = false,
}

// No type with a planned minimum above 0 may be empty. The planned maximums play no part.
pub fn Demands.of(model: Model, network: Network, balance: Balance, bounds: [Bounds]) -> Demands {
  var demands = Demands { latest: List.filled(network.type_count, none) }
  demands.start(model, network, bounds)
  for group in reverse 0..balance.groups.count { demands.settle(network, balance, group) }

  if not demands.follow_from(model, bounds) {
    panic("records were demanded for a reason that doesn't hold")
  }

  demands
}

pub fn Demands.records(self, type_number: Size) -> Nat {
  if @latest[type_number] is some(at) { @trail[at].demand.records } else { nat(0) }
}

// The demands that lead from a planned minimum to a type's number. There are none if that's 0.
pub fn Demands.chain_to(self, type_number: Size) -> List<Demand> {
  var at = @latest[type_number] else return []
  var chain: List<Demand> = [@trail[at].demand]
  while @trail[at].demand.basis is not :planned_minimum {
    at = @trail[at].before
    chain.push(@trail[at].demand)
  }

  chain.reversed()
}

// Makes the planned minimums' demands, and gives partners to each type that they lead to.
fn Demands.start(edit self, model: Model, network: Network, bounds: [Bounds]) {
  var queue = Deque<Size>()
  for number, planned in bounds {
    if planned.min() == 0 { continue }
    name = model.types.key_at(number)
    @add(number, Demand { name, records: nat(planned.min()), basis: :planned_minimum }, @trail.size)
    queue.push_back(number)
  }

  while queue.pop_front() is some(from) {
    for number in network.leaving[from] {
      arc = network.arcs[number]
      if @latest[arc.to] is none { queue.push_back(arc.to) }
      _ = @raise(arc, arc.step.partners(), :partners(arc.step))
    }
  }
}

// Raises a group's numbers until its ratios hold or the agenda gives up, and then passes them on.
fn Demands.settle(edit self, network: Network, balance: Balance, group: Size) {
  members = balance.groups.members(group)
  if @latest[members[0]] is none { return }

  var agenda = Agenda(:rising, network, balance, group)
  for member in members.sorted() { agenda.add(balance, member, @records(member)) }

  while agenda.next(network) is some(from) {
    for number in network.leaving[from] {
      arc = network.arcs[number]
      if balance.groups.labels[arc.to] == group and @raise_by_ratio(arc) {
        agenda.add(balance, arc.to, @records(arc.to))
      }
    }
  }

  if agenda.is_cut_short { @is_cut_short = true }
  for member in members {
    for number in network.leaving[member] {
      arc = network.arcs[number]
      if balance.groups.labels[arc.to] != group { _ = @raise_by_ratio(arc) }
    }
  }
}

fn Demands.raise_by_ratio(edit self, arc: Arc) -> Bool {
  ratio = arc.ratio else return false
  records = ceil_div(@records(arc.from).mul(ratio.numerator), ratio.denominator)
  @raise(arc, records, :ratio(arc.step))
}

// Demands some records of an arc's target, and returns whether that's more than it had.
fn Demands.raise(edit self, arc: Arc, take records: Nat, take basis: Basis) -> Bool {
  if records.compare(@records(arc.to)) <= 0 { return false }
  before = @latest[arc.from] else panic("only a type with records makes demands")
  @add(arc.to, Demand { name: arc.step.to, records, basis }, before)
  true
}

fn Demands.add(edit self, type_number: Size, take demand: Demand, before: Size) {
  @latest[type_number] = @trail.size
  @trail.push(Traced { demand, before })
}

fn Demands.follow_from(self, model: Model, bounds: [Bounds]) -> Bool {
  for at, traced in @trail {
    if traced.before >= at + Int(traced.demand.basis is :planned_minimum) { return false }
    if not traced.demand.follows_from(@trail[traced.before].demand, model, bounds) { return false }
  }

  for number, place in @latest {
    if place is some(at) and @trail[at].demand.name != model.types.key_at(number) { return false }
  }

  true
}
