// The fewest records that a plan's minimums force, and the chain of steps that forces each number.

import big { Nat }
import ./chain { Step }
import ./model { Bounds, Model }
import ./multiples { Multiple }
import ./plan { reaches_minimums }
import ./proportions { divides }
import ./ratio { ceil_div, nat }
import ./rivals { Rival, step_is_met }
import ./shortcuts { Mark }

// It takes at least this many records of a type.
pub data Demand { name: Text, records: Nat, basis: Basis }

// A step leads to the demand's type, from that of the demand before it.
pub type Basis =
  | planned_minimum
  // The records before, times the step's minimum over its maximum, rounded up.
  | ratio(Frozen<Step>)
  // One record's links all go to different records, and none of those is the record itself.
  | partners(Frozen<Step>)
  // The records before, which are of this same type, rounded up to a multiple of its stride.
  | multiple(Frozen<Multiple>)

pub Demand is Shown {
  fn text(self) -> Text { in_words([self]) }
}

// A line for each demand. A multiple comes after the limits that force it, unless they're above.
pub fn in_words(chain: [Demand]) -> Text {
  var lines = List<Text>(), given = Set<Text>()
  for demand in chain {
    if demand.basis is :multiple(multiple) {
      for limits in multiple.limits() {
        if given.add(limits) { lines.push(limits) }
      }
    }

    lines.push(demand.sentence())
  }

  lines.join("\n")
}

fn Demand.sentence(self) -> Text {
  limits = match @basis {
    :planned_minimum => return "The plan has at least {@records} {@name}."
    :ratio(step) => step.limits()
    :partners(step) => if step.from != step.to {
      "{step.need()}, all different"
    } else if step.from_role is none {
      "{step.need()}, all with different records other than itself"
    } else {
      "{step.need()}, all different and none of them itself"
    }
    :multiple(multiple) =>
      "By the limits above, the number of {@name} is a multiple of {multiple.stride}"
  }

  "{limits}, so it takes at least {@records} {@name}."
}

// The demand is a planned minimum, or exactly what declared limits make of the demand before it.
pub spec fn is_forced(demand: Demand, before: Demand, model: Model, bounds: [Bounds]) -> Bool {
  (records, earlier) = (demand.records.value(), before.records.value())
  records > 0 and match demand.basis {
    :planned_minimum => model.types.position(demand.name) is some(number)
      and bounds.get(number) is some(planned)
      and records == planned.min()
    :ratio(step) => demand.is_across(step.value, before, model)
      and step.max is some(max)
      and (records - 1) * max < earlier * step.min <= records * max
    :partners(step) => demand.is_across(step.value, before, model)
      and earlier > 0
      and records == step.min + Int(step.from == step.to)
    :multiple(multiple) => demand.name == before.name
      and multiple.is_forced(demand.name, model)
      and divides(multiple.stride.value(), records)
      and records - multiple.stride.value() < earlier <= records
  }
}

// The demands start at a planned minimum, and each is forced by the one before it.
pub spec fn is_chain(chain: [Demand], model: Model, bounds: [Bounds]) -> Bool {
  every at, demand in chain {
    (demand.basis is :planned_minimum) == (at == 0)
      and is_forced(demand, chain[max(at - 1, 0)], model, bounds)
  }
}

// Checks one step against the model and the planned bounds alone, without trusting the search.
fn Demand.follows_from(
  self,
  before: Demand,
  model: Model,
  bounds: [Bounds],
  multiples: Map<Text, Frozen<Multiple>>,
) -> Bool {
  proved require every name, multiple in multiples { multiple.is_forced(name, model) }
  claim if result { is_forced(self, before, model, bounds) }

  not @records.is_zero() and match @basis {
    :planned_minimum =>
      model.types.position(@name) is some(number) and @records == nat(bounds[number].min())
    :ratio(step) => @is_across(step.value, before, model)
      and step.max is some(max)
      and max >= 1
      and @records == ceil_div(before.records.mul(nat(step.min)), nat(max))
    :partners(step) => @is_across(step.value, before, model)
      and not before.records.is_zero()
      and @records == step.partners()
    :multiple(multiple) => @name == before.name
      and multiples.get(@name) == multiple
      and @records == ceil_div(before.records, multiple.stride).mul(multiple.stride)
  }
}

fn Demand.is_across(self, step: Step, before: Demand, model: Model) -> Bool {
  step.is_declared_in(model) and step.from == before.name and step.to == @name
}

// A demand, and the place in the trail of the one that it rests on. A planned minimum has its own.
// `depth` is how many steps its chain has.
pub data Traced { demand: Demand, before: Size, depth: Int }

// Every demand that raised a type's number, in the order that they were made. Chains that begin
// alike share their steps here, or many long ones would take far more room than the search did.
pub type Demands {
  pub readonly trail: List<Traced> = [],
  // The place of each type's latest demand, by its number.
  pub readonly latest: List<Size?>,
  // The limits that force each multiple in the trail, by its type's name.
  pub multiples: Map<Text, Frozen<Multiple>> = Map(),
  // If so, the minimums may force still more.
  pub is_cut_short: Bool = false,
}

pub spec fn Demands.count(self, type_number: Int) -> Int {
  place = @latest.get(type_number) else return 0
  if place is some(at) and @trail.get(at) is some(traced) {
    traced.demand.records.value()
  } else {
    0
  }
}

spec fn Demands.is_sound_at(self, at: Int, model: Model, bounds: [Bounds]) -> Bool {
  @trail.get(at) is some(traced)
    and (if traced.demand.basis is :planned_minimum {
      traced.before == at
    } else {
      traced.before < at
    })
    and is_forced(traced.demand, @trail[traced.before].demand, model, bounds)
}

pub spec fn Demands.are_sound(self, model: Model, bounds: [Bounds]) -> Bool {
  opaque

  (every at in 0..@trail.size { @is_sound_at(at, model, bounds) })
    and @latest.size == model.types.size
    and every number, place in @latest {
      if place is some(at) {
        at < @trail.size and @trail[at].demand.name == model.types.key_at(number)
      }
    }
}

pub fn Demands.new(type_count: Size) -> Demands {
  Demands { latest: List.filled(type_count, none) }
}

pub fn Demands.records(self, type_number: Size) -> Nat {
  claim result.value() == @count(type_number)

  if @latest[type_number] is some(at) { @trail[at].demand.records } else { nat(0) }
}

pub fn Demands.sizes(self) -> List<Nat> {
  claim result.size == @latest.size
  claim every number, size in result { size.value() == @count(number) }

  List.filled_by(@latest.size, number => @records(number))
}

// The demands that lead from a planned minimum to a type's number. There are none if that's 0.
pub fn Demands.chain_to(self, type_number: Size) -> List<Demand> {
  claim if @latest[type_number] is some(last) { result.last() == @trail[last].demand }
  claim every at, demand in result {
    (demand.basis is :planned_minimum) == (at == 0)
      and if at == 0 { @has_demand(demand) } else { @has_step(result[at - 1], demand) }
  }

  last = @latest[type_number] else return []
  var chain: List<Demand> = [@trail[last].demand], at = last
  while @trail[at].demand.basis is not :planned_minimum {
    invariant at < @trail.size and chain.last() == @trail[at].demand
    invariant every later in 0..chain.size - 1 {
      chain[later].basis is not :planned_minimum and @has_step(chain[later + 1], chain[later])
    }

    at = @trail[at].before
    chain.push(@trail[at].demand)
  }

  chain.reversed()
}

spec fn Demands.has_demand(self, demand: Demand) -> Bool {
  any traced in @trail { traced.demand == demand }
}

spec fn Demands.has_step(self, before: Demand, demand: Demand) -> Bool {
  opaque

  any traced in @trail {
    traced.demand == demand
      and @trail.get(traced.before) is some(earlier)
      and earlier.demand == before
  }
}

// Makes a demand its type's latest. `before` is the place of the one that it rests on, if any.
pub fn Demands.add(edit self, type_number: Size, take demand: Demand, before: Size?) -> Mark {
  place = @trail.size
  depth = if before is some(at) { @trail[at].depth + 1 } else { 0 }
  @latest[type_number] = place
  @trail.push(Traced { demand, before: before else place, depth })
  Mark { type_number, place, depth }
}

// Where a type's latest demand stands.
pub fn Demands.latest_mark(self, type_number: Size) -> Mark? {
  place = try @latest[type_number]
  Mark { type_number, place, depth: @trail[place].depth }
}

pub fn Demands.follow_from(self, model: Model, bounds: [Bounds]) -> Bool {
  claim if result { @are_sound(model, bounds) }

  if not @multiples.all((name, multiple) => multiple.follows_from(name, model)) { return false }
  for at, traced in @trail {
    is_start = traced.demand.basis is :planned_minimum
    if traced.before > at or (traced.before == at) != is_start { return false }
    if not traced.demand.follows_from(@trail[traced.before].demand, model, bounds, @multiples) {
      return false
    }
  }

  for number, place in @latest {
    if place is some(at) and @trail[at].demand.name != model.types.key_at(number) { return false }
  }

  @latest.size == model.types.size
}

proof fn demand_is_met(demands: Demands, at: Int, model: Model, bounds: [Bounds], rival: Rival) {
  require demands.are_sound(model, bounds), 0 <= at < demands.trail.size
  require rival.meets_steps(model), reaches_minimums(rival, bounds)

  spec demand = demands.trail[at].demand
  claim demand.records.value() <= rival.count_of(demand.name, model)

  decreases at

  prove demands.is_sound_at(at, model, bounds)
  if demand.basis is not :planned_minimum {
    demand_is_met(demands, demands.trail[at].before, model, bounds, rival)
  }

  // The rival meets the demand before, and the limits that lead from there to this one.
  if demand.basis is :ratio(step) | :partners(step) {
    prove step_is_met(step.value, rival.count_of(step.from, model), rival.count_of(step.to, model))
  }

  if demand.basis is :multiple(multiple) {
    prove divides(multiple.stride.value(), rival.count_of(demand.name, model))
  }
}

pub proof fn demands_are_met(demands: Demands, model: Model, bounds: [Bounds], rival: Rival) {
  require demands.are_sound(model, bounds)
  require rival.meets_steps(model), reaches_minimums(rival, bounds)
  claim every number in 0..model.types.size { demands.count(number) <= rival.count(number) } by {
    if demands.latest[number] is some(at) { demand_is_met(demands, at, model, bounds, rival) }
  }
}

pub proof fn chains_are_sound(demands: Demands, type_number: Size, model: Model, bounds: [Bounds]) {
  require demands.are_sound(model, bounds), demands.count(type_number) > 0
  claim if demands.chain_to(type_number) returns chain {
    is_chain(chain, model, bounds)
      and chain.last() is some(last)
      and last.name == model.types.key_at(type_number)
      and last.records.value() == demands.count(type_number)
  }
}
