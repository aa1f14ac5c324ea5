// The fewest records that a plan's minimums force, and the chain of steps that forces each number.

import big { Nat }
import ../chain { Step }
import ../demands { Demand }
import ../model { Bounds, Model }
import ../multiples { Multiple }
import ../multiples/proportions { divides }
import ../plan { reaches_minimums }
import ../ratio { ceil_div, nat }
import ../rivals { Rival, step_is_met }

part check, lemmas

// A demand, and the place in the trail of the one that it rests on. A planned minimum has its own.
// `depth` is how many steps its chain has.
pub data Traced { demand: Demand, before: Size, depth: Int }

// A demand of a type: its place in the trail, and how many steps its chain has.
pub data Mark { type_number: Size, place: Size, depth: Int }

// Every demand that raised a type's number, in the order that they were made. Chains that begin
// alike share their steps here, or many long ones would take far more room than the search did.
pub type Demands {
  pub readonly trail: List<Traced> = [],
  // The place of each type's latest demand, by its number.
  pub readonly latest: List<Size?>,
  // The limits that force each multiple in the trail, by its type's name.
  pub multiples: Map<Text, Frozen<Multiple>> = Map(),
  // If so, the minimums may force still more.
  pub is_cut_short: Bool = false,
}

pub spec fn Demands.count(self, type_number: Int) -> Int {
  place = @latest.get(type_number) else return 0
  if place is some(at) and @trail.get(at) is some(traced) {
    traced.demand.records.value()
  } else {
    0
  }
}

pub fn Demands.new(type_count: Size) -> Demands {
  Demands { latest: List.filled(type_count, none) }
}

pub fn Demands.records(self, type_number: Size) -> Nat {
  claim result.value() == @count(type_number)

  if @latest[type_number] is some(at) { @trail[at].demand.records } else { nat(0) }
}

pub fn Demands.sizes(self) -> List<Nat> {
  claim result.size == @latest.size
  claim every number, size in result { size.value() == @count(number) }

  List.filled_by(@latest.size, number => @records(number))
}

// The demands that lead from a planned minimum to a type's number. There are none if that's 0.
pub fn Demands.chain_to(self, type_number: Size) -> List<Demand> {
  claim if @latest[type_number] is some(last) { result.last() == @trail[last].demand }
  claim every at, demand in result {
    (demand.basis is :planned_minimum) == (at == 0)
      and if at == 0 { @has_demand(demand) } else { @has_step(result[at - 1], demand) }
  }

  last = @latest[type_number] else return []
  var chain: List<Demand> = [@trail[last].demand], at = last
  while @trail[at].demand.basis is not :planned_minimum {
    invariant at < @trail.size and chain.last() == @trail[at].demand
    invariant every later in 0..chain.size - 1 {
      chain[later].basis is not :planned_minimum and @has_step(chain[later + 1], chain[later])
    }

    at = @trail[at].before
    chain.push(@trail[at].demand)
  }

  chain.reversed()
}

spec fn Demands.has_demand(self, demand: Demand) -> Bool {
  any traced in @trail { traced.demand == demand }
}

spec fn Demands.has_step(self, before: Demand, demand: Demand) -> Bool {
  opaque

  any traced in @trail {
    traced.demand == demand
      and @trail.get(traced.before) is some(earlier)
      and earlier.demand == before
  }
}

// Makes a demand its type's latest. `before` is the place of the one that it rests on, if any.
pub fn Demands.add(edit self, type_number: Size, take demand: Demand, before: Size?) -> Mark {
  place = @trail.size
  depth = if before is some(at) { @trail[at].depth + 1 } else { 0 }
  @latest[type_number] = place
  @trail.push(Traced { demand, before: before else place, depth })
  Mark { type_number, place, depth }
}

// Where a type's latest demand stands.
pub fn Demands.latest_mark(self, type_number: Size) -> Mark? {
  place = try @latest[type_number]
  Mark { type_number, place, depth: @trail[place].depth }
}
