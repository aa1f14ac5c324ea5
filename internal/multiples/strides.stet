// The numbers that each type's records have to be a multiple of.
//
// The types of a tight set are held in fixed proportions. So they can only have multiples of the
// smallest whole numbers in those proportions, which are their strides.

import big { Nat }
import ../balance { Balance }
import ../largest { is_under }
import ../network { Network }
import ../ratio { ceil_div, floor_div, nat }
import ../rivals { Rival }
import ../tight_sets { TightSets }
import ./proportions { divides, forced_strides }

pub type Strides {
  // By each type's number. Most types have a stride of 1, and those are left out.
  sizes: Map<Size, Nat>,
}

pub spec fn Strides.are_kept_by(self, rival: Rival) -> Bool {
  every number, stride in @sizes { divides(stride.value(), rival.count(number)) }
}

pub spec fn Strides.are_forced(self, network: Network) -> Bool {
  every rival: Rival {
    if rival.meets_arcs(network) { @are_kept_by(rival) }
  }
}

pub fn Strides.of(network: Network, balance: Balance, tight_sets: TightSets) -> Strides {
  claim result.are_forced(network)

  var sizes = Map<Size, Nat>()
  for set in 0..tight_sets.sets.count {
    members = tight_sets.sets.members(set)
    if members.size == 1 { continue }
    whole = balance.whole_weights(members)
    if whole.all(size => size == nat(1)) { continue }

    trees = tight_sets.trees_from(network, members[0])
    arcs = trees.round_trip(network, members).map(number => network.arcs[number])
    forced = forced_strides(members[0], whole[0], arcs) else panic("a stride doesn't hold")
    for number, stride in forced {
      if stride != nat(1) { sizes[number] = stride }
    }
  }

  Strides { sizes }
}

// Returns none if the type's stride is 1.
pub fn Strides.get(self, type_number: Size) -> read Nat? { @sizes.get(type_number) }

// Raises a type's size to the next multiple of its stride.
pub fn Strides.round_up(self, edit sizes: List<Nat>, type_number: Size) {
  claim sizes.size == old sizes.size
  claim every rival: Rival {
    if @are_kept_by(rival) and rival.is_at_least(old sizes) { rival.is_at_least(sizes) }
  }

  stride = @sizes.get(type_number) else return
  sizes[type_number] = ceil_div(sizes[type_number], stride).mul(stride)
}

// Lowers a type's ceiling to the last multiple of its stride.
pub fn Strides.round_down(self, edit ceilings: List<Nat?>, type_number: Size) {
  claim ceilings.size == old ceilings.size
  claim every rival: Rival {
    if @are_kept_by(rival) and is_under(rival, old ceilings) { is_under(rival, ceilings) }
  }

  stride = @sizes.get(type_number) else return
  most = ceilings[type_number] else return
  ceilings[type_number] = floor_div(most, stride).mul(stride)
}
