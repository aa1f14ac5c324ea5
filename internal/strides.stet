// The numbers that each type's records have to be a multiple of.
//
// A relationship that's exact on both sides holds its types in fixed proportions, and so does any
// other tight cycle. Types that are tied together in that way make up a tight set. They can only
// have multiples of the smallest whole numbers in those proportions, which are their strides.

import big { Nat }
import graph { Components }
import ./balance { Balance }
import ./largest { is_under }
import ./multiples { Multiple }
import ./network { Arc, Network }
import ./proportions { divides, forced_strides }
import ./ratio { ceil_div, floor_div, nat }
import ./rivals { Rival }

pub type Strides {
  tight_sets: Components,
  // By each type's number. Most types have a stride of 1, and those are left out.
  sizes: Map<Size, Nat>,
}

pub spec fn Strides.are_kept_by(self, rival: Rival) -> Bool {
  every number, stride in @sizes { divides(stride.value(), rival.count(number)) }
}

pub spec fn Strides.are_forced(self, network: Network) -> Bool {
  every rival: Rival {
    if rival.meets_arcs(network) { @are_kept_by(rival) }
  }
}

pub fn Strides.of(network: Network, balance: Balance) -> Strides {
  claim result.are_forced(network)

  tight_sets = network.graph_where(arc => balance.is_tight(arc)).strongly_connected_components()
  var sizes = Map<Size, Nat>()
  for set in 0..tight_sets.count {
    members = tight_sets.members(set)
    if members.size == 1 { continue }
    whole = balance.whole_weights(members)
    if whole.all(size => size == nat(1)) { continue }

    trees = Trees(network, balance, tight_sets, members[0])
    arcs = trees.round_trip(network, members).map(number => network.arcs[number])
    forced = forced_strides(members[0], whole[0], arcs) else panic("a stride doesn't hold")
    for number, stride in forced {
      if stride != nat(1) { sizes[number] = stride }
    }
  }

  Strides { tight_sets, sizes }
}

// Returns none if the type's stride is 1.
pub fn Strides.get(self, type_number: Size) -> read Nat? { @sizes.get(type_number) }

pub fn Strides.set_of(self, type_number: Size) -> Size { @tight_sets.labels[type_number] }

// Picks limits that force a type's stride. They only have to reach enough of its set that those
// types' strides have no common factor, and the nearest are tried first.
pub fn Strides.explain(self, network: Network, balance: Balance, type_number: Size) -> Multiple {
  trees = Trees(network, balance, @tight_sets, type_number)
  stride = @get(type_number) else nat(1)

  // Each type that removes a factor, with what was common to those before it.
  var useful = List<(u32, Nat)>(), common = copy stride
  for member, _ in trees.outward {
    smaller = common.gcd(@get(member) else nat(1))
    if smaller != common { useful.push((u32(member), replace(edit common, smaller))) }
  }

  // Later ones may leave an earlier one nothing to do, as tables of 12 people do to pairs.
  var stops = List<u32>(), common_later = copy stride
  for _, (member, common_earlier) in reverse useful {
    if common_earlier.gcd(common_later) == nat(1) { continue }
    stops.push(member)
    common_later = common_later.gcd(@get(member) else nat(1))
  }

  steps = trees.round_trip(network, stops.reversed()).map(number => network.arcs[number].step)
  Multiple { stride, steps }
}

// Raises a type's size to the next multiple of its stride.
pub fn Strides.round_up(self, edit sizes: List<Nat>, type_number: Size) {
  claim sizes.size == old sizes.size
  claim every rival: Rival {
    if @are_kept_by(rival) and rival.is_at_least(old sizes) { rival.is_at_least(sizes) }
  }

  stride = @sizes.get(type_number) else return
  sizes[type_number] = ceil_div(sizes[type_number], stride).mul(stride)
}

// Lowers a type's ceiling to the last multiple of its stride.
pub fn Strides.round_down(self, edit ceilings: List<Nat?>, type_number: Size) {
  claim ceilings.size == old ceilings.size
  claim every rival: Rival {
    if @are_kept_by(rival) and is_under(rival, old ceilings) { is_under(rival, ceilings) }
  }

  stride = @sizes.get(type_number) else return
  most = ceilings[type_number] else return
  ceilings[type_number] = floor_div(most, stride).mul(stride)
}

// The shortest ways by tight arcs from one type to the rest of its set, and from them back to it.
// Each has, for each type, the arc that joins it to one that's nearer, with the nearest types
// first.
type Trees { outward: Map<Size, Size?>, inward: Map<Size, Size?> }

fn Trees.new(network: Network, balance: Balance, tight_sets: Components, root: Size) -> Trees {
  set = tight_sets.labels[root]
  Trees {
    outward: tree(network, network.leaving, root, arc => {
      tight_sets.labels[arc.to] == set and balance.is_tight(arc)
    }),
    inward: tree(network, network.entering, root, arc => {
      tight_sets.labels[arc.from] == set and balance.is_tight(arc)
    }),
  }
}

// The arcs that lead from the root to some types, and then those that lead back.
fn Trees.round_trip(self, network: Network, stops: [u32]) -> List<Size> {
  branches(network, @outward, stops) + branches(network, @inward, stops).reversed()
}

fn tree(
  network: Network,
  arcs_at: [List<Size>],
  root: Size,
  should_follow: fn(Arc) -> Bool,
) -> Map<Size, Size?> {
  var reached = Map<Size, Size?>(), place = 0
  reached[root] = none
  while place < reached.size {
    near = reached.key_at(place)
    for number in arcs_at[near] {
      arc = network.arcs[number]
      far = other_end(arc, near)
      if not reached.has(far) and should_follow(arc) { reached[far] = number }
    }

    place += 1
  }

  reached
}

// The arcs that join some types to a tree's root, each after those that are nearer to the root.
fn branches(network: Network, joined_by: Map<Size, Size?>, tips: [u32]) -> List<Size> {
  var numbers = List<Size>(), joined = Set<Size>()
  for tip in tips {
    var at: Size = tip, start = numbers.size
    while joined.add(at) and joined_by[at] is some(number) {
      numbers.push(number)
      at = other_end(network.arcs[number], at)
    }

    numbers[start..].reverse()
  }

  numbers
}

fn other_end(arc: Arc, type_number: Size) -> Size {
  if arc.from == type_number { arc.to } else { arc.from }
}
