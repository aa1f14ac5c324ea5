// The sets of types that tight cycles tie together, and the ways around them.
//
// A cycle is tight if its ratios multiply to exactly 1, as they do across a relationship that's
// exact on both sides and back. That holds its types in fixed proportions, which puts limits out of
// reach (unreachable_limits.stet) and makes records come in multiples (multiples.stet).

import graph { Components }
import ./balance { Balance }
import ./network { Arc, Network }

pub type TightSets {
  // A type that's on no tight cycle is in a set by itself.
  pub readonly sets: Components,
  // Whether each arc, by its number, is on a tight cycle.
  pub readonly is_on_cycle: List<Bool>,
}

pub fn TightSets.of(network: Network, balance: Balance) -> TightSets {
  is_tight = network.arcs.map(arc => balance.is_tight(arc))
  sets = network.graph_where(number => is_tight[number]).strongly_connected_components()
  is_on_cycle = List.filled_by(network.arcs.size, number => {
    arc = network.arcs[number]
    is_tight[number] and sets.labels[arc.from] == sets.labels[arc.to]
  })

  TightSets { sets, is_on_cycle }
}

// The shortest ways by tight arcs from one type to the rest of its set, and from them back to it.
// Each has, for each type, the arc that joins it to one that's nearer, with the nearest types
// first.
pub type Trees { pub readonly outward: Map<Size, Size?>, inward: Map<Size, Size?> }

pub fn TightSets.trees_from(self, network: Network, root: Size) -> Trees {
  Trees {
    outward: tree(network, network.leaving, root, @is_on_cycle),
    inward: tree(network, network.entering, root, @is_on_cycle),
  }
}

// The arcs that lead from the root to some types, and then those that lead back.
pub fn Trees.round_trip(self, network: Network, stops: [u32]) -> List<Size> {
  branches(network, @outward, stops) + branches(network, @inward, stops).reversed()
}

fn tree(
  network: Network,
  arcs_at: [List<Size>],
  root: Size,
  is_on_cycle: [Bool],
) -> Map<Size, Size?> {
  var reached = Map<Size, Size?>(), place = 0
  reached[root] = none
  while place < reached.size {
    near = reached.key_at(place)
    for number in arcs_at[near] {
      far = other_end(network.arcs[number], near)
      if is_on_cycle[number] and not reached.has(far) { reached[far] = number }
    }

    place += 1
  }

  reached
}

// The arcs that join some types to a tree's root, each after those that are nearer to the root.
fn branches(network: Network, joined_by: Map<Size, Size?>, tips: [u32]) -> List<Size> {
  var numbers = List<Size>(), joined = Set<Size>()
  for tip in tips {
    var at: Size = tip, start = numbers.size
    while joined.add(at) and joined_by[at] is some(number) {
      numbers.push(number)
      at = other_end(network.arcs[number], at)
    }

    numbers[start..].reverse()
  }

  numbers
}

fn other_end(arc: Arc, type_number: Size) -> Size {
  if arc.from == type_number { arc.to } else { arc.from }
}
