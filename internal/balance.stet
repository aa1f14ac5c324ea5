// Finds relative populations that satisfy every ratio in a group of types, or else a cycle whose
// ratios multiply to more than 1.
//
// This is the Bellman-Ford search, with products in place of sums and with Tarjan's subtree
// disassembly, which notices a cycle as soon as it closes.

import big { Nat }
import graph { Components }
import ./network { Arc, Network }
import ./ratio { Ratio, ceil_div, nat }

// In a group that has no contradiction, weights[to] ≥ ratio × weights[from] for every arc within
// it. Each other group has one cycle in `contradictions`, as arc numbers, and its weights mean
// nothing.
pub data Balance { groups: Components, weights: List<Ratio>, contradictions: List<List<Size>> }

pub fn Balance.of(network: Network) -> Balance {
  groups = network.groups()
  var search = Search {
    weights: List.filled(network.type_count, Ratio(1, 1)),
    raised_by: List.filled(network.type_count, none),
    children: List.filled(network.type_count, List<Size>()),
    is_pending: List.filled(network.type_count, true),
  }

  var contradictions = List<List<Size>>()
  for group in 0..groups.count {
    if search.find_contradiction(network, groups, group) is some(cycle) {
      contradictions.push(cycle)
    }
  }

  Balance { groups, weights: search.weights, contradictions }
}

// An arc is tight if the weights meet its ratio exactly. Since they satisfy every ratio, a cycle's
// product is 1 just when all of its arcs are tight.
pub fn Balance.is_tight(self, arc: Arc) -> Bool {
  @groups.labels[arc.from] == @groups.labels[arc.to]
    and arc.ratio is some(ratio)
    and @weights[arc.from].mul(ratio) == @weights[arc.to]
}

// The smallest whole numbers that are in the proportions of the members' weights.
pub fn Balance.whole_weights(self, members: [u32]) -> List<Nat> {
  weights = members.map(member => @weights[member])
  var multiple = nat(1), divisor = nat(0)
  for weight in weights {
    multiple = multiple.mul(ceil_div(weight.denominator, multiple.gcd(weight.denominator)))
    divisor = divisor.gcd(weight.numerator)
  }

  weights.map(
    weight => ceil_div(weight.numerator, divisor).mul(ceil_div(multiple, weight.denominator))
  )
}

// The arcs in `raised_by` form a forest, in which a type's weight is exactly its parent's times the
// arc's ratio. `children` may also list types that have since moved to another parent.
type Search {
  weights: List<Ratio>,
  raised_by: List<Size?>,
  children: List<List<Size>>,
  is_pending: List<Bool>,
}

fn Search.find_contradiction(
  edit self,
  network: Network,
  groups: Components,
  group: Size,
) -> List<Size>? {
  var queue = Deque<Size>()
  for member in groups.members(group).sorted() { queue.push_back(member) }

  while queue.pop_front() is some(from) {
    if not replace(edit @is_pending[from], false) { continue }
    for number in network.leaving[from] {
      arc = network.arcs[number]
      ratio = arc.ratio else continue
      if groups.labels[arc.to] != group { continue }
      needed = @weights[from].mul(ratio)
      if not needed.exceeds(@weights[arc.to]) { continue }
      if @cut_off_descendants(network, arc.to, from) { return @cycle_closed_by(network, number) }

      @weights[arc.to] = needed
      @raised_by[arc.to] = number
      @children[from].push(arc.to)
      if not replace(edit @is_pending[arc.to], true) { queue.push_back(arc.to) }
    }
  }

  none
}

// `root` is about to be raised, which will raise all of its descendants again, so work on them
// until then would be wasted. If `raiser` is `root` or one of them, this returns true and leaves
// the forest's arcs as they were.
fn Search.cut_off_descendants(edit self, network: Network, root: Size, raiser: Size) -> Bool {
  var family: List<Size> = [root]
  var at = 0
  while at < family.size {
    parent = family[at]
    if parent == raiser { return true }
    for child in replace(edit @children[parent], []) {
      if @raised_by[child] is some(arc) and network.arcs[arc].from == parent { family.push(child) }
    }

    at += 1
  }

  for descendant in family[1..] {
    @raised_by[descendant] = none
    @is_pending[descendant] = false
  }

  false
}

// The forest's path from an arc's target down to its source, followed by the arc.
fn Search.cycle_closed_by(self, network: Network, closing: Size) -> List<Size> {
  var cycle: List<Size> = [closing]
  var at = network.arcs[closing].from
  while at != network.arcs[closing].to {
    number = @raised_by[at] else panic("the arc's source descends from its target")
    cycle.push(number)
    at = network.arcs[number].from
  }

  cycle.reversed()
}
