// Chooses when a plan's reason goes straight to a multiple, from which demand, and by which limits.
//
// Ratios alone creep up to a tight set's next multiple, which can take millions of steps. But a few
// plain steps are easier to read than the limits that force a multiple, so they're tried first.

import big { Nat }
import ../demands/trail { Mark }
import ../multiples { Multiple }
import ../ratio { ceil_div, nat }
import ../search_space { SearchSpace }

// How many steps a chain may spend on creeping, before a multiple takes their place.
const patience = 6

// Of the demands that take the most strides of a tight set, the one with the shortest chain.
data Lead { mark: Mark, stride_count: Nat }

pub type Shortcuts {
  space: read SearchSpace,
  // Both of these are by tight set.
  leads: Map<Size, Lead> = Map(),
  taken: Set<Size> = Set(),
}

pub fn Shortcuts.new(space: SearchSpace) -> Shortcuts { Shortcuts { space } }

// Has to be told of every demand that's made.
pub fn Shortcuts.note(edit self, mark: Mark, records: Nat) {
  stride = @space.strides.get(mark.type_number) else return
  stride_count = ceil_div(records, stride)
  set = @space.tight_sets.sets.labels[mark.type_number]
  if @leads.get(set) is some(lead) {
    order = stride_count.compare(lead.stride_count)
    if order < 0 or (order == 0 and mark.depth >= lead.mark.depth) { return }
  }

  @leads[set] = Lead { mark, stride_count }
}

// If it's time for this demand's set to go to a multiple, returns the demand to round up, and to
// what. A set that has needed that once doesn't creep again.
pub fn Shortcuts.choose(edit self, mark: Mark, records: Nat) -> (Mark, Nat)? {
  stride = try @space.strides.get(mark.type_number)
  if ceil_div(records, stride).mul(stride) == records { return none }

  set = @space.tight_sets.sets.labels[mark.type_number]
  lead = @leads[set]
  if mark.depth - lead.mark.depth < patience and not @taken.has(set) { return none }
  @taken.add(set)
  lead_stride =
    @space.strides.get(lead.mark.type_number) else panic("only a type with a stride leads")
  (lead.mark, lead.stride_count.mul(lead_stride))
}

// Picks limits that force a type's stride. They only have to reach enough of its set that those
// types' strides have no common factor, and the nearest are tried first.
pub fn Shortcuts.explain(self, type_number: Size) -> Multiple {
  SearchSpace { network, tight_sets, strides, .. } = @space
  trees = tight_sets.trees_from(network, type_number)
  stride = strides.get(type_number) else nat(1)

  // Each type that removes a factor, with what was common to those before it.
  var useful = List<(u32, Nat)>(), common = copy stride
  for member, _ in trees.outward {
    smaller = common.gcd(strides.get(member) else nat(1))
    if smaller != common { useful.push((u32(member), replace(edit common, smaller))) }
  }

  // Later ones may leave an earlier one nothing to do, as tables of 12 people do to pairs.
  var stops = List<u32>(), common_later = copy stride
  for _, (member, common_earlier) in reverse useful {
    if common_earlier.gcd(common_later) == nat(1) { continue }
    stops.push(member)
    common_later = common_later.gcd(strides.get(member) else nat(1))
  }

  steps = trees.round_trip(network, stops.reversed()).map(number => network.arcs[number].step)
  Multiple { stride, steps }
}
