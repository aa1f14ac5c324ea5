// Chooses when a plan's search goes straight to a multiple, and from which demand.
//
// Ratios alone creep up to a tight set's next multiple, which can take millions of steps. But a few
// plain steps are easier to read than the limits that force a multiple, so they're tried first.

import big { Nat }
import ./ratio { ceil_div }
import ./search_space { SearchSpace }

// How many steps a chain may spend on creeping, before a multiple takes their place.
const patience = 6

// A demand of a type: its place in the search's trail, and how many steps its chain has.
pub data Mark { type_number: Size, place: Size, depth: Int }

// Of the demands that take the most strides of a tight set, the one with the shortest chain.
data Lead { mark: Mark, stride_count: Nat }

pub type Shortcuts {
  space: read SearchSpace,
  // Both of these are by tight set.
  leads: Map<Size, Lead> = Map(),
  taken: Set<Size> = Set(),
}

pub fn Shortcuts.new(space: SearchSpace) -> Shortcuts { Shortcuts { space } }

// Has to be told of every demand that's made.
pub fn Shortcuts.note(edit self, mark: Mark, records: Nat) {
  stride = @space.strides.get(mark.type_number) else return
  stride_count = ceil_div(records, stride)
  set = @space.tight_sets.sets.labels[mark.type_number]
  if @leads.get(set) is some(lead) {
    order = stride_count.compare(lead.stride_count)
    if order < 0 or (order == 0 and mark.depth >= lead.mark.depth) { return }
  }

  @leads[set] = Lead { mark, stride_count }
}

// If it's time for this demand's set to go to a multiple, returns the demand to round up, and to
// what. A set that has needed that once doesn't creep again.
pub fn Shortcuts.choose(edit self, mark: Mark, records: Nat) -> (Mark, Nat)? {
  stride = try @space.strides.get(mark.type_number)
  if ceil_div(records, stride).mul(stride) == records { return none }

  set = @space.tight_sets.sets.labels[mark.type_number]
  lead = @leads[set]
  if mark.depth - lead.mark.depth < patience and not @taken.has(set) { return none }
  @taken.add(set)
  lead_stride =
    @space.strides.get(lead.mark.type_number) else panic("only a type with a stride leads")
  (lead.mark, lead.stride_count.mul(lead_stride))
}
