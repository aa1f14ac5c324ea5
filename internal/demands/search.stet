// Raises each type's number of records to what a plan's minimums force, one demand at a time.

import big { Nat }
import ../agenda { Agenda }
import ../demands { Basis, Demand }
import ../model { Bounds }
import ../multiples/shortcuts { Shortcuts }
import ../network { Arc }
import ../ratio { nat }
import ../search_space { SearchSpace }
import ./trail { Demands }

// No type with a planned minimum above 0 may be empty. The planned maximums play no part.
pub fn find_demands(space: SearchSpace, bounds: [Bounds]) -> Demands {
  claim result.are_sound(space.model, bounds)

  var search = Search {
    space,
    demands: Demands(space.network.type_count),
    shortcuts: Shortcuts(space),
  }

  search.start(bounds)
  for group in reverse 0..space.group_count() { search.settle(group) }

  if not search.demands.follow_from(space.model, bounds) {
    panic("records were demanded for a reason that doesn't hold")
  }

  take search.demands
}

type Search { space: read SearchSpace, demands: Demands, shortcuts: Shortcuts }

// Makes the planned minimums' demands, and gives partners to each type that they lead to.
fn Search.start(edit self, bounds: [Bounds]) {
  var queue = Deque<Size>()
  for number, planned in bounds {
    if planned.min() == 0 { continue }
    name = @space.model.types.key_at(number)
    @add(number, Demand { name, records: nat(planned.min()), basis: :planned_minimum }, none)
    queue.push_back(number)
  }

  while queue.pop_front() is some(from) {
    for number in @space.network.leaving[from] {
      arc = @space.network.arcs[number]
      if @demands.latest[arc.to] is none { queue.push_back(arc.to) }
      _ = @raise(arc, arc.step.partners(), :partners(arc.step))
    }
  }
}

// Raises a group's numbers until its ratios hold or the agenda gives up, and then passes them on.
fn Search.settle(edit self, group: Size) {
  space = @space
  members = space.members(group)
  if @demands.latest[members[0]] is none { return }

  var agenda = Agenda(:rising, space, group)
  for member in members.sorted() { agenda.add(member, @demands.records(member)) }

  while agenda.next() is some(from) {
    if @raise_to_multiple(from) is some(raised) { agenda.add(raised, @demands.records(raised)) }
    for number in space.network.leaving[from] {
      arc = space.network.arcs[number]
      if space.is_within_group(arc) and @raise_by_ratio(arc) {
        agenda.add(arc.to, @demands.records(arc.to))
      }
    }
  }

  if agenda.is_cut_short { @demands.is_cut_short = true }
  for member in members {
    for number in space.network.leaving[member] {
      arc = space.network.arcs[number]
      if not space.is_within_group(arc) { _ = @raise_by_ratio(arc) }
    }
  }
}

// Takes a type's tight set to its next multiple, if it's time to. Returns the type that it raised.
fn Search.raise_to_multiple(edit self, type_number: Size) -> Size? {
  mark = try @demands.latest_mark(type_number)
  (lead, records) = try @shortcuts.choose(mark, @demands.trail[mark.place].demand.records)
  if records.compare(@demands.records(lead.type_number)) <= 0 { return none }

  name = @space.model.types.key_at(lead.type_number)
  multiple =
    @demands.multiples.get_or_insert_by(name, () => Frozen.of(@shortcuts.explain(lead.type_number)))
  @add(lead.type_number, Demand { name, records, basis: :multiple(multiple) }, lead.place)
  lead.type_number
}

fn Search.raise_by_ratio(edit self, arc: Arc) -> Bool {
  ratio = arc.ratio else return false
  @raise(arc, ratio.times_rounded_up(@demands.records(arc.from)), :ratio(arc.step))
}

// Demands some records of an arc's target, and returns whether that's more than it had.
fn Search.raise(edit self, arc: Arc, take records: Nat, take basis: Basis) -> Bool {
  if records.compare(@demands.records(arc.to)) <= 0 { return false }
  before = @demands.latest[arc.from] else panic("only a type with records makes demands")
  @add(arc.to, Demand { name: arc.step.to, records, basis }, before)
  true
}

fn Search.add(edit self, type_number: Size, take demand: Demand, before: Size?) {
  mark = @demands.add(type_number, demand, before)
  @shortcuts.note(mark, @demands.trail[mark.place].demand.records)
}
