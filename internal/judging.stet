// Puts a plan's searches together into a verdict.

import big { Nat }
import ./ceilings { find_ceilings, find_most, is_within, leaves_empty }
import ./demands/search { find_demands }
import ./demands/trail { Demands, demands_are_met }
import ./model { Bounds, Model }
import ./plan { are_valid, reaches_minimums }
import ./populations { Populations }
import ./rivals { Rival }
import ./search_space { SearchSpace }
import ./shortfalls { find_shortfalls }
import ./sizing { by_name, grow, populations_of }
import ./survey { Survey }
import ./verdict { LowMaximums, Verdict, Workable, heeds_empty_types, suit_plan }

// No type with a planned minimum above 0 may be empty.
pub fn judge(survey: Survey, bounds: [Bounds]) -> Verdict {
  proved require are_valid(bounds, survey.model)
  claim result.follows_from(survey.model, bounds)

  model = survey.model
  space = SearchSpace.of(survey)
  demands = Frozen.of(find_demands(space, bounds))
  if find_low_maximums(model, bounds, demands) is some(low) { return :cannot_be_met(:too_low(low)) }

  is_empty =
    List.filled_by(space.network.type_count, number => survey.empty_type(number) is not none)
  ceilings = find_ceilings(space, bounds, is_empty)
  populations = find_populations(space, bounds, demands.value, ceilings) else return :not_settled

  most = find_most(space, bounds, ceilings, populations.records.values())
  prove every rival: Rival {
    if rival.meets_steps(model) { rival.meets_arcs(space.network) }
  }

  prove every rival: Rival {
    if heeds_empty_types(rival, model) { leaves_empty(rival, is_empty) }
  }

  :works(Workable { populations, most_records: by_name(model, most) })
}

fn find_low_maximums(model: Model, bounds: [Bounds], demands: Frozen<Demands>) -> LowMaximums? {
  proved require are_valid(bounds, model), demands.value.are_sound(model, bounds)
  claim if result is some(low) { low.follow_from(model, bounds) }

  shortfalls = find_shortfalls(model, bounds, demands)
  if shortfalls.is_empty() { return none }
  low = LowMaximums { shortfalls, is_cut_short: demands.is_cut_short }
  if not low.is_cut_short {
    sizes = demands.value.sizes()
    repaired = populations_of(model, sizes, are_smallest: true)
    if not (repaired.fit(model) and reach_minimums(sizes, bounds)) {
      panic("raising the maximums wouldn't repair the plan")
    }
  }

  low
}

// Returns none if the search was cut short, and what it found doesn't fit.
fn find_populations(
  space: SearchSpace,
  bounds: [Bounds],
  demands: Demands,
  ceilings: [Nat?],
) -> Populations? {
  proved require are_valid(bounds, space.model), demands.are_sound(space.model, bounds)
  claim if result is some(populations) { suit_plan(populations, space.model, bounds) }
  claim if result is none { demands.is_cut_short }

  model = space.model
  forced = demands.sizes()
  var sizes = copy forced, are_smallest = true
  if demands.is_cut_short {
    // These sizes can overshoot the plan, but the smaller of two solutions is a solution too.
    are_smallest = grow(edit sizes, space)
    cap(edit sizes, ceilings)
  }

  if any number, size in sizes { forced[number].is_zero() and not size.is_zero() } {
    panic("the wrong types were given records")
  }

  prove every rival: Rival {
    if rival.meets_steps(model) and reaches_minimums(rival, bounds) {
      rival.meets_arcs(space.network) and rival.is_at_least(forced)
    }
  } by {
    if rival.meets_steps(model) and reaches_minimums(rival, bounds) {
      demands_are_met(demands, model, bounds, rival)
    }
  }

  populations = populations_of(model, sizes, are_smallest)
  if populations.fit(model) and are_within(sizes, bounds) { return populations }
  if not demands.is_cut_short { panic("the suggested populations break a bound") }
  none
}

fn cap(edit sizes: List<Nat>, ceilings: [Nat?]) {
  claim sizes.size == old sizes.size
  claim every number, size in sizes { size.value() <= (old sizes)[number].value() }

  for number, ceiling in ceilings {
    if ceiling is some(most) and most.compare(sizes[number]) < 0 { sizes[number] = most }
  }
}

fn reach_minimums(sizes: [Nat], bounds: [Bounds]) -> Bool {
  every number, planned in bounds { is_within(sizes[number], :at_least(planned.min())) }
}

fn are_within(sizes: [Nat], bounds: [Bounds]) -> Bool {
  every number, planned in bounds { is_within(sizes[number], planned) }
}
