// Whether a plan works, and how that's put into words.

import big { Nat }
import ./balance { Balance }
import ./ceilings { Most, find_ceilings, find_most, is_within, leaves_empty }
import ./chain { explained }
import ./demands { Demands, demands_are_met }
import ./empty_types { EmptyType, are_explained }
import ./largest { Goal, can_have }
import ./model { Bounds, Model }
import ./network { Network }
import ./plan { are_valid, keeps_maximums, reaches_minimums }
import ./populations { Populations, count_in, listed, satisfy_bounds }
import ./shortfalls { Shortfall, find_shortfalls }
import ./sizing { by_name, grow, populations_of }
import ./smallest { Rival, are_fewest_links }

pub type Verdict =
  | works(Workable)
  | cannot_be_met(Obstacle)
  // The search was cut short, with neither populations that fit nor a reason why none can.
  | not_settled

// Not every number between a type's suggested records and its most has to work.
pub data Workable { populations: Populations, most_records: Map<Text, Most> }

pub type Obstacle =
  // The first type in the plan that has a minimum above 0, but must be empty.
  | must_be_empty(EmptyType)
  | too_low(LowMaximums)

// Raising each of these maximums to what's needed repairs the plan, unless the search was cut
// short.
pub data LowMaximums { shortfalls: List<Shortfall>, is_cut_short: Bool }

pub Verdict is Shown {
  fn text(self) -> Text {
    match self {
      :works(workable) => explained("The plan works.", "{workable}")
      :cannot_be_met(obstacle) => "The plan can't be met.\n\n{obstacle}"
      :not_settled => "The plan isn't settled: the search was cut short."
    }
  }
}

pub Workable is Shown {
  fn text(self) -> Text { "{@populations}\nMost records: {listed(@most_records)}" }
}

pub Obstacle is Shown {
  fn text(self) -> Text {
    match self {
      :must_be_empty(empty) => "{empty}"
      :too_low(low) => "{low}"
    }
  }
}

pub LowMaximums is Shown {
  fn text(self) -> Text {
    var paragraphs = @shortfalls.map(shortfall => "{shortfall}")
    if @is_cut_short {
      paragraphs.push("More may be needed: the search was cut short.")
    }

    paragraphs.join("\n\n")
  }
}

pub spec fn Obstacle.follows_from(self, model: Model, bounds: [Bounds]) -> Bool {
  match self {
    :must_be_empty(empty) => empty.follows_from(model)
      and model.types.position(empty.name) is some(number)
      and bounds.get(number) is some(planned)
      and planned.min() > 0
    :too_low(low) => low.follow_from(model, bounds)
  }
}

spec fn LowMaximums.follow_from(self, model: Model, bounds: [Bounds]) -> Bool {
  not @shortfalls.is_empty()
    and (every shortfall in @shortfalls { shortfall.follows_from(model, bounds) })
    and if not @is_cut_short {
      any repaired: Populations { @are_repaired_by(repaired, model, bounds) }
    }
}

// The populations fit the model and the plan, once the maximums that are too low have been raised.
pub spec fn LowMaximums.are_repaired_by(
  self,
  repaired: Populations,
  model: Model,
  bounds: [Bounds],
) -> Bool {
  satisfy_bounds(repaired, model) and every number, planned in bounds {
    name = model.types.key_at(number)
    records = count_in(repaired.records, name)
    records >= planned.min()
      and if planned.max() is some(max) and records > max {
        any shortfall in @shortfalls {
          shortfall.name == name and shortfall.needed.value() == records
        }
      }
  }
}

pub spec fn suit_plan(populations: Populations, model: Model, bounds: [Bounds]) -> Bool {
  satisfy_bounds(populations, model)
    and are_fewest_links(populations.links, populations.records, model)
    and (every number, planned in bounds {
      records = count_in(populations.records, model.types.key_at(number))
      records >= planned.min() and if planned.max() is some(max) { records <= max }
    })
    and every rival: Rival {
      if rival.meets_steps(model) and reaches_minimums(rival, bounds) {
        every number in 0..model.types.size {
          records = count_in(populations.records, model.types.key_at(number))
          (if records > 0 { rival.count(number) > 0 })
            and if populations.are_smallest { records <= rival.count(number) }
        }
      }
    }
}

// The rival has no records of a type that's been shown to be empty, as no real data does.
pub spec fn heeds_empty_types(rival: Rival, model: Model) -> Bool {
  every empty: EmptyType {
    if empty.follows_from(model) { rival.count_of(empty.name, model) == 0 }
  }
}

pub spec fn is_most(most: Most, type_number: Int, model: Model, bounds: [Bounds]) -> Bool {
  match most {
    :records(count) => can_have(model, bounds, type_number, count.value()) and every rival: Rival {
      if rival.meets_steps(model)
          and keeps_maximums(rival, bounds)
          and heeds_empty_types(rival, model) {
        rival.count(type_number) <= count.value()
      }
    }
    :no_limit => every goal: Goal { can_have(model, bounds, type_number, goal.records) }
    :not_known => true
  }
}

pub spec fn are_most(most_records: Map<Text, Most>, model: Model, bounds: [Bounds]) -> Bool {
  every number in 0..model.types.size {
    most_records.get(model.types.key_at(number)) is some(most)
      and is_most(most, number, model, bounds)
  }
}

pub spec fn Verdict.follows_from(self, model: Model, bounds: [Bounds]) -> Bool {
  match self {
    :works(workable) => suit_plan(workable.populations, model, bounds)
      and are_most(workable.most_records, model, bounds)
    :cannot_be_met(obstacle) => obstacle.follows_from(model, bounds)
    :not_settled => true
  }
}

// No type with a planned minimum above 0 may be empty.
pub fn judge(
  model: Model,
  network: Network,
  balance: Balance,
  bounds: [Bounds],
  why_empty: [EmptyType?],
) -> Verdict {
  proved require network.describes(model), are_valid(bounds, model)
  proved require are_explained(why_empty, model)
  claim result.follows_from(model, bounds)

  demands = Frozen.of(Demands.of(model, network, balance, bounds))
  if find_low_maximums(model, bounds, demands) is some(low) { return :cannot_be_met(:too_low(low)) }

  is_empty = why_empty.map(entry => entry is not none)
  ceilings = find_ceilings(network, balance, bounds, is_empty)
  populations = find_populations(model, network, balance, bounds, demands.value, ceilings)
    else return :not_settled

  most = find_most(model, network, balance, bounds, ceilings, populations.records.values())
  prove every rival: Rival {
    if rival.meets_steps(model) { rival.meets_arcs(network) }
  }

  prove every rival: Rival {
    if heeds_empty_types(rival, model) { leaves_empty(rival, is_empty) }
  }

  :works(Workable { populations, most_records: by_name(model, most) })
}

fn find_low_maximums(model: Model, bounds: [Bounds], demands: Frozen<Demands>) -> LowMaximums? {
  proved require are_valid(bounds, model), demands.value.are_sound(model, bounds)
  claim if result is some(low) { low.follow_from(model, bounds) }

  shortfalls = find_shortfalls(model, bounds, demands)
  if shortfalls.is_empty() { return none }
  low = LowMaximums { shortfalls, is_cut_short: demands.is_cut_short }
  if not low.is_cut_short {
    sizes = demands.value.sizes()
    repaired = populations_of(model, sizes, are_smallest: true)
    if not (repaired.fit(model) and reach_minimums(sizes, bounds)) {
      panic("raising the maximums wouldn't repair the plan")
    }
  }

  low
}

// Returns none if the search was cut short, and what it found doesn't fit.
fn find_populations(
  model: Model,
  network: Network,
  balance: Balance,
  bounds: [Bounds],
  demands: Demands,
  ceilings: [Nat?],
) -> Populations? {
  proved require network.describes(model), are_valid(bounds, model)
  proved require demands.are_sound(model, bounds)
  claim if result is some(populations) { suit_plan(populations, model, bounds) }
  claim if result is none { demands.is_cut_short }

  forced = demands.sizes()
  var sizes = copy forced, are_smallest = true
  if demands.is_cut_short {
    // These sizes can overshoot the plan, but the smaller of two solutions is a solution too.
    are_smallest = grow(edit sizes, network, balance)
    cap(edit sizes, ceilings)
  }

  if any number, size in sizes { forced[number].is_zero() and not size.is_zero() } {
    panic("the wrong types were given records")
  }

  prove every rival: Rival {
    if rival.meets_steps(model) and reaches_minimums(rival, bounds) {
      rival.meets_arcs(network) and rival.is_at_least(forced)
    }
  } by {
    if rival.meets_steps(model) and reaches_minimums(rival, bounds) {
      demands_are_met(demands, model, bounds, rival)
    }
  }

  populations = populations_of(model, sizes, are_smallest)
  if populations.fit(model) and are_within(sizes, bounds) { return populations }
  if not demands.is_cut_short { panic("the suggested populations break a bound") }
  none
}

fn cap(edit sizes: List<Nat>, ceilings: [Nat?]) {
  claim sizes.size == old sizes.size
  claim every number, size in sizes { size.value() <= (old sizes)[number].value() }

  for number, ceiling in ceilings {
    if ceiling is some(most) and most.compare(sizes[number]) < 0 { sizes[number] = most }
  }
}

fn reach_minimums(sizes: [Nat], bounds: [Bounds]) -> Bool {
  every number, planned in bounds { is_within(sizes[number], :at_least(planned.min())) }
}

fn are_within(sizes: [Nat], bounds: [Bounds]) -> Bool {
  every number, planned in bounds { is_within(sizes[number], planned) }
}
