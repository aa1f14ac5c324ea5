// Whether a plan works, how that's put into words, and what each answer promises.

import ./ceilings { Most }
import ./chain { explained }
import ./empty_types { EmptyType }
import ./largest { Goal, can_have }
import ./model { Bounds, Model }
import ./plan { keeps_maximums, reaches_minimums }
import ./populations { Populations, count_in, listed, satisfy_bounds }
import ./rivals { Rival }
import ./shortfalls { Shortfall }
import ./smallest { are_fewest_links }

pub type Verdict =
  | works(Workable)
  | cannot_be_met(Obstacle)
  // The search was cut short, with neither populations that fit nor a reason why none can.
  | not_settled

// Not every number between a type's suggested records and its most has to work.
pub data Workable { populations: Populations, most_records: Map<Text, Most> }

pub type Obstacle =
  // The first type in the plan that has a minimum above 0, but must be empty.
  | must_be_empty(EmptyType)
  | too_low(LowMaximums)

// Raising each of these maximums to what's needed repairs the plan, unless the search was cut
// short.
pub data LowMaximums { shortfalls: List<Shortfall>, is_cut_short: Bool }

pub Verdict is Shown {
  fn text(self) -> Text {
    match self {
      :works(workable) => explained("The plan works.", "{workable}")
      :cannot_be_met(obstacle) => "The plan can't be met.\n\n{obstacle}"
      :not_settled => "The plan isn't settled: the search was cut short."
    }
  }
}

pub Workable is Shown {
  fn text(self) -> Text { "{@populations}\nMost records: {listed(@most_records)}" }
}

pub Obstacle is Shown {
  fn text(self) -> Text {
    match self {
      :must_be_empty(empty) => "{empty}"
      :too_low(low) => "{low}"
    }
  }
}

pub LowMaximums is Shown {
  fn text(self) -> Text {
    var paragraphs = @shortfalls.map(shortfall => "{shortfall}")
    if @is_cut_short {
      paragraphs.push("More may be needed: the search was cut short.")
    }

    paragraphs.join("\n\n")
  }
}

pub spec fn Obstacle.follows_from(self, model: Model, bounds: [Bounds]) -> Bool {
  match self {
    :must_be_empty(empty) => empty.follows_from(model)
      and model.types.position(empty.name) is some(number)
      and bounds.get(number) is some(planned)
      and planned.min() > 0
    :too_low(low) => low.follow_from(model, bounds)
  }
}

pub spec fn LowMaximums.follow_from(self, model: Model, bounds: [Bounds]) -> Bool {
  not @shortfalls.is_empty()
    and (every shortfall in @shortfalls { shortfall.follows_from(model, bounds) })
    and if not @is_cut_short {
      any repaired: Populations { @are_repaired_by(repaired, model, bounds) }
    }
}

// The populations fit the model and the plan, once the maximums that are too low have been raised.
pub spec fn LowMaximums.are_repaired_by(
  self,
  repaired: Populations,
  model: Model,
  bounds: [Bounds],
) -> Bool {
  satisfy_bounds(repaired, model) and every number, planned in bounds {
    name = model.types.key_at(number)
    records = count_in(repaired.records, name)
    records >= planned.min()
      and if planned.max() is some(max) and records > max {
        any shortfall in @shortfalls {
          shortfall.name == name and shortfall.needed.value() == records
        }
      }
  }
}

// The populations fit the model and the plan, and have nothing that they're known not to need.
pub spec fn suit_plan(populations: Populations, model: Model, bounds: [Bounds]) -> Bool {
  satisfy_bounds(populations, model)
    and are_fewest_links(populations.links, populations.records, model)
    and (every number, planned in bounds {
      records = count_in(populations.records, model.types.key_at(number))
      records >= planned.min() and if planned.max() is some(max) { records <= max }
    })
    and every rival: Rival {
      if rival.meets_steps(model) and reaches_minimums(rival, bounds) {
        every number in 0..model.types.size {
          records = count_in(populations.records, model.types.key_at(number))
          (if records > 0 { rival.count(number) > 0 })
            and if populations.are_smallest { records <= rival.count(number) }
        }
      }
    }
}

// The rival has no records of a type that's been shown to be empty, as no real data does.
pub spec fn heeds_empty_types(rival: Rival, model: Model) -> Bool {
  every empty: EmptyType {
    if empty.follows_from(model) { rival.count_of(empty.name, model) == 0 }
  }
}

pub spec fn is_most(most: Most, type_number: Int, model: Model, bounds: [Bounds]) -> Bool {
  match most {
    :records(count) => can_have(model, bounds, type_number, count.value()) and every rival: Rival {
      if rival.meets_steps(model)
          and keeps_maximums(rival, bounds)
          and heeds_empty_types(rival, model) {
        rival.count(type_number) <= count.value()
      }
    }
    :no_limit => every goal: Goal { can_have(model, bounds, type_number, goal.records) }
    :not_known => true
  }
}

pub spec fn are_most(most_records: Map<Text, Most>, model: Model, bounds: [Bounds]) -> Bool {
  every number in 0..model.types.size {
    most_records.get(model.types.key_at(number)) is some(most)
      and is_most(most, number, model, bounds)
  }
}

pub spec fn Verdict.follows_from(self, model: Model, bounds: [Bounds]) -> Bool {
  match self {
    :works(workable) => suit_plan(workable.populations, model, bounds)
      and are_most(workable.most_records, model, bounds)
    :cannot_be_met(obstacle) => obstacle.follows_from(model, bounds)
    :not_settled => true
  }
}
