// Whether a plan works, and how that's put into words.

import big { Nat }
import ./balance { Balance }
import ./ceilings { Most, find_ceilings, find_most, is_within }
import ./chain { explained }
import ./demands { Demands }
import ./empty_types { EmptyType }
import ./model { Bounds, Model }
import ./network { Network, number_of }
import ./plan { are_valid }
import ./populations { Populations, listed }
import ./shortfalls { Shortfall, find_shortfalls }
import ./sizing { grow, populations_of }

pub type Verdict =
  | works(Workable)
  | cannot_be_met(Obstacle)
  // The search was cut short, with neither populations that fit nor a reason why none can.
  | not_settled

// Not every number between a type's suggested records and its most has to work.
pub data Workable { populations: Populations, most_records: Map<Text, Most> }

pub type Obstacle =
  // The first type in the plan that has a minimum above 0, but must be empty.
  | must_be_empty(EmptyType)
  | too_low(LowMaximums)

// Raising each of these maximums to what's needed repairs the plan, unless the search was cut
// short.
pub data LowMaximums { shortfalls: List<Shortfall>, is_cut_short: Bool }

pub Verdict is Shown {
  fn text(self) -> Text {
    match self {
      :works(workable) => explained("The plan works.", "{workable}")
      :cannot_be_met(obstacle) => "The plan can't be met.\n\n{obstacle}"
      :not_settled => "The plan isn't settled: the search was cut short."
    }
  }
}

pub Workable is Shown {
  fn text(self) -> Text { "{@populations}\nMost records: {listed(@most_records)}" }
}

pub Obstacle is Shown {
  fn text(self) -> Text {
    match self {
      :must_be_empty(empty) => "{empty}"
      :too_low(low) => "{low}"
    }
  }
}

pub LowMaximums is Shown {
  fn text(self) -> Text {
    var paragraphs = @shortfalls.map(shortfall => "{shortfall}")
    if @is_cut_short {
      paragraphs.push("More may be needed: the search was cut short.")
    }

    paragraphs.join("\n\n")
  }
}

pub spec fn Obstacle.follows_from(self, model: Model, bounds: [Bounds]) -> Bool {
  match self {
    :must_be_empty(empty) => empty.follows_from(model)
      and model.types.position(empty.name) is some(number)
      and bounds.get(number) is some(planned)
      and planned.min() > 0
    :too_low(low) => not low.shortfalls.is_empty()
      and every shortfall in low.shortfalls { shortfall.follows_from(model, bounds) }
  }
}

// No type with a planned minimum above 0 may be empty.
pub fn judge(
  model: Model,
  network: Network,
  balance: Balance,
  bounds: [Bounds],
  is_empty: [Bool],
) -> Verdict {
  proved require are_valid(bounds, model)
  claim if result is :cannot_be_met(obstacle) { obstacle.follows_from(model, bounds) }

  demands = Frozen.of(Demands.of(model, network, balance, bounds))
  shortfalls = find_shortfalls(model, bounds, demands)
  is_cut_short = demands.is_cut_short
  if not shortfalls.is_empty() {
    return :cannot_be_met(:too_low(LowMaximums { shortfalls, is_cut_short }))
  }

  ceilings = find_ceilings(network, balance, bounds, is_empty)
  var sizes = List.filled_by(bounds.size, number => demands.value.records(number))
  var are_smallest = true
  if is_cut_short {
    // These sizes can overshoot the plan, but the smaller of two solutions is a solution too.
    are_smallest = grow(edit sizes, network, balance)
    cap(edit sizes, ceilings)
  }

  populations = populations_of(model, sizes, are_smallest)
  if not (populations.fit(model) and are_within(sizes, bounds)) {
    if is_cut_short { return :not_settled }
    panic("the suggested populations break a bound")
  }

  most = find_most(model, network, balance, bounds, ceilings, sizes)
  var most_records = Map<Text, Most>()
  for name in model.types { most_records[name] = most[number_of(model, name)] }
  :works(Workable { populations, most_records })
}

fn cap(edit sizes: List<Nat>, ceilings: [Nat?]) {
  for number, ceiling in ceilings {
    if ceiling is some(most) and most.compare(sizes[number]) < 0 { sizes[number] = most }
  }
}

fn are_within(sizes: [Nat], bounds: [Bounds]) -> Bool {
  every number, size in sizes { is_within(size, bounds[number]) }
}
