// The planned maximums that are too low for the planned minimums.

import big { Nat }
import ./chain { explained }
import ./demands { Demand, in_words }
import ./demands/trail { Demands, chains_are_sound, demands_are_met, is_chain }
import ./model { Bounds, Model }
import ./plan { reaches_minimums }
import ./ratio { nat }
import ./rivals { Rival }

// The planned minimums force `needed` records of this type, which is more than its planned maximum.
pub type Shortfall {
  pub readonly name: Text,
  pub readonly needed: Nat,
  pub readonly planned_max: Int,
  demands: Frozen<Demands>,
  type_number: Size,
}

// A planned minimum, and then each step from there. The last one demands the needed records.
pub fn Shortfall.reason(self) -> List<Demand> { @demands.value.chain_to(@type_number) }

pub Shortfall is Equal {
  fn equals(self, other: Shortfall) -> Bool {
    @planned_max == other.planned_max and @reason() == other.reason()
  }
}

pub Shortfall is Shown {
  fn text(self) -> Text {
    headline = "It takes at least {@needed} {@name}, but the plan has at most {@planned_max}."
    explained(headline, in_words(@reason()))
  }
}

pub spec fn Shortfall.follows_from(self, model: Model, bounds: [Bounds]) -> Bool {
  @demands.value.are_sound(model, bounds)
    and model.types.position(@name) == @type_number
    and @needed.value() == @demands.value.count(@type_number)
    and bounds.get(@type_number) is some(planned)
    and planned.max() == @planned_max
    and 0 <= @planned_max < @needed.value()
}

pub proof fn shortfall_is_needed(
  shortfall: Shortfall,
  model: Model,
  bounds: [Bounds],
  rival: Rival,
) {
  require shortfall.follows_from(model, bounds)
  require rival.meets_steps(model), reaches_minimums(rival, bounds)
  claim shortfall.needed.value() <= rival.count_of(shortfall.name, model)

  demands_are_met(shortfall.demands.value, model, bounds, rival)
}

pub proof fn shortfall_is_explained(shortfall: Shortfall, model: Model, bounds: [Bounds]) {
  require shortfall.follows_from(model, bounds)
  claim if shortfall.reason() returns chain {
    is_chain(chain, model, bounds)
      and chain.last() is some(last)
      and last.name == shortfall.name
      and last.records.value() == shortfall.needed.value()
  }

  chains_are_sound(shortfall.demands.value, shortfall.type_number, model, bounds)
}

// Returns them in the model's order of types.
pub fn find_shortfalls(
  model: Model,
  bounds: [Bounds],
  demands: Frozen<Demands>,
) -> List<Shortfall> {
  proved require demands.value.are_sound(model, bounds), bounds.size == model.types.size
  claim every shortfall in result { shortfall.follows_from(model, bounds) }
  claim every number, planned in bounds {
    if planned.max() is some(max) and demands.value.count(number) > max {
      any shortfall in result {
        shortfall.name == model.types.key_at(number)
          and shortfall.needed.value() == demands.value.count(number)
      }
    }
  }

  var found = List<Shortfall>()
  for type_number, planned in bounds {
    planned_max = planned.max() else continue
    needed = demands.value.records(type_number)
    if needed.compare(nat(planned_max)) <= 0 { continue }
    name = model.types.key_at(type_number)
    found.push(Shortfall { name, needed, planned_max, demands, type_number })
  }

  found
}
