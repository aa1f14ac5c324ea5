// The planned maximums that are too low for the planned minimums.

import big { Nat }
import ./chain { explained }
import ./demands { Demand, Demands }
import ./model { Bounds, Model }
import ./ratio { nat }

// The planned minimums force `needed` records of this type, which is more than its planned maximum.
pub type Shortfall {
  pub readonly name: Text,
  pub readonly needed: Nat,
  pub readonly planned_max: Int,
  demands: Frozen<Demands>,
  type_number: Size,
}

// A planned minimum, and then each step from there. The last one demands the needed records.
pub fn Shortfall.reason(self) -> List<Demand> { @demands.value.chain_to(@type_number) }

pub Shortfall is Equal {
  fn equals(self, other: Shortfall) -> Bool {
    @planned_max == other.planned_max and @reason() == other.reason()
  }
}

pub Shortfall is Shown {
  fn text(self) -> Text {
    headline = "It takes at least {@needed} {@name}, but the plan has at most {@planned_max}."
    explained(headline, @reason().map(demand => "{demand}").join("\n"))
  }
}

// Returns them in the model's order of types.
pub fn find_shortfalls(
  model: Model,
  bounds: [Bounds],
  demands: Frozen<Demands>,
) -> List<Shortfall> {
  var found = List<Shortfall>()
  for type_number, planned in bounds {
    planned_max = planned.max() else continue
    needed = demands.value.records(type_number)
    if needed.compare(nat(planned_max)) <= 0 { continue }
    name = model.types.key_at(type_number)
    found.push(Shortfall { name, needed, planned_max, demands, type_number })
  }

  found
}
