// Bounds on how many records some of a model's types have.

import ./model { Bounds, Model }
import ./rivals { Rival }

// One entry of a plan. `Planned { name: "Room", records: :at_most(20) }` allows up to 20 rooms.
pub data Planned { name: Text, records: Bounds }

// Each case holds the name of the type that's at fault.
pub type PlanError = unknown_type(Text) | duplicate_type(Text) | invalid_bounds(Text)

pub PlanError is Shown {
  fn text(self) -> Text {
    match self {
      :unknown_type(name) => "the record type {name} is planned, but isn't declared"
      :duplicate_type(name) => "the record type {name} is planned twice"
      :invalid_bounds(name) => "the planned bounds on {name} are negative or in the wrong order"
    }
  }
}

pub spec fn is_at_fault(plan: [Planned], at: Int, model: Model) -> Bool {
  plan.get(at) is some(entry)
    and (not model.types.has(entry.name)
      or not entry.records.is_valid()
      or any earlier in 0..at { plan[earlier].name == entry.name })
}

pub spec fn names_first_fault(mistake: PlanError, plan: [Planned], model: Model) -> Bool {
  name = match mistake {
    :unknown_type(name) | :duplicate_type(name) | :invalid_bounds(name) => name
  }

  any at, entry in plan {
    entry.name == name
      and is_at_fault(plan, at, model)
      and every earlier in 0..at { not is_at_fault(plan, earlier, model) }
  }
}

pub spec fn are_valid(bounds: [Bounds], model: Model) -> Bool {
  bounds.size == model.types.size and every planned in bounds { planned.is_valid() }
}

// The bounds are the plan's, with none lost and none added.
pub spec fn stand_for(bounds: [Bounds], plan: [Planned], model: Model) -> Bool {
  are_valid(bounds, model)
    and (every entry in plan {
      model.types.position(entry.name) is some(number) and bounds[number] == entry.records
    })
    and every number, planned in bounds {
      planned is :any_number or any entry in plan {
        entry.name == model.types.key_at(number) and entry.records == planned
      }
    }
}

pub spec fn reaches_minimums(rival: Rival, bounds: [Bounds]) -> Bool {
  every number, planned in bounds { planned.min() <= rival.count(number) }
}

pub spec fn keeps_maximums(rival: Rival, bounds: [Bounds]) -> Bool {
  every number, planned in bounds {
    if planned.max() is some(max) { rival.count(number) <= max }
  }
}

// Returns the bounds on each type's records, by its number. One that's left out may have any.
pub fn bounds_by_number(model: Model, plan: [Planned]) -> List<Bounds> fails PlanError {
  claim if succeeds { stand_for(result, plan, model) }
  claim if succeeds {
    every at in 0..plan.size { not is_at_fault(plan, at, model) }
  }

  claim if fails PlanError(mistake) { names_first_fault(mistake, plan, model) }

  var bounds = List.filled(model.types.size, Bounds.any_number)
  var is_planned = List.filled(model.types.size, false)
  for at, entry in plan {
    invariant every earlier in 0..at { not is_at_fault(plan, earlier, model) }
    invariant every each, is_named in is_planned {
      is_named == any earlier in 0..at { plan[earlier].name == model.types.key_at(each) }
    }

    number = model.types.position(entry.name) else fail :unknown_type(entry.name)
    if is_planned[number] { fail :duplicate_type(entry.name) }
    if not entry.records.is_valid() { fail :invalid_bounds(entry.name) }
    bounds[number] = entry.records
    is_planned[number] = true
  }

  bounds
}
