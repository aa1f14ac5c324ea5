// Bounds on how many records some of a model's types have.

import ./model { Bounds, Model }

// One entry of a plan. `Planned { name: "Room", records: :at_most(20) }` allows up to 20 rooms.
pub data Planned { name: Text, records: Bounds }

// Each case holds the name of the type that's at fault.
pub type PlanError = unknown_type(Text) | duplicate_type(Text) | invalid_bounds(Text)

pub PlanError is Shown {
  fn text(self) -> Text {
    match self {
      :unknown_type(name) => "the record type {name} is planned, but isn't declared"
      :duplicate_type(name) => "the record type {name} is planned twice"
      :invalid_bounds(name) => "the planned bounds on {name} are negative or in the wrong order"
    }
  }
}

// Returns the bounds on each type's records, by its number. One that's left out may have any.
pub fn bounds_by_number(model: Model, plan: [Planned]) -> List<Bounds> fails PlanError {
  var bounds = List.filled(model.types.size, Bounds.any_number)
  var is_planned = List.filled(model.types.size, false)
  for entry in plan {
    number = model.types.position(entry.name) else fail :unknown_type(entry.name)
    if is_planned[number] { fail :duplicate_type(entry.name) }
    if not entry.records.is_valid() { fail :invalid_bounds(entry.name) }
    bounds[number] = entry.records
    is_planned[number] = true
  }

  bounds
}
