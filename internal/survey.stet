// What every call first works out about a model: its network, its balance and its empty types.

import ./balance { Balance }
import ./empty_types { EmptyType, find_empty_types }
import ./model { Model }
import ./network { Network, number_of }

pub type Survey {
  pub readonly model: read Model,
  pub readonly network: Network,
  pub readonly balance: Balance,
  // By each type's number. These haven't been checked, so an answer takes them from `empty_type`.
  pub readonly why_empty: List<EmptyType?>,
}
  claim @network.describes(@model) and @why_empty.size == @model.types.size

pub fn Survey.of(model: Model) -> Survey {
  claim identical(result.model, model)

  network = Network.of(model)
  balance = Balance.of(network)
  why_empty = find_empty_types(network, balance)
  Survey { model, network, balance, why_empty }
}

// Why a type must be empty, if it must. The reason is checked against the model here, and not all
// of them at the start, since along a long chain that costs far more than finding them did.
pub fn Survey.empty_type(self, type_number: Size) -> read EmptyType? {
  claim (result is none) == (@why_empty[type_number] is none)
  claim if result is some(empty) {
    @model.types.position(empty.name) == type_number and empty.follows_from(@model)
  }

  if @why_empty[type_number] is not some(empty) { return none }
  if @model.types.position(empty.name) != type_number or not empty.follows_from(@model) {
    panic("a type was found empty for a reason that doesn't hold")
  }

  empty
}

// Every type that must be empty, in the order that they were declared.
pub fn Survey.empty_types(self) -> List<EmptyType> {
  claim every empty in result { empty.follows_from(@model) }

  var found = List<EmptyType>()
  for number in 0..@network.type_count {
    if @empty_type(number) is some(empty) { found.push(empty) }
  }

  found
}

// The first of these declared types that must be empty.
pub fn Survey.first_empty(self, type_names: [Text]) -> EmptyType? {
  claim if result is some(empty) { type_names.has(empty.name) and empty.follows_from(@model) }
  claim if result is none {
    every name in type_names { @why_empty[@model.types.position(name) else 0] is none }
  }

  for name in type_names {
    if @empty_type(number_of(@model, name)) is some(empty) { return empty }
  }

  none
}
