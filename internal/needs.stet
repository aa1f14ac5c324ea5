// Which types can't be done without, if some others are to have records.

import graph { Graph }
import ./model { Model }
import ./network { Arc, number_of }
import ./survey { Survey }

// Whether no mandatory side leads out of these types. An optional side may lead anywhere.
pub spec fn is_self_sufficient(type_names: [Text], model: Model) -> Bool {
  every _, relationship in model.relationships {
    (first, second) = (relationship.first, relationship.second)
    (if type_names.has(first.each) and first.has.min() > 0 { type_names.has(second.each) })
      and if type_names.has(second.each) and second.has.min() > 0 { type_names.has(first.each) }
  }
}

// A type is needed if it's in every self-sufficient set that has the wanted types. That's to say
// that it's wanted, or that mandatory sides alone lead to it from one that is.
pub spec fn is_needed(type_name: Str, wanted: [Text], model: Model) -> Bool {
  opaque

  every kept: List<Text> {
    if is_self_sufficient(kept, model) and (every name in wanted { kept.has(name) }) {
      kept.has(type_name)
    }
  }
}

// Returns a flag for each type, by its number.
pub fn find_needed_types(survey: Survey, wanted: [Text]) -> List<Bool> {
  claim result.size == survey.model.types.size
  claim every number, is_found in result {
    if is_found {
      is_needed(survey.model.types.key_at(number), wanted, survey.model)
    }
  }

  Survey { model, network, .. } = survey
  edges = network.arcs.map(arc => (Int(arc.from), Int(arc.to)))
  needs = Graph.from_edges(network.type_count, edges) else panic("every arc joins declared types")
  starts = wanted.map(name => Int(number_of(model, name)))

  // allow(slow-guard): it looks at each wanted type once.
  reached = needs.reachable(starts)
  var found = List.filled(network.type_count, false)
  for at, number in reached {
    invariant found.size == model.types.size
    invariant every earlier in 0..at {
      is_needed(model.types.key_at(reached[earlier]), wanted, model)
    }

    invariant every each, is_found in found {
      if is_found { is_needed(model.types.key_at(each), wanted, model) }
    }

    prove every name in wanted { is_needed(name, wanted, model) }
    prove every arc in network.arcs {
      if is_needed(model.types.key_at(arc.from), wanted, model) {
        is_needed(model.types.key_at(arc.to), wanted, model)
      }
    } by {
      need_crosses_arc(arc, wanted, model)
    }

    prove is_needed(model.types.key_at(number), wanted, model)
    found[number] = true
  }

  found
}

proof fn need_crosses_arc(arc: Arc, wanted: [Text], model: Model) {
  require arc.is_declared_in(model)
  claim if is_needed(arc.step.from, wanted, model) { is_needed(arc.step.to, wanted, model) }
}
