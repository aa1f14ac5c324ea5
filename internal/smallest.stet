// What it means for populations to be the smallest. This file is only here for proofs.

import big { Nat }
import ./model { Model, Relationship }
import ./network { Network }
import ./populations { Populations, count_in }
import ./rivals { Rival }

// No rival that meets the model's limits, and populates the same types, has fewer records of any.
pub spec fn has_fewest_records(populations: Populations, model: Model) -> Bool {
  every rival: Rival {
    if rival.meets_steps(model)
        and (every name in model.types {
          if populations.has_records(name) { rival.count_of(name, model) > 0 }
        }) {
      every name in model.types {
        count_in(populations.records, name) <= rival.count_of(name, model)
      }
    }
  }
}

// The fewest links that give every record on both sides its minimum.
pub spec fn least_total(relationship: Relationship, records: Map<Text, Nat>) -> Int {
  max(
    relationship.first.has.min() * count_in(records, relationship.first.each),
    relationship.second.has.min() * count_in(records, relationship.second.each),
  )
}

pub spec fn are_fewest_links(links: Map<Text, Nat>, records: Map<Text, Nat>, model: Model) -> Bool {
  every name, relationship in model.relationships {
    count_in(links, name) == least_total(relationship, records)
  }
}

// The rest says the same in the terms that the search uses.

// No rival that populates these types can do with fewer records of any.
pub spec fn are_forced(sizes: [Nat], network: Network, has_records: [Bool]) -> Bool {
  every rival: Rival {
    if rival.meets_arcs(network) and rival.populates(has_records) { rival.is_at_least(sizes) }
  }
}

pub proof fn forced_sizes_are_fewest(
  populations: Populations,
  model: Model,
  network: Network,
  sizes: [Nat],
  has_records: [Bool],
) {
  require network.describes(model), are_forced(sizes, network, has_records)
  require sizes.size == model.types.size, has_records.size == model.types.size
  require every number, size in sizes {
    count_in(populations.records, model.types.key_at(number)) == size.value()
      and populations.has_records(model.types.key_at(number)) == has_records[number]
  }

  claim has_fewest_records(populations, model)

  // Each arc stands for a declared step, so a rival that meets the model meets the network.
  prove every rival: Rival {
    if rival.meets_steps(model) { rival.meets_arcs(network) }
  }
}
