// What it means for populations to be the smallest. This file is only here for proofs.

import big { Nat }
import ./chain { Step }
import ./model { Model, Relationship }
import ./network { Arc, Network }
import ./populations { Populations, count_in }

// Some other numbers of records that a suggestion is compared with, by each type's number.
pub spec data Rival { counts: List<Int> }

pub spec fn Rival.count(self, number: Int) -> Int {
  opaque

  claim result >= 0

  max(@counts.get(number) else 0, 0)
}

// What a step asks of two types' numbers of records: enough different partners, and its ratio.
pub spec fn step_is_met(step: Step, from: Int, to: Int) -> Bool {
  (if from > 0 { to >= step.min + Int(step.from == step.to) })
    and if step.max is some(max) { step.min * from <= max * to }
}

pub spec fn Rival.count_of(self, type_name: Str, model: Model) -> Int {
  @count(model.types.position(type_name) else -1)
}

pub spec fn Rival.meets_steps(self, model: Model) -> Bool {
  every step: Step {
    if step.is_declared_in(model) {
      step_is_met(step, @count_of(step.from, model), @count_of(step.to, model))
    }
  }
}

// No rival that meets the model's limits, and populates the same types, has fewer records of any.
pub spec fn has_fewest_records(populations: Populations, model: Model) -> Bool {
  every rival: Rival {
    if rival.meets_steps(model)
        and (every name in model.types {
          if populations.has_records(name) { rival.count_of(name, model) > 0 }
        }) {
      every name in model.types {
        count_in(populations.records, name) <= rival.count_of(name, model)
      }
    }
  }
}

// The fewest links that give every record on both sides its minimum.
pub spec fn least_total(relationship: Relationship, records: Map<Text, Nat>) -> Int {
  max(
    relationship.first.has.min() * count_in(records, relationship.first.each),
    relationship.second.has.min() * count_in(records, relationship.second.each),
  )
}

pub spec fn are_fewest_links(links: Map<Text, Nat>, records: Map<Text, Nat>, model: Model) -> Bool {
  every name, relationship in model.relationships {
    count_in(links, name) == least_total(relationship, records)
  }
}

// The rest says the same in the terms that the search uses.

pub spec fn Rival.meets_arc(self, arc: Arc) -> Bool {
  (if @count(arc.from) > 0 { @count(arc.to) >= arc.step.min + Int(arc.from == arc.to) })
    and if arc.ratio is some(ratio) {
      @count(arc.from) * ratio.numerator.value() <= @count(arc.to) * ratio.denominator.value()
    }
}

pub spec fn Rival.meets_arcs(self, network: Network) -> Bool {
  opaque

  every arc in network.arcs { @meets_arc(arc) }
}

pub spec fn Rival.populates(self, has_records: [Bool]) -> Bool {
  every number, is_populated in has_records {
    if is_populated { @count(number) > 0 }
  }
}

pub spec fn Rival.is_at_least(self, sizes: [Nat]) -> Bool {
  every number, size in sizes { size.value() <= @count(number) }
}

// No rival that populates these types can do with fewer records of any.
pub spec fn are_forced(sizes: [Nat], network: Network, has_records: [Bool]) -> Bool {
  every rival: Rival {
    if rival.meets_arcs(network) and rival.populates(has_records) { rival.is_at_least(sizes) }
  }
}

pub proof fn forced_sizes_are_fewest(
  populations: Populations,
  model: Model,
  network: Network,
  sizes: [Nat],
  has_records: [Bool],
) {
  require network.describes(model), are_forced(sizes, network, has_records)
  require sizes.size == model.types.size, has_records.size == model.types.size
  require every number, size in sizes {
    count_in(populations.records, model.types.key_at(number)) == size.value()
      and populations.has_records(model.types.key_at(number)) == has_records[number]
  }

  claim has_fewest_records(populations, model)

  prove every rival: Rival {
    if rival.meets_steps(model) { rival.meets_arcs(network) }
  }
}
