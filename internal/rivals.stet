// Other numbers of records that an answer is compared with. This file is only here for proofs.
//
// Every search is shown to be right in the same way: whatever bound it finds holds of each rival
// that meets the model. rival_lemmas.stet shows that any data with plain links is such a rival.

import big { Nat }
import ./chain { Step }
import ./model { Model }
import ./network { Arc, Network }

// A number of records for each type, by its number.
pub spec data Rival { counts: List<Int> }

pub spec fn Rival.count(self, number: Int) -> Int {
  opaque

  claim result >= 0

  max(@counts.get(number) else 0, 0)
}

// What a step asks of two types' numbers of records: enough different partners, and its ratio.
pub spec fn step_is_met(step: Step, from: Int, to: Int) -> Bool {
  (if from > 0 { to >= step.min + Int(step.from == step.to) })
    and if step.max is some(max) { step.min * from <= max * to }
}

pub spec fn Rival.count_of(self, type_name: Str, model: Model) -> Int {
  @count(model.types.position(type_name) else -1)
}

pub spec fn Rival.meets_steps(self, model: Model) -> Bool {
  every step: Step {
    if step.is_declared_in(model) {
      step_is_met(step, @count_of(step.from, model), @count_of(step.to, model))
    }
  }
}

// The rest is in the terms that the searches use.

pub spec fn Rival.meets_arc(self, arc: Arc) -> Bool {
  (if @count(arc.from) > 0 { @count(arc.to) >= arc.step.min + Int(arc.from == arc.to) })
    and if arc.ratio is some(ratio) {
      @count(arc.from) * ratio.numerator.value() <= @count(arc.to) * ratio.denominator.value()
    }
}

pub spec fn Rival.meets_arcs(self, network: Network) -> Bool {
  opaque

  every arc in network.arcs { @meets_arc(arc) }
}

pub spec fn Rival.populates(self, has_records: [Bool]) -> Bool {
  every number, is_populated in has_records {
    if is_populated { @count(number) > 0 }
  }
}

pub spec fn Rival.is_at_least(self, sizes: [Nat]) -> Bool {
  every number, size in sizes { size.value() <= @count(number) }
}
