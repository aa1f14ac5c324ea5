// The declared limits that only let a type's records come in multiples of some number.
//
// With teams of exactly 11 and tables of exactly 12, people only come in multiples of 132. That
// multiple passes through these files, in this order:
//
// 1. tight_sets.stet finds that Person, Team and Table are held in fixed proportions.
// 2. multiples/strides.stet gives them strides of 132, 12 and 11. Sizing and a plan's ceilings just
//    round to those.
// 3. A plan's demands have to give reasons. So multiples/shortcuts.stet chooses when one goes
//    straight to a multiple, and picks the limits that its `Multiple` holds.
// 4. This file checks that `Multiple` against the model, and puts it into words.
//
// Steps 2 and 4 don't trust the ones before them. Both ask multiples/proportions.stet, which is
// proved, whether some limits really force a stride.

import big { Nat }
import ./chain { Step }
import ./model { Model }
import ./multiples/proportions { divides, forced_strides }
import ./network { Arc, number_of }
import ./rivals { Rival, step_is_met }

// The steps lead from one type to others and back, with no room to spare, which holds them all in
// fixed proportions. They only have whole numbers of records if that type's is a multiple of
// `stride`.
pub data Multiple { stride: Nat, steps: List<Frozen<Step>> }

// A sentence for each relationship. One that's crossed both ways is exact on both sides.
internal fn Multiple.limits(self) -> List<Text> {
  crossed = Set.of(@steps.map(step => (step.relationship, step.end)))
  var sentences = List<Text>(), given = Set<Text>()
  for step in @steps {
    if not given.add(step.relationship) { continue }
    is_exact = crossed.has((step.relationship, step.end.other()))
    sentences.push(if is_exact { step.equality() } else { "{step.value}" })
  }

  sentences
}

spec fn meets_each(rival: Rival, steps: [Frozen<Step>], model: Model) -> Bool {
  every step in steps {
    step_is_met(step.value, rival.count_of(step.from, model), rival.count_of(step.to, model))
  }
}

// The model declares these steps, and they alone make the type's records a multiple of the stride.
pub spec fn Multiple.is_forced(self, type_name: Str, model: Model) -> Bool {
  @stride.value() > 0
    and (every step in @steps { step.is_declared_in(model) })
    and every rival: Rival {
      if meets_each(rival, @steps, model) {
        divides(@stride.value(), rival.count_of(type_name, model))
      }
    }
}

// Checks the steps against the model alone, without trusting the search that found them.
internal fn Multiple.follows_from(self, type_name: Str, model: Model) -> Bool {
  claim if result { @is_forced(type_name, model) }

  if @stride.is_zero() or not @steps.all(step => step.is_declared_in(model)) { return false }
  arcs = @steps.map(step => Arc.of(step, model))
  forced_strides(number_of(model, type_name), @stride, arcs) is not none
}
