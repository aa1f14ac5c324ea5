// Chains of declared limits, and the exact ratios that they force between populations.

import big { Nat }
import ./model { End, Model, Relationship, Role }
import ./ratio { nat }
import ./side_words { SideWords }

// Two limits of one relationship: each `from` has at least `min` links, and each `to` has at most
// `max`. Both sides count the same links, so min × from ≤ max × to. If there's no `max`, it only
// says that a `from` can't exist without a `to`. `from` is on the side that `end` names.
pub data Step {
  relationship: Text,
  end: End,
  from: Text,
  min: Int,
  to: Text,
  max: Int?,
  // The words for what each `from` has, and for what each `to` has.
  from_role: Role? = none,
  to_role: Role? = none,
}

pub Step is Shown {
  fn text(self) -> Text {
    max = @max else return "{@limits()}."
    "{@limits()}, so {@min} × {@from} ≤ {max} × {@to}."
  }
}

// The step's minimum in words, as the start of a sentence.
internal fn Step.need(self) -> Text {
  "In {@relationship}, each {@from} has at least {@from_side().count(@min, @to)}"
}

// The same, followed by its maximum if it has one.
internal fn Step.limits(self) -> Text {
  max = @max else return @need()
  "{@need()} and each {@to} has at most {@from_side().opposite().count(max, @from)}"
}

// The step's whole sentence, for a relationship that's exact on both sides.
internal fn Step.equality(self) -> Text {
  max = @max else panic("an exact side has a maximum")
  side = @from_side()
  (near, far) = (side.count(@min, @to), side.opposite().count(max, @from))
  "In {@relationship}, each {@from} has exactly {near} and each {@to} has exactly {far}, "
    + "so {@min} × {@from} = {max} × {@to}."
}

fn Step.from_side(self) -> SideWords {
  SideWords {
    end: @end,
    role: @from_role,
    other_role: @to_role,
    is_self_relationship: @from == @to,
  }
}

// How many `to` it takes to give one `from` its links, if none is repeated or leads back to it.
internal fn Step.partners(self) -> Nat {
  claim result.value() == @min + Int(@from == @to)

  nat(@min).add(nat(Int(@from == @to)))
}

// Reads a relationship from one of its ends.
pub fn Step.across(name: Str, relationship: Relationship, end: End) -> Step {
  near = relationship.side(end)
  far = relationship.side(end.other())
  Step {
    relationship: name,
    end,
    from: near.each,
    min: near.has.min(),
    to: far.each,
    max: far.has.max(),
    from_role: near.role,
    to_role: far.role,
  }
}

// Whether the model declares these very limits, and they make each `from` need a `to`. Roles only
// change wording, so they play no part.
pub fn Step.is_declared_in(self, model: Model) -> Bool {
  relationship = model.relationships.get(@relationship) else return false
  near = relationship.side(@end)
  far = relationship.side(@end.other())
  @min >= 1
    and @from == near.each
    and @min == near.has.min()
    and @to == far.each
    and @max == far.has.max()
}

// Whether each step starts where the one before it ends.
pub fn are_joined(steps: [Frozen<Step>]) -> Bool {
  every at in 1..steps.size { steps[at - 1].to == steps[at].from }
}

// Steps that follow one another, all with a maximum. Multiplying their inequalities gives
// min_product × start ≤ max_product × finish.
pub type Chain {
  pub readonly steps: List<Frozen<Step>>,
  pub readonly min_product: Nat,
  pub readonly max_product: Nat,
} where not steps.is_empty()
  claim can_be_multiplied(@steps)
  claim @min_product.value() == product_of_mins(@steps)
  claim @max_product.value() == product_of_maxes(@steps)

pub Chain is Shown {
  fn text(self) -> Text {
    product = "{@min_product} × {@start()} ≤ {@max_product} × {@finish()}"
    verdict = if @is_contradiction() {
      ", which only holds if there's no {@start()}"
    } else if @is_tight() {
      ", so a single link away from any of these limits would break it"
    } else {
      ""
    }

    steps = @steps.map(step => "{step.value}\n").join("")
    "{steps}That gives {product}{verdict}."
  }
}

// Puts a reason under its headline, indented.
pub fn explained(headline: Str, reason: Str) -> Text {
  "{headline}\n  {reason.replace("\n", "\n  ")}"
}

pub spec fn product_of_mins(steps: [Frozen<Step>]) -> Int {
  last = steps.last() else return 1
  product_of_mins(steps[..steps.size - 1]) * last.min
}

// No Chain has a step without a maximum, so the 0 is only there to give every list a value.
pub spec fn product_of_maxes(steps: [Frozen<Step>]) -> Int {
  last = steps.last() else return 1
  product_of_maxes(steps[..steps.size - 1]) * (last.max else 0)
}

pub fn can_be_multiplied(steps: [Frozen<Step>]) -> Bool {
  are_joined(steps) and steps.all(step => step.min >= 1 and step.max is some(max) and max >= 0)
}

pub fn Chain.new(take steps: List<Frozen<Step>>) -> Chain {
  require not steps.is_empty(), can_be_multiplied(steps)

  var min_product = Nat.from_u64(1), max_product = Nat.from_u64(1)
  for step in steps {
    max = step.max else panic("every step of a chain has a maximum")
    min_product = min_product.mul(Nat.from_u64(u64(step.min)))
    max_product = max_product.mul(Nat.from_u64(u64(max)))
  }

  Chain { steps, min_product, max_product }
}

pub fn Chain.start(self) -> Str { @steps[0].from }

pub fn Chain.finish(self) -> Str { @steps[@steps.size - 1].to }

pub fn Chain.is_cycle(self) -> Bool { @start() == @finish() }

// Whether the chain leaves no room for a record of any type that one of its steps starts from.
// Either it's a cycle that makes those types outnumber themselves, or it ends in a maximum of 0.
pub fn Chain.is_contradiction(self) -> Bool {
  (@is_cycle() and @min_product.compare(@max_product) > 0) or @steps[@steps.size - 1].max == 0
}

// Whether the chain is a cycle that only closes if every step's inequality is an equality.
pub fn Chain.is_tight(self) -> Bool { @is_cycle() and @min_product.compare(@max_product) == 0 }

pub fn Chain.is_declared_in(self, model: Model) -> Bool {
  @steps.all(step => step.is_declared_in(model))
}
