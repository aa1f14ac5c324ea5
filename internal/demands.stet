// The steps of a plan's reasons, and how they're put into words.
//
// In demands/, search.stet finds what a plan's minimums force, and trail.stet keeps each step that
// it takes. check.stet tests those steps on every call, and lemmas.stet shows what that proves.

import big { Nat }
import ./chain { Step }
import ./multiples { Multiple }

// It takes at least this many records of a type.
pub data Demand { name: Text, records: Nat, basis: Basis }

// A step leads to the demand's type, from that of the demand before it.
pub type Basis =
  | planned_minimum
  // The records before, times the step's minimum over its maximum, rounded up.
  | ratio(Frozen<Step>)
  // One record's links all go to different records, and none of those is the record itself.
  | partners(Frozen<Step>)
  // The records before, which are of this same type, rounded up to a multiple of its stride.
  | multiple(Frozen<Multiple>)

pub Demand is Shown {
  fn text(self) -> Text { in_words([self]) }
}

// A line for each demand. A multiple comes after the limits that force it, unless they're above.
pub fn in_words(chain: [Demand]) -> Text {
  var lines = List<Text>(), given = Set<Text>()
  for demand in chain {
    if demand.basis is :multiple(multiple) {
      for limits in multiple.limits() {
        if given.add(limits) { lines.push(limits) }
      }
    }

    lines.push(demand.sentence())
  }

  lines.join("\n")
}

fn Demand.sentence(self) -> Text {
  limits = match @basis {
    :planned_minimum => return "The plan has at least {@records} {@name}."
    :ratio(step) => step.limits()
    :partners(step) => if step.from != step.to {
      "{step.need()}, all different"
    } else if step.from_role is none {
      "{step.need()}, all with different records other than itself"
    } else {
      "{step.need()}, all different and none of them itself"
    }
    :multiple(multiple) =>
      "By the limits above, the number of {@name} is a multiple of {multiple.stride}"
  }

  "{limits}, so it takes at least {@records} {@name}."
}
