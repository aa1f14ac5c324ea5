// All that's found out about a model, and how it's put into words.

import ./chain { Chain, explained }
import ./empty_types { EmptyType }
import ./model { End }
import ./populations { Populations }
import ./unreachable_limits { UnreachableLimit }

pub data Report {
  // The types that have no records in any finite data, in the order that they were declared.
  empty_types: List<EmptyType>,
  // The limits that no record of the other types can reach, in the order that they were declared.
  unreachable_limits: List<UnreachableLimit>,
  // Workable sizes, in which every type but the empty ones has records.
  populations: Populations,
}

// Whether some finite data has records of every type.
pub fn Report.is_satisfiable(self) -> Bool { @empty_types.is_empty() }

// A finding's own text has its whole reason. Here, each chain is only written out once, under all
// the findings that rest on it directly.
pub Report is Shown {
  fn text(self) -> Text {
    var outline = Outline {}
    for empty in @empty_types {
      if empty.path.is_empty() {
        outline.add_under_chain(empty.headline(), empty.contradiction)
      }
    }

    for empty in @empty_types {
      if empty.path.first() is some(step) { outline.add(empty.headline(), "{step.value}") }
    }

    for limit in @unreachable_limits {
      match limit.cause {
        :tight_cycle(cycle) => outline.add_under_chain(limit.headline(), cycle)
        :other_type_is_empty(empty) => outline.add(limit.headline(), empty.headline())
        :other_side_allows_none(_) => outline.add(limit.headline(), limit.reason())
      }
    }

    var paragraphs = outline.sections.map(each => explained(each.headlines.join("\n"), each.reason))
    if @is_satisfiable() or @populations.records.any((_, count) => not count.is_zero()) {
      paragraphs.push(explained("These populations work.", "{@populations}"))
    } else {
      paragraphs.push("No type can have any records.")
    }

    paragraphs.join("\n\n")
  }
}

type Section { headlines: List<Text>, reason: Text }

// No two chains in a report start with the same step, so that step's place identifies a chain.
type Outline { sections: List<Section> = [], section_of_chain: Map<(Text, End), Size> = Map() }

fn Outline.add(edit self, take headline: Text, take reason: Text) {
  @sections.push(Section { headlines: [headline], reason })
}

fn Outline.add_under_chain(edit self, take headline: Text, chain: Frozen<Chain>) {
  key = (chain.steps[0].relationship, chain.steps[0].end)
  if @section_of_chain.get(key) is some(at) {
    @sections[at].headlines.push(headline)
  } else {
    @section_of_chain[key] = @sections.size
    @add(headline, "{chain.value}")
  }
}
