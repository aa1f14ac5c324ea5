// Reads printed limits as a modeller would, with only the text and the model to go by.

import ../cardinality { End, Model, Relationship, Step, analyze }
import ../internal/samples { random_model }

// The one side that the words can mean. `counted` starts with a number and says what it counts.
fn side_meant(relationship: Relationship, type_name: Str, counted: [Str]) -> End {
  is_directed = counted[1] is "outgoing" | "incoming"
  ends = End.all.filter(end => {
    relationship.side(end).each == type_name
      and (not is_directed or (counted[1] == "outgoing") == (end == :first))
  })

  expect ends.size == 1
  expect is_directed == (relationship.first.each == relationship.second.each)
  if is_directed {
    expect counted[2] == if counted[0] == "1" { "link" } else { "links" }
  }

  ends[0]
}

// Expects that a clause, such as "T0 has at most 2 T1", gives a limit of the side that it names.
fn expect_declared(clause: Str, relationship: Relationship) {
  words = clause.words().map(word => word.trim_suffix(",").trim_suffix("."))
  counted = if words[1] == "always" { words[3..] } else { words[4..] }
  bounds = relationship.side(side_meant(relationship, words[0], counted)).has
  if clause.contains("has at least") {
    expect counted[0].to_int() == bounds.min()
  } else if clause.contains("has at most") {
    expect counted[0].to_int() == bounds.max()
  } else if clause.contains("never its minimum") {
    expect words[words.size - 1].to_int() == bounds.min()
  } else if clause.contains("never its maximum") {
    expect words[words.size - 1].to_int() == bounds.max()
  } else {
    expect clause.ends_with("though it has no maximum.") and bounds.max() is none
  }
}

// A line that names no relationship is about the last one that was named.
fn expect_all_declared(text: Str, model: Model) {
  var name = ""
  for line in text.lines() {
    if line.trim().strip_prefix("In ") is some(rest) { name = rest.cut(',').0 }
    clauses = line.replace("Each ", "each ")
    for clause in clauses.split_text("each ")[1..] {
      expect_declared(clause, model.relationships[name])
    }
  }
}

test "each printed limit names one side, and was declared on it" {
  for seed in 0..1000 {
    model = random_model(seed, 4)
    report = analyze(model)
    expect_all_declared("{report}", model)
    for empty in report.empty_types { expect_all_declared("{empty}", model) }
    for found in report.unreachable_limits { expect_all_declared("{found}", model) }

    // No finding has a step from a type to itself without a maximum, but a caller can print one.
    for name, relationship in model.relationships {
      for end in End.all {
        expect_all_declared("{Step.across(name, relationship, end)}", model)
      }
    }
  }
}
