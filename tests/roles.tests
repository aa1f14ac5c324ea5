// Gives random models roles, and compares every answer with the one that's given without them.

import random
import ../cardinality {
  Basis, Cause, Chain, Demand, EmptyType, End, Model, Multiple, Relationship, Report, Role, Side,
  Step, UnreachableLimit, Verdict, analyze, check_plan, populations_for,
}
import ../internal/samples { exact_ratio_model, plan_of, random_model, random_plan }

// There are few of these, so that the two sides of a relationship often have the same.
const singulars = ["aide", "staff", "T0", "incoming link", "outgoing link"]
const plurals = ["aides", "staff", "T0", "incoming links", "outgoing links"]

fn random_role(edit rng: random.Rng) -> Role? {
  if rng.below(4) == 0 { return none }
  Role(singulars[rng.below(singulars.size)], plurals[rng.below(plurals.size)])
}

fn with_roles(plain: Model, seed: Int) -> Model {
  var model = Model(plain.types.keys()), rng = random.new(seed)
  for name, relationship in plain.relationships {
    first = Side { ..relationship.first, role: random_role(edit rng) }
    second = Side { ..relationship.second, role: random_role(edit rng) }
    model.relate(name, first, second)
  }

  model
}

fn bare_step(step: Frozen<Step>) -> Frozen<Step> {
  Frozen.of(Step { ..step.value, from_role: none, to_role: none })
}

fn bare_chain(chain: Frozen<Chain>) -> Frozen<Chain> {
  Frozen.of(Chain(chain.steps.map(bare_step)))
}

fn bare_empty(empty: EmptyType) -> EmptyType {
  EmptyType {
    ..empty,
    path: empty.path.map(bare_step),
    contradiction: bare_chain(empty.contradiction),
  }
}

fn bare_limit(found: UnreachableLimit) -> UnreachableLimit {
  cause: Cause = match found.cause {
    :tight_cycle(cycle) => :tight_cycle(bare_chain(cycle))
    :other_type_is_empty(empty) => :other_type_is_empty(bare_empty(empty))
    :other_side_allows_none(other) => :other_side_allows_none(Side { ..other, role: none })
  }

  UnreachableLimit { ..found, side: Side { ..found.side, role: none }, cause, other_role: none }
}

fn bare_demand(demand: Demand) -> Demand {
  basis: Basis = match demand.basis {
    :planned_minimum => :planned_minimum
    :ratio(step) => :ratio(bare_step(step))
    :partners(step) => :partners(bare_step(step))
    :multiple(multiple) =>
      :multiple(Frozen.of(Multiple { ..multiple.value, steps: multiple.steps.map(bare_step) }))
  }

  Demand { ..demand, basis }
}

test "roles change no finding, chain or population" {
  for seed in 0..1000 {
    plain = random_model(seed, 6)
    model = with_roles(plain, seed)
    report = analyze(model)
    expect analyze(plain) == Report {
      empty_types: report.empty_types.map(bare_empty),
      unreachable_limits: report.unreachable_limits.map(bare_limit),
      populations: report.populations,
    }

    suggested = populations_for(model, ["T0"]) catch EmptyType(empty) {
      expect populations_for(plain, ["T0"]) fails EmptyType(reason) and reason == bare_empty(empty)
      continue
    }

    expect suggested == populations_for(plain, ["T0"])
  }
}

test "roles change no verdict" {
  for seed in 0..1000 {
    plain = random_model(seed, 6)
    plan = random_plan(plain, seed)
    expected = check_plan(plain, plan)
    match check_plan(with_roles(plain, seed), plan) {
      :cannot_be_met(:must_be_empty(empty)) => {
        expect expected == :cannot_be_met(:must_be_empty(bare_empty(empty)))
      }
      :cannot_be_met(:too_low(low)) => {
        :cannot_be_met(:too_low(plain_low)) = expected else panic("the verdict was {expected}")
        expect low.is_cut_short == plain_low.is_cut_short
        expect low.shortfalls.map(each => (each.name, each.needed, each.planned_max))
          == plain_low.shortfalls.map(each => (each.name, each.needed, each.planned_max))
        expect low.shortfalls.map(each => each.reason().map(bare_demand))
          == plain_low.shortfalls.map(each => each.reason())
      }
      verdict => { expect verdict == expected }
    }
  }
}

// What a side calls `count` of its links, if it has a role.
fn role_words(side: Side, count: Str) -> Text? {
  side.role.map(role => if count == "1" { role.singular() } else { role.plural() })
}

// Rewords by hand a clause that was printed with no roles, such as "T0 has at most 2 T1, so …".
fn reworded_clause(clause: Str, relationship: Relationship) -> Text {
  words = clause.words().map(word => word.trim_suffix(",").trim_suffix("."))
  counted = if words[1] == "always" or words[2] == "exactly" { words[3..] } else { words[4..] }
  (count, is_directed) = (counted[0], counted[1] is "outgoing" | "incoming")
  is_first = if is_directed {
    counted[1] == "outgoing"
  } else {
    relationship.first.each == words[0]
  }

  end: End = if is_first { :first } else { :second }
  role = role_words(relationship.side(end), count) else return clause
  if not is_directed {
    return clause.replace(" {count} {counted[1]}", " {count} {role}")
  }

  opposite = role_words(relationship.side(end.other()), count)
    else "{if is_first { "incoming" } else { "outgoing" }} {counted[2]}"
  direction = if role == opposite { " ({counted[1]})" } else { "" }
  clause
    .replace(" {count} {counted[1]} {counted[2]}", " {count} {role}{direction}")
    .replace(
      "all with different records other than itself",
      "all different and none of them itself",
    )
}

// A line that names no relationship is about the last one that was named.
fn reworded(text: Str, model: Model) -> Text {
  var name = "", lines = List<Text>()
  for line in text.lines() {
    if line.trim().strip_prefix("In ") is some(rest) { name = rest.cut(',').0 }

    // The number of records that a plan's step comes to isn't a side's count.
    (limits, outcome) = line.cut_text(", so it takes")
    parts = limits.split_text("ach ").list()
    clauses = parts[1..].map(clause => "ach {reworded_clause(clause, model.relationships[name])}")
    lines.push(parts[0] + clauses.join("") + (outcome.map(rest => ", so it takes{rest}") else ""))
  }

  lines.join("\n")
}

// A report, each finding and step by itself, and the verdicts on two plans. The second leaves no
// room for partners.
fn printed_in_full(model: Model, seed: Int) -> List<Text> {
  report = analyze(model)
  var texts: List<Text> = ["{report}", "{check_plan(model, random_plan(model, seed))}"]
  texts.push("{check_plan(model, plan_of([("T0", :exactly(1))]))}")
  for empty in report.empty_types { texts.push("{empty}") }
  for found in report.unreachable_limits { texts.push("{found}") }
  for name, relationship in model.relationships {
    for end in End.all { texts.push("{Step.across(name, relationship, end)}") }
  }

  texts
}

test "each side's count is printed with its own role, and nothing else is reworded" {
  var all = ""
  for seed in 0..1000 {
    plain = random_model(seed, 4)
    model = with_roles(plain, seed)
    texts = printed_in_full(model, seed)
    expect texts == printed_in_full(plain, seed).map(text => reworded(text, model))
    all.add(texts.join("\n"))
  }

  for rare in ["(incoming), never", "(outgoing).", "none of them itself", "other than itself"] {
    expect all.contains(rare)
  }
}

test "a multiple's limits are printed with their own roles too" {
  var multiples = 0
  for seed in 0..100 {
    plain = exact_ratio_model(seed, 6)
    model = with_roles(plain, seed)
    plan = plan_of([("T0", :exactly(1))])
    text = "{check_plan(model, plan)}"
    expect text == reworded("{check_plan(plain, plan)}", model)
    multiples += text.count("is a multiple of")
  }

  expect multiples >= 20
}
