// Gives random models roles, and compares every answer with the one that's given without them.

import random
import ../cardinality {
  Basis, Cause, Chain, Demand, EmptyType, End, Model, Report, Role, Side, Step, UnreachableLimit,
  Verdict, analyze, check_plan, populations_for,
}
import ../internal/samples { random_model, random_plan }

// There are few of these, so that the two sides of a relationship often have the same.
const singulars = ["aide", "staff", "T0", "incoming link", "outgoing link"]
const plurals = ["aides", "staff", "T0", "incoming links", "outgoing links"]

fn random_role(edit rng: random.Rng) -> Role? {
  if rng.below(4) == 0 { return none }
  Role { singular: singulars[rng.below(singulars.size)], plural: plurals[rng.below(plurals.size)] }
}

fn with_roles(plain: Model, seed: Int) -> Model {
  var model = Model(plain.types.keys()), rng = random.new(seed)
  for name, relationship in plain.relationships {
    first = Side { ..relationship.first, role: random_role(edit rng) }
    second = Side { ..relationship.second, role: random_role(edit rng) }
    model.relate(name, first, second)
  }

  model
}

fn bare_step(step: Frozen<Step>) -> Frozen<Step> {
  Frozen.of(Step { ..step.value, from_role: none, to_role: none })
}

fn bare_chain(chain: Frozen<Chain>) -> Frozen<Chain> {
  Frozen.of(Chain(chain.steps.map(bare_step)))
}

fn bare_empty(empty: EmptyType) -> EmptyType {
  EmptyType {
    ..empty,
    path: empty.path.map(bare_step),
    contradiction: bare_chain(empty.contradiction),
  }
}

fn bare_limit(found: UnreachableLimit) -> UnreachableLimit {
  cause: Cause = match found.cause {
    :tight_cycle(cycle) => :tight_cycle(bare_chain(cycle))
    :other_type_is_empty(empty) => :other_type_is_empty(bare_empty(empty))
    :other_side_allows_none(other) => :other_side_allows_none(Side { ..other, role: none })
  }

  UnreachableLimit { ..found, side: Side { ..found.side, role: none }, cause, other_role: none }
}

fn bare_demand(demand: Demand) -> Demand {
  basis: Basis = match demand.basis {
    :planned_minimum => :planned_minimum
    :ratio(step) => :ratio(bare_step(step))
    :partners(step) => :partners(bare_step(step))
  }

  Demand { ..demand, basis }
}

test "roles change no finding, chain or population" {
  for seed in 0..1000 {
    plain = random_model(seed, 6)
    model = with_roles(plain, seed)
    report = analyze(model)
    expect analyze(plain) == Report {
      empty_types: report.empty_types.map(bare_empty),
      unreachable_limits: report.unreachable_limits.map(bare_limit),
      populations: report.populations,
    }

    suggested = populations_for(model, ["T0"]) catch EmptyType(empty) {
      expect populations_for(plain, ["T0"]) fails EmptyType(reason) and reason == bare_empty(empty)
      continue
    }

    expect suggested == populations_for(plain, ["T0"])
  }
}

test "roles change no verdict" {
  for seed in 0..1000 {
    plain = random_model(seed, 6)
    plan = random_plan(plain, seed)
    expected = check_plan(plain, plan)
    match check_plan(with_roles(plain, seed), plan) {
      :cannot_be_met(:must_be_empty(empty)) => {
        expect expected == :cannot_be_met(:must_be_empty(bare_empty(empty)))
      }
      :cannot_be_met(:too_low(low)) => {
        :cannot_be_met(:too_low(plain_low)) = expected else panic("the verdict was {expected}")
        expect low.is_cut_short == plain_low.is_cut_short
        expect low.shortfalls.map(each => (each.name, each.needed, each.planned_max))
          == plain_low.shortfalls.map(each => (each.name, each.needed, each.planned_max))
        expect low.shortfalls.map(each => each.reason().map(bare_demand))
          == plain_low.shortfalls.map(each => each.reason())
      }
      verdict => { expect verdict == expected }
    }
  }
}
