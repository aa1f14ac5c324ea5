// Checks whether the minimum and maximum counts on relationships between record types can be met by
// any finite data, and explains the cycles that forbid it. It also checks plans of real sizes.

pub module

import ./internal/ceilings
import ./internal/chain as chains
import ./internal/demands
import ./internal/empty_types
import ./internal/judging { judge }
import ./internal/model as models
import ./internal/multiples
import ./internal/needs { find_needed_types, is_needed }
import ./internal/plan as plans { bounds_by_number, is_at_fault, names_first_fault, stand_for }
import ./internal/populations { satisfy_bounds }
import ./internal/report as reports
import ./internal/search_space { SearchSpace }
import ./internal/shortfalls
import ./internal/sizing { suggest }
import ./internal/smallest { are_fewest_links, has_fewest_records }
import ./internal/survey { Survey }
import ./internal/unreachable_limits { find_unreachable_limits }
import ./internal/verdict as verdicts

pub type Model = models.Model
pub type ModelError = models.ModelError
pub type Relationship = models.Relationship
pub type Side = models.Side
pub type Role = models.Role
pub type Bounds = models.Bounds
pub type End = models.End
pub type Step = chains.Step
pub type Chain = chains.Chain
pub type EmptyType = empty_types.EmptyType
pub type UnreachableLimit = unreachable_limits.UnreachableLimit
pub type Limit = unreachable_limits.Limit
pub type Cause = unreachable_limits.Cause
pub type Populations = populations.Populations
pub type Report = reports.Report
pub type Planned = plans.Planned
pub type PlanError = plans.PlanError
pub type Verdict = verdicts.Verdict
pub type Workable = verdicts.Workable
pub type Most = ceilings.Most
pub type Obstacle = verdicts.Obstacle
pub type LowMaximums = verdicts.LowMaximums
pub type Shortfall = shortfalls.Shortfall
pub type Demand = demands.Demand
pub type Basis = demands.Basis
pub type Multiple = multiples.Multiple

pub fn analyze(model: Model) -> Report {
  claim every empty in result.empty_types { empty.follows_from(model) }
  claim every limit in result.unreachable_limits { limit.follows_from(model) }
  claim satisfy_bounds(result.populations, model)
  claim every name in model.types {
    result.populations.has_records(name) or result.empty_types.any(empty => empty.name == name)
  }

  claim if result.populations.are_smallest { has_fewest_records(result.populations, model) }
  claim are_fewest_links(result.populations.links, result.populations.records, model)

  survey = Survey.of(model)
  space = SearchSpace.of(survey)
  report = Report {
    empty_types: survey.empty_types(),
    unreachable_limits: find_unreachable_limits(survey, space.tight_sets),
    populations: suggest(space, survey.why_empty.map(entry => entry is none)),
  }

  if not report.unreachable_limits.all(limit => limit.follows_from(model)) {
    panic("a limit was found unreachable for a reason that doesn't hold")
  }

  if not report.populations.fit(model) { panic("the suggested populations break a bound") }

  empty_names = Set.of(report.empty_types.map(empty => empty.name))
  if not model.types.all(name => report.populations.has_records(name) or empty_names.has(name)) {
    panic("a type was left without records for no reason")
  }

  report
}

// Workable sizes in which the wanted types have records. Any other type only has records if those
// need it, directly or not, so a type that's only reached by optional relationships has none. If a
// wanted type must be empty, this fails with the reason.
pub fn populations_for(model: Model, wanted: [Text]) -> Populations fails ModelError | EmptyType {
  claim if succeeds { satisfy_bounds(result, model) }
  claim if succeeds {
    every name in wanted { result.has_records(name) }
  }

  claim if succeeds and result.are_smallest { has_fewest_records(result, model) }
  claim if succeeds { are_fewest_links(result.links, result.records, model) }

  // An optional relationship never forces its target type to have records.
  claim if succeeds {
    every name in model.types {
      if result.has_records(name) { is_needed(name, wanted, model) }
    }
  }

  // It only fails over a type that was asked for, and a misspelled name is reported first.
  claim (fails ModelError) == any name in wanted { not model.types.has(name) }
  claim if fails ModelError(mistake) {
    mistake is :unknown_type(name) and wanted.has(name) and not model.types.has(name)
  }

  claim if fails EmptyType(empty) { wanted.has(empty.name) and empty.follows_from(model) }

  for name in wanted {
    if not model.types.has(name) { fail ModelError.unknown_type(name) }
  }

  survey = Survey.of(model)
  if survey.first_empty(wanted) is some(empty) { fail empty }

  // An empty type that slipped past would only panic below, which no claim would notice.
  prove every name in wanted { survey.why_empty[model.types.position(name) else 0] is none }

  suggested = suggest(SearchSpace.of(survey), find_needed_types(survey, wanted))
  if not suggested.fit(model) { panic("the suggested populations break a bound") }
  if not wanted.all(name => suggested.has_records(name)) { panic("a wanted type has no records") }
  suggested
}

// Whether some data with plain links obeys the model, and has the planned numbers of records. A
// type that the plan leaves out may have any number, including none.
pub fn check_plan(model: Model, plan: [Planned]) -> Verdict fails PlanError {
  claim fails == any at in 0..plan.size { is_at_fault(plan, at, model) }
  claim if fails PlanError(mistake) { names_first_fault(mistake, plan, model) }
  claim if succeeds {
    any bounds: List<Bounds> {
      stand_for(bounds, plan, model) and result.follows_from(model, bounds)
    }
  }

  bounds = bounds_by_number(model, plan)
  survey = Survey.of(model)
  required = plan.filter(entry => entry.records.min() > 0).map(entry => entry.name)
  if survey.first_empty(required) is some(empty) { return :cannot_be_met(:must_be_empty(empty)) }

  judge(survey, bounds)
}
