// Plans with huge numbers, and plans whose search is cut short.

import random
import ../cardinality { Bounds, Model, PlanError, Planned, Side, check_plan }
import ../internal/samples { model_of, plan_of, printed, school }
import ./builders { link, link_nearly_tight, nearly_tight, numbered_types }

const n = 1_000_000

// The cycle's B also needs a D for each half million of its records.
fn hard_model() -> Model {
  model_of(nearly_tight(n) + [("bd", "B", :exactly(1), "D", :at_most(n / 2))])
}

test "a search that's cut short after passing a maximum gives what it found, and says so" {
  verdict = check_plan(hard_model(), plan_of([("A", :between(2 * n + 1, 2 * n + 1000))]))
  :cannot_be_met(:too_low(low)) = verdict else panic("the maximum is soon passed")
  expect low.is_cut_short and low.shortfalls.size == 1
  expect "{verdict}"
    == "The plan can't be met.\n\n{low.shortfalls[0]}\n\n"
      + "More may be needed: the search was cut short."
}

test "a search that's cut short with no reason and nothing that fits isn't settled" {
  expect printed(hard_model(), [("A", :between(2 * n + 1, 5 * n / 2))])
    == "The plan isn't settled: the search was cut short."
}

test "populations that may not be the smallest are warned of, right after their links" {
  lines = printed(hard_model(), [("A", :between(2 * n + 1, 3 * n))]).lines().map(line => Text(line))
  expect lines[0] == "The plan works."
  expect lines[1].starts_with("  Records: A 3000000, ")
  expect lines[2].starts_with("  Links: ")
  expect lines[3..] == [
    "  Much smaller populations may also work: the search for the smallest was cut short.",
    "  Most records: A 3000000, B 3000003, D no limit",
  ]
}

test "most records that weren't found aren't guessed, and the others are still given" {
  expect printed(hard_model(), [("A", :between(1, 5 * n / 2))])
    .ends_with("\n  Most records: A not known, B not known, D no limit")
}

test "a type's most records are known if a maximum rules it out, however hard its ratios are" {
  expect printed(hard_model(), [("A", :at_most(5 * n / 2)), ("D", :exactly(1))])
    .ends_with("\n  Most records: A 0, B 0, D 1")
}

test "a plan whose search is cut short still works if the fallback's populations fit it" {
  model = model_of(
    nearly_tight(n)
      + [("ac", "A", :exactly(1), "C", :at_most(7)), ("ca", "C", :at_least(1), "A", :at_most(1))]
  )

  plan = plan_of([("A", :between(2 * n + 1, 3 * n))])
  :works(found) = check_plan(model, plan) else panic("3,000,000 A work")
  expect "{found.populations.records["A"]}" == "3000000" and not found.populations.are_smallest
}

// The fallback sizes A, B and C in fixed proportions, which gives C more than the plan allows.
test "populations that overshoot the plan are brought back within it" {
  model = model_of(nearly_tight(n) + [("bc", "B", :between(3, 9), "C", :between(1, 10))])
  expect printed(model, [("A", :between(2 * n + 1, 3 * n)), ("C", :at_most(n))]) == """
    The plan works.
      Records: A 3000000, B 3000003, C 1000000
      Links: ab 3000003000000, ba 2999999999997, bc 9000009
      Much smaller populations may also work: the search for the smallest was cut short.
      Most records: A 3000000, B 3000003, C 1000000
    """
}

test "a restless pair doesn't keep the search from a shortfall elsewhere in its group" {
  model = model_of(
    nearly_tight(n) + [
      ("bd", "B", :between(1, 9), "D", :between(1, 9)),
      ("de", "D", :between(1, 9), "E", :between(1, 9)),
    ]
  )

  expect printed(model, [("A", :at_least(2 * n + 1)), ("E", :at_most(1000))])
    .contains(" E, but the plan has at most 1000.")
}

test "a plan with every type planned exactly is always settled, however hard the model" {
  var worked = 0, cut_short = 0
  for seed in 0..50 {
    var rng = random.new(seed), model = numbered_types(5)
    hidden = List.filled_by(4, _ => 2 + rng.below(1_000_000))
    for _ in 0..5 {
      (a, b) = (rng.below(4), rng.below(4))
      link(edit model, a, :between(hidden[b] - rng.below(2), hidden[b]), b, :exactly(hidden[a]))
    }

    // The last few get a nearly tight cycle too, which T0's planned records don't fit.
    if seed >= 40 { link_nearly_tight(edit model, 0, 4, 4 * hidden[0] / 5) }

    plan = List.filled_by(4, at => {
      Planned { name: "T{at}", records: :exactly(2 * hidden[at] + Int(rng.below(4) == 0)) }
    }) + plan_of([("T4", :exactly(2 * hidden[0]))])

    match check_plan(model, plan) {
      :works(found) => {
        expect found.populations.are_smallest
        for name, most in found.most_records {
          expect most == :records(found.populations.records[name])
        }

        worked += 1
      }
      :cannot_be_met(obstacle) => cut_short += Int(obstacle is :too_low(low) and low.is_cut_short)
      :not_settled => panic("seed {seed} isn't settled")
    }
  }

  expect worked >= 5 and cut_short >= 5
}

test "the largest planned numbers give exact answers that outgrow an Int" {
  huge = Int.max_value()
  expect printed(school(), [("Room", :at_most(huge))])
    .ends_with("Class 55340232221128654842, Student 415051741658464911315, Room {huge}")

  expect printed(school(), [("School", :at_least(huge)), ("Teacher", :at_most(huge))])
    .contains("It takes at least 46116860184273879035 Teacher, but the plan has at most {huge}.")
}

type Kind = a | b | c

// `check_plan` checks every answer that it gives, so this mostly shows that it always has one.
test "any limits and any plan get an answer" (
  rows: List<(Kind, Bounds, Kind, Bounds)>,
  planned: [Bounds; 3],
) {
  var model = Model(["a", "b", "c"])
  for at, (first, first_has, second, second_has) in rows {
    if not (first_has.is_valid() and second_has.is_valid()) { continue }
    sides = (Side { each: first.name, has: first_has }, Side { each: second.name, has: second_has })
    model.relate("r{at}", sides.0, sides.1)
  }

  plan = Kind.all.map(kind => Planned { name: kind.name, records: planned[Int(kind)] })
  if plan.first_where(entry => not entry.records.is_valid()) is some(faulty) {
    expect check_plan(model, plan) fails PlanError.invalid_bounds(name) and name == faulty.name
  }

  expect "{check_plan(model, plan.filter(entry => entry.records.is_valid()))}".starts_with(
    "The plan"
  )
}
