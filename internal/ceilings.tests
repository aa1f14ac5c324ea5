import ./plan { bounds_by_number }
import ./samples { model_of, plan_of, school }
import ./survey { Survey }
import ../tests/builders { Row, nearly_tight }

// The models here have no empty types and the plans have no minimums, so having no records fits.
fn most_of(model: Model, rows: [(Str, Bounds)]) -> Text {
  survey = Survey.of(model)
  space = SearchSpace.of(survey)
  bounds = bounds_by_number(model, plan_of(rows))
  ceilings = find_ceilings(space, bounds, List.filled(bounds.size, false))
  most = find_most(space, bounds, ceilings, List.filled(bounds.size, nat(0)))
  most.map(each => "{each}").join(", ")
}

test "a planned maximum holds down the types that need it in proportion" {
  expect most_of(school(), [("Room", :at_most(20))]) == "24, 120, 120, 900, 20"
  expect most_of(school(), [("School", :at_most(1))]) == "1, 60, 300, 2250, no limit"
}

test "a type that can't have enough partners has no records, and nor do those that need it" {
  model = model_of([
    ("panel", "Prize", :at_least(3), "Judge", :any_number),
    ("sponsor", "Judge", :exactly(1), "Prize", :at_most(5)),
    ("shown", "Poster", :at_least(1), "Judge", :any_number),
  ])

  expect most_of(model, [("Judge", :at_most(3))]) == "no limit, 3, no limit"
  expect most_of(model, [("Judge", :at_most(2))]) == "0, 0, 0"
}

test "huge exact ratios go straight to the last multiple that fits" {
  model = model_of([
    ("ab", "A", :exactly(1_000_003), "B", :exactly(1_000_033)),
    ("bc", "B", :exactly(1_000_037), "C", :exactly(1_000_039)),
  ])

  stride = 1_000_033 * 1_000_039
  expect most_of(model, [("A", :at_most(stride - 1))]) == "0, 0, 0"
  expect most_of(model, [("A", :at_most(each(stride, 2 * stride - 1)))])
    == "{stride}, 1000042000117, 1000040000111"
}

test "a search that's cut short leaves its own types unknown, and those that need them" {
  before: List<Row> = [("needed", "Z", :at_least(1), "A", :any_number)]
  after: List<Row> = [("needs", "B", :at_least(1), "D", :any_number)]
  model = model_of(before + nearly_tight(1_000_000) + after)
  expect most_of(model, [("A", :at_most(2_500_000)), ("D", :at_most(7))])
    == "not known, not known, not known, 7"
}

test "the check rejects numbers that break the plan or the model, or that nothing can grow to" {
  model = model_of([("membership", "Team", :exactly(3), "Person", :exactly(1))])
  bounds: List<Bounds> = [:any_number, :between(3, 8)]
  unit: List<Nat?> = [nat(1), nat(3)]
  expect can_be_reached([nat(2), nat(6)], unit, model, bounds)
  expect not can_be_reached([nat(3), nat(9)], unit, model, bounds)
  expect not can_be_reached([nat(0), nat(0)], unit, model, bounds)
  expect not can_be_reached([nat(2), nat(7)], unit, model, bounds)
  expect not can_be_reached([none, nat(6)], unit, model, bounds)
  expect not can_be_reached([nat(2), nat(6)], [nat(1), nat(4)], model, bounds)
  expect not can_be_reached([nat(2), nat(6)], [nat(0), nat(0)], model, bounds)
}
