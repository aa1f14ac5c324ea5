import ./budget { base_visits }
import ./model { Model }
import ./ratio { nat }
import ./samples { model_of }
import ./survey { Survey }

// There are twice as many B as A, and twice as many C as B.
fn doubling() -> Model {
  model_of([("ab", "A", :exactly(2), "B", :exactly(1)), ("bc", "B", :exactly(2), "C", :exactly(1))])
}

fn visit_order(direction: Direction, additions: [(Size, Int)]) -> List<Size> {
  model = doubling()
  survey = Survey.of(model)
  space = SearchSpace.of(survey)
  var agenda = Agenda(direction, space, 0), order = List<Size>()
  for (number, records) in additions { agenda.add(number, nat(records)) }
  while agenda.next() is some(number) { order.push(number) }
  expect not agenda.is_cut_short
  order
}

test "types are visited by how far out of proportion they are, and in turn if that's the same" {
  expect visit_order(:rising, [(0, 10), (1, 21), (2, 39)]) == [1, 0, 2]
  expect visit_order(:falling, [(0, 10), (1, 21), (2, 39)]) == [2, 0, 1]
  expect visit_order(each(Direction.all), [(2, 40), (0, 10), (1, 20)]) == [2, 0, 1]
}

test "a type that moves twice is visited once, at its later level" {
  expect visit_order(:rising, [(0, 1), (1, 4), (0, 3)]) == [0, 1]
}

test "a type that never settles is given up on, and the others still get their visits" {
  model = doubling()
  survey = Survey.of(model)
  space = SearchSpace.of(survey)
  var agenda = Agenda(:rising, space, 0), order = List<Size>()
  agenda.add(0, nat(10))
  agenda.add(1, nat(1))
  while agenda.next() is some(number) {
    order.push(number)
    if number == 0 { agenda.add(0, nat(10 + order.size)) }
  }

  expect agenda.is_cut_short
  expect order.size > base_visits and order.last() == 1
}

test "a rota takes types in turn, and one that's waiting keeps its place" {
  model = doubling()
  survey = Survey.of(model)
  space = SearchSpace.of(survey)
  var rota = Rota(space, 0), order = List<Size>()
  for number in [2, 0, 2, 1] { rota.add(number) }
  while rota.next() is some(number) {
    order.push(number)
    if order.size == 1 { rota.add(number) }
  }

  expect order == [2, 0, 1, 2] and not rota.budget.is_spent()
}
