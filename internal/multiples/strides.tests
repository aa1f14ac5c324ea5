import ../model { Model }
import ../samples { model_of, outing, small }

fn strides_in(model: Model) -> List<Int> {
  network = Network.of(model)
  balance = Balance.of(network)
  strides = Strides.of(network, balance, TightSets.of(network, balance))
  List.filled_by(model.types.size, number => small(strides.sizes.get(number) else nat(1)))
}

test "an exact ratio to a further type adds to a stride, and a loose relationship doesn't" {
  expect strides_in(outing()) == [161_700, 14_700, 13_475, 6468, 3300]
  expect strides_in(outing([
    ("competes", "League", :exactly(8), "Team", :exactly(1)),
    ("parks", "Depot", :between(2, 40), "Bus", :exactly(1)),
  ])) == [323_400, 29_400, 26_950, 12_936, 6600, 3675, 1]
}

test "a cycle of loose limits only makes strides if it's tight" {
  (last_max, strides): (Int, List<Int>) = each((2, [15, 10, 6]), (3, [1, 1, 1]))
  expect strides == strides_in(model_of([
    ("ab", "A", :at_least(2), "B", :at_most(3)),
    ("bc", "B", :at_least(3), "C", :at_most(5)),
    ("ca", "C", :at_least(5), "A", :at_most(last_max)),
  ]))
}
