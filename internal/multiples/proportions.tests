import ../network { Network }
import ../samples { model_of, small }

// Arcs 0 and 1 lead from A to B and C, and arcs 2 and 3 lead back. The last leaves room to spare.
fn forced(stride: Int, arc_numbers: [Size]) -> List<Int>? {
  network = Network.of(model_of([
    ("ab", "A", :at_least(1), "B", :at_most(4)),
    ("ac", "A", :at_least(1), "C", :at_most(6)),
    ("ba", "B", :at_least(4), "A", :at_most(1)),
    ("ca", "C", :at_least(6), "A", :at_most(1)),
    ("loose", "C", :at_least(5), "A", :at_most(1)),
  ]))

  strides = try forced_strides(0, nat(stride), arc_numbers.map(number => network.arcs[number]))
  strides.values().map(small)
}

test "arcs force the smallest whole numbers in their proportions" {
  expect forced(12, [0, 1, 2, 3]) == [12, 3, 2]
  expect forced(4, [0, 2]) == [4, 1]
}

test "a stride is refused if it's too large, or if an arc that it needs is missing or loose" {
  expect forced(each(0, 24, 13), [0, 1, 2, 3]) is none
  expect forced(12, [0, 1, 2]) is none and forced(12, [0, 2, 3]) is none
  expect forced(12, [0, 1, 2, 4]) is none
}
