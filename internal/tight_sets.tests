import ./samples { model_of }

test "a tight set has the types of a tight cycle, and not those that a tight arc only leads to" {
  network = Network.of(model_of([
    ("ab", "A", :exactly(2), "B", :exactly(3)),
    ("bc", "B", :between(1, 2), "C", :exactly(1)),
  ]))

  balance = Balance.of(network)
  tight_sets = TightSets.of(network, balance)
  labels = tight_sets.sets.labels
  expect labels[0] == labels[1] and labels[1] != labels[2]
  expect network.arcs.map(arc => balance.is_tight(arc)) == [true, true, true, false]
  expect tight_sets.is_on_cycle == [true, true, false, false]
}
