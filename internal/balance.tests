import ./samples { model_of, random_model, teams }

fn cycles_in(network: Network) -> List<List<Text>> {
  cycles = Balance.of(network).contradictions
  cycles.map(cycle => cycle.map(number => network.arcs[number].step.relationship))
}

test "teams of three that everyone leads are a contradiction" {
  expect cycles_in(Network.of(teams(:at_least(3)))) == [["membership", "leadership"]]
  expect cycles_in(Network.of(teams(:at_least(1)))).is_empty()
}

test "a relationship of a type with itself can be a whole cycle" {
  model = model_of([("parenthood", "Person", :exactly(2), "Person", :at_most(1))])
  expect cycles_in(Network.of(model)) == [["parenthood"]]
}

test "every group gets weights that fit it, or a real contradiction" {
  for seed in 0..1000 {
    network = Network.of(random_model(seed, 12))
    Balance { groups, weights, contradictions } = Balance.of(network)
    expect contradictions.all(cycle => network.chain(cycle).is_contradiction())

    broken = contradictions.map(cycle => groups.labels[network.arcs[cycle[0]].from])
    for arc in network.arcs {
      group = groups.labels[arc.from]
      if arc.ratio is some(ratio) and groups.labels[arc.to] == group and not broken.has(group) {
        expect not weights[arc.from].mul(ratio).exceeds(weights[arc.to])
      }
    }
  }
}
