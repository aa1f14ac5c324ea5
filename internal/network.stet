// A model as a graph, with a node for each record type and an arc wherever one type needs another.

import graph { Components, Graph }
import ./chain { Chain, Step }
import ./model { End, Model }
import ./ratio { Ratio }

// A step between numbered types. If it has a ratio, then to ≥ ratio × from. It has none if the
// step's maximum is 0 or absent.
pub data Arc { from: Size, to: Size, ratio: Ratio?, step: Frozen<Step> }

pub spec fn Arc.is_declared_in(self, model: Model) -> Bool {
  @step.is_declared_in(model)
    and model.types.position(@step.from) == @from
    and model.types.position(@step.to) == @to
    and if @ratio is some(ratio) { @step.max is some(max) and ratio.is_exactly(@step.min, max) }
}

pub fn Arc.of(take step: Frozen<Step>, model: Model) -> Arc {
  claim if step.is_declared_in(model) { result.is_declared_in(model) }
  claim result.step == step

  ratio = if step.max is some(max) and max >= 1 { some(Ratio(step.min, max)) } else { none }
  Arc { from: number_of(model, step.from), to: number_of(model, step.to), ratio, step }
}

// Types are numbered in the order that they were declared, and arcs by their place in `arcs`.
pub data Network {
  type_count: Size,
  arcs: List<Arc>,
  leaving: List<List<Size>>,
  entering: List<List<Size>>,
}

// Every arc stands for limits that the model declares. It doesn't say that none is missing.
pub spec fn Network.describes(self, model: Model) -> Bool {
  @type_count == model.types.size and every arc in @arcs { arc.is_declared_in(model) }
}

pub fn Network.of(model: Model) -> Network {
  claim result.describes(model)

  type_count = model.types.size
  no_arcs = List.filled(type_count, List<Size>())
  var network = Network { type_count, arcs: [], leaving: no_arcs, entering: no_arcs }
  for name, relationship in model.relationships {
    for end in End.all {
      step = Step.across(name, relationship, end)

      // An optional side gets no arc, so nothing is ever forced across it.
      if step.min == 0 { continue }
      arc = Arc.of(Frozen.of(step), model)
      network.leaving[arc.from].push(network.arcs.size)
      network.entering[arc.to].push(network.arcs.size)
      network.arcs.push(arc)
    }
  }

  network
}

pub fn number_of(model: Model, type_name: Str) -> Size {
  model.types.position(type_name) else panic("a relationship only names declared types")
}

// The graph of just the arcs whose numbers pass a test.
pub fn Network.graph_where(self, should_keep: fn(Size) -> Bool) -> Graph {
  Graph.of(@leaving, (edit kept, leaving) => {
    for number in leaving {
      if should_keep(number) { kept.add(@arcs[number].to) }
    }
  })
}

// Groups the types whose populations limit each other both ways. Every cycle of ratios lies within
// one group, and a ratio between two groups leads to the one with the lower number.
pub fn Network.groups(self) -> Components {
  @graph_where(number => @arcs[number].ratio is not none).strongly_connected_components()
}

pub fn Network.chain(self, arc_numbers: [Size]) -> Frozen<Chain> {
  Frozen.of(Chain(arc_numbers.map(number => @arcs[number].step)))
}
