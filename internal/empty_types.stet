// The types that can't have any records, and why.

import ./balance { Balance }
import ./chain { Chain, Step, are_joined, explained }
import ./model { Model }
import ./network { Network }

// A record of this type would need records of each type along `path`, which leads to a type that
// `contradiction` rules out. The path is empty if this type is one of those itself.
pub data EmptyType { name: Text, path: List<Frozen<Step>>, contradiction: Frozen<Chain> }

pub EmptyType is Shown {
  fn text(self) -> Text {
    path = @path.map(step => "{step.value}\n").join("")
    explained(@headline(), "{path}{@contradiction.value}")
  }
}

pub fn EmptyType.headline(self) -> Text {
  next = @path.first() else return "{@name} must be empty."
  "{@name} must be empty, because {next.to} must be."
}

// Checks the explanation against the model alone, without trusting the search that found it.
pub fn EmptyType.follows_from(self, model: Model) -> Bool {
  reached = if @path.is_empty() { @name[..] } else { @path[@path.size - 1].to[..] }
  (@path.is_empty() or @path[0].from == @name)
    and are_joined(@path)
    and @path.all(step => step.is_declared_in(model))
    and @contradiction.steps.any(step => step.from == reached)
    and @contradiction.is_declared_in(model)
    and @contradiction.is_contradiction()
}

// Returns an entry for each type, by its number, which is none if the type can have records.
pub fn find_empty_types(network: Network, balance: Balance) -> List<EmptyType?> {
  claim result.size == network.type_count

  var contradictions = copy balance.contradictions
  for number, arc in network.arcs {
    if arc.step.max == 0 { contradictions.push([number]) }
  }

  var found: List<EmptyType?> = List.filled(network.type_count, none)
  var queue = Deque<Size>()
  for arc_numbers in contradictions {
    contradiction = network.chain(arc_numbers)
    for number in arc_numbers {
      arc = network.arcs[number]
      if found[arc.from] is not none { continue }
      found[arc.from] = EmptyType { name: arc.step.from, path: [], contradiction }
      queue.push_back(arc.from)
    }
  }

  // Going breadth first gives each type its shortest path to one of those contradictions.
  while queue.pop_front() is some(empty) {
    for number in network.entering[empty] {
      arc = network.arcs[number]
      if found[arc.from] is not none { continue }
      needed = found[empty] else panic("only empty types are queued")
      found[arc.from] = EmptyType {
        name: arc.step.from,
        path: [arc.step] + needed.path,
        contradiction: needed.contradiction,
      }

      queue.push_back(arc.from)
    }
  }

  found
}
