import graph { Graph }
import random

test "a path is the very one that a search from the start alone finds" {
  var longest = 0, missing = 0
  for seed in 0..300 {
    var rng = random.new(seed)
    count = 2 + rng.below(60)
    edges = List.filled_by(rng.below(4 * count), _ => (rng.below(count), rng.below(count)))
    plain = Graph.from_edges(count, edges) else panic("every edge joins two nodes")
    var routes = Routes(count, edges)
    for goal in 1..count {
      path = routes.shortest(0, goal)
      expect path == plain
        .shortest_path(0, node => node == goal)
        .map(nodes => List.filled_by(nodes.size - 1, at => (nodes[at], nodes[at + 1])))
      if path is some(found) { longest = max(longest, found.size) } else { missing += 1 }
    }
  }

  expect longest >= 10 and missing >= 100
}

test "the path from a node to itself has no edges" {
  var routes = Routes(2, [(0, 1), (1, 0), (0, 0)])
  expect routes.shortest(0, 0) is some(path) and path.is_empty()
}
