// Shortest paths, searched for from both ends at once.
//
// In a tightly knit graph, a search from one end has seen most of the nodes by the time it arrives.
// Two searches that meet halfway each see about the square root of that.

import graph

pub type Routes { edges: List<(Int, Int)>, ahead: Front, behind: Front }

pub fn Routes.new(node_count: Size, take edges: List<(Int, Int)>) -> Routes {
  forward = graph.Network.from_edges(node_count, edges) else panic("every edge joins two nodes")
  places = List.filled(node_count, u32(0))
  Routes {
    edges,
    behind: Front { adjacency: forward.reversed(), is_backward: true, places },
    ahead: Front { adjacency: forward, is_backward: false, places },
  }
}

// Returns the edges of a shortest path, as their two nodes. Of several paths, it's the one that
// takes the earliest edge wherever they part.
pub fn Routes.shortest(edit self, start: Size, goal: Size) -> List<(Int, Int)>? {
  @ahead.restart(start)
  @behind.restart(goal)
  var have_met = start == goal
  while not have_met {
    if @ahead.cost == 0 or @behind.cost == 0 { return none }
    if @ahead.cost <= @behind.cost {
      @ahead.advance()
      have_met = @ahead.meeting_with(@behind) is not none
    } else {
      @behind.advance()
      have_met = @behind.meeting_with(@ahead) is not none
    }
  }

  meeting = @ahead.meeting_with(@behind) else panic("the two searches have met")
  var path = List<(Int, Int)>(), at = meeting
  while at != start {
    path.push(@edges[@ahead.edge_to(at)])
    at = path[path.size - 1].0
  }

  path.reverse()
  at = meeting
  while at != goal {
    path.push(@edges[@behind.edge_to(at)])
    at = path[path.size - 1].1
  }

  path
}

data Reached { node: u32, edge: u32 }

// The nodes within some distance of one end, in the order that they were reached.
type Front {
  adjacency: graph.Network,
  is_backward: Bool,
  reached: List<Reached> = [],
  // Each node's place in `reached`. Clearing these would cost more than a search, so one only
  // counts if that node is really there.
  places: List<u32>,
  // Where the farthest nodes begin in `reached`, and how many edges lead on from them.
  rim: Size = 0,
  cost: Int = 0,
}

fn Front.restart(edit self, end: Size) {
  (@reached, @rim, @cost) = ([], 0, 0)

  // No edge leads to the end itself, and no path asks for one.
  @add(Reached { node: u32(end), edge: 0 })
}

fn Front.add(edit self, reached: Reached) {
  @places[reached.node] = u32(@reached.size)
  @reached.push(reached)
  @cost += @adjacency.successors(reached.node).size
}

fn Front.place_of(self, node: Size) -> Size? {
  place = @places[node]
  if place < @reached.size and @reached[place].node == node { place } else { none }
}

fn Front.edge_to(self, node: Size) -> Size { @reached[@places[node]].edge }

// Reaches all the nodes that are one edge farther. Going forward, the first way to a node is the
// earliest. Going backward, the path will leave the node by that edge, so it takes the lowest.
fn Front.advance(edit self) {
  old_rim = replace(edit @rim, @reached.size)
  @cost = 0
  for place in old_rim..@rim {
    from = @reached[place].node
    for at in 0..@adjacency.successors(from).size {
      (node, edge) = (@adjacency.successors(from)[at], @adjacency.out_edges(from)[at])
      if @place_of(node) is not some(known) {
        @add(Reached { node, edge })
      } else if @is_backward and known >= @rim {
        @reached[known].edge = min(@reached[known].edge, edge)
      }
    }
  }
}

// The first of the farthest nodes that the other search has reached too.
fn Front.meeting_with(self, other: Front) -> Size? {
  @reached[@rim..].first_where(each => other.place_of(each.node) is not none)?.node
}
