// Chooses the edge to blame when a directed network has no walk.
//
// A *trap* is a part of the network that no edge leads out of. It rules out a walk if the walk
// starts in it, finishes outside it, or has two ways into it. But not every edge into such a trap
// is at fault: the walk may be able to begin with one, and then a way back from it wouldn't help.

import graph

import ../walk { Request }
import ./network { Network }
import ./search { search }

// An edge that needs a way back, and a flag for each node of the trap that it leads into.
pub data DeadEnd { edge: Size, is_trapped: List<Bool> }

// `is_trapped` is any trap that rules out a walk. The network has to be connected.
pub fn find(network: Network, request: Request<Int>, is_trapped: [Bool]) -> DeadEnd {
  if request.start is some(start) {
    is_reached = reached(network, start, edge => network.edges[edge].from)
    if first_way_in(network, is_reached) is some(dead_end) { return dead_end }
  }

  if request.finish is some(finish) {
    can_finish = reached(network, finish, edge => network.edges[edge].to)
    if first_way_in(network, can_finish.map(can => not can)) is some(dead_end) { return dead_end }
  }

  // The ends aren't at fault, so the trap has several ways in. Two that join the same parts can't
  // both be taken, whatever else is mended, so one of those is blamed if there are any.
  var parts = graph.UnionFind.new(), ways_in = List<Size>()
  for number, edge in network.edges {
    if is_trapped[edge.from] == is_trapped[edge.to] {
      _ = parts.union(edge.from, edge.to)
    } else {
      ways_in.push(number)
    }
  }

  for edge in reverse ways_in {
    if not parts.union(network.edges[edge].from, network.edges[edge].to) {
      return DeadEnd { edge, is_trapped }
    }
  }

  first_way_in(network, is_trapped) else panic("a connected network has an edge into each trap")
}

// Flags the nodes that can be reached from one, if each edge is only taken from its `near_end`.
fn reached(network: Network, origin: Size, near_end: fn(Size) -> Int) -> List<Bool> {
  paths =
    search(network, [origin], (edge, node) => if near_end(edge) == node { i128(0) } else { none })
  paths.distances.map(distance => distance is not none)
}

fn first_way_in(network: Network, is_trapped: [Bool]) -> DeadEnd? {
  edge = try network.edges.find_where(edge => not is_trapped[edge.from] and is_trapped[edge.to])
  DeadEnd { edge, is_trapped }
}
