// Finds what an undirected network's repeats have to make up for.

import ../walk { Edge, Request }
import ./network { Network }

// A walk leaves each node as often as it arrives, so a node with an odd number of required edges
// needs an odd number of repeats. At the start and the finish, it's the other way around. `nodes`
// are those that need an odd number, but each of the `free_ends` lets one of them off, by ending
// the walk there.
//
// A free end has to be on a piece, or the walk might never get to one. So if the other end is off
// the pieces, it's a `stray`, and can only be let off by way of a path to one.
pub data Imbalance { nodes: List<Size>, free_ends: Size, stray: Size? = none }
  where free_ends <= 2, (nodes.size + free_ends) % 2 == 0

pub fn of_network(network: Network, request: Request<Int>) -> Imbalance {
  claim result.nodes.size == range_list(0, network.node_count())
    .count(node => walk.is_unbalanced(network.edges, request, node))

  var nodes = List<Size>()
  flags = unbalanced_flags(network.node_count(), network.edges, request)
  for node, is_unbalanced in flags {
    if is_unbalanced { nodes.push(node) }
  }

  free_ends = Int(request.start is none) + Int(request.finish is none)
  stray: Size? = if free_ends > 0 {
    nodes.first_where(node => not network.is_on_piece[node])
  } else {
    none
  }

  Imbalance { nodes, free_ends, stray }
}

pub fn unbalanced_flags(node_count: Size, edges: [Edge<Int>], request: Request<Int>) -> List<Bool> {
  claim result.size == node_count
  claim every node, flag in result { flag == walk.is_unbalanced(edges, request, node) }

  var flags = List.filled(node_count, false)
  for at, edge in edges {
    invariant every node, flag in flags { flag == (walk.degree(edges[..at], node) % 2 == 1) }

    if edge.is_optional { continue }
    flags[edge.from] = not flags[edge.from]
    flags[edge.to] = not flags[edge.to]
  }

  if request.start is some(start) { flags[start] = not flags[start] }
  if request.finish is some(finish) { flags[finish] = not flags[finish] }
  flags
}
