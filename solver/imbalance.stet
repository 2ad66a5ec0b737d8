// Finds what an undirected network's repeats have to make up for.

import ../walk { Request }
import ./network { Network }

// A walk leaves each node as often as it arrives, so a node with an odd number of edges needs an
// odd number of repeats. At the start and the finish, it's the other way around. `nodes` are those
// that need an odd number, but each of the `free_ends` lets one of them off, by ending the walk
// there.
pub data Imbalance { nodes: List<Size>, free_ends: Size }
  where free_ends <= 2, (nodes.size + free_ends) % 2 == 0

pub fn of_network(network: Network, request: Request<Int>) -> Imbalance {
  claim result.nodes.size == range_list(0, network.node_count())
    .count(node => walk.is_unbalanced(network.edges, request, node))

  var degrees = List.filled(network.node_count(), 0)
  for at, edge in network.edges {
    invariant every node, degree in degrees { degree == walk.degree(network.edges[..at], node) }

    degrees[edge.from] += 1
    degrees[edge.to] += 1
  }

  if request.start is some(start) { degrees[start] += 1 }
  if request.finish is some(finish) { degrees[finish] += 1 }

  prove every node, degree in degrees {
    (degree % 2 != 0) == walk.is_unbalanced(network.edges, request, node)
  }

  Imbalance {
    nodes: odd_nodes(degrees),
    free_ends: Int(request.start is none) + Int(request.finish is none),
  }
}

fn odd_nodes(degrees: [Int]) -> List<Size> {
  claim result.size == degrees.count(degree => degree % 2 != 0)

  var nodes = List<Size>()
  for node, degree in degrees {
    if degree % 2 != 0 { nodes.push(node) }
  }

  nodes
}
