// Finds what an undirected network's repeats have to make up for.

import ../walk { Request }
import ./network { Network }

// A walk leaves each node as often as it arrives, so a node with an odd number of edges needs an
// odd number of repeats. At the start and the finish, it's the other way around. `nodes` are those
// that need an odd number, but each of the `free_ends` lets one of them off, by ending the walk
// there.
pub data Imbalance { nodes: List<Size>, free_ends: Size }
  where free_ends <= 2, (nodes.size + free_ends) % 2 == 0

pub fn of_network(network: Network, request: Request<Int>) -> Imbalance {
  var surpluses = network.surpluses(_ => 1)
  if request.start is some(start) { surpluses[start] += 1 }
  if request.finish is some(finish) { surpluses[finish] -= 1 }

  Imbalance {
    nodes: odd_nodes(surpluses),
    free_ends: Int(request.start is none) + Int(request.finish is none),
  }
}

fn odd_nodes(surpluses: [Int]) -> List<Size> {
  var nodes = List<Size>()
  for node, surplus in surpluses {
    if surplus % 2 != 0 { nodes.push(node) }
  }

  nodes
}
