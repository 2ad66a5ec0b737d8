// Dijkstra's search for shortest paths. The graph library has one too, but its costs are limited to
// 32 bits.

import ./network { Network }

// The shortest path to each node from the nearest start. `order` has the nodes that were reached,
// nearest first, and the other lists are indexed by node. A start has no last edge.
pub data Paths { order: List<Size>, distances: List<i128?>, last_edges: List<u32?> }

data Arrival { distance: i128, node: Size }

fn is_sooner(a: Arrival, b: Arrival) -> Bool { a.distance < b.distance }

// `length` is given an edge and the node that it would be taken from, and returns none if it can't
// be taken that way. No length may be negative, and no start may be listed twice. If there are
// `delays`, each start begins at that distance, and may then be reached sooner from another.
pub fn search(
  network: Network,
  starts: [Size],
  length: fn(Size, Size) -> i128?,
  delays: [i128] = [],
) -> Paths {
  var distances = List<i128?>.filled(network.node_count(), none)
  var last_edges = List<u32?>.filled(network.node_count(), none)

  // A node that's no farther than the current one skips the heap, and goes straight into `order`.
  // That's quicker, and it makes the search breadth first where edges are free.
  var order = List<Size>(), farther = Heap<Arrival>(), visited = 0
  for at, node in starts {
    distance = if delays.is_empty() { 0 } else { delays[at] }
    distances[node] = distance
    if distance == 0 {
      order.push(node)
    } else {
      farther.push(Arrival { distance, node }, is_sooner)
    }
  }

  loop {
    if visited == order.size {
      next = farther.pop(is_sooner) else break
      if distances[next.node] != next.distance { continue }
      order.push(next.node)
    }

    here = order[visited]
    visited += 1
    so_far = distances[here] else panic("a node is only visited once it has been reached")
    for edge in network.edges_at(here) {
      distance = so_far + (length(edge, here) else continue)
      node = network.across(edge, here)
      if distances[node] is some(known) and known <= distance { continue }

      distances[node] = distance
      last_edges[node] = edge
      if distance == so_far {
        order.push(node)
      } else {
        farther.push(Arrival { distance, node }, is_sooner)
      }
    }
  }

  Paths { order, distances, last_edges }
}

// Which way a search may take an edge. An undirected one has no arrow to go by.
pub type Arrows = along | against | ignored

// A search in which an edge's `length` is the same whichever way it may be taken. `against` the
// arrows, it finds the paths that lead from each node to the nearest start.
pub fn search_by(
  network: Network,
  arrows: Arrows,
  starts: [Size],
  length: fn(Size) -> i128?,
) -> Paths {
  match arrows {
    :along => search(network, starts, (edge, node) => {
      if network.edges[edge].from == node { length(edge) } else { none }
    })
    :against => search(network, starts, (edge, node) => {
      if network.edges[edge].to == node { length(edge) } else { none }
    })
    :ignored => search(network, starts, (edge, _) => length(edge))
  }
}

// The edges of the path that a search found to a node, last first.
pub type PathBack { network: read Network, last_edges: [u32?], here: Size }

pub fn PathBack.new(network: Network, last_edges: [u32?], to: Size) -> PathBack {
  PathBack { network, last_edges, here: to }
}

pub PathBack is Iterator {
  fn next(edit self) -> Size? {
    edge = try @last_edges[@here]
    @here = @network.across(edge, @here)
    edge
  }
}

// Changes whether each edge is repeated, on the path to a node that a search found. In an
// undirected network, that changes the balance of the path's two ends, and of no other node.
pub fn flip_path(network: Network, last_edges: [u32?], to: Size, edit repeats: [Int]) {
  for edge in PathBack(network, last_edges, to) { repeats[edge] = 1 - repeats[edge] }
}
