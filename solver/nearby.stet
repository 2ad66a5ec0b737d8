// Dijkstra's search again, for when there are many searches that each stop near where they began.
// Its work doesn't depend on the size of the network.

import ../walk { Direction }
import ./network { Network }

// A search gives up once it has looked at `edge_limit` edges.
pub type Nearby { direction: Direction, edge_limit: Size, arrivals: Map<Size, Arrival> = Map() }

data Arrival { distance: Int, last_edge: u32? }

pub fn Nearby.new(direction: Direction, edge_limit: Size) -> Nearby {
  Nearby { direction, edge_limit }
}

// Passes `is_last` each node that's reached and its distance, nearest first, until that returns
// true. A path that costs more than fits in an Int is of no use to a plan, and is left out.
pub fn Nearby.search(edit self, network: Network, origin: Size, is_last: fn(Size, Int) -> Bool) {
  @arrivals = Map.of_pairs([(origin, Arrival { distance: 0, last_edge: none })])
  var waiting = Heap<(Int, Size)>(), edges_left = @edge_limit
  waiting.push((0, origin), (a, b) => a < b)
  while waiting.pop((a, b) => a < b) is some((so_far, here)) {
    if @arrivals.get(here)?.distance != so_far { continue }
    if is_last(here, so_far) { return }

    edges = network.edges_at(here).first_items(edges_left)
    edges_left -= edges.size
    for edge in edges {
      if @direction == :directed and network.edges[edge].from != here { continue }
      distance = so_far.checked_add(network.edges[edge].cost) else continue
      node = network.across(edge, here)
      if @arrivals.get(node) is some(known) and known.distance <= distance { continue }

      @arrivals[node] = Arrival { distance, last_edge: edge }
      waiting.push((distance, node), (a, b) => a < b)
    }
  }
}

// The edges of the path that a search finds to a node, last first. It has to find one.
pub fn Nearby.path(edit self, network: Network, from: Size, to: Size) -> List<Size> {
  @search(network, from, (node, _) => node == to)

  var edges = List<Size>(), here = to
  while here != from {
    edge = @arrivals.get(here)?.last_edge else panic("the same search has got here before")
    edges.push(edge)
    here = network.across(edge, here)
  }

  edges
}
