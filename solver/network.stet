// The form of a graph that the solvers work on, with nodes that are numbered from 0.

import graph

import ../walk { Edge }

// Edges keep their positions in the list that the network was made from, and are known by those.
pub type Network { pub readonly edges: List<Edge<Int>>, both_ways: graph.Network }

pub fn Network.new(node_count: Size, take edges: List<Edge<Int>>) -> Network {
  both_ways = graph.Network.undirected(node_count, edges.map(edge => (edge.from, edge.to)))
    else panic("the edges join numbered nodes, and there are at most 2^30 of each")

  Network { edges, both_ways }
}

pub fn Network.node_count(self) -> Size { @both_ways.graph.node_count }

// The edges that leave a node or arrive at it.
pub fn Network.edges_at(self, node: Size) -> [u32] { @both_ways.out_edges(node) }

// The node at the other end of an edge from `node`.
pub fn Network.across(self, edge: Size, node: Size) -> Size {
  if @edges[edge].from == node { @edges[edge].to } else { @edges[edge].from }
}

// The first edge that isn't connected to edge 0, even if directions are ignored.
pub fn Network.first_detached_edge(self) -> Size? {
  first = try @edges.first()
  is_attached = @attached_to(first.from)
  @edges.find_where(edge => not is_attached[edge.from])
}

// Flags the nodes that are connected to this one, if directions are ignored.
pub fn Network.attached_to(self, node: Size) -> List<Bool> {
  parts = @both_ways.graph.connected_components().labels
  parts.map(part => part == parts[node])
}

// For each node, its arrivals less its departures, if each edge is travelled as it was given and as
// often as `trips` says.
pub fn Network.surpluses(self, trips: fn(Size) -> Int) -> List<Int> {
  var surpluses = List.filled(@node_count(), 0)
  for number, edge in @edges {
    surpluses[edge.to] += trips(number)
    surpluses[edge.from] -= trips(number)
  }

  surpluses
}

// Numbers the nodes in the order that the edges mention them, and returns those numbers too.
pub fn numbered<Node: Key + Copy + Owned>(edges: [Edge<Node>]) -> (Network, Map<Node, Size>) {
  claim every edge in edges { result.1.has(edge.from) and result.1.has(edge.to) }

  var numbers = Map<Node, Size>(), numbered_edges = List<Edge<Int>>()
  for edge in edges {
    from: Int = numbers.get_or_insert(edge.from, numbers.size)
    to: Int = numbers.get_or_insert(edge.to, numbers.size)
    numbered_edges.push(Edge { from, to, cost: edge.cost })
  }

  (Network(numbers.size, numbered_edges), numbers)
}
