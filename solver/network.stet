// The form of a graph that the solvers work on, with nodes that are numbered from 0.

import graph

import ../walk { Edge }

// Edges keep their positions in the list that the network was made from, and are known by those.
// Taken alone, the required edges form connected *pieces*, and `is_on_piece` flags their nodes.
pub type Network {
  pub readonly edges: List<Edge<Int>>,
  pub readonly is_on_piece: List<Bool>,
  both_ways: graph.Network,
}
  claim every edge in @edges {
    edge.is_optional or (@is_on_piece.get(edge.from) == true and @is_on_piece.get(edge.to) == true)
  }

pub fn Network.new(node_count: Size, take edges: List<Edge<Int>>) -> Network {
  claim result.node_count() == node_count and identical(result.edges, old edges)

  both_ways = graph.Network.undirected(node_count, edges.map(edge => (edge.from, edge.to)))
    else panic("the edges join numbered nodes, and there are at most 2^30 of each")

  var is_on_piece = List.filled(node_count, false)
  for edge in edges {
    if edge.is_optional { continue }
    is_on_piece[edge.from] = true
    is_on_piece[edge.to] = true
  }

  Network { edges, is_on_piece, both_ways }
}

pub fn Network.node_count(self) -> Size { @both_ways.graph.node_count }

pub fn Network.piece_nodes(self) -> List<Size> {
  var nodes = List<Size>()
  for node, is_on_piece in @is_on_piece {
    if is_on_piece { nodes.push(node) }
  }

  nodes
}

// The edges that leave a node or arrive at it.
pub fn Network.edges_at(self, node: Size) -> [u32] { @both_ways.out_edges(node) }

// How often a walk with these repeats travels an edge.
pub fn Network.trips(self, repeats: [Int], edge: Size) -> Int {
  @edges[edge].first_visits() + repeats[edge]
}

// What a walk with these repeats costs.
pub fn Network.cost_with(self, repeats: [Int]) -> i128 {
  var cost = i128(0)
  for number, edge in @edges { cost += i128(edge.cost) * @trips(repeats, number) }
  cost
}

// The node at the other end of an edge from `node`.
pub fn Network.across(self, edge: Size, node: Size) -> Size {
  if @edges[edge].from == node { @edges[edge].to } else { @edges[edge].from }
}

// The first required edge that isn't connected to the first of all, even if directions are ignored.
pub fn Network.first_detached_edge(self) -> Size? {
  is_attached = @attached_to(@edges[try walk.first_required(@edges)].from)
  @edges.find_where(edge => not edge.is_optional and not is_attached[edge.from])
}

// Flags the nodes that are connected to this one, if directions are ignored.
pub fn Network.attached_to(self, node: Size) -> List<Bool> {
  parts = @both_ways.graph.connected_components().labels
  parts.map(part => part == parts[node])
}

// Flags the nodes of the first required edge's piece, or returns none unless there are several.
pub fn Network.first_of_several_pieces(self) -> List<Bool>? {
  var pieces = graph.UnionFind.new()
  for edge in @edges {
    if not edge.is_optional { _ = pieces.union(edge.from, edge.to) }
  }

  first = pieces.find(@edges[try walk.first_required(@edges)].from)
  is_inside = pieces.labels(@node_count()).map(label => label == first)
  if is_inside == @is_on_piece { none } else { is_inside }
}

// Numbers each node's strongly connected part. One that leads to another has a higher number.
pub fn Network.districts(self) -> List<u32> {
  one_way = graph.Graph.from_edges(@node_count(), @edges.map(edge => (edge.from, edge.to)))
    else panic("the edges join numbered nodes, and there are at most 2^30 of each")

  one_way.strongly_connected_components().labels
}

// For each node, its arrivals less its departures, if each edge is travelled as it was given and as
// often as `trips` says.
pub fn Network.surpluses(self, trips: fn(Size) -> Int) -> List<Int> {
  var surpluses = List.filled(@node_count(), 0)
  for number, edge in @edges {
    surpluses[edge.to] += trips(number)
    surpluses[edge.from] -= trips(number)
  }

  surpluses
}

// Whether each node's number is its position in the Map, and the two lists have the same edges.
pub spec fn is_numbering<Node: Key>(
  numbers: Map<Node, Size>,
  edges: [Edge<Node>],
  numbered_edges: [Edge<Int>],
) -> Bool {
  numbered_edges.size == edges.size
    and (every number, entry in numbers.entry_list() { entry.value == number })
    and every at, edge in edges {
      numbers.get(edge.from) is some(from)
        and numbers.get(edge.to) is some(to)
        and numbered_edges[at]
          == Edge<Int> { from, to, cost: edge.cost, is_optional: edge.is_optional }
    }
}

// Numbers the nodes in the order that the edges mention them, and returns those numbers too.
pub fn numbered<Node: Key + Copy + Owned>(edges: [Edge<Node>]) -> (Network, Map<Node, Size>) {
  claim is_numbering(result.1, edges, result.0.edges) and result.0.node_count() == result.1.size
  claim result.1.keys() == walk.nodes_of(edges)

  var numbers = Map<Node, Size>(), numbered_edges = List<Edge<Int>>()
  for at, edge in edges {
    invariant is_numbering(numbers, edges[..at], numbered_edges)
    invariant numbers.keys() == walk.nodes_of(edges[..at])

    from: Int = numbers.get_or_insert(edge.from, numbers.size)
    to: Int = numbers.get_or_insert(edge.to, numbers.size)
    numbered_edges.push(Edge { from, to, cost: edge.cost, is_optional: edge.is_optional })
  }

  (Network(numbers.size, numbered_edges), numbers)
}
