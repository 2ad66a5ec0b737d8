// Joins a network's pieces by a tree of short paths, and makes the edges of those required.
//
// A *hub* is a node of a piece, and a *spoke* is the shortest path between a node and the nearest
// hub. A *link* leads from one piece to another: out by a spoke, along one edge, and in by another
// spoke. The tree is the shortest links that join all the pieces.

import graph

import ../walk { Edge, Request }
import ./itinerary
import ./network { Network }
import ./search { Arrows, PathBack, Paths, search_by }

// What's been joined so far. `edges` are the network's, but more of them are required.
type Tree { edges: List<Edge<Int>>, pieces: graph.UnionFind, hubs: List<Size> }

// `hubs` has the hub that each node's spoke meets, and `is_taken` flags the edges of the spokes
// that are in the tree.
type Spokes { paths: Paths, hubs: List<Size>, is_taken: List<Bool> }

// The network, with enough edges made required that those are connected, and touch both ends.
pub fn joined_undirected(network: Network, request: Request<Int>) -> Network {
  var tree = Tree(network.edges, request)
  lengths = network.edges.map(edge => some(i128(edge.cost)))
  spokes = Spokes(network, :ignored, tree.hubs, lengths)
  tree.add_links(network, lengths, spokes, spokes)
  Network(network.node_count(), take tree.edges)
}

// The same for a directed network, which has to have a walk. It still has one afterward, since a
// walk can take each crossing, and any path within a district. The tree goes by each edge's
// `length`, and leaves out one that has none.
pub fn joined_directed(
  network: Network,
  request: Request<Int>,
  length: fn(Size) -> i128?,
) -> Network {
  var tree = Tree(with_required_crossings(network, request), request)
  lengths = within_districts(network, length)
  outward = Spokes(network, :along, tree.hubs, lengths)
  inward = Spokes(network, :against, tree.hubs, lengths)
  tree.add_links(network, lengths, outward, inward)
  Network(network.node_count(), take tree.edges)
}

fn with_required_crossings(network: Network, request: Request<Int>) -> List<Edge<Int>> {
  crossings = itinerary.crossings(network, request) catch _ { panic("there's a walk") }
  var edges = network.edges
  for number in crossings { edges[number].is_optional = false }
  edges
}

// An edge between districts gets no length, since a walk may not be able to take it.
fn within_districts(network: Network, length: fn(Size) -> i128?) -> List<i128?> {
  districts = network.districts()
  List.filled_by(network.edges.size, number => {
    edge = network.edges[number]
    if districts[edge.from] == districts[edge.to] { length(number) } else { none }
  })
}

// Finds the pieces and their hubs. An end that's off the pieces is one of its own.
fn Tree.new(take edges: List<Edge<Int>>, request: Request<Int>) -> Tree {
  var pieces = graph.UnionFind.new(), hubs = Set<Size>()
  for end in [request.start, request.finish] { _ = hubs.add(end else continue) }
  for edge in edges {
    if edge.is_optional { continue }
    _ = pieces.union(edge.from, edge.to)
    hubs.extend([Size(edge.from), Size(edge.to)])
  }

  Tree { edges, pieces, hubs: hubs.keys() }
}

// Takes each link that joins two pieces that are still apart, as in Kruskal's method.
fn Tree.add_links(
  edit self,
  network: Network,
  lengths: [i128?],
  take outward: Spokes,
  take inward: Spokes,
) {
  for (_, number) in shortest_links_first(network, lengths, outward, inward) {
    Edge { from, to, .. } = network.edges[number]
    if not @pieces.union(outward.hubs[from], inward.hubs[to]) { continue }

    @edges[number].is_optional = false
    outward.require_path(network, from, edit @edges)
    inward.require_path(network, to, edit @edges)
  }
}

// Each link's length, and the edge between its spokes.
fn shortest_links_first(
  network: Network,
  lengths: [i128?],
  outward: Spokes,
  inward: Spokes,
) -> List<(i128, Size)> {
  var links = List<(i128, Size)>()
  for number, edge in network.edges {
    before = outward.paths.distances[edge.from] else continue
    after = inward.paths.distances[edge.to] else continue
    links.push((before + (lengths[number] else continue) + after, number))
  }

  links.sort()
  links
}

fn Spokes.new(network: Network, arrows: Arrows, starts: [Size], lengths: [i128?]) -> Spokes {
  paths = search_by(network, arrows, starts, edge => lengths[edge])
  var hubs = List<Size>.filled_by(network.node_count(), node => node)
  for node in paths.order {
    hubs[node] = hubs[network.across(paths.last_edges[node] else continue, node)]
  }

  Spokes { paths, hubs, is_taken: List.filled(network.edges.size, false) }
}

// Makes a node's spoke required. It stops at a part that's taken, so that none is followed twice.
fn Spokes.require_path(edit self, network: Network, node: Size, edit edges: [Edge<Int>]) {
  for edge in PathBack(network, @paths.last_edges, node) {
    if @is_taken[edge] { break }
    @is_taken[edge] = true
    edges[edge].is_optional = false
  }
}
