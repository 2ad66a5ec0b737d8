// Finds repeats for a network whose required edges are in several pieces. It joins the pieces by a
// tree of short paths, treats those as required too, and balances the one piece that that makes.
// A directed walk may have several such drafts. The cheapest is then reordered, to make it cheaper
// still.

import graph

import ../walk { Edge, Request }
import ./flow
import ./imbalance
import ./itinerary
import ./moats
import ./network { Network }
import ./opening
import ./reorder
import ./search { Arrows, PathBack, Paths, search_by }
import ./stitch { stitch }

// A walk has to be made to be reordered, so one with more repeats than this for each edge is left
// as it is. That can't go by the caller's limit, or the limit would change the plan.
const max_repeats_per_edge = 32

// Each new attempt leaves out the optional edges that come within this factor of the costliest that
// the last one took.
const thinning_factor = 16

// There has to be a walk.
//
// A directed tree may branch where the only way back is very costly, though a walk could take the
// pieces in a row. So this tries again without such edges, for as long as that leaves a walk.
pub fn repeats(network: Network, request: Request<Int>) -> List<Int> {
  var best = attempt(network, request), costliest = costliest_transit(network, best)
  while request.direction == :directed and costliest > 0 {
    thinned = without_transits_over(network, costliest / thinning_factor)
    if not itinerary.has_walk(thinned, request) { break }

    found = attempt(thinned, request)
    costliest = costliest_transit(network, found)
    if network.cost_with(found) < network.cost_with(best) { best = found }
  }

  best
}

fn costliest_transit(network: Network, found: [Int]) -> Int {
  var costliest = 0
  for number, edge in network.edges {
    if edge.is_optional and found[number] > 0 { costliest = max(costliest, edge.cost) }
  }

  costliest
}

// Such edges become loops, which no walk needs, so that the others keep their positions.
fn without_transits_over(network: Network, limit: Int) -> Network {
  edges = network.edges.map(edge => {
    if edge.is_optional and edge.cost > limit { Edge { ..edge, to: edge.from } } else { edge }
  })

  Network(network.node_count(), edges)
}

fn attempt(network: Network, request: Request<Int>) -> List<Int> {
  var rough = rough_repeats(network, request)
  if by_round_trip(network, request) is some(other)
      and (network.cost_with(other), other.sum()) < (network.cost_with(rough), rough.sum()) {
    rough = other
  }

  if is_too_long(network, rough) { return rough }

  var found = reorder.improved(network, request, stitch(network, request, rough))
  if request.direction == :undirected {
    // Two trips fewer along an edge leave its ends balanced, and still joined.
    for edge in 0..found.size {
      while network.trips(found, edge) > 2 { found[edge] -= 2 }
    }
  }

  found
}

fn is_too_long(network: Network, found: [Int]) -> Bool {
  found.sum() > max_repeats_per_edge * network.edges.size
}

// A tree doesn't know where a walk should begin and end. So unless a directed walk is a round trip
// already, this plans one through the pieces, if there is one, and opens it at the best place.
fn by_round_trip(network: Network, request: Request<Int>) -> List<Int>? {
  if request.direction == :undirected { return none }
  if request.start is not none and request.start == request.finish { return none }

  home = network.is_on_piece.find(true) else panic("there are pieces")
  round = Request<Int> { ..request, start: home, finish: home }
  if not itinerary.has_walk(network, round) { return none }

  found = rough_repeats(network, round)
  if is_too_long(network, found) { return none }
  opening.opened(network, request, stitch(network, round, found))
}

fn rough_repeats(network: Network, request: Request<Int>) -> List<Int> {
  joined = joined_network(network, request, edge => i128(network.edges[edge].cost))
  if request.direction == :undirected {
    needs = imbalance.of_network(joined, request)
    return unjoined(network, joined, moats.grow(joined, needs).repeats(joined, needs))
  }

  // A cheap directed edge can be costly to get to, and the flow shows what that took. So a second
  // tree is chosen from the edges of that walk, and those that it took unasked come first, even
  // before one that costs 0. The same walk would do for this tree, so its flow can't cost more.
  found = flow.cheapest_repeats(joined, request).repeats
  rejoined = joined_network(network, request, edge => {
    if found[edge] > 0 { return 0 }
    if joined.edges[edge].is_optional { none } else { i128(network.edges[edge].cost) + 1 }
  })

  unjoined(network, rejoined, flow.cheapest_repeats(rejoined, request).repeats)
}

// Counts the first trip along each of the tree's edges as a repeat again.
fn unjoined(network: Network, joined: Network, found: [Int]) -> List<Int> {
  List.filled_by(found.size, edge => joined.trips(found, edge) - network.edges[edge].first_visits())
}

// The shortest paths between each node and the nearest piece, and the node where each meets that.
// `is_taken` flags the edges of those that the tree has taken.
data Spokes { paths: Paths, hubs: List<Size>, is_taken: List<Bool> }

// The network, with enough edges made required that those are connected, and touch both ends.
// There's still a walk, since one can take each crossing, and any path within a district. The tree
// goes by each edge's `length`, and leaves out one that has none.
fn joined_network(network: Network, request: Request<Int>, length: fn(Size) -> i128?) -> Network {
  is_directed = request.direction == :directed
  districts = if is_directed {
    network.districts()
  } else {
    List.filled(network.node_count(), u32(0))
  }

  var edges = network.edges
  if is_directed {
    crossings = itinerary.crossings(network, request) catch _ { panic("there's a walk") }
    for number in crossings { edges[number].is_optional = false }
  }

  // An end that's off the pieces is one of its own.
  var pieces = graph.UnionFind.new(), hubs = Set<Size>()
  for end in [request.start, request.finish] { _ = hubs.add(end else continue) }
  for edge in edges {
    if edge.is_optional { continue }
    _ = pieces.union(edge.from, edge.to)
    hubs.extend([Size(edge.from), Size(edge.to)])
  }

  // The tree's paths stay in their districts, since a walk may not be able to take any other edge.
  lengths = List.filled_by(edges.size, number => {
    if districts[edges[number].from] == districts[edges[number].to] { length(number) } else { none }
  })

  var outward = spokes(network, lengths, hubs.keys(), if is_directed { :along } else { :ignored })
  var inward = if is_directed {
    spokes(network, lengths, hubs.keys(), :against)
  } else {
    copy outward
  }

  // Each edge is on a path from one piece to another, and Kruskal's method chooses among those.
  var links = List<(i128, Size)>()
  for number, edge in network.edges {
    before = outward.paths.distances[edge.from] else continue
    after = inward.paths.distances[edge.to] else continue
    links.push((before + (lengths[number] else continue) + after, number))
  }

  for (_, number) in links.sorted() {
    Edge { from, to, .. } = network.edges[number]
    if not pieces.union(outward.hubs[from], inward.hubs[to]) { continue }
    edges[number].is_optional = false
    outward.require_path(network, from, edit edges)
    inward.require_path(network, to, edit edges)
  }

  Network(network.node_count(), edges)
}

fn spokes(network: Network, lengths: [i128?], starts: [Size], arrows: Arrows) -> Spokes {
  paths = search_by(network, arrows, starts, edge => lengths[edge])
  var hubs = List<Size>.filled_by(network.node_count(), node => node)
  for node in paths.order {
    hubs[node] = hubs[network.across(paths.last_edges[node] else continue, node)]
  }

  Spokes { paths, hubs, is_taken: List.filled(network.edges.size, false) }
}

// Makes a node's spoke required. It stops at a part that's taken, so that none is followed twice.
fn Spokes.require_path(edit self, network: Network, node: Size, edit edges: [Edge<Int>]) {
  for edge in PathBack(network, @paths.last_edges, node) {
    if @is_taken[edge] { break }
    @is_taken[edge] = true
    edges[edge].is_optional = false
  }
}
