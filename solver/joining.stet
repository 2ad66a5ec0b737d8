// Finds repeats for a network whose required edges are in several pieces. It joins the pieces by a
// tree of short paths, treats those as required too, and balances the one piece that that makes.
// A directed walk may have several such drafts. The cheapest is then reordered, to make it cheaper
// still.

import ../walk { Edge, Request }
import ./flow
import ./imbalance
import ./itinerary
import ./moats
import ./network { Network }
import ./opening
import ./reorder
import ./stitch { stitch }
import ./tree

// A walk has to be made to be reordered, so one with more repeats than this for each edge is left
// as it is. That can't go by the caller's limit, or the limit would change the plan.
const max_repeats_per_edge = 32

// Each new attempt leaves out the optional edges that come within this factor of the costliest that
// the last one took.
const thinning_factor = 16

// There has to be a walk.
//
// A directed tree may branch where the only way back is very costly, though a walk could take the
// pieces in a row. So this tries again without such edges, for as long as that leaves a walk.
pub fn repeats(network: Network, request: Request<Int>) -> List<Int> {
  var best = attempt(network, request), costliest = costliest_transit(network, best)
  while request.direction == :directed and costliest > 0 {
    thinned = without_transits_over(network, costliest / thinning_factor)
    if not itinerary.has_walk(thinned, request) { break }

    found = attempt(thinned, request)
    costliest = costliest_transit(network, found)
    if network.cost_with(found) < network.cost_with(best) { best = found }
  }

  best
}

fn costliest_transit(network: Network, found: [Int]) -> Int {
  var costliest = 0
  for number, edge in network.edges {
    if edge.is_optional and found[number] > 0 { costliest = max(costliest, edge.cost) }
  }

  costliest
}

// Such edges become loops, which no walk needs, so that the others keep their positions.
fn without_transits_over(network: Network, limit: Int) -> Network {
  edges = network.edges.map(edge => {
    if edge.is_optional and edge.cost > limit { Edge { ..edge, to: edge.from } } else { edge }
  })

  Network(network.node_count(), edges)
}

fn attempt(network: Network, request: Request<Int>) -> List<Int> {
  var rough = rough_repeats(network, request)
  if by_round_trip(network, request) is some(other)
      and (network.cost_with(other), other.sum()) < (network.cost_with(rough), rough.sum()) {
    rough = other
  }

  if is_too_long(network, rough) { return rough }

  var found = reorder.improved(network, request, stitch(network, request, rough))
  if request.direction == :undirected {
    // Two trips fewer along an edge leave its ends balanced, and still joined.
    for edge in 0..found.size {
      while network.trips(found, edge) > 2 { found[edge] -= 2 }
    }
  }

  found
}

fn is_too_long(network: Network, found: [Int]) -> Bool {
  found.sum() > max_repeats_per_edge * network.edges.size
}

// A tree doesn't know where a walk should begin and end. So unless a directed walk is a round trip
// already, this plans one through the pieces, if there is one, and opens it at the best place.
fn by_round_trip(network: Network, request: Request<Int>) -> List<Int>? {
  if request.direction == :undirected { return none }
  if request.start is not none and request.start == request.finish { return none }

  home = network.is_on_piece.find(true) else panic("there are pieces")
  round = Request<Int> { ..request, start: home, finish: home }
  if not itinerary.has_walk(network, round) { return none }

  found = rough_repeats(network, round)
  if is_too_long(network, found) { return none }
  opening.opened(network, request, stitch(network, round, found))
}

fn rough_repeats(network: Network, request: Request<Int>) -> List<Int> {
  if request.direction == :undirected {
    joined = tree.joined_undirected(network, request)
    needs = imbalance.of_network(joined, request)
    return unjoined(network, joined, moats.grow(joined, needs).repeats(joined, needs))
  }

  joined = tree.joined_directed(network, request, edge => i128(network.edges[edge].cost))

  // A cheap directed edge can be costly to get to, and the flow shows what that took. So a second
  // tree is chosen from the edges of that walk, and those that it took unasked come first, even
  // before one that costs 0. The same walk would do for this tree, so its flow can't cost more.
  found = flow.cheapest_repeats(joined, request).repeats
  rejoined = tree.joined_directed(network, request, edge => {
    if found[edge] > 0 { return 0 }
    if joined.edges[edge].is_optional { none } else { i128(network.edges[edge].cost) + 1 }
  })

  unjoined(network, rejoined, flow.cheapest_repeats(rejoined, request).repeats)
}

// Counts the first trip along each of the tree's edges as a repeat again.
fn unjoined(network: Network, joined: Network, found: [Int]) -> List<Int> {
  List.filled_by(found.size, edge => joined.trips(found, edge) - network.edges[edge].first_visits())
}
