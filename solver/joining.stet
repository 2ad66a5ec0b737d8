// Finds repeats for a network whose required edges are in several pieces.
//
// A *draft* is the repeats of a walk that hasn't been reordered yet. An undirected walk only goes
// through stages 1 and 4, and a directed one through them all.
//
// 1. Join the pieces by a tree, and balance the one piece that that makes. That gives a draft.
// 2. Choose a second tree from the edges of that draft, and balance that for a better one.
// 3. Unless the walk is a round trip, draft one that is, and open it. Keep the cheaper draft.
// 4. Reorder the draft, to make it cheaper still.
// 5. Thin out the costliest optional edges, and start again. Keep the cheapest walk of all.

import ../walk { Edge, Request }
import ./flow
import ./imbalance
import ./itinerary
import ./moats
import ./network { Network }
import ./opening
import ./reorder
import ./stitch { stitch }
import ./tree

// A walk has to be made to be opened or reordered, so a draft with more repeats than this for each
// edge is left as it is. That can't go by the caller's limit, or the limit would change the plan.
const max_repeats_per_edge = 32

// Each thinning leaves out the optional edges that come within this factor of the costliest that
// the last walk took.
const thinning_factor = 16

// The pieces and the ends have to be connected.
pub fn undirected_repeats(network: Network, request: Request<Int>) -> List<Int> {
  joined = tree.joined_undirected(network, request)
  needs = imbalance.of_network(joined, request)
  draft = unjoined(network, joined, moats.grow(joined, needs).repeats(joined, needs))

  // Two trips fewer along an edge leave its ends balanced, and still joined.
  var repeats = reordered(network, request, draft)
  for edge in 0..repeats.size {
    while network.trips(repeats, edge) > 2 { repeats[edge] -= 2 }
  }

  repeats
}

// There has to be a walk.
//
// A directed tree may branch where the only way back is very costly, though a walk could take the
// pieces in a row. So this thins out such edges, for as long as that leaves a walk.
pub fn directed_repeats(network: Network, request: Request<Int>) -> List<Int> {
  var best = reordered(network, request, cheaper_draft(network, request))
  var costliest = costliest_transit(network, best)
  while costliest > 0 {
    thinned = without_transits_over(network, costliest / thinning_factor)
    if not itinerary.has_walk(thinned, request) { break }

    repeats = reordered(thinned, request, cheaper_draft(thinned, request))
    costliest = costliest_transit(network, repeats)
    if network.cost_with(repeats) < network.cost_with(best) { best = repeats }
  }

  best
}

// If a directed walk's two drafts cost the same, this is the one with fewer steps.
fn cheaper_draft(network: Network, request: Request<Int>) -> List<Int> {
  by_trees = draft_by_trees(network, request)
  by_opening = draft_by_opening(network, request) else return by_trees
  is_better = (network.cost_with(by_opening), by_opening.sum())
    < (network.cost_with(by_trees), by_trees.sum())
  if is_better { by_opening } else { by_trees }
}

// A cheap directed edge can be costly to get to, and the first tree's flow shows what that took. So
// a second tree is chosen from the edges of that walk, and those that it took unasked come first,
// even before one that costs 0. The same walk would do for this tree, so its flow can't cost more.
fn draft_by_trees(network: Network, request: Request<Int>) -> List<Int> {
  first = tree.joined_directed(network, request, edge => i128(network.edges[edge].cost))
  first_repeats = flow.cheapest_repeats(first, request).repeats

  second = tree.joined_directed(network, request, edge => {
    if first_repeats[edge] > 0 { return 0 }
    if first.edges[edge].is_optional { none } else { i128(network.edges[edge].cost) + 1 }
  })

  unjoined(network, second, flow.cheapest_repeats(second, request).repeats)
}

// A tree doesn't know where a directed walk should begin and end. So this drafts a round trip
// through the pieces, and opens it at the best place. It's none if the walk is a round trip
// already, or if there's no round trip that's short enough to make.
fn draft_by_opening(network: Network, request: Request<Int>) -> List<Int>? {
  if request.start is not none and request.start == request.finish { return none }

  home = network.is_on_piece.find(true) else panic("there are pieces")
  round_trip = Request<Int> { ..request, start: home, finish: home }
  if not itinerary.has_walk(network, round_trip) { return none }

  draft = draft_by_trees(network, round_trip)
  if is_too_long(network, draft) { return none }
  opening.opened(network, request, stitch(network, round_trip, draft))
}

fn reordered(network: Network, request: Request<Int>, take draft: List<Int>) -> List<Int> {
  if is_too_long(network, draft) { return draft }
  reorder.improved(network, request, stitch(network, request, draft))
}

fn is_too_long(network: Network, draft: [Int]) -> Bool {
  draft.sum() > max_repeats_per_edge * network.edges.size
}

// Counts the first trip along each of the tree's edges as a repeat again.
fn unjoined(network: Network, joined: Network, repeats: [Int]) -> List<Int> {
  List.filled_by(
    repeats.size,
    edge => joined.trips(repeats, edge) - network.edges[edge].first_visits(),
  )
}

fn costliest_transit(network: Network, repeats: [Int]) -> Int {
  var costliest = 0
  for number, edge in network.edges {
    if edge.is_optional and repeats[number] > 0 { costliest = max(costliest, edge.cost) }
  }

  costliest
}

// Such edges become loops, which no walk needs, so that the others keep their positions.
fn without_transits_over(network: Network, limit: Int) -> Network {
  edges = network.edges.map(edge => {
    if edge.is_optional and edge.cost > limit { Edge { ..edge, to: edge.from } } else { edge }
  })

  Network(network.node_count(), edges)
}
