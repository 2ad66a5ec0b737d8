// Turns a directed round trip into a walk with other ends, by taking out one of its legs.
//
// The walk goes from its start to where that leg arrived, follows the round trip, and goes on to
// its finish from where the leg set out.

import ../walk { Request }
import ./leg { legs_of }
import ./network { Network }
import ./search { Arrows, PathBack, Paths, search_by }
import ./stitch { Route }

// Returns the repeats of the cheapest such walk. There has to be a path from the start to the round
// trip, and from that to the finish.
pub fn opened(network: Network, request: Request<Int>, round_trip: Route) -> List<Int> {
  from_start = paths_of(network, request.start, :along)
  to_finish = paths_of(network, request.finish, :against)

  // The origin is partway along a leg, so the last one is only a lead-in to the first.
  var legs = legs_of(network, round_trip)
  lead_in = legs.pop() else panic("a route has a leg")
  legs[0].from = lead_in.from
  legs[0].cost += lead_in.cost

  cut = legs.find_min_by(leg => {
    before = from_start.distances[leg.to] else panic("the start leads to the round trip")
    after = to_finish.distances[leg.from] else panic("the round trip leads to the finish")
    before + after - leg.cost
  }) else panic("there's a required edge")

  var repeats = List.filled(network.edges.size, 0)
  for number, leg in legs {
    if number == cut { continue }
    for edge in leg.edges { repeats[edge] += 1 }
  }

  if cut != 0 {
    for edge in lead_in.edges { repeats[edge] += 1 }
  }

  for edge in PathBack(network, from_start.last_edges, legs[cut].to) { repeats[edge] += 1 }
  for edge in PathBack(network, to_finish.last_edges, legs[cut].from) { repeats[edge] += 1 }
  repeats
}

// The shortest paths between an end and each node. A free end is at every node of a piece.
fn paths_of(network: Network, end: Int?, arrows: Arrows) -> Paths {
  starts: List<Size> = if end is some(node) { [node] } else { network.piece_nodes() }
  search_by(network, arrows, starts, edge => i128(network.edges[edge].cost))
}
