// Makes a walk go by way of the required edges, when its start and finish are both off them.
//
// Repeats that only balance the nodes could lead straight from the start to the finish. So the
// start is moved to a *shadow* of the network, which only joins the real one at the nodes of
// required edges. The walk's approach to those is then in the shadow.

import ./solver/network { Network }
import ./walk { Edge, Request, Step }

// The shadow's nodes and edges come after the real ones, in the same order.
pub data Shadowed { network: Network, request: Request<Int> }

// Returns none if the walk needs no shadow.
pub fn with_shadow(network: Network, request: Request<Int>) -> Shadowed? {
  start = try request.start
  finish = try request.finish
  is_on_piece = network.is_on_piece
  if is_on_piece[start] or is_on_piece[finish] or not is_on_piece.has(true) { return none }

  shadows = network.edges.map(edge => Edge {
    from: shadow_of(is_on_piece, edge.from),
    to: shadow_of(is_on_piece, edge.to),
    cost: edge.cost,
    is_optional: true,
  })

  Shadowed {
    network: Network(2 * network.node_count(), network.edges + shadows),
    request: Request { ..request, start: shadow_of(is_on_piece, start) },
  }
}

fn shadow_of(is_on_piece: [Bool], node: Int) -> Int {
  if is_on_piece[node] { node } else { node + is_on_piece.size }
}

// Adds the repeats of each edge's shadow to its own.
pub fn without_shadow(repeats: [Int]) -> List<Int> {
  count = repeats.size / 2
  List.filled_by(count, edge => repeats[edge] + repeats[count + edge])
}
