// Makes a walk go by way of the required edges, when its start and finish are both off them.
//
// Repeats that only balance the nodes could lead straight from the start to the finish. So the
// start is moved to a *shadow* of the network, which only joins the real one at the nodes of
// required edges. The walk's approach to those is then in the shadow.

import ./solver/network { Network }
import ./walk { Edge, Request, Step, is_covering_walk }

// The shadow's nodes and edges come after the real ones, in the same order.
pub data Shadowed { network: Network, request: Request<Int> }

// Returns none if the walk needs no shadow.
pub fn with_shadow(network: Network, request: Request<Int>) -> Shadowed? {
  claim if result is some(shadowed) { shadowed.request.direction == request.direction }
  claim if result is some(shadowed) { shadowed.has_every_walk_of(network.edges, request) }

  start = try request.start
  finish = try request.finish
  is_on_piece = network.is_on_piece
  if is_on_piece[start] or is_on_piece[finish] { return none }
  if walk.first_required(network.edges) is none { return none }

  edges = network.edges + network.edges.map(edge => shadow_edge(is_on_piece, edge))
  moved = Request<Int> { ..request, start: shadow_of(is_on_piece, start) }
  prove every steps: List<Step<Int>> {
    if is_covering_walk(network.edges, request, steps) { has_walk_like(edges, moved, steps) }
  } by {
    approaches_in_the_shadow(is_on_piece, network.edges, request, edges, moved, steps)
  }

  Shadowed { network: Network(2 * network.node_count(), edges), request: moved }
}

fn shadow_edge(is_on_piece: [Bool], edge: Edge<Int>) -> Edge<Int> {
  Edge {
    from: shadow_of(is_on_piece, edge.from),
    to: shadow_of(is_on_piece, edge.to),
    cost: edge.cost,
    is_optional: true,
  }
}

fn shadow_of(is_on_piece: [Bool], node: Int) -> Int {
  if is_on_piece.get(node) == false { node + is_on_piece.size } else { node }
}

// Adds the repeats of each edge's shadow to its own.
pub fn without_shadow(repeats: [Int]) -> List<Int> {
  count = repeats.size / 2
  List.filled_by(count, edge => repeats[edge] + repeats[count + edge])
}

// Whether each walk in the real network has one here that costs as much and has as many steps. If
// so, a bound carries over.
pub spec fn Shadowed.has_every_walk_of(self, edges: [Edge<Int>], request: Request<Int>) -> Bool {
  every steps: List<Step<Int>> {
    if is_covering_walk(edges, request, steps) { has_walk_like(@network.edges, @request, steps) }
  }
}

spec fn has_walk_like(edges: [Edge<Int>], request: Request<Int>, steps: [Step<Int>]) -> Bool {
  any other: List<Step<Int>> {
    is_covering_walk(edges, request, other)
      and other.size == steps.size
      and other.sum(step => step.cost) == steps.sum(step => step.cost)
  }
}

// The steps before the first required edge are moved to the shadow.
proof fn approaches_in_the_shadow(
  is_on_piece: [Bool],
  real: [Edge<Int>],
  request: Request<Int>,
  edges: [Edge<Int>],
  moved: Request<Int>,
  steps: [Step<Int>],
) {
  require is_on_piece.size <= 1 << 48, real.size <= 1 << 48, steps.size <= 1 << 48
  require is_covering_walk(real, request, steps), any edge in real { not edge.is_optional }
  require every edge in real {
    edge.is_optional or (is_on_piece.get(edge.from) == true and is_on_piece.get(edge.to) == true)
  }

  require edges == real + real.map(edge => shadow_edge(is_on_piece, edge))
  require request.start is some(start)
    and moved == Request<Int> { ..request, start: shadow_of(is_on_piece, start) }

  claim has_walk_like(edges, moved, steps)

  if steps.find_where(step => walk.is_required(real, step.edge)) is some(cut) {
    other = steps[..cut].map(step => shadow_step(is_on_piece, real.size, step)) + steps[cut..]
    prove every step in other { walk.is_along_its_edge(edges, moved.direction, step) }
    prove walk.is_continuous(other)
    prove walk.covers(edges, other)
  }
}

spec fn shadow_step(is_on_piece: [Bool], edge_count: Size, step: Step<Int>) -> Step<Int> {
  if step.edge >= edge_count or edge_count > 1 << 48 or is_on_piece.size > 1 << 48 { return step }
  Step {
    ..step,
    edge: edge_count + step.edge,
    from: shadow_of(is_on_piece, step.from),
    to: shadow_of(is_on_piece, step.to),
  }
}
