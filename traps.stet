// Checks that there's no walk, given a *trap*, which is a set of nodes that no edge leads out of.

import ./walk { Edge, Request, Step }

// Returns whether the trap shows that an edge isn't connected to the first required edge, in either
// direction.
pub fn shows_disconnected<Node: Key>(trap: Set<Node>, edges: [Edge<Node>], edge: Size) -> Bool {
  claim if result {
    edge < edges.size
      and walk.first_required(edges) is some(first)
      and walk.are_disconnected(edges, first, edge)
  }

  first = walk.first_required(edges) else return false
  edge < edges.size and shows_apart(trap, edges, edges[first].from, edges[edge].from)
}

// Returns whether the trap shows that two nodes aren't connected, in either direction.
pub fn shows_apart<Node: Key>(
  trap: Set<Node>,
  edges: [Edge<Node>],
  inner: Node,
  outer: Node,
) -> Bool {
  claim if result { walk.are_apart(edges, inner, outer) }

  if not trap.has(inner) or trap.has(outer) { return false }
  if edges.any(each => trap.has(each.from) != trap.has(each.to)) { return false }

  prove every steps: List<Step<Node>> {
    if walk.is_walk(edges, :undirected, steps) {
      not (walk.passes(steps, inner) and walk.passes(steps, outer))
    }
  } by {
    stays_on_one_side(trap, steps)
  }

  true
}

// Returns whether some required edges are inside a set of nodes, some are outside, and none
// crosses.
pub fn shows_several_pieces<Node: Key>(piece: Set<Node>, edges: [Edge<Node>]) -> Bool {
  claim if result { walk.has_several_pieces(edges) }

  inner = edges.find_where(edge => not edge.is_optional and piece.has(edge.from)) else return false
  outer =
    edges.find_where(edge => not edge.is_optional and not piece.has(edge.from)) else return false
  if edges.any(edge => not edge.is_optional and piece.has(edge.from) != piece.has(edge.to)) {
    return false
  }

  prove every steps: List<Step<Node>> {
    if walk.is_walk(edges, :undirected, steps)
        and (every step in steps { walk.is_required(edges, step.edge) }) {
      not (walk.travels(steps, inner) and walk.travels(steps, outer))
    }
  } by {
    stays_on_one_side(piece, steps)
  }

  true
}

// Returns whether this edge leads into the trap.
pub fn shows_no_way_back<Node: Key>(trap: Set<Node>, edges: [Edge<Node>], edge: Size) -> Bool {
  claim if result { edge < edges.size and walk.has_no_way_back(edges, edge) }

  if edge >= edges.size or not leads_into(trap, edges[edge]) { return false }
  if has_way_out(trap, edges) { return false }

  prove every steps: List<Step<Node>> {
    if walk.is_walk(edges, :directed, steps) { walk.travels_at_most_once(steps, edge) }
  } by {
    stays_inside(trap, steps)
  }

  true
}

// Returns whether a directed walk would have to get out of the first trap to meet its ends, or out
// of one of the two to take some two required edges in either order. The traps may be the same.
pub fn shows_no_walk<Node: Key>(
  trap: Set<Node>,
  other: Set<Node>,
  edges: [Edge<Node>],
  request: Request<Node>,
) -> Bool {
  proved require request.direction == :directed

  claim if result { walk.has_no_walk(edges, request) }

  if has_way_out(trap, edges) or has_way_out(other, edges) { return false }

  starts_inside = request.start is some(start) and trap.has(start)
  finishes_outside = request.finish is some(finish) and not trap.has(finish)
  is_blocked = (starts_inside and finishes_outside)
    or (starts_inside and edges.any(edge => not edge.is_optional and not trap.has(edge.from)))
    or (finishes_outside and edges.any(edge => not edge.is_optional and trap.has(edge.to)))
    or has_rivals(trap, other, edges)
    or has_rivals(other, trap, edges)

  prove every steps: List<Step<Node>> {
    if is_blocked { not walk.is_covering_walk(edges, request, steps) }
  } by {
    if walk.is_covering_walk(edges, request, steps) {
      stays_inside(trap, steps)
      stays_inside(other, steps)
    }
  }

  is_blocked
}

// Whether there's a required edge that ends in one trap and begins outside the other, and a later
// one that does the opposite.
fn has_rivals<Node: Key>(trap: Set<Node>, other: Set<Node>, edges: [Edge<Node>]) -> Bool {
  first = edges.find_where(
    edge => not edge.is_optional and trap.has(edge.to) and not other.has(edge.from)
  ) else return false
  second = edges.find_last_where(
    edge => not edge.is_optional and other.has(edge.to) and not trap.has(edge.from)
  ) else return false
  first < second
}

fn has_way_out<Node: Key>(trap: Set<Node>, edges: [Edge<Node>]) -> Bool {
  edges.any(edge => trap.has(edge.from) and not trap.has(edge.to))
}

fn leads_into<Node: Key>(trap: Set<Node>, edge: Edge<Node>) -> Bool {
  not trap.has(edge.from) and trap.has(edge.to)
}

proof fn stays_on_one_side<Node: Key>(trap: Set<Node>, steps: [Step<Node>]) {
  require walk.is_continuous(steps)
  require every step in steps { trap.has(step.from) == trap.has(step.to) }

  claim every step in steps { trap.has(step.from) == trap.has(steps[0].from) }

  if steps.size > 1 { stays_on_one_side(trap, steps[..steps.size - 1]) }
}

proof fn stays_inside<Node: Key>(trap: Set<Node>, steps: [Step<Node>]) {
  require walk.is_continuous(steps)
  require every step in steps {
    if trap.has(step.from) { trap.has(step.to) }
  }

  claim every later in 0..steps.size {
    every earlier in 0..later {
      if trap.has(steps[earlier].to) { trap.has(steps[later].from) }
    }
  }

  if steps.size > 1 { stays_inside(trap, steps[..steps.size - 1]) }
}
