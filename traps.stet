// Checks that there's no walk, given a *trap*, which is a set of nodes that no edge leads out of.

import ./walk { Edge, Request, Step }

// Returns whether the trap shows that an edge isn't connected to the first required edge, in either
// direction.
pub fn shows_disconnected<Node: Key>(trap: Set<Node>, edges: [Edge<Node>], edge: Size) -> Bool {
  claim if result {
    edge < edges.size
      and walk.first_required(edges) is some(first)
      and walk.are_disconnected(edges, first, edge)
  }

  first = walk.first_required(edges) else return false
  edge < edges.size and shows_apart(trap, edges, edges[first].from, edges[edge].from)
}

// Returns whether the trap shows that two nodes aren't connected, in either direction.
pub fn shows_apart<Node: Key>(
  trap: Set<Node>,
  edges: [Edge<Node>],
  inner: Node,
  outer: Node,
) -> Bool {
  claim if result { walk.are_apart(edges, inner, outer) }

  if not trap.has(inner) or trap.has(outer) { return false }
  if edges.any(each => trap.has(each.from) != trap.has(each.to)) { return false }

  prove every steps: List<Step<Node>> {
    if walk.is_walk(edges, :undirected, steps) {
      not (walk.passes(steps, inner) and walk.passes(steps, outer))
    }
  } by {
    stays_on_one_side(trap, steps)
  }

  true
}

// Returns whether the trap shows that no directed walk meets the request, and that there's no way
// back from this edge into it.
pub fn shows_dead_end<Node: Key>(
  trap: Set<Node>,
  edges: [Edge<Node>],
  request: Request<Node>,
  edge: Size,
) -> Bool {
  proved require request.direction == :directed

  claim if result { edge < edges.size }
  claim if result {
    walk.has_no_way_back(edges, edge) and walk.has_no_walk(edges, request)
  }

  if edge >= edges.size or not leads_into(trap, edges[edge]) { return false }
  if edges.any(each => trap.has(each.from) and not trap.has(each.to)) { return false }

  prove every steps: List<Step<Node>> {
    if walk.is_walk(edges, :directed, steps) { walk.travels_at_most_once(steps, edge) }
  } by {
    stays_inside(trap, steps)
  }

  starts_inside = request.start is some(start) and trap.has(start)
  finishes_outside = request.finish is some(finish) and not trap.has(finish)
  has_another_way_in = edges[..edge].any(each => leads_into(trap, each))
    or edges[edge + 1..].any(each => leads_into(trap, each))

  if not (starts_inside or finishes_outside or has_another_way_in) { return false }

  prove every steps: List<Step<Node>> { not walk.is_covering_walk(edges, request, steps) } by {
    if walk.is_covering_walk(edges, request, steps) {
      stays_inside(trap, steps)
      prove walk.travels(steps, edge)
    }
  }

  true
}

fn leads_into<Node: Key>(trap: Set<Node>, edge: Edge<Node>) -> Bool {
  not trap.has(edge.from) and trap.has(edge.to)
}

proof fn stays_on_one_side<Node: Key>(trap: Set<Node>, steps: [Step<Node>]) {
  require walk.is_continuous(steps)
  require every step in steps { trap.has(step.from) == trap.has(step.to) }

  claim every step in steps { trap.has(step.from) == trap.has(steps[0].from) }

  if steps.size > 1 { stays_on_one_side(trap, steps[..steps.size - 1]) }
}

proof fn stays_inside<Node: Key>(trap: Set<Node>, steps: [Step<Node>]) {
  require walk.is_continuous(steps)
  require every step in steps {
    if trap.has(step.from) { trap.has(step.to) }
  }

  claim every later in 0..steps.size {
    every earlier in 0..later {
      if trap.has(steps[earlier].to) { trap.has(steps[later].from) }
    }
  }

  if steps.size > 1 { stays_inside(trap, steps[..steps.size - 1]) }
}
