// Lemmas about how often a walk crosses the border of a set of nodes, which `inside` flags.

import ../walk { Edge, Request, Step }
import ./sums

pub spec fn has(inside: [Bool], node: Int) -> Bool { inside.get(node) else false }

pub spec fn crossing(inside: [Bool], from: Int, to: Int) -> Int {
  Int(has(inside, from) != has(inside, to))
}

// How many of the nodes below `count` are unbalanced and in the set.
pub spec fn unbalanced_among(
  inside: [Bool],
  edges: [Edge<Int>],
  request: Request<Int>,
  count: Int,
) -> Int {
  if count <= 0 { return 0 }
  is_one = has(inside, count - 1) and walk.is_unbalanced(edges, request, count - 1)
  unbalanced_among(inside, edges, request, count - 1) + Int(is_one)
}

// If an odd number of the set's nodes are unbalanced, a walk crosses its border more often than the
// required edges do, unless it has a free end inside.
pub proof fn repeats_cross(
  inside: [Bool],
  edges: [Edge<Int>],
  request: Request<Int>,
  steps: [Step<Int>],
) {
  spec has_free_end = (request.start is none and has(inside, steps[0].from))
    or (request.finish is none and has(inside, steps[steps.size - 1].to))

  require steps.size > 0, walk.is_covering_walk(edges, request, steps)
  require unbalanced_among(inside, edges, request, inside.size) % 2 != 0

  claim steps.sum(step => crossing(inside, step.from, step.to))
    >= edges.sum(edge => if edge.is_optional { 0 } else { crossing(inside, edge.from, edge.to) })
      + Int(not has_free_end)

  crossings = edges.map(edge => crossing(inside, edge.from, edge.to))
  sums.is_at_least_edges(edges, steps, crossings)
  prove every step in steps {
    sums.weight_of(step, crossings) == crossing(inside, step.from, step.to)
  }

  steps_cross_as_their_ends_do(inside, steps)
  edges_cross_as_their_ends_do(inside, edges)
  ends_are_as_odd_as_their_nodes(inside, edges, request, inside.size)
}

proof fn steps_cross_as_their_ends_do(inside: [Bool], steps: [Step<Int>]) {
  require steps.size > 0, walk.is_continuous(steps)

  claim steps.sum(step => crossing(inside, step.from, step.to)) % 2
    == crossing(inside, steps[0].from, steps[steps.size - 1].to)

  if steps.size > 1 {
    steps_cross_as_their_ends_do(inside, steps[..steps.size - 1])
  }
}

// 1 if this is a node of the set that's below `count`, and otherwise 0.
spec fn tally(inside: [Bool], count: Int, node: Int) -> Int {
  Int(node < count and has(inside, node))
}

spec fn ends_among(inside: [Bool], edges: [Edge<Int>], count: Int) -> Int {
  edges.sum(edge => if edge.is_optional {
    0
  } else {
    tally(inside, count, edge.from) + tally(inside, count, edge.to)
  })
}

proof fn edges_cross_as_their_ends_do(inside: [Bool], edges: [Edge<Int>]) {
  claim edges.sum(edge => if edge.is_optional { 0 } else { crossing(inside, edge.from, edge.to) })
      % 2
    == ends_among(inside, edges, inside.size) % 2

  if edges.size > 0 {
    edges_cross_as_their_ends_do(inside, edges[..edges.size - 1])
  }
}

proof fn ends_are_as_odd_as_their_nodes(
  inside: [Bool],
  edges: [Edge<Int>],
  request: Request<Int>,
  count: Int,
) {
  spec given =
    tally(inside, count, request.start else -1) + tally(inside, count, request.finish else -1)

  require 0 <= count <= inside.size

  claim (ends_among(inside, edges, count) + given + unbalanced_among(inside, edges, request, count))
      % 2
    == 0

  if count > 0 {
    ends_are_as_odd_as_their_nodes(inside, edges, request, count - 1)
    node_adds_its_degree(inside, edges, count - 1)
  }
}

proof fn node_adds_its_degree(inside: [Bool], edges: [Edge<Int>], node: Int) {
  require 0 <= node < inside.size

  claim ends_among(inside, edges, node + 1)
    == ends_among(inside, edges, node) + if inside[node] { walk.degree(edges, node) } else { 0 }

  if edges.size > 0 { node_adds_its_degree(inside, edges[..edges.size - 1], node) }
}
