// Checks that some directed walk has the given repeats, without making it.

import ./lemmas/euler { outflow }
import ./walk { Edge, Request, Step }

// Returns what a walk from `origin` would cost if it took each required edge once, and each edge
// `repeats[edge]` more times. It returns none if those trips don't balance, or lead to the wrong
// ends, or if the edges in `tree` don't show that they can all be reached.
pub fn cost_with<Node: Key + Copy + Owned>(
  edges: [Edge<Node>],
  request: Request<Node>,
  origin: Node,
  repeats: [Int],
  tree: [Size],
) -> i128? {
  proved require request.direction == :directed

  claim if result is some(cost) {
    walk.has_walk_of(edges, request, cost, walk.required_count(edges) + repeats.sum())
  }

  if repeats.size != edges.size or repeats.any(count => count < 0) { return none }
  if request.start is some(start) and start != origin { return none }
  if not reaches_every_trip(edges, origin, repeats, tree) { return none }

  // Each node's arrivals less its departures, where the start is one more arrival.
  var surpluses = Map<Node, Int>(), cost = i128(0)
  surpluses[origin] = 1
  for at, edge in edges {
    invariant cost == steps_for(edges, repeats, at).sum(step => step.cost)
    invariant every node: Node {
      (surpluses.get(node) else 0)
        == Int(node == origin) - outflow(steps_for(edges, repeats, at), node)
    }

    count = edge.first_visits() + repeats[at]
    surpluses.get_or_insert(edge.from, 0) -= count
    surpluses.get_or_insert(edge.to, 0) += count
    cost += i128(edge.cost) * count
    proof adds_an_edge(edges, repeats, at)
  }

  end = try surpluses.keys().first_where(node => surpluses.get(node) == 1)
  if surpluses.any((node, surplus) => node != end and surplus != 0) { return none }
  if request.finish is some(finish) and finish != end { return none }

  spec pool = steps_for(edges, repeats, edges.size)
  proof covers_the_edges(edges, repeats, edges.size)
  prove euler.are_balanced(pool, origin, end)
  proof euler.can_be_ordered(edges, request, tree, pool, origin, end)

  cost
}

fn reaches_every_trip<Node: Key + Copy + Owned>(
  edges: [Edge<Node>],
  origin: Node,
  repeats: [Int],
  tree: [Size],
) -> Bool {
  proved require repeats.size == edges.size

  claim if result { euler.is_tree(edges, origin, tree) }
  claim if result {
    every number in tree { trip_count(edges, repeats, number) > 0 }
  }

  claim if result {
    every number, edge in edges {
      trip_count(edges, repeats, number) <= 0 or euler.reaches(edges, origin, tree, edge.from)
    }
  }

  var reached = Set<Node>()
  _ = reached.add(origin)
  for at, number in tree {
    invariant every node: Node {
      if reached.has(node) { euler.reaches(edges, origin, tree[..at], node) }
    }

    edge = edges.get(number) else return false
    if edge.first_visits() + repeats[number] <= 0 or not reached.has(edge.from) { return false }
    _ = reached.add(edge.to)
  }

  for number, edge in edges {
    if edge.first_visits() + repeats[number] > 0 and not reached.has(edge.from) { return false }
  }

  true
}

spec fn trip_count<Node>(edges: [Edge<Node>], repeats: [Int], number: Int) -> Int {
  Int(walk.is_required(edges, number)) + (repeats.get(number) else 0)
}

// A step for each trip along the first `count` edges.
spec fn steps_for<Node>(edges: [Edge<Node>], repeats: [Int], count: Size) -> [Step<Node>] {
  if count == 0 or count > edges.size or count > repeats.size { return [] }
  edge = edges[count - 1]
  step = Step { edge: count - 1, from: edge.from, to: edge.to, cost: edge.cost, visit: :first }
  steps_for(edges, repeats, count - 1) + copies(step, trip_count(edges, repeats, count - 1))
}

spec fn copies<Node>(step: Step<Node>, count: Int) -> [Step<Node>] {
  claim result.size == max(count, 0) and every each in result { identical(each, step) }
  claim result.sum(each => each.cost) == step.cost * max(count, 0)

  if count <= 0 { [] } else { copies(step, count - 1) + [step] }
}

proof fn adds_an_edge<Node: Equal>(edges: [Edge<Node>], repeats: [Int], at: Size) {
  spec before = steps_for(edges, repeats, at)
  spec after = steps_for(edges, repeats, at + 1)

  require at < edges.size, at < repeats.size, repeats[at] >= 0

  claim after.sum(step => step.cost)
    == before.sum(step => step.cost) + edges[at].cost * trip_count(edges, repeats, at)
  claim every node: Node {
    outflow(after, node)
      == outflow(before, node)
        + (if edges[at].from == node { trip_count(edges, repeats, at) } else { 0 })
        - (if edges[at].to == node { trip_count(edges, repeats, at) } else { 0 })
  }
}

proof fn covers_the_edges<Node: Equal>(edges: [Edge<Node>], repeats: [Int], count: Size) {
  spec steps = steps_for(edges, repeats, count)

  require count <= edges.size, count <= repeats.size, every each in repeats { each >= 0 }

  claim steps.size == edges[..count].count(edge => not edge.is_optional) + repeats[..count].sum()
  claim every step in steps { walk.is_along_its_edge(edges, :directed, step) }
  claim every step in steps { trip_count(edges, repeats, step.edge) > 0 }
  claim every edge in 0..count {
    trip_count(edges, repeats, edge) <= 0 or walk.travels(steps, edge)
  }

  if count > 0 { covers_the_edges(edges, repeats, count - 1) }
}
