// Checks that a directed walk is the cheapest, given a price for each node.
//
// An edge's *slack* is its cost less the rise in price along it. So any walk costs the slack of its
// steps, plus the rise in price from its start to its finish. If no slack is negative, a covering
// walk has at least the slack of all the edges, and one whose repeats have none has no more. That
// walk is the cheapest, provided that no other choice of ends has a smaller rise.

import ./lemmas/sums
import ./walk { Edge, Request, Step, is_covering_walk }

// Returns whether the prices show that no walk is cheaper than these steps.
pub fn show_cheapest<Node: Key>(
  prices: Map<Node, i128>,
  edges: [Edge<Node>],
  request: Request<Node>,
  steps: [Step<Node>],
) -> Bool {
  proved require request.direction == :directed and is_covering_walk(edges, request, steps)
  proved require walk.is_marked_truly(steps)

  claim if result { walk.is_cheapest(edges, request, steps) }

  if steps.is_empty() { return true }
  first = prices.get(steps[0].from) else return false
  last = prices.get(steps[steps.size - 1].to) else return false

  for at, edge in edges {
    invariant every earlier in edges[..at] { is_no_shortcut(prices, request, steps, earlier) }

    from = prices.get(edge.from) else return false
    to = prices.get(edge.to) else return false
    if to - from > edge.cost { return false }
    if request.start is none and from > first { return false }
    if request.finish is none and to < last { return false }
  }

  for step in steps {
    if step.visit == :first { continue }
    from = prices.get(step.from) else return false
    to = prices.get(step.to) else return false
    if to - from != step.cost { return false }
  }

  prove every other: List<Step<Node>> {
    if is_covering_walk(edges, request, other) {
      steps.sum(step => step.cost) <= other.sum(step => step.cost)
    }
  } by {
    costs_no_more(prices, edges, request, steps, other)
  }

  true
}

spec fn price<Node: Key>(prices: Map<Node, i128>, node: Node) -> Int { prices.get(node) else 0 }

spec fn slack<Node: Key>(prices: Map<Node, i128>, from: Node, to: Node, cost: Int) -> Int {
  cost - (price(prices, to) - price(prices, from))
}

// Whether an edge offers nothing cheaper, either along it or as a walk's first or last step.
spec fn is_no_shortcut<Node: Key>(
  prices: Map<Node, i128>,
  request: Request<Node>,
  steps: [Step<Node>],
  edge: Edge<Node>,
) -> Bool {
  steps.size > 0
    and slack(prices, edge.from, edge.to, edge.cost) >= 0
    and (request.start is not none or price(prices, edge.from) <= price(prices, steps[0].from))
    and (request.finish is not none
      or price(prices, edge.to) >= price(prices, steps[steps.size - 1].to))
}

spec fn has_no_slack_if_repeat<Node: Key>(prices: Map<Node, i128>, step: Step<Node>) -> Bool {
  step.visit == :first or slack(prices, step.from, step.to, step.cost) == 0
}

proof fn costs_no_more<Node: Key>(
  prices: Map<Node, i128>,
  edges: [Edge<Node>],
  request: Request<Node>,
  steps: [Step<Node>],
  other: [Step<Node>],
) {
  require request.direction == :directed, steps.size > 0
  require is_covering_walk(edges, request, steps), walk.is_marked_truly(steps)
  require every edge in edges { is_no_shortcut(prices, request, steps, edge) }
  require every step in steps { has_no_slack_if_repeat(prices, step) }
  require is_covering_walk(edges, request, other)

  claim steps.sum(step => step.cost) <= other.sum(step => step.cost)

  slacks = edges.map(edge => slack(prices, edge.from, edge.to, edge.cost))
  prove walk.travels(other, steps[0].edge)
  costs_slack_plus_rise(prices, steps, slacks)
  costs_slack_plus_rise(prices, other, slacks)
  sums.is_edges_plus_repeats(steps, slacks)
  sums.is_at_least_edges(other, slacks)
  prove steps.sum(step => if step.visit == :repeat { sums.weight_of(step, slacks) } else { 0 }) == 0
}

proof fn costs_slack_plus_rise<Node: Key>(
  prices: Map<Node, i128>,
  steps: [Step<Node>],
  slacks: [Int],
) {
  require steps.size > 0, walk.is_continuous(steps)
  require every step in steps {
    sums.weight_of(step, slacks) == slack(prices, step.from, step.to, step.cost)
  }

  claim steps.sum(step => step.cost)
    == steps.sum(step => sums.weight_of(step, slacks))
      + price(prices, steps[steps.size - 1].to)
      - price(prices, steps[0].from)

  if steps.size > 1 {
    costs_slack_plus_rise(prices, steps[..steps.size - 1], slacks)
  }
}
