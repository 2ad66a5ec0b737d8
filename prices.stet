// Works out the least cost and the fewest steps that a directed walk can have, given a price for
// each node.
//
// An edge's *slack* is its weight less the rise in price along it. So any walk weighs the slack of
// its steps, plus the rise in price from its start to its finish. If no slack is negative, a
// covering walk has at least the slack of the required edges, and the smallest rise that its ends
// allow. Nothing is gained by having a free end anywhere but on a required edge.

import ./lemmas/ends
import ./lemmas/sums
import ./walk { Edge, Request, Step, is_covering_walk }

// A step weighs `per_cost` for each unit of its cost, and `per_step` more.
data Scale { per_cost: Size, per_step: Size }

// Returns a cost that no walk is below, or none if the prices don't show one.
pub fn least_cost(prices: [i128], edges: [Edge<Int>], request: Request<Int>) -> i128? {
  proved require request.direction == :directed

  claim if result is some(bound) { walk.is_lower_bound(edges, request, bound) }

  least_weight(prices, Scale { per_cost: 1, per_step: 0 }, edges, request)
}

// Returns a number of steps that no walk of at most this cost is below, or none if the prices don't
// show one. They're in parts of a unit of cost, and a step weighs one part more than it costs.
pub fn least_steps(
  prices: [i128],
  parts_per_unit: Size,
  edges: [Edge<Int>],
  request: Request<Int>,
  cost: Int,
) -> i128? {
  proved require request.direction == :directed

  claim if result is some(count) { walk.needs_steps(edges, request, cost, count) }

  weight = try least_weight(prices, Scale { per_cost: parts_per_unit, per_step: 1 }, edges, request)
  weight - i128(cost) * parts_per_unit
}

fn least_weight(prices: [i128], scale: Scale, edges: [Edge<Int>], request: Request<Int>) -> i128? {
  proved require request.direction == :directed

  claim if result is some(bound) {
    every steps: List<Step<Int>> {
      if is_covering_walk(edges, request, steps) { bound <= walk_weight(scale, steps) }
    }
  }

  if walk.can_stay(edges, request) { return none }

  // These become the highest price of any possible start, and the lowest of any possible finish.
  any_edge = walk.first_required(edges).map(at => edges[at])
  var first = try prices.get(try (request.start else any_edge?.from))
  var last = try prices.get(try (request.finish else any_edge?.to))

  var total_slack = i128(0)
  for at, edge in edges {
    invariant total_slack == edges[..at].sum(each => required_slack(prices, scale, each))
    invariant every each in edges[..at] {
      is_no_shortcut(prices, scale, request, first, last, each)
    }

    from = try prices.get(edge.from)
    to = try prices.get(edge.to)
    weight = i128(edge.cost) * scale.per_cost + scale.per_step
    if edge.cost < 0 or to - from > weight { return none }
    if edge.is_optional { continue }

    total_slack += weight - (to - from)
    if request.start is none { first = max(first, from) }
    if request.finish is none { last = min(last, to) }
  }

  prove every steps: List<Step<Int>> {
    if is_covering_walk(edges, request, steps) {
      total_slack + last - first <= walk_weight(scale, steps)
    }
  } by {
    ends.trimming_loses_nothing(edges, request, steps)
    pays_for_the_slack(
      prices,
      scale,
      edges,
      request,
      first,
      last,
      ends.trimmed(edges, request, steps),
    )
  }

  total_slack + last - first
}

spec fn price(prices: [i128], node: Int) -> Int { prices.get(node) else 0 }

spec fn walk_weight(scale: Scale, steps: [Step<Int>]) -> Int {
  steps.sum(step => step.cost) * scale.per_cost + steps.size * scale.per_step
}

spec fn slack(prices: [i128], scale: Scale, from: Int, to: Int, cost: Int) -> Int {
  cost * scale.per_cost + scale.per_step - (price(prices, to) - price(prices, from))
}

spec fn required_slack(prices: [i128], scale: Scale, edge: Edge<Int>) -> Int {
  if edge.is_optional { 0 } else { slack(prices, scale, edge.from, edge.to, edge.cost) }
}

// Whether these are the prices of the ends that were asked for.
spec fn are_end_prices(prices: [i128], request: Request<Int>, first: Int, last: Int) -> Bool {
  (if request.start is some(node) { price(prices, node) == first } else { true })
    and (if request.finish is some(node) { price(prices, node) == last } else { true })
}

// Whether an edge offers nothing lighter, either along it, or if it's required, as a walk's first
// or last step.
spec fn is_no_shortcut(
  prices: [i128],
  scale: Scale,
  request: Request<Int>,
  first: Int,
  last: Int,
  edge: Edge<Int>,
) -> Bool {
  edge.cost >= 0
    and slack(prices, scale, edge.from, edge.to, edge.cost) >= 0
    and (edge.is_optional or request.start is not none or price(prices, edge.from) <= first)
    and (edge.is_optional or request.finish is not none or price(prices, edge.to) >= last)
}

proof fn pays_for_the_slack(
  prices: [i128],
  scale: Scale,
  edges: [Edge<Int>],
  request: Request<Int>,
  first: Int,
  last: Int,
  steps: [Step<Int>],
) {
  require request.direction == :directed, is_covering_walk(edges, request, steps)
  require ends.has_tight_ends(edges, request, steps)
  require are_end_prices(prices, request, first, last)
  require every edge in edges { is_no_shortcut(prices, scale, request, first, last, edge) }

  claim edges.sum(edge => required_slack(prices, scale, edge)) + last - first
    <= walk_weight(scale, steps)

  slacks = edges.map(edge => slack(prices, scale, edge.from, edge.to, edge.cost))
  weighs_slack_plus_rise(prices, scale, steps, slacks)
  sums.is_at_least_edges(edges, steps, slacks)
}

proof fn weighs_slack_plus_rise(prices: [i128], scale: Scale, steps: [Step<Int>], slacks: [Int]) {
  require steps.size > 0, walk.is_continuous(steps)
  require every step in steps {
    sums.weight_of(step, slacks) == slack(prices, scale, step.from, step.to, step.cost)
  }

  claim walk_weight(scale, steps)
    == steps.sum(step => sums.weight_of(step, slacks))
      + price(prices, steps[steps.size - 1].to)
      - price(prices, steps[0].from)

  if steps.size > 1 {
    weighs_slack_plus_rise(prices, scale, steps[..steps.size - 1], slacks)
  }
}
