// Has a solver balance a numbered network's nodes, and checks the bound that it comes back with.
//
// Here and in the solvers, a *repeat* is any trip along an edge but a required edge's first, so a
// transit is one too.

import ./approach
import ./bounds { Nest }
import ./prices
import ./solver/dead_end { DeadEnd }
import ./solver/flow { Flow }
import ./solver/imbalance
import ./solver/moats
import ./solver/network { Network }
import ./solver/pairing
import ./solver/ripples
import ./walk { Edge, Request }

// How often to repeat each edge, a cost that no walk is below, and a number of steps that no walk
// of that cost is below.
pub data Balance { repeats: List<Int>, bound: i128, least_steps: i128 = 0 }

// The repeats are meant to meet the bound, and if that fits in an Int, to have the least steps.
pub fn directed(network: Network, request: Request<Int>) -> Balance fails DeadEnd {
  proved require request.direction == :directed

  claim if succeeds { result.holds_for(network.edges, request) }

  dead_end.check(network, request)

  shadowed = approach.with_shadow(network, request) else return by_flow(network, request)
  found = by_flow(shadowed.network, shadowed.request)
  Balance { ..found, repeats: approach.without_shadow(found.repeats) }
}

pub spec fn Balance.holds_for<Node: Equal>(
  self,
  edges: [Edge<Node>],
  request: Request<Node>,
) -> Bool {
  walk.is_lower_bound(edges, request, @bound)
    and walk.needs_steps(edges, request, @bound, @least_steps)
}

fn by_flow(network: Network, request: Request<Int>) -> Balance {
  proved require request.direction == :directed

  claim result.holds_for(network.edges, request)

  Flow { repeats, cost, prices: whole_prices, part_prices, parts_per_unit, .. } =
    flow.cheapest_repeats(network, request)
  if prices.least_cost(whole_prices, network.edges, request) != cost {
    panic("the flow's prices show that its repeats are the cheapest")
  }

  if cost > Int.max_value() { return Balance { repeats, bound: cost } }

  least_steps = prices.least_steps(part_prices, parts_per_unit, network.edges, request, Int(cost))
    else panic("the flow's prices leave no edge with a negative slack")

  Balance { repeats, bound: cost, least_steps }
}

// If `is_paired_exactly`, the repeats are meant to meet the bound. Otherwise they're meant to cost
// at most twice what it adds to the edge total.
pub fn undirected(network: Network, request: Request<Int>, is_paired_exactly: Bool) -> Balance {
  claim walk.is_lower_bound(network.edges, request, result.bound)

  shadowed =
    approach.with_shadow(network, request) else return paired(network, request, is_paired_exactly)
  found = paired(shadowed.network, shadowed.request, is_paired_exactly)
  Balance { ..found, repeats: approach.without_shadow(found.repeats) }
}

fn paired(network: Network, request: Request<Int>, is_paired_exactly: Bool) -> Balance {
  claim walk.is_lower_bound(network.edges, request, result.bound)

  needs = imbalance.of_network(network, request)
  if is_paired_exactly {
    cheapest = pairing.cheapest_repeats(network, needs)
    nest = ripples.moats(network, needs, cheapest.rest_costs)
    return Balance { repeats: cheapest.repeats, bound: shown_by(nest, network, request) }
  }

  forest = moats.grow(network, needs)
  bound = walk.edge_total(network.edges) + forest.least_repeat_cost
  if bound > shown_by(forest.nest, network, request) { panic("the moats are as wide as the bound") }
  Balance { repeats: forest.repeats(network, needs), bound }
}

fn shown_by(nest: Nest, network: Network, request: Request<Int>) -> i128 {
  claim walk.is_lower_bound(network.edges, request, result)

  bounds.least_cost(nest, network.edges, request) else panic("the moats are sound")
}
