// Has a solver balance a numbered network's nodes, and checks the bound that it comes back with.
//
// Here and in the solvers, a *repeat* is any trip along an edge but a required edge's first, so a
// transit is one too.

import ./approach
import ./bounds { Nest }
import ./solver/imbalance
import ./solver/moats
import ./solver/network { Network }
import ./solver/pairing
import ./solver/ripples
import ./walk { Request }

// How often to repeat each edge, and a cost that no walk is below.
pub data Balance { repeats: List<Int>, bound: i128 }

// If `is_exact`, the repeats are meant to meet the bound. Otherwise they're meant to cost at most
// twice what it adds to the edge total.
pub fn undirected(network: Network, request: Request<Int>, is_exact: Bool) -> Balance {
  claim walk.is_lower_bound(network.edges, request, result.bound)

  shadowed = approach.with_shadow(network, request) else return paired(network, request, is_exact)
  found = paired(shadowed.network, shadowed.request, is_exact)
  Balance { ..found, repeats: approach.without_shadow(found.repeats) }
}

fn paired(network: Network, request: Request<Int>, is_exact: Bool) -> Balance {
  claim walk.is_lower_bound(network.edges, request, result.bound)

  needs = imbalance.of_network(network, request)
  if is_exact {
    cheapest = pairing.cheapest_repeats(network, needs)
    nest = ripples.moats(network, needs, cheapest.rest_costs)
    return Balance { repeats: cheapest.repeats, bound: shown_by(nest, network, request) }
  }

  forest = moats.grow(network, needs)
  bound = walk.edge_total(network.edges) + forest.least_repeat_cost
  if bound > shown_by(forest.nest, network, request) { panic("the moats are as wide as the bound") }
  Balance { repeats: forest.repeats(network, needs), bound }
}

fn shown_by(nest: Nest, network: Network, request: Request<Int>) -> i128 {
  claim walk.is_lower_bound(network.edges, request, result)

  bounds.least_cost(nest, network.edges, request) else panic("the moats are sound")
}
