import random

import ../walk { Request }
import ./helpers { cost_of, network_of, random_request }
import ./pairing

fn expect_exact_bound(network: Network, request: Request<Int>) {
  needs = imbalance.of_network(network, request)
  cheapest = pairing.cheapest_repeats(network, needs)
  nest = moats(network, needs, cheapest.rest_costs)
  expect bounds.least_cost(nest, network.edges, request)
    == cost_of(network, cheapest.repeats.map(count => count + 1))
}

test "the moats around a hub's uneven spokes are as wide as the repeats" {
  star = network_of([(0, 1, 2), (0, 2, 9), (0, 3, 3), (0, 4, 8), (0, 5, 0)])
  ends: List<Int?> = [none, 0, 1, 2, 5]
  expect_exact_bound(star, Request {
    direction: :undirected,
    start: each(ends),
    finish: each(ends),
  })
}

test "the moats show exactly the cost of the cheapest repeats" (seed: u32) {
  var rng = random.new(seed)
  for _ in 0..10 {
    (network, request) = random_request(edit rng, rng.between(2, 16))
    expect_exact_bound(network, request)
  }
}
