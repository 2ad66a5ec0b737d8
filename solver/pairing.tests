import random

import ./helpers { balances, cost_of, network_of, random_job }

test "the nearest two nodes aren't paired if that's dearer for the rest" {
  road = network_of([(0, 1, 3), (1, 2, 1), (2, 3, 4)])
  expect cheapest_repeats(road, Imbalance { nodes: [0, 1, 2, 3], free_ends: 0 }).repeats
    == [1, 0, 1]
  expect cheapest_repeats(road, Imbalance { nodes: [0, 1, 2, 3], free_ends: 2 }).repeats
    == [0, 1, 0]
}

test "a free edge isn't repeated where the walk could just end" {
  road = network_of([(0, 1, 0)])
  expect cheapest_repeats(road, Imbalance { nodes: [0, 1], free_ends: 2 }).repeats == [0]
}

test "no set of edges balances the nodes for less" (seed: u32) {
  var rng = random.new(seed)
  (network, needs) = random_job(edit rng, rng.between(2, 5))
  repeats = cheapest_repeats(network, needs).repeats
  expect balances(network, needs, repeats)

  for set in 0..1 << repeats.size {
    other = List.filled_by(repeats.size, edge => (set >> edge) & 1)
    if balances(network, needs, other) {
      expect cost_of(network, repeats) <= cost_of(network, other)
    }
  }
}
