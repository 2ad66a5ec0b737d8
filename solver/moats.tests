import random

import ./helpers { balances, cost_of, network_of, random_job }
import ./pairing

test "a pair that has stopped growing is drawn in by its neighbors" {
  road = network_of([(0, 1, 3), (1, 2, 1), (2, 3, 4)])
  needs = Imbalance { nodes: [0, 1, 2, 3], free_ends: 0 }
  forest = grow(road, needs)
  expect forest.repeats(road, needs) == [1, 0, 1] and forest.least_repeat_cost == 7
}

test "free ends go to the tips of the longest spokes" {
  star = network_of([(0, 1, 2), (0, 2, 9), (0, 3, 3), (0, 4, 8)])
  needs = Imbalance { nodes: [1, 2, 3, 4], free_ends: 2 }
  forest = grow(star, needs)
  expect forest.repeats(star, needs) == [1, 0, 1, 0] and forest.least_repeat_cost == 5
}

test "the bound is never above the exact cost, and the repeats are within twice the bound" (
  seed: u32,
) {
  var rng = random.new(seed)
  (network, needs) = random_job(edit rng, rng.between(2, 18))
  forest = grow(network, needs)
  repeats = forest.repeats(network, needs)
  expect balances(network, needs, repeats)
  expect forest.least_repeat_cost
    <= cost_of(network, pairing.cheapest_repeats(network, needs).repeats)
  expect cost_of(network, repeats) <= 2 * forest.least_repeat_cost
}
