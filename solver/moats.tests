import random

import ./helpers { balances, cost_of, network_of, random_job }
import ./pairing

test "a pair that has stopped growing is drawn in by its neighbors" {
  road = network_of([(0, 1, 3), (1, 2, 1), (2, 3, 4)])
  needs = Imbalance { nodes: [0, 1, 2, 3], free_ends: 0 }
  forest = grow(road, needs)
  expect forest.repeats(road, needs) == [1, 0, 1] and forest.least_repeat_cost == 7
}

test "free ends go to the tips of the longest spokes" {
  star = network_of([(0, 1, 2), (0, 2, 9), (0, 3, 3), (0, 4, 8)])
  needs = Imbalance { nodes: [1, 2, 3, 4], free_ends: 2 }
  forest = grow(star, needs)
  expect forest.repeats(star, needs) == [1, 0, 1, 0] and forest.least_repeat_cost == 5
}

test "the bound is never above the exact cost, and the repeats are within twice the bound" (
  seed: u32,
) {
  var rng = random.new(seed)
  (network, needs) = random_job(edit rng, rng.between(2, 18))
  forest = grow(network, needs)
  repeats = forest.repeats(network, needs)
  expect balances(network, needs, repeats)
  expect forest.least_repeat_cost
    <= cost_of(network, pairing.cheapest_repeats(network, needs).repeats)
  expect cost_of(network, repeats) <= 2 * forest.least_repeat_cost
}

// The hubs 0 and 1 take turns at growing. A turn begins and ends when the hub meets a spoke's tip,
// and may last no time at all. It panics if the road between them runs out of versions.
test "an edge is only looked at a few times, however its ends take turns" (seed: u32) {
  var rng = random.new(seed)
  longest_turn = each(0, 1, 1000)
  head_start = rng.between(1, 1 << rng.between(1, 60))

  var now = head_start, widths = [head_start, 0], triples = List<(Int, Int, Int)>()
  for turn in 0..200 {
    (stopping, starting) = (turn % 2, 1 - turn % 2)
    triples.push((stopping, triples.size + 2, (now + widths[stopping]) / 2))
    now += (now + widths[starting]) % 2
    triples.push((starting, triples.size + 2, (now + widths[starting]) / 2))

    duration = rng.between(0, longest_turn)
    now += duration
    widths[starting] += duration
  }

  network = network_of(triples + [(0, 1, (widths[0] + widths[1]) / 2 + 1)])
  needs = Imbalance { nodes: [0] + triples.map(((_, tip, _)) => Size(tip)), free_ends: 1 }
  forest = grow(network, needs)
  repeats = forest.repeats(network, needs)
  expect balances(network, needs, repeats)
  expect cost_of(network, repeats) <= 2 * forest.least_repeat_cost
}
