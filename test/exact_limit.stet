// Compares plans with the true best for every number of unbalanced nodes that a caller may ask to
// have paired exactly. The largest take seconds each, which is too slow for an unoptimized test.

import cores
import postman { Edge, plan_undirected }
import random

import ../tests/case { Case }
import ../tests/few_cycles

// At the limit, the plan has to be the cheapest. With a limit of one less, it has to be bounded.
fn is_planned_well(case: Case, unbalanced: Int) -> Bool {
  cheapest = few_cycles.cheapest_cost(case)
  exact = case.plan(exact_limit: unbalanced)
  rough = case.plan(exact_limit: unbalanced - 1)
  exact.quality == :optimal
    and exact.cost == cheapest
    and rough.quality != :optimal
    and rough.lower_bound() <= cheapest <= rough.cost
}

// A depot that's off the piece isn't unbalanced, but its two trips have to be paired too.
fn has_room_for_a_depot() -> Bool {
  spokes = List.filled_by(32, i => Edge<Int> { from: 0, to: i + 1, cost: 1 })
  plan =
    plan_undirected(spokes + [Edge { from: -1, to: 0, cost: 5, is_optional: true }], -1, -1, 32)
  plan.quality == :optimal and plan.cost == 74
}

fn main() {
  if not has_room_for_a_depot() {
    panic("wrong with 32 unbalanced nodes and a depot that's off the piece")
  }

  var rng = random.new(1), cases = List<(Case, Int)>()
  for unbalanced in 1..=32 {
    for free_ends in unbalanced % 2..=2 by 2 {
      for _ in 0..if unbalanced <= 24 { 10 } else { 1 } {
        cases.push((few_cycles.random_network(edit rng, unbalanced, free_ends), unbalanced))
      }
    }
  }

  verdicts = cores.map(cases, ((case, unbalanced)) => is_planned_well(case, unbalanced))
  if verdicts.find(false) is some(wrong) {
    panic("wrong with {cases[wrong].1} unbalanced nodes: {cases[wrong].0}")
  }
}
