import postman { plan_undirected }

import ./case { Case }
import ./model

fn any_ends(edit rng: random.Rng, unbalanced: Int) -> Sparse {
  free_ends = if unbalanced % 2 == 1 { 1 } else { 2 * rng.below(2) }
  random_network(edit rng, unbalanced, free_ends)
}

test "the true cost is what a search of every walk finds" (seed: u32) {
  var rng = random.new(seed)
  network = any_ends(edit rng, rng.between(0, 3))
  Sparse { edges, start, finish, .. } = network
  expect network.cheapest_cost()
    == model.cheapest_cost(Case { edges, is_directed: false, start, finish })
}

test "above the limit, the true cost is between the bound and the plan's cost" (seed: u32) {
  var rng = random.new(seed)
  network = any_ends(edit rng, rng.between(25, 40))
  plan = plan_undirected(network.edges, network.start, network.finish)
  expect plan.quality is :bounded(_)
  expect plan.lower_bound() <= network.cheapest_cost() <= plan.cost
}
