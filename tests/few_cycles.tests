import ./model

fn any_ends(edit rng: random.Rng, unbalanced: Int) -> Case {
  free_ends = if unbalanced % 2 == 1 { 1 } else { 2 * rng.below(2) }
  random_network(edit rng, unbalanced, free_ends)
}

test "the true cost is what a search of every walk finds" (seed: u32) {
  var rng = random.new(seed)
  case = any_ends(edit rng, rng.between(0, 3))
  expect cheapest_cost(case) == model.cheapest_cost(case)
}

test "above the limit, the true cost is between the bound and the plan's cost" (seed: u32) {
  var rng = random.new(seed)
  case = any_ends(edit rng, rng.between(25, 40))
  plan = case.plan()
  expect plan.quality is :bounded(_)
  expect plan.lower_bound() <= cheapest_cost(case) <= plan.cost
}
