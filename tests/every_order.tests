import ./model

test "the true cost is what a search of every walk finds" (seed: u32) {
  var rng = random.new(seed)
  required = rng.between(1, 4)
  case = if rng.chance(0.3) {
    small_menu(edit rng, required)
  } else {
    small_town(edit rng, seed % 2 == 0, required)
  }

  expect cheapest_cost(case) == model.cheapest_cost(case)
}
