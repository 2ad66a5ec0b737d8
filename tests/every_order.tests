import ./case { Case }
import ./model

test "the true cost is what a search of every walk finds" (seed: u32) {
  var rng = random.new(seed)
  required = rng.between(1, 4)
  drawn = if rng.chance(0.3) {
    menu(edit rng, required)
  } else {
    town(edit rng, seed % 2 == 0, required)
  }

  Drawn { edges, is_directed, start, finish, .. } = drawn
  expect drawn.cheapest_cost() == model.cheapest_cost(Case { edges, is_directed, start, finish })
}
