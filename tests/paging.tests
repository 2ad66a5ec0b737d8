import ./case { Case }
import ./model

test "a wizard's true cost is what a search of every walk finds" (seed: u32) {
  var rng = random.new(seed)
  for pages in 1..=6 {
    Drawn { edges, start, finish, cheapest_cost } = drawn_wizard(edit rng, pages)
    expect cheapest_cost == model.cheapest_cost(Case { edges, is_directed: true, start, finish })
  }
}
