import ./model

test "a wizard's true cost is what a search of every walk finds" (seed: u32) {
  var rng = random.new(seed)
  for pages in 1..=6 {
    (case, cheapest_cost) = drawn_wizard(edit rng, pages)
    expect cheapest_cost == model.cheapest_cost(case)
  }
}
