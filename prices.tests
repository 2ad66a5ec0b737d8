// There are three edges from 0 to 1, and the way back is either edge 3 or the dearer edge 4.
const edges: List<Edge<Int>> = [
  Edge { from: 0, to: 1, cost: 1 },
  Edge { from: 0, to: 1, cost: 1 },
  Edge { from: 0, to: 1, cost: 1 },
  Edge { from: 1, to: 0, cost: 2 },
  Edge { from: 1, to: 0, cost: 5 },
]

// Whether any small difference in price shows that this walk is the cheapest.
fn can_be_shown(start: Int?, finish: Int?, origin: Int, order: [Size]) -> Bool {
  request = Request { direction: :directed, start, finish }
  steps = walk.follow(edges, request, origin, order) else panic("it's a walk")
  for rise in -9..=9 {
    prices = [i128(0), i128(rise)]
    if least_cost(prices, edges, request) == walk.cost_of(steps) { return true }
  }

  false
}

test "only the walk that repeats the cheaper way back passes" {
  expect can_be_shown(0, 0, 0, [0, 3, 1, 4, 2, 3])
  expect not can_be_shown(0, 0, 0, [0, 3, 1, 4, 2, 4])
}

test "a walk doesn't pass if a free end could be put somewhere better" {
  expect can_be_shown(none, none, 0, [0, 3, 1, 4, 2])
  expect not can_be_shown(0, none, 0, [0, 3, 1, 4, 2, 3])
  expect not can_be_shown(none, 1, 1, [3, 0, 3, 1, 4, 2])
}

test "prices in parts show how many steps a walk as cheap needs" {
  request = Request<Int> { direction: :directed, start: 0, finish: 0 }
  prices = [i128(0), -17]
  expect least_steps(prices, 8, edges, request, cost: 12) == 6

  // The way back weighs 17 parts, so these would make it a shortcut.
  expect least_steps([0, -18], 8, edges, request, 12) is none
}

test "an optional edge adds nothing to a bound, but it mustn't be a shortcut" {
  request = Request<Int> { direction: :directed, start: 0, finish: 0 }
  with_way_back = edges + [Edge { from: 1, to: 0, cost: 1, is_optional: true }]
  expect least_cost([0, -1], with_way_back, request) == 11
  expect least_cost([0, -2], with_way_back, request) is none
}
