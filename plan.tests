// Goes there, back and there again along a road of two edges.
fn three_trips(first_cost: Int, second_cost: Int, quality: Quality) -> Plan<Int>? {
  edges = [Edge { from: 0, to: 1, cost: first_cost }, Edge { from: 1, to: 2, cost: second_cost }]
  request = walk.Request<Int> { direction: :undirected, start: none, finish: none }
  steps = walk.follow(edges, request, 0, [0, 1, 1, 0, 0, 1]) else panic("it's a walk")
  of_steps(edges, steps, quality)
}

test "a plan costs its edges plus its repeats" {
  plan = three_trips(3, 4, :bounded(7)) else panic("it fits")
  expect plan.cost == 21 and plan.edge_total == 7 and plan.repeat_cost() == 14
  expect plan.repeats().map(step => step.edge) == [1, 0, 0, 1]
}

expect three_trips(3, 4, :bounded(7))?.lower_bound() == 7
expect three_trips(3, 4, :optimal)?.lower_bound() == 21

test "a cost is exact, or there's no plan" {
  third = Int.max_value() / 3
  expect three_trips(third, 0, :optimal)?.cost == third * 3
  expect three_trips(third, 1, :optimal) is none
}

test "transits are listed and paid for apart from the edge total and the repeats" {
  edges = [Edge { from: 0, to: 1, cost: 3 }, Edge { from: 1, to: 2, cost: 4, is_optional: true }]
  request = walk.Request<Int> { direction: :undirected, start: none, finish: none }
  steps = walk.follow(edges, request, 0, [0, 1, 1, 0]) else panic("it's a walk")
  plan = of_steps(edges, steps, :bounded(3)) else panic("it fits")
  expect plan.cost == 14 and plan.edge_total == 3
  expect plan.repeats() == steps[3..] and plan.repeat_cost() == 3
  expect plan.transits() == steps[1..3] and plan.transit_cost() == 8
}
