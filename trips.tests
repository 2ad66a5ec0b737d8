// There are two edges from 0 to 1, and one way back.
const edges: List<Edge<Int>> = [
  Edge { from: 0, to: 1, cost: 1 },
  Edge { from: 0, to: 1, cost: 2 },
  Edge { from: 1, to: 0, cost: 10 },
]

fn cost(start: Int?, finish: Int?, origin: Int, repeats: [Int]) -> i128? {
  cost_with(edges, Request { direction: :directed, start, finish }, origin, repeats, [
    if origin == 0 { 0 } else { 2 },
  ])
}

test "balanced repeats have a cost, however many there are" {
  expect cost(none, none, 0, [0, 0, 0]) == 13
  expect cost(0, 0, 0, [0, 0, 1]) == 23
  expect cost(0, 1, 0, [1 << 50, 0, 1 << 50]) == 13 + 11 * (1 << 50)
}

test "repeats that no walk could have don't" {
  expect cost(none, none, 0, [1, 0, 0]) is none
  expect cost(none, none, 0, [0, -1, 0]) is none
  expect cost(none, 0, 0, [0, 0, 0]) is none
  expect cost(1, none, 0, [0, 0, 0]) is none
  expect cost(none, none, 7, [0, 0, 1]) is none
}

test "an optional edge is only paid for if it's taken, and trips have to be connected" {
  loops = [Edge { from: 0, to: 0, cost: 1 }, Edge { from: 1, to: 1, cost: 2 }]
  all = loops + edges[1..].map(edge => Edge { ..edge, is_optional: true })
  request = Request<Int> { direction: :directed, start: 0, finish: 0 }
  expect cost_with(all, request, 0, [0, 0, 1, 1], [2]) == 15
  expect cost_with(all, request, 0, [0, 0, 0, 0], [each(0, 1, 2, 4)]) is none
}
