// A triangle, and a spur from its corner 2.
const kite: List<Edge<Int>> = [
  Edge { from: 0, to: 1, cost: 3 },
  Edge { from: 1, to: 2, cost: 4 },
  Edge { from: 2, to: 0, cost: 5 },
  Edge { from: 2, to: 3, cost: 7 },
]

fn anywhere(direction: Direction) -> Request<Int> {
  Request { direction, start: none, finish: none }
}

test "steps are in the order of travel, and a second trip is a repeat" {
  steps = follow(kite, anywhere(:undirected), 0, [0, 1, 3, 3, 2]) else panic("it's a walk")
  expect steps == [
    Step { edge: 0, from: 0, to: 1, cost: 3, visit: :first },
    Step { edge: 1, from: 1, to: 2, cost: 4, visit: :first },
    Step { edge: 3, from: 2, to: 3, cost: 7, visit: :first },
    Step { edge: 3, from: 3, to: 2, cost: 7, visit: :repeat },
    Step { edge: 2, from: 2, to: 0, cost: 5, visit: :first },
  ]
}

test "a jump, a missed edge and an edge that doesn't exist are refused" {
  expect follow(kite, anywhere(:undirected), 0, [0, 1, 2, 3]) is none
  expect follow(kite, anywhere(:undirected), 0, [0, 1, 2]) is none
  expect follow(kite, anywhere(:undirected), 2, [2, 0, 1, 3, 4]) is none
}

test "a directed edge can't be travelled backward" {
  expect follow(kite, anywhere(:directed), 2, [2, 0, 1, 3]) is not none
  expect follow(kite, anywhere(:directed), 0, [0, 1, 3, 3, 2]) is none
}

test "the ends have to be those that were asked for" {
  start = each(2, 3)
  finish = each(2, 3)
  steps = follow(kite, Request { direction: :directed, start, finish }, 2, [2, 0, 1, 3])
  expect (steps is not none) == (start == 2 and finish == 3)
}

test "each trip along an optional edge is a transit, and there needn't be any" {
  edges = kite.map(edge => Edge { ..edge, is_optional: edge.to == 3 })
  steps = follow(edges, anywhere(:undirected), 0, [0, 1, 3, 3, 2, 0]) else panic("it's a walk")
  expect steps.map(step => step.visit) == [:first, :first, :transit, :transit, :first, :repeat]
  expect follow(edges, anywhere(:undirected), 0, [0, 1, 2]) is not none
  expect follow(edges, anywhere(:undirected), 0, [0, 1, 3]) is none
}
