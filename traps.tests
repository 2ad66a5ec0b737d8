// Edges 0 and 1 lead into the cycle of 2 and 3, and node 4 is on its own.
const edges: List<Edge<Int>> = [
  Edge { from: 0, to: 2, cost: 1 },
  Edge { from: 1, to: 2, cost: 1 },
  Edge { from: 2, to: 3, cost: 1 },
  Edge { from: 3, to: 2, cost: 1 },
  Edge { from: 4, to: 4, cost: 1 },
]

fn between(start: Int?, finish: Int?) -> Request<Int> {
  Request { direction: :directed, start, finish }
}

test "only a set that no edge crosses shows that an edge is disconnected" {
  expect shows_disconnected(Set.of([0, 1, 2, 3]), edges, 4)
  expect not shows_disconnected(Set.of([0, 1, 2, 3]), edges, 1)
  expect not shows_disconnected(Set.of([0, 2, 3]), edges, 1)
  expect not shows_disconnected(Set.of([4]), edges, 1)
  expect not shows_disconnected(Set.of([0, 1, 2, 3]), edges, 5)
}

// The two checks that a dead end has to pass, with one trap for both.
fn shows_dead_end(trap: Set<Int>, given: [Edge<Int>], request: Request<Int>, edge: Size) -> Bool {
  shows_no_way_back(trap, given, edge) and shows_no_walk(trap, trap, given, request)
}

test "a trap with one way in is only a dead end if an end is on the wrong side" {
  cycle = Set.of([2, 3])
  expect shows_dead_end(cycle, edges, between(none, none), each(0, 1))
  expect shows_dead_end(cycle, edges[1..], between(3, none), 0)
  expect shows_dead_end(cycle, edges[1..], between(none, 1), 0)
  expect not shows_dead_end(cycle, edges[1..], between(1, 3), 0)
}

test "a set with a way out isn't a trap, and the edge has to lead into it" {
  expect not shows_dead_end(Set.of([2]), edges, between(none, none), 0)
  expect not shows_dead_end(Set.of([2, 3]), edges, between(none, none), each(2, 4, 5))
}

test "only a set that no edge crosses shows that two nodes are apart" {
  expect shows_apart(Set.of([4]), edges, 4, 2)
  expect not shows_apart(Set.of([4]), edges, each(2, 4), 4)
  expect not shows_apart(Set.of([2, 3]), edges, 2, 4)
}

test "an optional edge needn't be reached, but two required ones may each trap the walk" {
  fork = [
    Edge { from: 0, to: 1, cost: 1, is_optional: true },
    Edge { from: 0, to: 2, cost: 1, is_optional: true },
    Edge { from: 1, to: 1, cost: 1 },
    Edge { from: 2, to: 2, cost: 1 },
  ]
  (left, right) = (Set.of([1]), Set.of([2]))
  expect shows_no_walk(left, right, fork, between(0, none))
  expect not shows_no_walk(left, left, fork, between(0, none))
  expect not shows_no_walk(left, right, fork[..3], between(each(0, 1), none))
  expect shows_no_walk(left, left, fork[..2], between(1, 0))
}
