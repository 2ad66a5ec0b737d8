import ../walk { Edge }

// A one-way ring of the nodes 0 to 2, which has a required loop at each of 1 and 2. The edges 0 to
// 2 lead round it, and 3 and 4 are the loops.
fn ring() -> Network {
  costs = [1, 10, 2]
  road = List.filled_by(3, node => Edge<Int> {
    from: node,
    to: (node + 1) % 3,
    cost: costs[node],
    is_optional: true,
  })

  Network(3, road + [Edge { from: 1, to: 1, cost: 1 }, Edge { from: 2, to: 2, cost: 1 }])
}

fn opened_ring(start: Int?, finish: Int?) -> List<Int> {
  round_trip = Route { origin: 0, order: [0, 3, 1, 4, 2] }
  opened(ring(), Request { direction: :directed, start, finish }, round_trip)
}

test "a round trip loses the leg that saves the most, once its ends are paid for" {
  expect opened_ring(none, none) == [1, 0, 1, 0, 0]
  expect opened_ring(0, none) == [1, 1, 0, 0, 0]
  expect opened_ring(none, 0) == [0, 1, 1, 0, 0]
  expect opened_ring(2, 0) == [1, 1, 2, 0, 0]
}
