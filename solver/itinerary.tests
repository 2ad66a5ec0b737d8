import ../walk { Edge }

// There's a required loop at each of the nodes 1 and 2, and these optional edges come after those.
fn with_loops(triples: [(Int, Int, Int)]) -> Network {
  loops = [Edge { from: 1, to: 1, cost: 1 }, Edge { from: 2, to: 2, cost: 1 }]
  Network(5, loops + triples.map(((from, to, cost)) => Edge { from, to, cost, is_optional: true }))
}

const from_zero = Request<Int> { direction: :directed, start: 0, finish: none }

test "a hop takes its cheapest path, and only its edges between districts are listed" {
  network =
    with_loops([(0, 2, 1), (0, 1, 9), (0, 3, 1), (3, 4, 1), (4, 3, 1), (4, 1, 1), (1, 2, 5)])
  expect crossings(network, from_zero).sorted() == [4, 7, 8]
}

test "there's no walk if neither of two districts leads to the other" {
  expect crossings(with_loops([(0, 1, 1), (0, 2, 1)]), from_zero) fails Hop { from: 1 | 2, .. }
  expect crossings(with_loops([(0, 1, 1), (0, 2, 1), (1, 0, 1)]), from_zero) == [3]
}
