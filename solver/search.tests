import ./helpers { network_of }

test "a delayed start may be reached sooner from another" {
  road = network_of([(0, 1, 2), (1, 2, 2), (2, 3, 2)])
  paths = search(road, [0, 1, 3], (edge, _) => i128(road.edges[edge].cost), delays: [1, 9, 0])
  expect paths.distances == [1, 3, 2, 0] and paths.order == [3, 0, 2, 1]
}

test "a path is followed back to the nearest start, whichever way its edges point" {
  road = network_of([(0, 1, 2), (2, 1, 2), (2, 3, 9), (4, 4, 1)])
  paths = search(road, [0, 3], (edge, _) => i128(road.edges[edge].cost))
  expect PathBack(road, paths.last_edges, 2).list() == [1, 0]
  expect PathBack(road, paths.last_edges, each(3, 4)).list().is_empty()
}

test "a search goes along the arrows, against them, or either way" {
  ring = network_of([(0, 1, 1), (1, 2, 2), (2, 0, 2)])
  distances: List<(Arrows, List<i128?>)> = [
    (:along, [0, 1, 3]),
    (:against, [0, 4, 2]),
    (:ignored, [0, 1, 2]),
  ]
  for (arrows, expected) in distances {
    expect search_by(ring, arrows, [0], edge => i128(ring.edges[edge].cost)).distances == expected
  }
}

type Small = Int where 0 <= it < 6

test "distances agree with trying every edge until nothing improves" (
  triples: List<(Small, Small, Small)>,
) {
  network =
    network_of([(0, 1, 9)] + triples.map(((from, to, cost)) => (Int(from), Int(to), Int(cost))))
  edges = network.edges
  paths = search(network, [0, 1], (edge, node) => {
    if edges[edge].from == node { i128(edges[edge].cost) } else { none }
  })

  var expected =
    List<i128?>.filled_by(network.node_count(), node => if node < 2 { 0 } else { none })
  for _ in 0..network.node_count() {
    for edge in edges {
      distance = (expected[edge.from] else continue) + edge.cost
      expected[edge.to] = min(expected[edge.to] else distance, distance)
    }
  }

  expect paths.distances == expected
  expect paths.order.size == expected.count(distance => distance is not none)
  expect paths.order.filter_map(node => expected[node]).is_sorted()
  for node in paths.order[2..] {
    edge = edges[paths.last_edges[node] else panic("only a start has no last edge")]
    expect edge.to == node
      and expected[edge.from].map(before => before + edge.cost) == expected[node]
  }
}
