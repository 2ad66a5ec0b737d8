import ./helpers { network_of }

fn reached(
  triples: [(Int, Int, Int)],
  direction: Direction,
  edge_limit: Size,
) -> List<(Size, Int)> {
  var nearby = Nearby(direction, edge_limit), found = List<(Size, Int)>()
  nearby.search(network_of(triples), 1, (node, distance) => {
    found.push((node, distance))
    false
  })

  found
}

const road = [(0, 1, 1), (1, 2, 2), (2, 3, 2), (1, 3, 9)]

expect reached(road, :undirected, 99) == [(1, 0), (0, 1), (2, 2), (3, 4)]
expect reached(road, :directed, 99) == [(1, 0), (2, 2), (3, 4)]
expect reached(road, :directed, 3) == [(1, 0), (2, 2), (3, 9)]
expect reached([(1, 2, 1), (2, 3, Int.max_value())], :directed, 99) == [(1, 0), (2, 1)]

test "a path is the one that the search found" {
  var nearby = Nearby(:undirected, 99)
  expect nearby.path(network_of(road), 3, 0) == [0, 1, 2]
}
