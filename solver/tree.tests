// A one-way ring of the nodes 0 to 3, whose edge 1 is the costliest. The edges 4 and 5 are required
// loops at the nodes 0 and 2.
fn ring() -> Network {
  costs = [1, 9, 2, 3]
  road = List.filled_by(4, node => Edge<Int> {
    from: node,
    to: (node + 1) % 4,
    cost: costs[node],
    is_optional: true,
  })

  Network(4, road + [Edge { from: 0, to: 0, cost: 1 }, Edge { from: 2, to: 2, cost: 1 }])
}

fn required(network: Network) -> List<Int> {
  List
    .filled_by(network.edges.size, number => Int(number))
    .filter(number => not network.edges[number].is_optional)
}

test "two pieces are joined by the shortest link, and so is an end that's off them" {
  request = Request<Int> { direction: :undirected, start: none, finish: none }
  expect required(joined_undirected(ring(), request)) == [2, 3, 4, 5]
  expect required(joined_undirected(ring(), Request { ..request, start: 1 })) == [0, 2, 3, 4, 5]
}

test "a directed tree goes by the lengths that it's given" {
  request = Request<Int> { direction: :directed, start: none, finish: none }
  network = ring()
  expect required(joined_directed(network, request, edge => i128(network.edges[edge].cost)))
    == [2, 3, 4, 5]
  expect required(joined_directed(network, request, edge => if edge == 3 { none } else { i128(1) }))
    == [0, 1, 4, 5]
}
