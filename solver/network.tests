import ./helpers { network_of }

test "nodes are numbered in the order that they're mentioned" {
  edges: List<Edge<Text>> = [
    Edge { from: "b", to: "a", cost: 1 },
    Edge { from: "c", to: "b", cost: 2 },
  ]
  (network, numbers) = numbered(edges)
  expect numbers.keys() == ["b", "a", "c"] and numbers.values() == [0, 1, 2]
  expect network.edges == [Edge { from: 0, to: 1, cost: 1 }, Edge { from: 2, to: 0, cost: 2 }]
  expect network.edges_at(0).sorted() == [0, 1]
  expect network.across(1, 0) == 2 and network.across(1, 2) == 0
}

expect network_of([(0, 1, 1), (2, 1, 1)]).first_detached_edge() is none
expect network_of([(0, 1, 1), (1, 0, 1), (2, 2, 1)]).first_detached_edge() == 2
expect network_of([(0, 1, 1), (1, 2, 1), (2, 2, 1)]).surpluses(edge => edge + 1) == [-1, -1, 2]
