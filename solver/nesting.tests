import ./helpers { network_of }

test "a moat comes before those inside it, and keeps its width" {
  var nesting = Nesting(3)
  nesting.set_width(2, 5)
  _ = nesting.merge(1, 2)
  nesting.set_width(1, 7)

  nest = nesting.finish(network_of([(0, 1, 1), (1, 2, 1), (2, 2, 1)]).edges)
  expect nest.moats.map(moat => (moat.width, moat.end)) == [(0, 5), (0, 2), (7, 5), (5, 4), (0, 5)]
  expect nest.homes == [1, 4, 3] and nest.meetings == [0, 2, 3]
}

type Node = Int where 0 <= it < 9

test "an edge's ends meet in the innermost moat around both" (merges: List<(Node, Node)>) {
  var nesting = Nesting(9)
  for (first, second) in merges { _ = nesting.merge(first, second) }

  network = network_of(List.filled_by(81, pair => (pair / 9, pair % 9, 1)))
  nest = nesting.finish(network.edges)
  for number, edge in network.edges {
    (from, to) = (nest.homes[edge.from], nest.homes[edge.to])
    expect nest.moats[..=min(from, to)].find_last_where(moat => moat.end > max(from, to))
      == Int(nest.meetings[number])
  }
}
