import ../walk { Edge }

test "a route is split at its first visits, whichever way it takes them" {
  road = Network(4, [
    Edge { from: 0, to: 1, cost: 1, is_optional: true },
    Edge { from: 1, to: 2, cost: 2 },
    Edge { from: 3, to: 2, cost: 4 },
  ])

  route = Route { origin: 0, order: [0, 1, 2, 2, 1] }
  legs = legs_of(road, route)
  expect legs.map(leg => (leg.from, leg.to, leg.cost)) == [(0, 1, 1), (2, 2, 0), (3, 1, 6)]
  expect legs.map(leg => copy leg.edges) == [[0], [], [2, 1]]
}
