import ../walk { Direction }
import ./helpers { network_of }
import ./network as networks

test "a side trip that was passed is spliced in" {
  network = network_of([(0, 1, 1), (1, 2, 1), (1, 3, 1), (3, 1, 1)])
  request = Request<Int> { direction: :directed, start: none, finish: none }
  expect stitch(network, request, [0, 0, 0, 0]) == Route { origin: 0, order: [0, 2, 3, 1] }
}

type Place = Int where 0 <= it < 5

test "the edges of any walk can be stitched into a walk again" (
  first: Place,
  rest: List<Place>,
  direction: Direction,
  has_start: Bool,
  has_finish: Bool,
) {
  var trips = Map<(Int, Int), Int>(), last: Int = first
  for place in rest {
    trips.increment((last, place))
    last = place
  }

  if trips.is_empty() { return }
  (network, numbers) =
    networks.numbered(trips.map(((from, to), _) => walk.Edge<Int> { from, to, cost: 1 }))
  start: Int? = if has_start { numbers.get(first) } else { none }
  finish: Int? = if has_finish { numbers.get(last) } else { none }
  request = Request { direction, start, finish }

  route = stitch(network, request, trips.map((_, count) => count - 1))
  expect walk.follow(network.edges, request, route.origin, route.order) is not none
  for edge, count in trips.values() { expect route.order.count(taken => taken == edge) == count }
}
