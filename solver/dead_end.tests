import ../bench/shapes { form }
import ./helpers { network_of }

fn from_zero(finish: Int?) -> Request<Int> { Request { direction: :directed, start: 0, finish } }

test "a dead end is fine only as the finish" {
  network = network_of([(0, 1, 1), (1, 0, 1), (1, 2, 1)])
  check(network, from_zero(none))
  expect check(network, from_zero(0)) fails DeadEnd {
    edge: 2,
    traps: [[false, false, true]],
    blocking: (0, 0),
  }
}

test "a dead end is found at the end of long paths" {
  network = network_of(form(200, 1).map(edge => (edge.from, edge.to, 1)) + [(200, 201, 1)])
  expect check(network, from_zero(0)) fails DeadEnd { edge: 400, .. }
}
