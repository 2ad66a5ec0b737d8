// A road of three edges, which has to be travelled twice on a round trip.
const road: List<Edge<Int>> = [
  Edge { from: 0, to: 1, cost: 3 },
  Edge { from: 1, to: 2, cost: 1 },
  Edge { from: 2, to: 3, cost: 4 },
]

fn between(start: Int?, finish: Int?) -> Request<Int> {
  Request { direction: :undirected, start, finish }
}

// There's a moat around the nodes 0 and 1, with one around 0 inside it, and another around 3.
fn nest_of(around_both: i128, around_first: i128, around_last: i128) -> Nest {
  moats: List<Moat> = [
    Moat { width: 0, end: 4 },
    Moat { width: around_both, end: 3 },
    Moat { width: around_first, end: 3 },
    Moat { width: around_last, end: 4 },
  ]

  Nest { moats, homes: [2, 1, 0, 3], offsets: [0, 0, 0, 0], meetings: [1, 0, 0] }
}

test "the bound is the edge total plus the moats, less the deepest for each free end" {
  expect least_cost(nest_of(2, 6, 8), road, between(1, 1)) == 16
  expect least_cost(nest_of(0, 6, 8), road, between(1, none)) == 11
  expect least_cost(nest_of(0, 6, 6), road, between(none, none)) == 8
}

test "no edge may be cheaper than the moats that it crosses" {
  expect least_cost(each(nest_of(3, 6, 8), nest_of(2, 7, 8), nest_of(2, 6, 9)), road, between(1, 1))
    is none

  // The last edge can't be let off by naming a moat that's only around one of its ends.
  expect least_cost(Nest { ..nest_of(2, 6, 9), meetings: [1, 0, 3] }, road, between(1, 1)) is none
}

test "a moat that a walk needn't cross again can't have any width" {
  expect least_cost(nest_of(2, 0, 0), road, between(0, 3)) is none
  expect least_cost(nest_of(2, 0, 0), road, between(0, 1)) == 9
}

test "moats have to be nested, and no width may be negative" {
  expect least_cost(nest_of(2, -1, 8), road, between(1, 1)) is none

  var nest = nest_of(0, 0, 0)
  expect least_cost(nest, road, between(1, 1)) == 8
  (at, end) = each((0, 3), (2, 2), (2, 4))
  nest.moats[at].end = u32(end)
  expect least_cost(nest, road, between(1, 1)) is none
}

// One moat is around node 0, and the nodes 1 and 2 are in its water.
fn flooded(offsets: [i128]) -> Nest {
  moats = [Moat { width: 0, end: 2 }, Moat { width: 16, end: 2 }]
  Nest { moats, homes: [1, 1, 1, 0], offsets, meetings: [1, 1, 0] }
}

test "only a balanced node may be in the water, and no further than its edges reach" {
  expect least_cost(flooded([0, 6, 8, 0]), road, between(0, 3)) is none
  expect least_cost(flooded([0, 6, 8, 0]), road, between(3, 3)) == 16
  expect least_cost(flooded([1, 6, 8, 0]), road, between(3, 3)) is none
  expect least_cost(flooded([0, 7, 8, 0]), road, between(3, 3)) is none
  expect least_cost(flooded([0, 6, 7, 0]), road, between(3, 3)) is none
  expect least_cost(flooded([0, 6, 8, 1]), road, between(3, 3)) is none
}
