// Wizards with drawn costs and ends, and the true cost of their cheapest walks, at any size.

import postman { Edge }
import random

import ../bench/shapes { backward, wizard }
import ./case { Case }

// For each page, what it costs to get there from page 0, and the least that it costs to get back.
type Distances { out: List<Int>, back: List<Int> }

// Returns a wizard and the cost of its cheapest walk. Each end is either free, or at page 0, or
// anywhere. The edges may be shuffled, or run backward.
pub fn drawn_wizard(edit rng: random.Rng, pages: Int) -> (Case, Int) {
  limits = List.filled_by(3, _ => 10.pow(rng.below(3) * rng.below(7)))
  var edges = wizard(pages)
  for number in 0..edges.size { edges[number].cost = rng.between(0, limits[number % 3]) }

  // A walk may do better to begin beyond a very costly edge, or to finish before one.
  for _ in 0..rng.below(4) { edges[rng.below(edges.size)].cost = rng.below(1 << 50) }

  ends: List<Int?> = [none, 0, rng.between(1, pages), rng.between(1, pages)]
  (start, finish) = (ends[rng.below(4)], ends[rng.below(4)])
  cheapest_cost = cheapest_cost_of(edges, start, finish)

  if rng.chance(0.5) { rng.shuffle(edit edges) }
  if rng.chance(0.3) {
    (
      Case { edges: backward(edges), is_directed: true, start: finish, finish: start },
      cheapest_cost,
    )
  } else {
    (Case { edges, is_directed: true, start, finish }, cheapest_cost)
  }
}

// A walk has to page through to the end. Unless it does that from page 1, it has to come round
// again for the pages that it missed.
fn cheapest_cost_of(edges: [Edge<Int>], start: Int?, finish: Int?) -> Int {
  distances = Distances(edges)
  last = edges.size / 3
  var least = distances.along([start, 1, last, finish])
  for first in 2..=last {
    least = min(least, distances.along([start, first, last, 1, first - 1, finish]))
  }

  least + edges.sum(edge => if edge.is_optional { 0 } else { edge.cost })
}

// The edges have to be in the order that `wizard` gives.
fn Distances.new(edges: [Edge<Int>]) -> Distances {
  var out: List<Int> = [0], back: List<Int> = [0]
  for page in 1..=edges.size / 3 {
    out.push(out[page - 1] + edges[3 * page - 3].cost)
    back.push(edges[3 * page - 2].cost)
  }

  for page in reverse 1..back.size - 1 {
    back[page] = min(back[page], out[page + 1] - out[page] + back[page + 1])
  }

  Distances { out, back }
}

// The least that it costs to go to these pages in turn, leaving out a free end.
fn Distances.along(self, stops: [Int?]) -> Int {
  var total = 0
  for at in 1..stops.size {
    from = stops[at - 1] else continue
    to = stops[at] else continue
    total += if from <= to { @out[to] - @out[from] } else { @back[from] + @out[to] }
  }

  total
}
