// Large networks, each with about `size` edges, for timing and testing.

import postman { Edge }
import random

// Streets of random lengths on a square grid, with a fifth of those that run north missing.
pub fn town(size: Int) -> List<Edge<Int>> {
  side = (size * 5 / 9).isqrt()
  var rng = random.new(1), edges = List<Edge<Int>>()
  for node in 0..side * side {
    column = node % side
    if column > 0 {
      edges.push(Edge { from: node - 1, to: node, cost: rng.between(20, 400) })
    }

    if node >= side and (column == 0 or rng.chance(0.8)) {
      edges.push(Edge { from: node - side, to: node, cost: rng.between(20, 400) })
    }
  }

  edges
}

// A town in which two of each three streets that run north are one-way.
pub fn one_way_town(size: Int) -> List<Edge<Int>> {
  var rng = random.new(2), edges = List<Edge<Int>>()
  for street in town(size * 3 / 5) {
    is_two_way = street.to == street.from + 1 or rng.chance(0.34)
    is_forward = rng.chance(0.5)
    if is_two_way or is_forward { edges.push(street) }
    if is_two_way or not is_forward {
      edges.push(Edge { ..street, from: street.to, to: street.from })
    }
  }

  edges
}

// A ring of states, with three times as many transitions that lead anywhere.
pub fn machine(size: Int) -> List<Edge<Int>> {
  states = size / 4
  var rng = random.new(3)
  List.filled_by(size, i => {
    (from, to) = if i < states {
      (Int(i), (i + 1) % states)
    } else {
      (rng.below(states), rng.below(states))
    }

    Edge { from, to, cost: rng.between(1, 1000) }
  })
}

// Spokes of different lengths, which are a hard shape for the moats.
pub fn star(size: Int) -> List<Edge<Int>> {
  List.filled_by(size, i => Edge<Int> { from: 0, to: i + 1, cost: i + 1 })
}

// A ring with chords, which leave the given number of nodes unbalanced.
pub fn ring(size: Int, unbalanced: Int) -> List<Edge<Int>> {
  var edges = List.filled_by(size, i => Edge<Int> { from: i, to: (i + 1) % size, cost: 1 + i % 7 })
  for chord in 0..unbalanced / 2 {
    from = chord * size / unbalanced
    edges.push(Edge { from, to: from + size / 2, cost: 50 })
  }

  edges
}

// Two hubs with many long roads between them. On a round trip, the lengths of their spokes make the
// hubs' moats take turns at growing, once they're more than halfway along those roads.
pub fn two_hubs(size: Int) -> List<Edge<Int>> {
  turns = size / 6 * 2
  road = 20 * size
  halfway = road / 2
  var edges = List.filled(turns + 1, Edge { from: 0, to: 1, cost: road })
  edges.push(Edge { from: 1, to: 2, cost: 10 * road })
  for turn in 1..=turns {
    now = halfway + turn
    edges.push(Edge { from: 0, to: 2 * turn + 1, cost: now + halfway + (turn + 1) / 2 })
    edges.push(Edge { from: 1, to: 2 * turn + 2, cost: now + turn / 2 })
  }

  edges
}

// Stops that each need another trip to one of two depots, and would all choose the same one.
pub fn two_depots(size: Int) -> List<Edge<Int>> {
  var edges = List<Edge<Int>>()
  for stop in 2..2 + size / 5 {
    edges.push(Edge { from: stop, to: 0, cost: stop })
    edges.push(Edge { from: stop, to: 1, cost: 3 * stop })
    for depot in [0, 1, stop % 2] { edges.push(Edge { from: depot, to: stop, cost: size }) }
  }

  edges
}

// A binary tree of screens, whose last ones each lead back to the first. No two edges cost the
// same.
pub fn menu(screens: Int) -> List<Edge<Int>> {
  var edges = List<Edge<Int>>()
  for to in 1..screens {
    edges.push(Edge { from: (to - 1) / 2, to, cost: edges.size })
  }

  for from in screens / 2..screens { edges.push(Edge { from, to: 0, cost: edges.size }) }
  edges
}

// Pages that each have an optional Next that leads to them, an optional Home, and a required loop.
pub fn wizard(pages: Int) -> List<Edge<Int>> {
  var edges = List<Edge<Int>>()
  for page in 1..=pages {
    edges.push(Edge { from: page - 1, to: page, cost: 2, is_optional: true })
    edges.push(Edge { from: page, to: 0, cost: 1, is_optional: true })
    edges.push(Edge { from: page, to: page, cost: 1 })
  }

  edges
}

// A form whose pages each lead to the next, and back to the first. A round trip from page 0 has to
// page through to each way back, so its repeats grow as the square of the pages.
pub fn form(pages: Int, cost: Int) -> List<Edge<Int>> {
  List.filled_by(pages, page => Edge<Int> { from: page, to: page + 1, cost })
    + List.filled_by(pages, page => Edge<Int> { from: page + 1, to: 0, cost })
}

// A form whose later pages each lead back to a different one of the earlier pages. All those trips
// have to go through the middle again.
pub fn long_line(size: Int) -> List<Edge<Int>> {
  half = size / 3
  List.filled_by(2 * half, page => Edge<Int> { from: page, to: page + 1, cost: 1 })
    + List.filled_by(half, page => Edge<Int> { from: half + page + 1, to: page, cost: 1 })
}

// A long line of pages with a way back from each, which may also let one step back or skip ahead.
// Its cheapest walk usually has repeats that grow as the square of its edges.
pub fn drawn_form(edit rng: random.Rng, size: Int) -> List<Edge<Int>> {
  is_two_way = rng.chance(0.5)
  longest_skip = rng.below(8)
  style = rng.below(5)
  step_limit = 10.pow(rng.below(6))
  back_limit = 1000.pow(rng.below(4))

  last = size / (2 + Int(is_two_way) + longest_skip.sign())
  var edges: List<Edge<Int>> = [Edge { from: last, to: 0, cost: back_limit }]
  for page in 1..=last {
    edges.push(Edge { from: page - 1, to: page, cost: rng.between(0, step_limit) })
    if is_two_way {
      edges.push(Edge { from: page, to: page - 1, cost: rng.between(0, step_limit) })
    }

    if longest_skip > 0 {
      from = max(0, page - rng.between(1, longest_skip))
      edges.push(Edge { from, to: page, cost: rng.between(0, 3 * step_limit) })
    }

    (from, to) = match style {
      0 => (page, rng.below(page))
      1 => (page, page / 2)
      2 => (page, rng.below(10))
      3 => (last - rng.below(10), page)
      else => (rng.between(last / 2, last), rng.below(last / 2))
    }

    edges.push(Edge { from, to, cost: rng.between(0, back_limit) })
  }

  if rng.chance(0.5) { rng.shuffle(edit edges) }
  if rng.chance(0.5) { backward(edges) } else { edges }
}

pub fn backward(edges: [Edge<Int>]) -> List<Edge<Int>> {
  edges.map(edge => Edge { ..edge, from: edge.to, to: edge.from })
}

// The same network, with only a random tenth of its edges required.
pub fn with_a_tenth_required(edges: [Edge<Int>]) -> List<Edge<Int>> {
  var rng = random.new(4)
  edges.map(edge => Edge { ..edge, is_optional: rng.below(10) > 0 })
}

pub fn both_ways(edges: [Edge<Int>]) -> List<Edge<Int>> { edges + backward(edges) }
