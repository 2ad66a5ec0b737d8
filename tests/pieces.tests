import postman { Edge, plan_directed }
import random

import ../bench/shapes { form }
import ./case { Case }
import ./model { edges_of, optional_edges_of }

test "a plan for two pieces is bounded, even if it's directed" {
  edges = edges_of([(0, 1, 1), (2, 3, 1)]) + optional_edges_of([(1, 2, 10), (3, 0, 10)])
  found = Case { edges, is_directed: each(true, false), start: 0, finish: 0 }.plan()
  expect found.cost == 22 and found.quality is :bounded(2..=22)
}

test "the piece that has no way back is left for last" {
  edges = optional_edges_of([(0, 1, 1), (0, 2, 1)])
    + edges_of([(1, 1, 1), (2, 2, 1)])
    + optional_edges_of([(1, 0, 1)])
  found = plan_directed(edges, start: 0)
  expect found.steps.map(step => step.edge) == [0, 2, 4, 1, 3]
  expect found.cost == 5 and found.quality is :bounded(_)
}

test "a walk with a free start begins where it needs no costly way back" {
  edges = edges_of([(5, 0, 1), (1, 3, 0), (2, 1, 1), (0, 0, 1)])
    + optional_edges_of([(4, 1, 32), (2, 0, 32), (0, 4, 1), (3, 2, 32), (4, 5, 64)])
  found = plan_directed(edges, finish: 1)
  expect [found.steps[0].from] + found.steps.map(step => step.to) == [5, 0, 0, 4, 1, 3, 2, 1]
  expect found.cost == 68 and found.quality == :bounded(68)
  expect plan_directed(edges, finish: 1, max_repeats: 3) == found
  expect plan_directed(edges, finish: 1, max_repeats: 2) fails :too_many_repeats(3)
}

test "the limits go by the walk that was found, and not by its bound" {
  half = Int.max_value() / 2
  cost = each(half - 1, half)
  edges = edges_of([(0, 0, 1), (1, 1, 2)]) + optional_edges_of([(0, 1, cost), (1, 0, cost)])
  case = Case { edges, is_directed: each(true, false), start: 0, finish: 0 }
  if cost == half {
    expect case.plan() fails :too_costly
    expect plan_directed(edges, 0, 0, max_repeats: 1) fails :too_costly
  } else {
    expect case.plan().cost == Int.max_value()
    expect plan_directed(edges, 0, 0, max_repeats: 1) fails :too_many_repeats(2)
  }
}

test "a walk that's too long to reorder is still planned, if the limit allows" {
  edges = form(200, 1) + optional_edges_of([(0, -1, 1), (-1, 0, 1)]) + edges_of([(-1, -1, 1)])
  expect plan_directed(edges, 0, 0, max_repeats: 19_901) fails :too_many_repeats(19_902)

  found = plan_directed(edges, 0, 0, max_repeats: 19_902)
  model.expect_valid(Case { edges, is_directed: true, start: 0, finish: 0 }, found)
}

// Most edges lead onward, so a directed walk has to go through many districts in the right order.
test "a larger network has a plan exactly when it has a walk" (seed: u32) {
  var rng = random.new(seed)
  node_count = rng.between(10, 50)
  var triples = List<(Int, Int, Int)>()
  for node in 1..node_count {
    for _ in 0..2 {
      triples.push((max(0, node - rng.between(1, 2)), node, rng.below(20)))
    }

    if rng.chance(0.4) {
      triples.push((node, max(0, node - rng.below(5)), rng.below(20)))
    }
  }

  share = rng.float() / 4.0
  edges = edges_of(triples).map(edge => Edge { ..edge, is_optional: not rng.chance(share) })
  start: Int? = if rng.chance(0.5) { 0 } else { none }
  finish: Int? = if rng.chance(0.5) { node_count - 1 } else { none }
  case = Case { edges, is_directed: each(true, false), start, finish }
  found = case.plan() catch problem {
    expect problem is :dead_end(_) and case.is_directed and not model.has_walk(case, ways_back: 0)
    return
  }

  model.expect_valid(case, found)
  expect model.piece_count(case) <= 1 or found.quality is :bounded(_)
}

// The pieces are loops along a road, which has ways back that are cheap and short, and a few that
// are very costly and make it all one district.
test "a very costly edge isn't taken if no walk needs it" (seed: u32) {
  var rng = random.new(seed)
  node_count = 200
  var loops = List<(Int, Int, Int)>(), road = List<(Int, Int, Int)>()
  for node in 1..node_count {
    for from in [node - 1, max(0, node - 2)] { road.push((from, node, rng.below(20))) }
    if rng.chance(0.4) {
      road.push((node, max(0, node - rng.below(5)), rng.below(20)))
    }

    if rng.chance(0.2) { loops.push((node, node, 1)) }
  }

  for _ in 0..rng.between(1, 5) {
    cost = Int.max_value() / rng.between(1, 1 << rng.below(24))
    road.push((rng.between(100, 199), rng.below(100), cost))
  }

  edges = edges_of(loops) + optional_edges_of(road)
  expect Case { edges, is_directed: each(true, false), start: 0, finish: none }.plan().cost
    < 1_000_000
}

// README.md gives this as the worst that's known. The walk should go from 0 by way of 1 to 4, but
// the tree takes the cheaper edge to 2, and then the walk needs the long way back.
test "a plan can be any number of times the best" {
  (length, cost) = each((4, 127), (1000, 31_003))
  stops: List<Int> = [3] + List.filled_by(length - 1, at => 5 + at) + [0]
  edges = optional_edges_of(List.filled_by(length, at => (stops[at], stops[at + 1], 31)))
    + edges_of([(2, 3, 0)])
    + optional_edges_of([(0, 1, 2), (0, 2, 1)])
    + edges_of([(3, 4, 0), (1, 2, 0), (2, 2, 0), (0, 0, 0)])

  case = Case { edges, is_directed: true, start: 0, finish: none }
  expect model.cheapest_cost(case) == 2 and case.plan().cost == cost
}
