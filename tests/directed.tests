import postman { Edge, Plan, plan_directed }
import random

import ../bench/shapes { form }
import ./case { Case }
import ./model { edges_of, optional_edges_of }

type Screen = home | settings | sound

test "a menu's way back home is used twice" {
  menu: List<Edge<Screen>> = [
    Edge { from: :home, to: :settings, cost: 1 },
    Edge { from: :settings, to: :sound, cost: 2 },
    Edge { from: :sound, to: :home, cost: 3 },
    Edge { from: :settings, to: :home, cost: 4 },
  ]

  tour = plan_directed(menu, start: Screen.home, finish: Screen.home)
  expect tour.steps.map(step => step.to) == [:settings, :sound, :home, :settings, :home]
  expect tour.steps.map(step => step.visit) == [:first, :first, :first, :repeat, :first]
  expect tour.cost == 11 and tour.edge_total == 10 and tour.quality == :optimal

  // With free ends, it starts at the settings and needs no repeats.
  expect plan_directed(menu).cost == 10
}

test "nodes may be pairs of Ints" {
  square: List<Edge<(Int, Int)>> = [
    Edge { from: (0, 0), to: (0, 1), cost: 1 },
    Edge { from: (0, 1), to: (1, 1), cost: 2 },
    Edge { from: (1, 1), to: (1, 0), cost: 3 },
    Edge { from: (1, 0), to: (0, 0), cost: 4 },
    Edge { from: (0, 0), to: (1, 1), cost: 5 },
  ]

  two_way = postman.plan_undirected(square, start: (0, 0), finish: (0, 0))
  expect two_way.cost == 18 and two_way.repeats().map(step => step.edge).sorted() == [0, 1]

  one_way = plan_directed(square, start: (0, 0), finish: (0, 0))
  expect one_way.cost == 22 and one_way.repeats().map(step => step.edge).sorted() == [2, 3]

  open = plan_directed(square)
  expect open.cost == 15 and [two_way, one_way, open].all(plan => plan.quality == :optimal)
}

test "a network with no edges has an empty plan" {
  plan = plan_directed(edges_of([]))
  expect plan.steps.is_empty() and plan.cost == 0 and plan.quality == :optimal
  expect plan_directed(edges_of([]), start: 0) fails :unknown_start
}

test "each refusal says what's wrong" {
  expect plan_directed(edges_of([(0, 1, 1), (1, 0, -1)])) fails :negative_cost(1)
  expect plan_directed(edges_of([(0, 1, 1)]), start: 2) fails :unknown_start
  expect plan_directed(edges_of([(0, 1, 1)]), finish: 2) fails :unknown_finish
  expect plan_directed(edges_of([(0, 1, 1), (1, 0, 1), (2, 3, 1)])) fails :disconnected(2)
  expect plan_directed(edges_of([(0, 1, 1), (1, 2, 1), (1, 2, 1)])) fails :dead_end(1)
  expect plan_directed(edges_of([(0, 1, 1)]), start: 1) fails :dead_end(0)
  expect "{postman.Problem.disconnected(2)}" == "edge 2 isn't connected to the first required edge"
}

test "a dead end names an edge whose way back would help" {
  // The walk can leave its start for good. The trouble is that it can't get to edge 3.
  expect plan_directed(
    edges_of([(0, 1, 1), (1, 2, 1), (2, 1, 1), (3, 1, 1)]),
    start: 0,
  ) fails :dead_end(3)

  // It can end with edge 0, but not if it has gone along edge 1.
  expect plan_directed(edges_of([(0, 1, 1), (0, 2, 1)]), finish: 1) fails :dead_end(1)

  // It can begin with edge 0, but it has to get back from one of the parallel edges to the other.
  expect plan_directed(edges_of([(0, 1, 1), (2, 1, 1), (2, 1, 1)])) fails :dead_end(1)
}

test "the way back that a dead end names may not be enough, though another would be" {
  edges = edges_of([(2, 1, 1), (1, 3, 1), (0, 3, 1)])
  expect plan_directed(edges) fails :dead_end(1)
  expect plan_directed(edges + edges_of([(3, 1, 1)])) fails :dead_end(0)

  mended = plan_directed(edges + edges_of([(3, 0, 1)]))
  expect mended.cost == 4 and mended.quality == :optimal
}

test "costs may be as large as the walk's total allows" {
  most = Int.max_value()
  edges = edges_of([(0, 1, 0), (0, 1, 0), (1, 0, most)])
  expect plan_directed(edges).cost == most
  expect plan_directed(edges, start: 0, finish: 0) fails :too_costly
  expect plan_directed(edges_of([(0, 1, most), (1, 2, most), (2, 0, most)])) fails :too_costly
}

test "a page is opened from home, and not by paging through the others for the same cost" {
  paging_cost = each(0, 1)
  pages = 200
  var triples = List<(Int, Int, Int)>()
  for page in 1..=pages {
    if page > 1 { triples.push((page - 1, page, paging_cost)) }
    triples.extend([(0, page, page * paging_cost), (page, 0, 1), (page, 0, 1)])
  }

  expect plan_directed(edges_of(triples), start: 0, finish: 0).repeats().size == pages
}

test "a walk may have as many repeats as are allowed, and free ones count" {
  cost = each(1, 0)
  plan = plan_directed(form(3, cost), start: 0, finish: 0, max_repeats: each(3, Int.max_value()))
  expect plan.steps.size == 9 and plan.repeats().size == 3
  expect plan.cost == 9 * cost and plan.quality == :optimal
  expect plan_directed(form(3, cost), 0, 0, max_repeats: 2) fails :too_many_repeats(3)
}

test "a dearer walk isn't given because it has fewer repeats" {
  edges = edges_of([(0, 1, 1), (0, 1, 1), (0, 1, 1), (1, 2, 1), (2, 0, 1), (1, 0, 10)])
  plan = plan_directed(edges, start: 0, finish: 0, max_repeats: 2)
  expect plan.cost == 17 and plan.repeats().map(step => step.edge) == [3, 4]
  expect plan_directed(edges, start: 0, finish: 0, max_repeats: 1) fails :too_many_repeats(2)
}

test "first visits don't count against the limit" {
  ring = edges_of([(0, 1, 1), (1, 2, 1), (2, 0, 1)])
  expect plan_directed(ring, start: 0, finish: 0, max_repeats: 0).steps.size == 3
  expect plan_directed(ring, start: 0, finish: 1, max_repeats: 0) fails :too_many_repeats(1)
  expect plan_directed(edges_of([(0, 1, 1)]), 0, 0, max_repeats: 0) fails :dead_end(0)
  expect plan_directed(edges_of([]), max_repeats: 0).steps.is_empty()
}

expect postman.default_max_repeats == 20_000_000

// The same network, with a toll on each step that's too small to outweigh a difference in cost. Its
// cheapest walk is the one that has the fewest steps of those that were cheapest before.
fn with_tolls(case: Case) -> Case {
  Case { ..case, edges: case.edges.map(edge => Edge { ..edge, cost: edge.cost * 1_000_000 + 1 }) }
}

fn cost_with_tolls(plan: Plan<Int>) -> Int { plan.cost * 1_000_000 + plan.steps.size }

// Expects the same plan with a limit that it just meets, and a refusal with one less.
fn expect_exact_limit(case: Case, plan: Plan<Int>) {
  count = plan.repeats().size + plan.transits().size
  expect plan_directed(case.edges, case.start, case.finish, max_repeats: count) == plan
  if count == 0 { return }

  var refusal: postman.Problem? = none
  _ = plan_directed(case.edges, case.start, case.finish, count - 1) catch e { refusal = e }
  expect refusal == :too_many_repeats(count)
}

// Expects the cheapest walk if there's any, or a bounded one for several pieces, and otherwise a
// true reason.
fn expect_cheapest(case: Case) {
  plan = plan_directed(case.edges, case.start, case.finish) catch e {
    expect model.cheapest_cost(case) is none
    model.expect_true_reason(case, e)
    return
  }

  model.expect_valid(case, plan)
  if model.piece_count(case) > 1 {
    model.expect_bounded(case, plan)
  } else {
    expect plan.cost == model.cheapest_cost(case) and plan.quality == :optimal
    expect cost_with_tolls(plan) == model.cheapest_cost(with_tolls(case))
  }

  expect model.has_walk(case, ways_back: 0)
  expect_exact_limit(case, plan)
}

test "every network of three edges on three nodes, with every choice of ends" {
  for case in model.tiny_cases(true) { expect_cheapest(case) }
}

test "no walk is cheaper than the plan, and there's a plan if there's a walk" (seed: u32) {
  var rng = random.new(seed)
  expect_cheapest(model.random_case(edit rng, true, rng.between(2, 5), rng.between(2, 7)))
}

// With few edges for their nodes, most of these have no walk, and many have several faults.
test "a sparse network is only refused for an edge that needs a way back" (seed: u32) {
  var rng = random.new(seed)
  for _ in 0..20 {
    expect_cheapest(model.random_case(edit rng, true, rng.between(3, 7), rng.between(0, 2)))
  }
}

// A solver that gave up, or blamed the wrong part, would panic in a check.
test "a larger network has a plan exactly when it has a walk" (seed: u32) {
  var rng = random.new(seed)
  node_count = rng.between(10, 60)
  case = model.random_case(edit rng, true, node_count, rng.between(0, 6 * node_count))
  plan = plan_directed(case.edges, case.start, case.finish) catch problem {
    expect problem is :dead_end(_) and not model.has_walk(case, ways_back: 0)
    return
  }

  model.expect_valid(case, plan)
}

// The plan with tolls can be the judge, since its cost is checked to be the least.
test "of the cheapest walks, a larger plan has the fewest steps" (seed: u32) {
  var rng = random.new(seed)
  node_count = rng.between(5, 60)
  var case = model.random_case(edit rng, true, node_count, rng.between(0, 3 * node_count))
  for node in 1..node_count {
    case.edges.push(Edge { from: node, to: rng.below(node), cost: 0 })
  }

  cost_limit = rng.between(1, 4)
  for edit edge in case.edges { edge.cost = rng.below(cost_limit) }

  plan = plan_directed(case.edges, case.start, case.finish)
  expect cost_with_tolls(plan)
    == plan_directed(with_tolls(case).edges, case.start, case.finish).cost
}

test "a dead end may name an optional edge, but not one that's of no use" {
  fork = optional_edges_of([(0, 1, 1), (0, 2, 1)]) + edges_of([(1, 1, 1), (2, 2, 1)])
  expect plan_directed(fork, start: 0) fails :dead_end(0 | 1)
  expect plan_directed(optional_edges_of([(0, 1, 2), (1, 2, 2), (0, 2, 5)]), 2, 0) fails :dead_end(
    2
  )

  // Nothing leads to node 3, and nothing leads on from node 4.
  spurs = optional_edges_of([(3, 0, 1), (0, 4, 1), (1, 0, 1)]) + edges_of([(1, 1, 1)])
  expect plan_directed(spurs, start: 0) fails :dead_end(2)
}

test "with optional edges, there's a cheapest plan or a true reason" (seed: u32) {
  var rng = random.new(seed)
  for _ in 0..20 {
    drawn = model.random_case(edit rng, true, rng.between(2, 6), rng.between(0, 2))
    expect_cheapest(model.with_some_optional(edit rng, drawn))
  }
}

test "no walk is cheaper than a district's plan, wherever the ends are" (seed: u32) {
  var rng = random.new(seed)
  node_count = rng.between(4, 12)
  var drawn = model.random_case(edit rng, true, node_count, rng.between(0, node_count))
  for node in 0..node_count {
    drawn.edges.push(Edge { from: node, to: (node + 1) % node_count, cost: rng.below(100) })
  }

  expect_cheapest(model.with_one_piece(edit rng, drawn, rng.between(1, 5)))
}

test "a walk goes to the required edges and back, from ends that are off them" {
  edges = edges_of([(0, 1, 2), (1, 2, 2), (2, 0, 2)]) + optional_edges_of([(3, 0, 5), (1, 3, 6)])
  round = plan_directed(edges, 3, 3)
  expect round.repeats().map(step => step.edge) == [0] and round.transits().size == 2

  plans = [round, plan_directed(edges, start: 3), plan_directed(edges)]
  expect plans.map(plan => plan.cost) == [19, 11, 6] and plans.all(plan => plan.quality == :optimal)
}

test "transits count against the limit on repeats" {
  edges = edges_of([(0, 1, 1), (0, 2, 1)]) + optional_edges_of([(1, 0, 2), (2, 0, 3), (0, 3, 1)])
  round = plan_directed(edges, 0, 0, max_repeats: 2)
  expect round.quality == :optimal and round.cost == 7 and round.steps.size == 4
  expect plan_directed(edges, 0, 0, max_repeats: 1) fails :too_many_repeats(2)

  open = plan_directed(edges, start: 0)
  expect open.steps.map(step => (step.edge, step.visit))
    == [(0, :first), (2, :transit), (1, :first)]
  expect open.cost == 4
}

test "with no required edge, the plan is a cheapest way" {
  edges = optional_edges_of([(0, 1, 2), (1, 2, 2), (0, 2, 5)])
  plan = plan_directed(edges, 0, 2)
  expect plan.quality == :optimal and plan.transits().size == 2
  expect plan.edge_total == 0 and plan.cost == 4

  ends: List<Int?> = [none, 0]
  stay = plan_directed(edges, each(ends), each(ends), max_repeats: 0)
  expect stay.steps.is_empty() and stay.quality == :optimal
}

test "with no required edge, of two cheapest ways, the plan is the one with fewer steps" {
  edges = optional_edges_of([(0, 1, 2), (1, 2, 2), (0, 2, 4)])
  plan = plan_directed(edges, 0, 2)
  expect plan.steps.map(step => (step.edge, step.visit)) == [(2, :transit)]
  expect plan.cost == 4 and plan.quality == :optimal
  expect plan_directed(edges, 0, 2, max_repeats: 0) fails :too_many_repeats(1)
}
