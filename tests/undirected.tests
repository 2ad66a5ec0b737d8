import postman { Edge, plan_undirected }
import random

import ./case { Case }
import ./model { edges_of, optional_edges_of }

test "the bridges of Königsberg need one repeat, or two for a round trip" {
  bridges: List<Edge<Text>> = [
    Edge { from: "island", to: "north", cost: 3 },
    Edge { from: "island", to: "north", cost: 4 },
    Edge { from: "island", to: "south", cost: 5 },
    Edge { from: "island", to: "south", cost: 6 },
    Edge { from: "island", to: "east", cost: 2 },
    Edge { from: "east", to: "north", cost: 9 },
    Edge { from: "east", to: "south", cost: 7 },
  ]

  stroll = plan_undirected(bridges)
  expect stroll.cost == 38 and stroll.repeats().map(step => step.edge) == [4]
  tour = plan_undirected(bridges, start: "south", finish: "south")
  expect tour.cost == 46 and tour.quality == :optimal
}

// A hub and spokes that each cost 1. The tip of each spoke is unbalanced.
fn star(spokes: Size) -> List<Edge<Int>> {
  List.filled_by(spokes, i => Edge<Int> { from: 0, to: i + 1, cost: 1 })
}

test "a plan is only called optimal up to the limit, even if it meets its bound" {
  expect plan_undirected(star(24), 0, 0).quality == :optimal
  expect plan_undirected(star(26), 0, 0).quality == :bounded(52)
  expect plan_undirected(star(26), 0, 0).cost == 52
  expect plan_undirected(star(4), 0, 0, exact_limit: 4).quality == :optimal
  expect plan_undirected(star(4), 0, 0, exact_limit: 3).quality == :bounded(8)
}

test "a round trip on a tree is the cheapest even where the bound can't show it" {
  spokes = List.filled_by(26, i => Edge<Int> { from: 0, to: i + 1, cost: i + 1 })
  plan = plan_undirected(spokes, 0, 0)
  expect plan.cost == 702 and plan.quality == :bounded(624)
}

test "an empty network and a lone loop need no repeats" {
  expect plan_undirected(edges_of([])).steps.is_empty()
  expect plan_undirected(edges_of([(7, 7, 5)]), exact_limit: 0).cost == 5
}

test "each refusal says what's wrong" {
  expect plan_undirected(edges_of([(0, 1, -1)])) fails :negative_cost(0)
  expect plan_undirected(edges_of([(0, 1, 1)]), start: 2) fails :unknown_start
  expect plan_undirected(edges_of([(0, 1, 1)]), finish: 2) fails :unknown_finish
  expect plan_undirected(edges_of([]), finish: 0) fails :unknown_finish
  expect plan_undirected(edges_of([(0, 1, 1), (2, 2, 1)])) fails :disconnected(1)
}

test "costs may be as large as the walk's total allows" {
  most = Int.max_value()
  exact_limit = each(0, 24)
  edges = edges_of([(0, 1, most), (1, 2, 0), (1, 3, 0)])
  expect plan_undirected(edges, exact_limit: exact_limit).cost == most
  expect plan_undirected(edges, 0, 0, exact_limit) fails :too_costly
  expect plan_undirected(
    edges_of([(0, 1, most), (1, 2, most), (1, 3, most)]),
    0,
    0,
    exact_limit,
  ) fails :too_costly
}

test "a bounded plan is too costly if its own walk is, though the cheapest would fit" {
  scale = Int.max_value() / 208
  edges = edges_of([(2, 3, 44 * scale), (1, 2, 24 * scale), (1, 3, 26 * scale), (0, 1, 35 * scale)])
  expect plan_undirected(edges, 2, 3).cost == 208 * scale
  expect plan_undirected(edges, 2, 3, exact_limit: 0) fails :too_costly
}

// Expects the exact plan to be the cheapest, and the other to have the cheapest cost between its
// bound and its own. With several pieces, both are bounded.
fn expect_both_plans(case: Case) {
  exact = plan_undirected(case.edges, case.start, case.finish) catch e {
    expect model.cheapest_cost(case) is none
    model.expect_true_reason(case, e)
    return
  }

  cheapest = model.cheapest_cost(case) else panic("there's a plan, but no walk")
  model.expect_valid(case, exact)
  rough = plan_undirected(case.edges, case.start, case.finish, exact_limit: 0)
  model.expect_valid(case, rough)
  if model.piece_count(case) > 1 {
    for plan in [exact, rough] { model.expect_bounded(case, plan) }
    return
  }

  expect exact.cost == cheapest and exact.quality == :optimal
  expect rough.lower_bound() <= cheapest <= rough.cost
  expect (rough.quality == :optimal)
    == (unbalanced_count(case) == 0 or model.piece_count(case) == 0)
  expect rough.cost - rough.edge_total <= 2 * (rough.lower_bound() - rough.edge_total)
}

fn unbalanced_count(case: Case) -> Int {
  var ends = model.required_edges(case).flat_map(edge => [edge.from, edge.to])
  for end in [case.start, case.finish] { ends.push(end else continue) }
  Set.of(ends).count(node => ends.count(end => end == node) % 2 == 1)
}

test "every network of three edges on three nodes, with every choice of ends" {
  for case in model.tiny_cases(false) { expect_both_plans(case) }
}

test "no walk is cheaper than an optimal plan, or than a lower bound" (seed: u32) {
  var rng = random.new(seed)
  expect_both_plans(model.random_case(edit rng, false, rng.between(2, 7), rng.between(0, 3)))
}

test "a larger plan is valid, and its repeats are within twice the bound" (seed: u32) {
  var rng = random.new(seed)
  case = model.random_case(edit rng, false, rng.between(40, 120), rng.between(0, 120))
  plan = plan_undirected(case.edges, case.start, case.finish, exact_limit: 8)
  model.expect_valid(case, plan)
  least_repeat_cost = plan.lower_bound() - plan.edge_total
  expect least_repeat_cost <= plan.repeat_cost() <= 2 * least_repeat_cost
}

// The checks on a plan panic if a solver's moats are unsound, so this tries many ties and cycles,
// and costs that come close to the limit.
test "a dense network's two plans agree, whatever the scale of its costs" (seed: u32) {
  var rng = random.new(seed)
  var case = model.random_case(edit rng, false, rng.between(2, 20), rng.between(0, 60))
  exact = plan_undirected(case.edges, case.start, case.finish)
  rough = plan_undirected(case.edges, case.start, case.finish, exact_limit: 0)
  expect exact.quality == :optimal and rough.lower_bound() <= exact.cost <= rough.cost

  scale = Int.max_value() / max(rough.cost, 1)
  for edit edge in case.edges { edge.cost *= scale }
  expect plan_undirected(case.edges, case.start, case.finish).cost == exact.cost * scale
  expect plan_undirected(case.edges, case.start, case.finish, 0).cost == rough.cost * scale
}

test "an optional edge is only taken if it helps" {
  road = edges_of([(0, 1, 4), (1, 2, 4)])
  ring = plan_undirected(road + optional_edges_of([(2, 0, 3), (2, 3, 1)]), 0, 0)
  expect ring.quality == :optimal and ring.edge_total == 8 and ring.cost == 11
  expect ring.repeats().size == 0 and ring.transits().size == 1

  back = plan_undirected(road + optional_edges_of([(2, 0, 9), (2, 3, 1)]), 0, 0)
  expect back.cost == 16 and back.repeats().size == 2 and back.transits().size == 0
}

test "with no required edge, the plan is a cheapest way, whatever the limit" {
  edges = optional_edges_of([(0, 1, 2), (1, 2, 2), (0, 2, 5)])
  plan = plan_undirected(edges, 2, 0, exact_limit: 0)
  expect plan.quality == :optimal and plan.cost == 4 and plan.transits().size == 2

  ends: List<Int?> = [none, 1]
  stay = plan_undirected(edges, each(ends), each(ends), exact_limit: 0)
  expect stay.steps.is_empty() and stay.quality == :optimal
}

test "no walk is cheaper, whichever optional edges it uses" (seed: u32) {
  var rng = random.new(seed)
  for _ in 0..10 {
    drawn = model.random_case(edit rng, false, rng.between(2, 7), rng.between(0, 3))
    expect_both_plans(model.with_some_optional(edit rng, drawn))
  }
}

test "a walk goes to the required edges and back, from ends that are off them" {
  edges = edges_of([(0, 1, 2), (1, 2, 2), (2, 0, 2)]) + optional_edges_of([(3, 0, 5), (1, 3, 6)])
  round = plan_undirected(edges, 3, 3, exact_limit: 0)
  expect round.cost == 16 and round.transits().map(step => step.edge) == [3, 3]

  plans = [round, plan_undirected(edges, start: 3), plan_undirected(edges)]
  expect plans.map(plan => plan.cost) == [16, 11, 6] and plans.all(plan => plan.quality == :optimal)
}

// The checks on a plan panic if it misses its bound, so this tries larger networks, with many ties.
test "a district's two plans agree, wherever the ends are" (seed: u32) {
  var rng = random.new(seed)
  for _ in 0..5 {
    drawn = model.random_case(edit rng, false, rng.between(5, 40), rng.between(0, 30))
    case = model.with_one_piece(edit rng, drawn, rng.between(1, 14))
    count = unbalanced_count(case)
    exact = plan_undirected(case.edges, case.start, case.finish, exact_limit: count)
    model.expect_valid(case, exact)
    expect exact.quality == :optimal
    if count == 0 { continue }

    rough = plan_undirected(case.edges, case.start, case.finish, exact_limit: count - 1)
    model.expect_valid(case, rough)
    expect rough.quality is :bounded(_) and rough.lower_bound() <= exact.cost <= rough.cost
  }
}
