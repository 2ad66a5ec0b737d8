import postman { Problem }

import ./case { Case }
import ./model { edges_of, optional_edges_of }

test "of any set of faults, the first in NOTES.md's order is reported" {
  is_directed = each(true, false)
  is_negative = each(false, true)
  is_disconnected = each(false, true)
  start = each(0, 99)
  finish = each(1, 99)
  has_dead_end = each(false, true)
  is_costly = each(false, true)
  max_repeats = each(1, 0)

  // The edges are in the opposite order to their faults, so the first bad edge isn't the answer.
  edges = edges_of([
    (0, 1, if is_costly { Int.max_value() } else { 1 }),
    (1, 0, 1),
    (1, if has_dead_end { 2 } else { 1 }, 1),
    (if is_disconnected { 3 } else { 0 }, if is_disconnected { 3 } else { 0 }, 1),
    (0, 0, if is_negative { -1 } else { 1 }),
  ])

  faults: List<(Bool, Problem)> = [
    (is_negative, :negative_cost(4)),
    (is_disconnected, :disconnected(3)),
    (start == 99, :unknown_start),
    (finish == 99, :unknown_finish),
    (has_dead_end and is_directed, :dead_end(2)),
    (is_costly, :too_costly),
    (max_repeats == 0 and is_directed, :too_many_repeats(1)),
  ]

  case = Case { edges, is_directed, start, finish }
  expected = faults.first_where(fault => fault.0)?.1
  accepted = case.plan(max_repeats) catch problem {
    expect problem == expected
    return
  }

  expect expected is none
  model.expect_valid(case, accepted)
}

test "of several edges with the same fault, the first is named" {
  is_directed = each(true, false)
  negative = edges_of([(0, 1, 1), (1, 0, -1), (0, 0, -9)])
  expect Case {
    edges: negative,
    is_directed,
    start: none,
    finish: none,
  }.plan() fails :negative_cost(1)

  apart = edges_of([(0, 1, 1), (1, 0, 1), (2, 2, 1), (3, 3, 1)])
  expect Case { edges: apart, is_directed, start: none, finish: none }.plan() fails :disconnected(2)
}

test "only required edges and given ends have to be connected" {
  is_directed = each(true, false)
  edges = optional_edges_of([(8, 9, 1)]) + edges_of([(0, 1, 1), (2, 3, 1)])
  case = Case { edges, is_directed, start: none, finish: none }
  expect case.plan() fails :disconnected(2)
  expect Case { ..case, start: 8, finish: 9 }.plan() fails :disconnected(2)

  one_piece = Case { ..case, edges: edges[..2] }
  expect one_piece.plan().steps.size == 1 and one_piece.plan().cost == 1
  expect Case { ..one_piece, start: 8, finish: 7 }.plan() fails :unknown_finish
  expect Case { ..one_piece, start: 8, finish: 9 }.plan() fails :start_cut_off

  // A directed walk from 1 would meet a dead end too.
  expect Case { ..one_piece, start: each(0, 1), finish: 9 }.plan() fails :finish_cut_off

  negative = optional_edges_of([(8, 9, -1)]) + edges[1..2]
  expect Case { ..case, edges: negative }.plan() fails :negative_cost(0)
}

test "with no required edge, the finish has to be joined to the start" {
  edges = optional_edges_of([(0, 1, 1), (2, 3, 1)])
  case = Case { edges, is_directed: each(true, false), start: 2, finish: 1 }
  expect case.plan() fails :finish_cut_off
  expect Case { ..case, start: 7, finish: none }.plan() fails :unknown_start
}

fn message(problem: Problem) -> Text { "{problem}" }

test message {
  :negative_cost(3)              => "edge 3 has a negative cost"
  :unknown_start                 => "the start isn't on any edge"
  :unknown_finish                => "the finish isn't on any edge"
  :disconnected(3)               => "edge 3 isn't connected to the first required edge"
  :start_cut_off                 => "the start is cut off"
  :finish_cut_off                => "the finish is cut off"
  :dead_end(3)                   => "there's no way back from edge 3, and the walk would need one"
  :too_costly                    => "the walk would cost more than 9223372036854775807"
  :too_many_edges                => "there are more than 268435456 edges"
  :too_many_repeats(199_990_000) => "the walk would need 199990000 repeats"
}

test "an optional edge that no walk needs may be apart, lead nowhere or be very costly" {
  most = Int.max_value()
  spare = optional_edges_of([(8, 9, most), (1, 5, most), (5, 6, most), (7, 0, most), (1, 0, most)])
  edges = spare + edges_of([(0, 1, 1)]) + optional_edges_of([(1, 2, 1), (2, 0, 1)])
  (end, undirected, directed) = each((none, 1, 1), (some(0), 2, 3), (some(2), 3, 3))
  case = Case { edges, is_directed: each(true, false), start: end, finish: end }
  model.expect_valid(case, case.plan())
  expect case.plan().cost == if case.is_directed { directed } else { undirected }
}
