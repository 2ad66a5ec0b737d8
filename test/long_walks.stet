// Asks for walks that would take gigabytes or hours, and checks that they're refused without them.

import postman { Edge, Problem, plan_directed }
import random

import ../bench/shapes { backward, drawn_form, form, long_line }
import ../tests/stopwatch { Stopwatch, peak_memory }

// Why there's no plan. It panics if there is one, or if the refusal is slow or large.
fn refusal(call: fn() -> postman.Plan<Int> fails Problem) -> Problem {
  stopwatch = Stopwatch()
  plan = call() catch problem {
    (time, peak) = (stopwatch.elapsed(), peak_memory())
    if time > 5s or peak >= 200_000_000 {
      panic("it took {time} and {peak / 1_000_000} MB to say that {problem}")
    }

    return problem
  }

  panic("there's a plan of {plan.steps.size} steps")
}

// A form in which only the ways back are required.
fn ways_back_only(pages: Int) -> List<Edge<Int>> {
  form(pages, 1).map(edge => Edge { ..edge, is_optional: edge.to != 0 })
}

// A second piece, which is a step away from page 0.
const side_room: List<Edge<Int>> = [
  Edge { from: 0, to: -1, cost: 1, is_optional: true },
  Edge { from: -1, to: -1, cost: 1 },
  Edge { from: -1, to: 0, cost: 1, is_optional: true },
]

fn main() {
  cases: List<(List<Edge<Int>>, Problem)> = [
    (form(20_000, 1), :too_many_repeats(199_990_000)),
    (form(20_000, 10.pow(12)), :too_costly),
    (form(6326, 1), :too_many_repeats(20_005_975)),
    (form(100_000, 10.pow(12)), :too_costly),
    (backward(form(100_000, 1)), :too_many_repeats(4_999_950_000)),
    (long_line(30_000), :too_many_repeats(99_990_000)),
    (ways_back_only(20_000), :too_many_repeats(200_010_000)),
    (ways_back_only(20_000) + side_room, :too_many_repeats(200_010_002)),
  ]

  for (edges, expected) in cases {
    problem = refusal(() => plan_directed(edges, start: 0, finish: 0))
    if problem != expected { panic("expected {expected}, and not {problem}") }
  }

  // The cost alone has to be enough to stop the walk from being made.
  _ = refusal(() => plan_directed(form(100_000, 10.pow(12)), max_repeats: Int.max_value()))

  var rng = random.new(1)
  for _ in 0..60 {
    edges = drawn_form(edit rng, 60_000)
    end: Int? = if rng.chance(0.5) { 0 } else { none }
    problem = refusal(() => plan_directed(edges, end, end, max_repeats: 0))
    if problem is not :too_many_repeats(_) { panic("a drawn form has a walk, but {problem}") }
  }

  // Most of these have several pieces, and so need a flow for the bound and two for each draft.
  for _ in 0..20 {
    edges = drawn_form(edit rng, 20_000).map(edge => Edge { ..edge, is_optional: rng.chance(0.5) })
    end: Int? = if rng.chance(0.5) { 0 } else { none }
    problem = refusal(() => plan_directed(edges, end, end, max_repeats: 0))
    if problem is not :too_many_repeats(_) {
      panic("a drawn form with optional edges has a walk, but {problem}")
    }
  }
}
