// Times the refusals of large networks that have no walk.

import postman { Edge, plan_directed }
import random

import ../bench/shapes { backward, drawn_form }
import ../tests/stopwatch { Stopwatch }

// The edge that's blamed. It panics if there's no dead end, or if that takes too long to say.
fn dead_end(edges: [Edge<Int>], start: Int?, finish: Int?) -> Size {
  stopwatch = Stopwatch()
  _ = plan_directed(edges, start, finish) catch :dead_end(edge) {
    time = stopwatch.elapsed()
    Console.print("{edges.size} edges: a dead end at edge {edge}, in {time}")
    if time > 2s { panic("the refusal took too long") }
    return edge
  }

  panic("there's a plan")
}

// Each page leads to the next and back to the first, except for some last pages with no way out.
fn form_with_last_pages(pages: Int, last_pages: Int) -> List<Edge<Int>> {
  var edges = List<Edge<Int>>()
  for page in 1..=pages {
    edges.extend([Edge { from: page - 1, to: page, cost: 1 }, Edge { from: page, to: 0, cost: 1 }])
  }

  for last in 1..=last_pages { edges.push(Edge { from: pages, to: pages + last, cost: 1 }) }
  edges
}

// A drawn form with two side pages that have no way out, which is one more than a walk can finish
// on. There may be a whole tree of such pages, and some of the form's own edges may be optional.
fn drawn_dead_end(edit rng: random.Rng) -> List<Edge<Int>> {
  share = if rng.chance(0.5) { 0.0 } else { rng.float() }
  var edges =
    drawn_form(edit rng, 50_000).map(edge => Edge { ..edge, is_optional: rng.chance(share) })
  for side in 1..=if rng.chance(0.5) { 2 } else { 10_000 } {
    from = if side <= 2 { rng.below(10_000) } else { -rng.between(1, side - 1) }
    edges.push(Edge { from, to: -side, cost: 1 })
  }

  if rng.chance(0.5) { backward(edges) } else { edges }
}

fn main() {
  if dead_end(form_with_last_pages(200_000, 1), 0, 0) != 400_000 {
    panic("a round trip can't get back from the last page")
  }

  if dead_end(form_with_last_pages(50_000, 2), none, none) is not 100_000 | 100_001 {
    panic("a walk can only finish on one of the last pages")
  }

  var rng = random.new(1)
  ends: List<Int?> = [none, none, 0, -1]
  for _ in 0..40 {
    _ = dead_end(drawn_dead_end(edit rng), ends[rng.below(4)], ends[rng.below(4)])
  }
}
