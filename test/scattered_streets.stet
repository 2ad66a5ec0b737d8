// Plans round trips of a town of 100,000 streets, of which a random tenth are required.

import postman { Edge }

import ../bench/shapes { both_ways, town, with_a_tenth_required }
import ../tests/case { Case }
import ../tests/stopwatch { Stopwatch }

fn plan_in_time(edges: [Edge<Int>], is_directed: Bool) {
  case = Case { edges, is_directed, start: 0, finish: 0 }
  stopwatch = Stopwatch()
  plan = case.plan()
  time = stopwatch.elapsed()

  Console.print("{edges.size} edges: {plan.cost}, {plan.quality}, in {time}")
  if plan.quality is :optimal { panic("a plan for several pieces should be bounded") }
  if time > 10s { panic("the town took too long") }
}

fn main() {
  // The grid is square, so it has a few streets fewer than are asked for.
  streets = town(102_000)
  if streets.size < 100_000 { panic("the town is too small") }

  plan_in_time(with_a_tenth_required(streets), false)
  plan_in_time(both_ways(with_a_tenth_required(streets)), true)
  plan_in_time(with_a_tenth_required(both_ways(streets)), true)
}
