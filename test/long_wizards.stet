// Plans wizards that are too long for an unoptimized test.

import postman { plan_directed }
import random

import ../bench/shapes { wizard }
import ../tests/paging { drawn_wizard }
import ../tests/stopwatch { Stopwatch }

fn main() {
  for (pages, cost) in [(7000, 21_001), (100_000, 300_001)] {
    stopwatch = Stopwatch()
    plan = plan_directed(wizard(pages), 0, 0)
    time = stopwatch.elapsed()

    Console.print("{pages} pages: {plan.cost}, in {plan.steps.size} steps, in {time}")
    if plan.cost != cost or plan.steps.size != 2 * pages + 1 or plan.quality is :optimal {
      panic("a wizard should be paged through once, and be bounded")
    }

    if time > 10s { panic("a wizard took too long") }
  }

  // Reordering can't move the whole of a walk this long, so it has to be drafted in the best order.
  var rng = random.new(1)
  for _ in 0..30 {
    (case, cheapest_cost) = drawn_wizard(edit rng, 30_000)
    cost = case.plan().cost
    Console.print("a drawn wizard: {cost}, where the best is {cheapest_cost}")
    if cost != cheapest_cost { panic("a drawn wizard should get its best walk") }
  }
}
