// Measures how far plans for several pieces, and their bounds, are from the true best. README.md
// sums up what this prints.

import random

import ../tests/case { Case }
import ../tests/every_order { small_menu, small_town }

const samples = 500

// Panics unless the plans average within 5% of the best, and no bound is above it.
fn measure(name: Str, draw: fn(edit random.Rng, Int) -> Case) {
  var rng = random.new(1), excesses = List<F64>(), shortfalls = List<F64>()
  while excesses.size < samples {
    required = rng.between(2, 14)
    case = draw(edit rng, required)
    plan = case.plan(exact_limit: 32)

    // With so few edges, only a plan for several pieces is bounded.
    if plan.quality is :optimal { continue }

    best = every_order.cheapest_cost(case)
    excesses.push(100.0 * F64(plan.cost - best) / F64(best))
    shortfalls.push(100.0 * F64(best - plan.lower_bound()) / F64(best))
  }

  Console.print(
    "{name}: plans are above the best by {summary(excesses)}, and bounds below it by {summary(shortfalls)}"
  )
  if mean(excesses) > 5.0 { panic("the plans are too far above the best") }
  if not (excesses + shortfalls).all(gap => gap >= 0.0) {
    panic("the best should be between each plan's bound and its cost")
  }
}

fn mean(gaps: [F64]) -> F64 { gaps.sum() / F64(gaps.size) }

fn summary(gaps: [F64]) -> Text {
  worst = gaps.max_by(gap => gap) else panic("there are samples")
  "{mean(gaps).to_fixed(1)}% (at worst {worst.to_fixed(0)}%)"
}

fn main() {
  measure("undirected towns", (edit rng, required) => small_town(edit rng, false, required))
  measure("directed towns", (edit rng, required) => small_town(edit rng, true, required))
  measure("menus", (edit rng, required) => small_menu(edit rng, required))
}
