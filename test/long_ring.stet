// Begins the round trip of a ring of a million edges from halfway round.

import postman { Edge, plan_directed }

import ../tests/stopwatch { Stopwatch }

fn main() {
  size = 1_000_000
  ring = List.filled_by(size, node => Edge { from: node, to: (node + 1) % size, cost: 1 })
  plan = plan_directed(ring, 0, 0)

  stopwatch = Stopwatch()
  begun = plan.begun_at(500_000)
  time = stopwatch.elapsed()

  first = begun.steps[0]
  Console.print("{begun.steps.size} steps, from {first.from} to {first.to} first, in {time}")
  is_right = (first.from, first.to) == (500_000, 500_001)
    and begun.steps.size == size
    and begun.cost == size
    and begun.quality == :optimal
  if not is_right { panic("it should be the same ring, from halfway round") }
  if time > 1s { panic("beginning it elsewhere took too long") }
}
