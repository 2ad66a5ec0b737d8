// Begins the round trip of a ring of a million edges from halfway round.

import postman { Edge, plan_directed }
import unix

fn processor_time() -> Duration {
  :ok(user, system, _) = Process.resource_usage() else panic("a process can read its own usage")
  Duration.from_ms((user + system) / 1000)
}

fn main() -> u8 {
  size = 1_000_000
  ring = List.filled_by(size, node => Edge { from: node, to: (node + 1) % size, cost: 1 })
  plan = plan_directed(ring, 0, 0)

  began = processor_time()
  begun = plan.begun_at(500_000)
  time = processor_time() - began

  first = begun.steps[0]
  Console.print("{begun.steps.size} steps, from {first.from} to {first.to} first, in {time}")
  is_right = (first.from, first.to) == (500_000, 500_001)
    and begun.steps.size == size
    and begun.cost == size
    and begun.quality == :optimal
  if is_right and time <= 1s { 0 } else { 1 }
}
