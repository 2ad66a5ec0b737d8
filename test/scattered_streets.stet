// Plans round trips of a town of 100,000 streets, of which a random tenth are required.

import postman { Edge, plan_directed, plan_undirected }
import unix

import ../bench/shapes { both_ways, town, with_a_tenth_required }

fn processor_time() -> Duration {
  :ok(user, system, _) = Process.resource_usage() else panic("a process can read its own usage")
  Duration.from_ms((user + system) / 1000)
}

fn is_planned_in_time(edges: [Edge<Int>], is_directed: Bool) -> Bool {
  began = processor_time()
  plan = if is_directed { plan_directed(edges, 0, 0) } else { plan_undirected(edges, 0, 0) }
  time = processor_time() - began

  Console.print("{edges.size} edges: {plan.cost}, {plan.quality}, in {time}")
  plan.quality is :bounded(_) and time <= 10s
}

fn main() -> u8 {
  // The grid is square, so it has a few streets fewer than are asked for.
  streets = town(102_000)
  verdicts = [
    streets.size >= 100_000,
    is_planned_in_time(with_a_tenth_required(streets), false),
    is_planned_in_time(both_ways(with_a_tenth_required(streets)), true),
    is_planned_in_time(with_a_tenth_required(both_ways(streets)), true),
  ]

  if verdicts.has(false) { 1 } else { 0 }
}
