// Times the planner on networks of several shapes. Its argument is about how many edges each has.

import postman { Edge, Plan }

import ./shapes {
  machine, menu, one_way_town, ring, star, town, two_depots, two_hubs, with_a_tenth_required,
  wizard,
}

fn report(
  name: Str,
  edges: [Edge<Int>],
  make_plan: fn([Edge<Int>]) -> Plan<Int> fails postman.Problem,
) {
  began = Clock.monotonic()
  plan = make_plan(edges)
  time = Clock.monotonic() - began

  excess = 100.0 * F64(plan.cost - plan.lower_bound()) / F64(plan.lower_bound())
  quality = if plan.quality is :optimal { "optimal" } else { "within {excess.to_fixed(2)}%" }
  Console.print("{name}: {edges.size} edges, {plan.steps.size} steps, {quality}, {time.ms()} ms")
}

fn main() -> u8 {
  [argument] = Env.args() else return usage()
  size = argument.to_int() else return usage()
  if size < 1000 { return usage() }

  report("undirected town", town(size), edges => postman.plan_undirected(edges, 0, 0))
  report("undirected machine", machine(size), edges => postman.plan_undirected(edges))
  report("undirected star", star(size), edges => postman.plan_undirected(edges))
  report("undirected two hubs", two_hubs(size), edges => postman.plan_undirected(edges, 0, 0))
  report("undirected ring, 24 unbalanced", ring(size, 24), edges => postman.plan_undirected(edges))
  report(
    "undirected ring, 32 unbalanced",
    ring(size, 32),
    edges => postman.plan_undirected(edges, exact_limit: 32),
  )
  report("directed town", one_way_town(size), edges => postman.plan_directed(edges, 0, 0))
  report("directed town, free ends", one_way_town(size), edges => postman.plan_directed(edges))
  report("directed machine", machine(size), edges => postman.plan_directed(edges))
  report("directed two depots", two_depots(size), edges => postman.plan_directed(edges, 0, 0))
  report("directed ring", ring(size, 24), edges => postman.plan_directed(edges))
  report("directed menu", menu(size * 2 / 3), edges => postman.plan_directed(edges, 0, 0))
  report("directed menu, free ends", menu(size * 2 / 3), edges => postman.plan_directed(edges))
  report("directed wizard", wizard(size / 3), edges => postman.plan_directed(edges, 0, 0))
  report("directed wizard, free ends", wizard(size / 3), edges => postman.plan_directed(edges))
  report(
    "undirected town, a tenth required",
    with_a_tenth_required(town(size)),
    edges => postman.plan_undirected(edges, 0, 0),
  )
  report(
    "directed town, a tenth required",
    with_a_tenth_required(one_way_town(size)),
    edges => postman.plan_directed(edges, 0, 0),
  )
  0
}

fn usage() -> u8 {
  Log.line("usage: bench EDGES, which is at least 1000")
  2
}
