// Tries the limit on edges at its real size, which takes 2.4 GB.

import postman { Edge, Problem, plan_directed, plan_undirected }

fn refusals(edges: [Edge<()>]) -> List<Problem> {
  var problems = List<Problem>()
  _ = plan_directed(edges) catch problem { problems.push(problem) }
  _ = plan_undirected(edges) catch problem { problems.push(problem) }
  problems
}

fn main() {
  // Optional edges count too. The negative costs are the next fault in line, so neither call goes
  // on to make a plan.
  edges = List.filled((1 << 28) + 1, Edge { from: (), to: (), cost: -1, is_optional: true })
  found = refusals(edges) + refusals(edges[1..])
  if found != [:too_many_edges, :too_many_edges, :negative_cost(0), :negative_cost(0)] {
    panic("just above the limit and at it, the refusals were {found}")
  }
}
