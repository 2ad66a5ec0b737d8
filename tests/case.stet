// One call of the planner, which the tests and the scripts draw, plan and judge.

import postman { Edge, ExactLimit, MaxRepeats, Plan, Problem }

pub data Case { edges: List<Edge<Int>>, is_directed: Bool, start: Int?, finish: Int? }

// Each limit only applies to its own sort of network.
pub fn Case.plan(
  self,
  max_repeats: MaxRepeats = postman.default_max_repeats,
  exact_limit: ExactLimit = postman.default_exact_limit,
) -> Plan<Int> fails Problem {
  if @is_directed {
    postman.plan_directed(@edges, @start, @finish, max_repeats)
  } else {
    postman.plan_undirected(@edges, @start, @finish, exact_limit)
  }
}

// The nodes have to be numbered from 0.
pub fn Case.node_count(self) -> Int {
  (@edges.map(edge => max(edge.from, edge.to)).max() else 0) + 1
}
