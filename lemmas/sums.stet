// Lemmas about adding up a weight for each step of a walk. `weights` has one for each edge.

import ../walk { Step, is_marked_truly, travels }

pub spec fn weight_of<Node>(step: Step<Node>, weights: [Int]) -> Int {
  weights.get(step.edge) else 0
}

// The weights of the edges that the steps travel, each counted once.
spec fn travelled_weight<Node>(steps: [Step<Node>], weights: [Int]) -> Int {
  range_list(0, weights.size).sum(edge => if travels(steps, edge) { weights[edge] } else { 0 })
}

// A walk along every edge weighs as much as all the edges, plus its repeats.
pub proof fn is_edges_plus_repeats<Node>(steps: [Step<Node>], weights: [Int]) {
  require every step in steps { step.edge < weights.size }
  require every edge in 0..weights.size { travels(steps, edge) }
  require is_marked_truly(steps)

  claim steps.sum(step => weight_of(step, weights))
    == weights.sum()
      + steps.sum(step => if step.visit == :repeat { weight_of(step, weights) } else { 0 })

  is_travelled_plus_repeats(steps, weights)
}

// A walk along every edge has a step for each, plus its repeats.
pub proof fn counts_edges_plus_repeats<Node>(steps: [Step<Node>], edge_count: Size) {
  require every step in steps { step.edge < edge_count }
  require every edge in 0..edge_count { travels(steps, edge) }
  require is_marked_truly(steps)

  claim steps.size == edge_count + steps.count(step => step.visit == :repeat)

  ones = range_list(0, edge_count).map(_ => 1)
  is_edges_plus_repeats(steps, ones)
  prove ones.sum() == edge_count
}

proof fn is_travelled_plus_repeats<Node>(steps: [Step<Node>], weights: [Int]) {
  require every step in steps { step.edge < weights.size }
  require is_marked_truly(steps)

  claim steps.sum(step => weight_of(step, weights))
    == travelled_weight(steps, weights)
      + steps.sum(step => if step.visit == :repeat { weight_of(step, weights) } else { 0 })

  if steps.size > 0 {
    earlier = steps[..steps.size - 1]
    is_travelled_plus_repeats(earlier, weights)
    last_step_adds_a_new_edge(steps, weights)
  }
}

// If no weight is negative, a walk along every edge weighs at least as much as all the edges.
pub proof fn is_at_least_edges<Node>(steps: [Step<Node>], weights: [Int]) {
  require every step in steps { step.edge < weights.size }
  require every edge in 0..weights.size { travels(steps, edge) }
  require every weight in weights { weight >= 0 }

  claim steps.sum(step => weight_of(step, weights)) >= weights.sum()

  is_at_least_travelled(steps, weights)
}

proof fn is_at_least_travelled<Node>(steps: [Step<Node>], weights: [Int]) {
  require every step in steps { step.edge < weights.size }
  require every weight in weights { weight >= 0 }

  claim steps.sum(step => weight_of(step, weights)) >= travelled_weight(steps, weights)

  if steps.size > 0 {
    is_at_least_travelled(steps[..steps.size - 1], weights)
    last_step_adds_a_new_edge(steps, weights)
  }
}

proof fn last_step_adds_a_new_edge<Node>(steps: [Step<Node>], weights: [Int]) {
  spec earlier = steps[..steps.size - 1]
  spec last = steps[steps.size - 1]

  require steps.size > 0, last.edge < weights.size

  claim travelled_weight(steps, weights)
    == travelled_weight(earlier, weights)
      + if travels(earlier, last.edge) { 0 } else { weights[last.edge] }

  sum_differs_at(
    range_list(0, weights.size),
    last.edge,
    edge => if travels(steps, edge) { weights[edge] } else { 0 },
    edge => if travels(earlier, edge) { weights[edge] } else { 0 },
  )
}
