// Lemmas about adding up a weight for each step of a walk. `weights` has one for each edge.

import ../walk { Edge, Step, covers, is_marked_truly, travels }

pub spec fn weight_of<Node>(step: Step<Node>, weights: [Int]) -> Int {
  weights.get(step.edge) else 0
}

// The weights of the edges that the steps travel, each counted once.
spec fn travelled_weight<Node>(steps: [Step<Node>], weights: [Int]) -> Int {
  range_list(0, weights.size).sum(edge => if travels(steps, edge) { weights[edge] } else { 0 })
}

// A covering walk costs as much as the required edges, plus its repeats and its transits.
pub proof fn costs_edges_plus_extras<Node>(edges: [Edge<Node>], steps: [Step<Node>]) {
  require covers(edges, steps), is_marked_truly(edges, steps)
  require every step in steps {
    step.edge < edges.size and step.cost == edges[step.edge].cost
  }

  claim steps.sum(step => step.cost)
    == edges.sum(edge => if edge.is_optional { 0 } else { edge.cost })
      + steps.sum(step => if step.visit == :repeat { step.cost } else { 0 })
      + steps.sum(step => if step.visit == :transit { step.cost } else { 0 })

  weights = edges.map(edge => if edge.is_optional { 0 } else { edge.cost })
  is_edges_plus_repeats(edges, steps, weights)
}

// A covering walk has a step for each required edge, plus its repeats and its transits.
pub proof fn counts_edges_plus_extras<Node>(edges: [Edge<Node>], steps: [Step<Node>]) {
  require covers(edges, steps), is_marked_truly(edges, steps)

  claim steps.size
    == edges.count(edge => not edge.is_optional)
      + steps.count(step => step.visit == :repeat)
      + steps.count(step => step.visit == :transit)

  weights = edges.map(edge => if edge.is_optional { 0 } else { 1 })
  is_edges_plus_repeats(edges, steps, weights)
}

spec fn weighs_only_required<Node>(edges: [Edge<Node>], weights: [Int]) -> Bool {
  weights.size == edges.size
    and every at in 0..edges.size { not edges[at].is_optional or weights[at] == 0 }
}

proof fn is_edges_plus_repeats<Node>(edges: [Edge<Node>], steps: [Step<Node>], weights: [Int]) {
  require covers(edges, steps), is_marked_truly(edges, steps), weighs_only_required(edges, weights)

  claim steps.sum(step => weight_of(step, weights))
    == weights.sum()
      + steps.sum(step => if step.visit == :repeat { weight_of(step, weights) } else { 0 })

  is_travelled_plus_repeats(edges, steps, weights)
}

proof fn is_travelled_plus_repeats<Node>(edges: [Edge<Node>], steps: [Step<Node>], weights: [Int]) {
  require is_marked_truly(edges, steps), weighs_only_required(edges, weights)

  claim steps.sum(step => weight_of(step, weights))
    == travelled_weight(steps, weights)
      + steps.sum(step => if step.visit == :repeat { weight_of(step, weights) } else { 0 })

  if steps.size > 0 {
    earlier = steps[..steps.size - 1]
    is_travelled_plus_repeats(edges, earlier, weights)
    last_step_adds_a_new_edge(steps, weights)
  }
}

// If no weight is negative, a covering walk weighs at least as much as the required edges.
pub proof fn is_at_least_edges<Node>(edges: [Edge<Node>], steps: [Step<Node>], weights: [Int]) {
  require covers(edges, steps), weights.size == edges.size
  require every step in steps { step.edge < weights.size }
  require every weight in weights { weight >= 0 }

  claim steps.sum(step => weight_of(step, weights))
    >= range_list(0, edges.size).sum(at => if edges[at].is_optional { 0 } else { weights[at] })

  is_at_least_travelled(steps, weights)
}

proof fn is_at_least_travelled<Node>(steps: [Step<Node>], weights: [Int]) {
  require every step in steps { step.edge < weights.size }
  require every weight in weights { weight >= 0 }

  claim steps.sum(step => weight_of(step, weights)) >= travelled_weight(steps, weights)

  if steps.size > 0 {
    is_at_least_travelled(steps[..steps.size - 1], weights)
    last_step_adds_a_new_edge(steps, weights)
  }
}

proof fn last_step_adds_a_new_edge<Node>(steps: [Step<Node>], weights: [Int]) {
  spec earlier = steps[..steps.size - 1]
  spec last = steps[steps.size - 1]

  require steps.size > 0, last.edge < weights.size

  claim travelled_weight(steps, weights)
    == travelled_weight(earlier, weights)
      + if travels(earlier, last.edge) { 0 } else { weights[last.edge] }

  sum_differs_at(
    range_list(0, weights.size),
    last.edge,
    edge => if travels(steps, edge) { weights[edge] } else { 0 },
    edge => if travels(earlier, edge) { weights[edge] } else { 0 },
  )
}
