// A finished plan, and what it costs.

import ./lemmas/sums
import ./walk { Edge, Step }

// What's known about how cheap a plan is. With `bounded`, the plan may not be the cheapest, but no
// walk costs less than the number that it holds.
pub type Quality = optimal | bounded(Int)

// `cost` is what all the steps cost, and `edge_total` is what all the edges cost, once each.
pub data Plan<Node> { steps: List<Step<Node>>, cost: Int, edge_total: Int, quality: Quality }

// The steps along an edge that was travelled earlier, in the order of the walk.
pub fn Plan.repeats<Node: Copy + Owned>(self) -> List<Step<Node>> {
  claim identical(result, @steps.filter(step => step.visit == :repeat))

  @steps.filter(step => step.visit == :repeat)
}

// What the repeats add to the edge total.
pub fn Plan.repeat_cost(self) -> Int { @cost - @edge_total }

// No walk costs less than this. For an optimal plan, it's the plan's own cost.
pub fn Plan.lower_bound(self) -> Int {
  claim if @quality is :bounded(bound) { result == bound } else { result == @cost }

  match @quality {
    :optimal => @cost
    :bounded(bound) => bound
  }
}

// Whether the plan's cost is what its steps cost, and also the edge total plus the listed repeats,
// and whether `repeat_cost` returns what those cost, with no overflow.
pub spec fn Plan.adds_up<Node: Copy + Owned>(self, edges: [Edge<Node>]) -> Bool {
  @cost == @steps.sum(step => step.cost)
    and @edge_total == edges.sum(edge => edge.cost)
    and @cost == @edge_total + @repeats().sum(step => step.cost)
    and 0 <= @edge_total <= @cost
    and @repeat_cost() == @repeats().sum(step => step.cost)
}

// Adds up the costs of a walk. It returns none if they don't fit in an Int.
pub fn of_steps<Node: Copy + Owned>(
  edges: [Edge<Node>],
  take steps: List<Step<Node>>,
  quality: Quality,
) -> Plan<Node>? {
  proved require every step in steps {
    step.edge < edges.size and step.cost == edges[step.edge].cost
  }

  proved require every edge in 0..edges.size { walk.travels(steps, edge) }
  proved require walk.is_marked_truly(steps)
  proved require every edge in edges { edge.cost >= 0 }

  claim (result is none) == ((old steps).sum(step => step.cost) > Int.max_value())
  claim if result is some(plan) { plan.adds_up(edges) }
  claim if result is some(plan) { identical(plan.steps, old steps) and plan.quality == quality }
  claim if result is some(plan) { plan.repeats().size == plan.steps.size - edges.size }

  proof sums.is_edges_plus_repeats(steps, edges.map(edge => edge.cost))
  proof sums.counts_edges_plus_repeats(steps, edges.size)

  prove steps.sum(step => step.cost)
    == edges.sum(edge => edge.cost)
      + steps.filter(step => step.visit == :repeat).sum(step => step.cost)

  prove steps.filter(step => step.visit == :repeat).sum(step => step.cost) >= 0

  cost = try Int.of(walk.cost_of(steps))
  edge_total = try Int.of(edges.sum(edge => i128(edge.cost)))
  Plan { steps, cost, edge_total, quality }
}

// The plan for a network that has no edges.
pub fn empty<Node>() -> Plan<Node> {
  Plan { steps: [], cost: 0, edge_total: 0, quality: :optimal }
}
