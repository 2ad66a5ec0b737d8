// A finished plan, and what it costs.

import ./lemmas/rounds { round_trip }
import ./lemmas/sums
import ./problem { StartProblem }
import ./walk { Edge, Request, Step }

// What's known about how cheap a plan is. With `bounded`, the plan may not be the cheapest, but no
// walk costs less than the number that it holds.
pub type Quality = optimal | bounded(Int)

// Where a round trip began when it was planned, and its quality from there.
pub data Home<Node> { node: Node, quality: Quality }

// `cost` is what all the steps cost, `edge_total` is what the required edges cost, once each, and
// `transit_total` is what `transit_cost` returns. `home` is none unless `begun_at` has moved the
// start away from where it was planned.
pub data Plan<Node> {
  steps: List<Step<Node>>,
  cost: Int,
  edge_total: Int,
  quality: Quality,
  transit_total: Int = 0,
  home: Home<Node>? = none,
}

// The steps along a required edge that was travelled earlier, in the order of the walk.
pub fn Plan.repeats<Node: Copy + Owned>(self) -> List<Step<Node>> {
  claim identical(result, @steps.filter(step => step.visit == :repeat))

  @steps.filter(step => step.visit == :repeat)
}

// The steps along optional edges, in the order of the walk.
pub fn Plan.transits<Node: Copy + Owned>(self) -> List<Step<Node>> {
  claim identical(result, @steps.filter(step => step.visit == :transit))

  @steps.filter(step => step.visit == :transit)
}

// What the repeats add to the edge total.
pub fn Plan.repeat_cost(self) -> Int { @cost - @edge_total - @transit_total }

// What the transits add to the edge total.
pub fn Plan.transit_cost(self) -> Int { @transit_total }

// No walk costs less than this. For an optimal plan, it's the plan's own cost.
pub fn Plan.lower_bound(self) -> Int {
  claim if @quality is :bounded(bound) { result == bound } else { result == @cost }

  match @quality {
    :optimal => @cost
    :bounded(bound) => bound
  }
}

// The same round trip, begun with its first step that leaves `start`, and marked for the new order.
//
// If it was planned from a node that no required edge touches, it still goes there, which a round
// trip from `start` needn't. So its quality is then `bounded` by the edge total, until it's begun
// at that node again.
pub fn Plan.begun_at<Node: Equal + Copy + Owned>(self, start: Node) -> Plan<Node>
    fails StartProblem {
  spec leaving = @steps.find_where(step => step.from == start)

  claim if not walk.is_round_trip(@steps) {
    fails :not_round_trip
  } else if leaving is none {
    fails :start_off_walk
  } else {
    succeeds
  }

  claim if succeeds {
    leaving is some(at) and walk.is_rotation(@steps, at, result.steps)
  }

  claim if succeeds and walk.is_continuous(@steps) {
    walk.is_round_trip(result.steps) and result.steps[0].from == start
  }

  claim if succeeds and @steps[0].from == start { identical(result, self) }
  claim if succeeds {
    result.cost == @cost
      and result.edge_total == @edge_total
      and result.transit_cost() == @transit_cost()
  }

  if @steps.is_empty() or @steps[0].from != @steps[@steps.size - 1].to { fail :not_round_trip }

  first = @steps.find_where(step => step.from == start) else fail :start_off_walk
  if first == 0 { return self }

  home = @home else Home { node: @steps[0].from, quality: @quality }
  var begun = Plan { ..self, steps: walk.rotated(@steps, first), quality: home.quality, home: none }
  if start == home.node { return begun }

  // Every walk passes both ends of a required edge, so a round trip from anywhere could be begun
  // there. Otherwise, all that's known is that no walk costs less than the edge total.
  is_home_required =
    @steps.any(step => step.visit != :transit and (step.from == home.node or step.to == home.node))
  if not is_home_required and begun.lower_bound() > @edge_total {
    begun.quality = :bounded(@edge_total)
  }

  begun.home = home
  begun
}

// Whether the plan's cost is what its steps cost, and also the edge total plus the listed repeats
// and transits, and whether `repeat_cost` and `transit_cost` return what those cost, with no
// overflow.
pub spec fn Plan.adds_up<Node: Copy + Owned>(self, edges: [Edge<Node>]) -> Bool {
  @cost == @steps.sum(step => step.cost)
    and @edge_total == edges.sum(edge => if edge.is_optional { 0 } else { edge.cost })
    and @cost
      == @edge_total + @repeats().sum(step => step.cost) + @transits().sum(step => step.cost)
    and 0 <= @edge_total <= @cost
    and 0 <= @transit_total <= @cost - @edge_total
    and @repeat_cost() == @repeats().sum(step => step.cost)
    and @transit_cost() == @transits().sum(step => step.cost)
}

// Adds up the costs of a walk. It returns none if they don't fit in an Int.
pub fn of_steps<Node: Copy + Owned>(
  edges: [Edge<Node>],
  take steps: List<Step<Node>>,
  quality: Quality,
) -> Plan<Node>? {
  proved require every step in steps {
    step.edge < edges.size and step.cost == edges[step.edge].cost
  }

  proved require walk.covers(edges, steps) and walk.is_marked_truly(edges, steps)
  proved require every edge in edges { edge.cost >= 0 }

  claim (result is none) == ((old steps).sum(step => step.cost) > Int.max_value())
  claim if result is some(plan) { plan.adds_up(edges) and plan.home is none }
  claim if result is some(plan) { identical(plan.steps, old steps) and plan.quality == quality }
  claim if result is some(plan) {
    plan.repeats().size + plan.transits().size == plan.steps.size - walk.required_count(edges)
  }

  proof sums.costs_edges_plus_extras(edges, steps)
  proof sums.counts_edges_plus_extras(edges, steps)

  prove steps.filter(step => step.visit == :repeat).sum(step => step.cost)
    == steps.sum(step => if step.visit == :repeat { step.cost } else { 0 })
  prove steps.filter(step => step.visit == :transit).sum(step => step.cost)
    == steps.sum(step => if step.visit == :transit { step.cost } else { 0 })
  prove steps.sum(step => if step.visit == :repeat { step.cost } else { 0 }) >= 0
  prove steps.sum(step => if step.visit == :transit { step.cost } else { 0 }) >= 0
  prove edges.sum(edge => if edge.is_optional { 0 } else { edge.cost }) >= 0

  cost = try Int.of(walk.cost_of(steps))
  edge_total = try Int.of(walk.edge_total(edges))
  transit_total = steps.sum(step => if step.visit == :transit { step.cost } else { 0 })
  Plan { steps, cost, edge_total, quality, transit_total }
}

// The plan for a walk that needn't go anywhere.
pub fn empty<Node>() -> Plan<Node> {
  Plan { steps: [], cost: 0, edge_total: 0, quality: :optimal }
}

// Whether no walk that meets the request is cheaper than `lower_bound()`, which is from the edge
// total up to the plan's cost. If the plan has a home, that goes for its quality from there too.
pub spec fn has_true_bounds<Node: Equal>(
  plan: Plan<Node>,
  edges: [Edge<Node>],
  request: Request<Node>,
) -> Bool {
  plan.deserves(plan.quality, edges, request)
    and if plan.home is some(home) {
      plan.deserves(home.quality, edges, round_trip(request.direction, home.node))
    } else {
      true
    }
}

spec fn Plan.deserves<Node: Equal>(
  self,
  quality: Quality,
  edges: [Edge<Node>],
  request: Request<Node>,
) -> Bool {
  bound = if quality is :bounded(least) { least } else { @cost }
  @edge_total <= bound <= @cost and walk.is_lower_bound(edges, request, bound)
}

// Both calls claim that a plan is a covering walk, with true marks, costs and bounds. Begun at any
// of its nodes, it's all that for a round trip from there, and so it is however often it's begun
// again.
pub proof fn stays_true<Node: Equal + Copy + Owned>(
  plan: Plan<Node>,
  edges: [Edge<Node>],
  request: Request<Node>,
  start: Node,
) {
  spec begun = plan.begun_at(start) catch _ { plan }
  spec asked = round_trip(request.direction, start)

  require every edge in edges { edge.cost >= 0 }
  require walk.is_covering_walk(edges, request, plan.steps)
  require walk.is_marked_truly(edges, plan.steps) and plan.adds_up(edges)
  require has_true_bounds(plan, edges, request)
  require walk.is_round_trip(plan.steps), any step in plan.steps { step.from == start }

  claim walk.is_covering_walk(edges, asked, begun.steps)
  claim walk.is_marked_truly(edges, begun.steps) and begun.adds_up(edges)
  claim has_true_bounds(begun, edges, asked)

  first = plan.steps.find_where(step => step.from == start) else 0
  prove walk.is_rotation(plan.steps, first, begun.steps)
  rounds.rotation_covers(edges, request, plan.steps, first, begun.steps)
  prove walk.is_covering_walk(edges, asked, begun.steps)
  prove walk.is_marked_truly(edges, begun.steps)

  rounds.rotation_costs_the_same(plan.steps, first, begun.steps)
  sums.costs_edges_plus_extras(edges, begun.steps)
  prove begun.repeats().sum(step => step.cost)
    == begun.steps.sum(step => if step.visit == :repeat { step.cost } else { 0 })
  prove begun.transits().sum(step => step.cost)
    == begun.steps.sum(step => if step.visit == :transit { step.cost } else { 0 })
  prove plan.transits().sum(step => step.cost)
    == plan.steps.sum(step => if step.visit == :transit { step.cost } else { 0 })
  prove begun.adds_up(edges)

  home = plan.home else Home { node: plan.steps[0].from, quality: plan.quality }
  bound = if home.quality is :bounded(least) { least } else { plan.cost }
  prove walk.is_lower_bound(
    edges,
    round_trip(request.direction, plan.steps[0].from),
    plan.lower_bound(),
  )
  prove walk.is_lower_bound(edges, round_trip(request.direction, home.node), bound)
  rounds.edge_total_is_a_bound(edges, asked)
  if plan.steps.first_where(
    step => step.visit != :transit and (step.from == home.node or step.to == home.node)
  ) is some(step) {
    rounds.bound_holds_elsewhere(edges, request.direction, step.edge, home.node, start, bound)
  }

  prove begun.deserves(begun.quality, edges, asked)
}
