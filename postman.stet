// Plans the shortest walk that travels every edge of a network at least once, which is known as the
// Chinese postman problem.
//
//     roads: List<postman.Edge<Text>> = [
//       postman.Edge { from: "depot", to: "mill", cost: 4 },
//       postman.Edge { from: "mill", to: "depot", cost: 6 },
//     ]
//     tour = postman.plan_directed(roads, start: "depot", finish: "depot")
//     for step in tour.steps { Console.print("{step.from} to {step.to}: {step.visit}") }

pub module

import ./plan as plans
import ./prices
import ./solver/flow
import ./solver/imbalance
import ./solver/moats
import ./solver/network as networks { Network }
import ./solver/pairing
import ./solver/stitch { stitch }
import ./walk { Request }

pub type Edge<Node> = walk.Edge<Node>
pub type Step<Node> = walk.Step<Node>
pub type Visit = walk.Visit
pub type Plan<Node> = plans.Plan<Node>
pub type Quality = plans.Quality

// The graph library numbers up to 2^30 edges, and a directed plan adds two for each node.
pub const max_edges = 1 << 28

// The most unbalanced nodes to pair exactly. The work grows by 60% with each one.
pub type ExactLimit = Int where 0 <= it <= pairing.max_nodes

pub const default_exact_limit = 24

// Why there's no plan. A number here is an edge's position in the caller's list.
pub type Problem =
  | negative_cost(Size)
  | unknown_start
  | unknown_finish
  | disconnected(Size)
  | dead_end(Size)
  | too_costly
  | too_many_edges

Problem is Shown {
  fn text(self) -> Text {
    match self {
      :negative_cost(edge) => "edge {edge} has a negative cost"
      :unknown_start => "the start isn't on any edge"
      :unknown_finish => "the finish isn't on any edge"
      :disconnected(edge) => "edge {edge} isn't connected to edge 0"
      :dead_end(edge) => "there's no way back from edge {edge}, and the walk would need one"
      :too_costly => "the walk would cost more than {Int.max_value()}"
      :too_many_edges => "there are more than {max_edges} edges"
    }
  }
}

// Plans the cheapest walk that travels every edge in its own direction. An end that's left out is
// put wherever is cheapest, so for a round trip, give the same node for both.
pub fn plan_directed<Node: Key + Copy + Owned>(
  edges: [Edge<Node>],
  start: Node? = none,
  finish: Node? = none,
) -> Plan<Node> fails Problem {
  spec asked = Request<Node> { direction: :directed, start, finish }

  claim if succeeds { walk.is_covering_walk(edges, asked, result.steps) }
  claim if succeeds { walk.is_marked_truly(result.steps) and result.adds_up(edges) }
  claim if succeeds {
    result.quality == :optimal and walk.is_cheapest(edges, asked, result.steps)
  }

  claim if succeeds {
    result.lower_bound() == result.cost and walk.is_lower_bound(edges, asked, result.lower_bound())
  }

  request = Request<Node> { direction: :directed, start, finish }
  job = Job<Node>.new(edges, request)
  if edges.is_empty() { return plans.empty() }

  cheapest = flow.cheapest_repeats(job.network, job.request) catch e { fail :dead_end(e.edge) }
  plan = plan_with(edges, request, job, cheapest.repeats, :optimal)

  var node_prices = Map<Node, i128>()
  for node, number in job.numbers { node_prices[node] = cheapest.prices[number] }
  if not prices.show_cheapest(node_prices, edges, request, plan.steps) {
    panic("the flow's prices show that its repeats are the cheapest")
  }

  plan
}

// Plans a walk that travels every edge in either direction, with ends as for `plan_directed`. If no
// more than `exact_limit` nodes are unbalanced, it's the cheapest, and its quality is `optimal`.
// Otherwise its quality is `bounded`, even if it happens to meet its bound.
pub fn plan_undirected<Node: Key + Copy + Owned>(
  edges: [Edge<Node>],
  start: Node? = none,
  finish: Node? = none,
  exact_limit: ExactLimit = default_exact_limit,
) -> Plan<Node> fails Problem {
  spec asked = Request<Node> { direction: :undirected, start, finish }

  claim if succeeds { walk.is_covering_walk(edges, asked, result.steps) }
  claim if succeeds { walk.is_marked_truly(result.steps) and result.adds_up(edges) }

  request = Request<Node> { direction: :undirected, start, finish }
  job = Job<Node>.new(edges, request)
  if edges.is_empty() { return plans.empty() }

  needs = imbalance.of_network(job.network, job.request)
  if needs.nodes.size <= exact_limit {
    return plan_with(edges, request, job, pairing.cheapest_repeats(job.network, needs), :optimal)
  }

  forest = moats.grow(job.network, needs)
  bound =
    Int.of(edges.sum(edge => i128(edge.cost)) + forest.least_repeat_cost) else fail :too_costly
  plan_with(edges, request, job, forest.repeats(job.network, needs), :bounded(bound))
}

// A caller's input once it has been checked, with numbers in place of its nodes.
type Job<Node: Key> { network: Network, request: Request<Int>, numbers: Map<Node, Size> }

fn Job.new<Node: Key + Copy + Owned>(edges: [Edge<Node>], request: Request<Node>) -> Job<Node>
    fails Problem {
  if edges.size > max_edges { fail :too_many_edges }
  if edges.find_where(edge => edge.cost < 0) is some(edge) { fail :negative_cost(edge) }

  (network, numbers) = networks.numbered(edges)
  if network.first_detached_edge() is some(edge) { fail :disconnected(edge) }

  var numbered = Request<Int> { direction: request.direction, start: none, finish: none }
  if request.start is some(node) { numbered.start = numbers.get(node) else fail :unknown_start }
  if request.finish is some(node) {
    numbered.finish = numbers.get(node) else fail :unknown_finish
  }

  Job { network, request: numbered, numbers }
}

// Makes the plan that has the given number of repeats of each edge.
fn plan_with<Node: Key + Copy + Owned>(
  edges: [Edge<Node>],
  request: Request<Node>,
  job: Job<Node>,
  repeats: [Int],
  quality: Quality,
) -> Plan<Node> fails Problem {
  proved require every edge in edges { edge.cost >= 0 }

  claim if succeeds { walk.is_covering_walk(edges, request, result.steps) }
  claim if succeeds { walk.is_marked_truly(result.steps) and result.adds_up(edges) }
  claim if succeeds { result.quality == quality }

  route = stitch(job.network, job.request, repeats)
  steps = walk.follow(edges, request, job.numbers.key_at(route.origin), route.order)
    else panic("balanced repeats are stitched into a covering walk")

  plans.of_steps(edges, steps, quality) else fail :too_costly
}
