// Plans the shortest walk that travels every edge of a network at least once, which is known as the
// Chinese postman problem. An edge that's marked `is_optional` is only travelled if that helps.
//
//     roads: List<postman.Edge<Text>> = [
//       postman.Edge { from: "depot", to: "mill", cost: 4 },
//       postman.Edge { from: "mill", to: "depot", cost: 6 },
//     ]
//     tour = postman.plan_directed(roads, start: "depot", finish: "depot")
//     for step in tour.steps { Console.print("{step.from} to {step.to}: {step.visit}") }

pub module

import ./balance
import ./job as jobs { Job, flagged_nodes }
import ./plan as plans
import ./problem as problems
import ./solver/dead_end { DeadEnd }
import ./solver/flow
import ./solver/imbalance
import ./solver/joining
import ./solver/pairing
import ./solver/stitch as stitches { origin_of, stitch }
import ./traps
import ./trips
import ./walk { Request }

pub type Edge<Node> = walk.Edge<Node>
pub type Step<Node> = walk.Step<Node>
pub type Visit = walk.Visit
pub type Plan<Node> = plans.Plan<Node>
pub type Quality = plans.Quality
pub type Home<Node> = plans.Home<Node>

// Why there's no plan. A number in one is an edge's position in the caller's list, except in
// `too_many_repeats`, where it's how many repeats and transits the plan would have.
pub type Problem = problems.Problem

// Why `Plan.begun_at` gives no plan.
pub type StartProblem = problems.StartProblem

pub const max_edges = problems.max_edges

// The most unbalanced nodes to pair exactly. The work grows by 60% with each one.
pub type ExactLimit = Int where 0 <= it <= pairing.max_nodes

pub const default_exact_limit = 24

// The most repeats and transits, together, that a directed plan may have. The caller must have the
// memory for that many.
pub type MaxRepeats = Int where it >= 0

pub const default_max_repeats = 20_000_000

// Plans the cheapest walk that travels every required edge in its own direction, and of several,
// one with the fewest steps. An end that's left out is put wherever is cheapest, so for a round
// trip, give the same node for both. If that walk has more than `max_repeats` repeats and transits,
// it's refused, even if a dearer one would fit.
//
// If the required edges alone are in several pieces, the walk may not be the cheapest, and its
// quality is `bounded`.
pub fn plan_directed<Node: Key + Copy + Owned>(
  edges: [Edge<Node>],
  start: Node? = none,
  finish: Node? = none,
  max_repeats: MaxRepeats = default_max_repeats,
) -> Plan<Node> fails Problem {
  spec asked = Request<Node> { direction: :directed, start, finish }

  claim if succeeds { walk.is_covering_walk(edges, asked, result.steps) }
  claim if succeeds {
    walk.is_marked_truly(edges, result.steps) and result.adds_up(edges)
  }

  // No walk is cheaper than the plan's lower bound, and so none is cheaper than an optimal plan.
  claim if succeeds { plans.has_true_bounds(result, edges, asked) }
  claim if succeeds { result.quality == :optimal or walk.has_several_pieces(edges) }
  claim if succeeds and result.quality == :optimal {
    walk.needs_steps(edges, asked, result.cost, result.steps.size)
  }

  claim if succeeds {
    result.repeats().size + result.transits().size <= max_repeats
  }

  // Bad input is refused, and every refusal is true.
  claim if succeeds { problems.is_good_input(edges, asked) }
  claim if edges.size > 1 << 28 { fails :too_many_edges }
  claim if fails problem { problems.is_true_of(problem, edges, asked) }
  claim if fails :too_many_repeats(count) { count > max_repeats }

  // Choosing the repeats is the slow part of a plan, so a dead end doesn't wait for it.
  claim if fails :dead_end(_) { flow.cheapest_repeats never called }

  // A walk can be far larger than its network, so it's only made if it's going to be returned, and
  // is within the limit. With several pieces, a walk is also made of each draft that's opened or
  // reordered, but none of those is much larger than the network.
  claim if fails { walk_with never called }
  claim if fails and not walk.has_several_pieces(edges) { stitch never called }
  claim before walk_with(_, _, _, repeats) { repeats.sum() <= max_repeats }
  claim before stitch(_, _, repeats) {
    repeats.sum() <= max_repeats
      or (walk.has_several_pieces(edges) and repeats.sum() <= 32 * edges.size)
  }

  request = Request<Node> { direction: :directed, start, finish }
  job = Job<Node>.new(edges, request)
  if walk.can_stay(edges, request) { return plans.empty() }

  best = balance.directed(job.network, job.request) catch found {
    fail checked_dead_end(edges, request, job, found)
  }

  proof jobs.has_same_bound(job, edges, request, best.bound, best.least_steps)
  bound = Int.of(best.bound) else fail :too_costly
  if bound < walk.edge_total(edges) { panic("no repeat costs less than 0") }

  // With one piece, the repeats that balance the nodes make a walk. Several have to be joined too.
  has_several_pieces = job.has_several_pieces(edges)
  repeats = if has_several_pieces {
    joining.directed_repeats(job.network, job.request)
  } else {
    take best.repeats
  }

  cost = job.network.cost_with(repeats)
  repeat_count = repeats.sum()
  step_count = walk.required_count(edges) + repeat_count
  if not has_several_pieces and (cost != bound or step_count != best.least_steps) {
    panic("the flow's prices show that its repeats are the cheapest, and the fewest")
  }

  if cost > Int.max_value() { fail :too_costly }
  if repeat_count > max_repeats {
    fail checked_repeat_count(edges, request, job, repeats, Int(cost))
  }

  steps = walk_with(edges, request, job, repeats)
  if walk.cost_of(steps) != cost or steps.size != step_count { panic("the walk has those repeats") }

  quality: Quality = if has_several_pieces { :bounded(bound) } else { :optimal }
  plans.of_steps(edges, steps, quality) else panic("its cost fits in an Int")
}

// Plans a walk that travels every required edge in either direction, with ends as for
// `plan_directed`. If there's no such edge, or they're one piece and no more than `exact_limit`
// nodes are unbalanced, it's the cheapest, and its quality is `optimal`. Otherwise its quality is
// `bounded`, even if it happens to meet its bound.
pub fn plan_undirected<Node: Key + Copy + Owned>(
  edges: [Edge<Node>],
  start: Node? = none,
  finish: Node? = none,
  exact_limit: ExactLimit = default_exact_limit,
) -> Plan<Node> fails Problem {
  spec asked = Request<Node> { direction: :undirected, start, finish }

  claim if succeeds { walk.is_covering_walk(edges, asked, result.steps) }
  claim if succeeds {
    walk.is_marked_truly(edges, result.steps) and result.adds_up(edges)
  }

  // No walk is cheaper than the plan's lower bound, and so none is cheaper than an optimal plan.
  claim if succeeds { plans.has_true_bounds(result, edges, asked) }
  claim if succeeds and not walk.has_several_pieces(edges) {
    (result.quality == :optimal)
      == (walk.first_required(edges) is none or walk.unbalanced_count(edges, asked) <= exact_limit)
  }

  // The bound isn't far off, and nor is the plan.
  claim if succeeds and not walk.has_several_pieces(edges) {
    result.repeat_cost() + result.transit_cost() <= 2 * (result.lower_bound() - result.edge_total)
  }

  // Bad input is refused, and every refusal is true.
  claim if succeeds { problems.is_good_input(edges, asked) }
  claim if edges.size > 1 << 28 { fails :too_many_edges }
  claim if fails problem { problems.is_true_of(problem, edges, asked) }
  claim if fails :too_costly and walk.unbalanced_count(edges, asked) <= exact_limit {
    walk.has_several_pieces(edges) or walk.is_lower_bound(edges, asked, Int.max_value() + 1)
  }

  request = Request<Node> { direction: :undirected, start, finish }
  job = Job<Node>.new(edges, request)
  if walk.can_stay(edges, request) { return plans.empty() }

  proof jobs.has_same_imbalance(job, edges, request)
  is_paired_exactly = walk.first_required(edges) is none
    or imbalance.of_network(job.network, job.request).nodes.size <= exact_limit
  balanced = balance.undirected(job.network, job.request, is_paired_exactly)
  bound = balanced.bound
  proof jobs.has_same_bound(job, edges, request, bound, 0)
  least_extra_cost = bound - walk.edge_total(edges)
  if least_extra_cost < 0 { panic("no moat is narrower than 0") }

  has_several_pieces = job.has_several_pieces(edges)
  repeats = if has_several_pieces {
    joining.undirected_repeats(job.network, job.request)
  } else {
    take balanced.repeats
  }

  steps = walk_with(edges, request, job, repeats)
  excess = walk.cost_of(steps) - bound
  is_optimal = is_paired_exactly and not has_several_pieces
  if is_optimal and excess > 0 { panic("an exact pairing meets its bound") }
  if not has_several_pieces and excess > least_extra_cost {
    panic("the forest's repeats cost at most twice its bound")
  }

  quality: Quality = if is_optimal {
    :optimal
  } else {
    :bounded(Int.of(bound) else fail :too_costly)
  }

  plans.of_steps(edges, steps, quality) else fail :too_costly
}

// Panics unless the traps show that there's no walk, and no way back from the edge.
fn checked_dead_end<Node: Key + Copy + Owned>(
  edges: [Edge<Node>],
  request: Request<Node>,
  job: Job<Node>,
  found: DeadEnd,
) -> Problem {
  proved require request.direction == :directed

  claim result is :dead_end(_) and problems.is_true_of(result, edges, request)

  sets = found.traps.map(flags => flagged_nodes(job.numbers, flags))
  (first, second) = found.blocking
  if not traps.shows_no_way_back(sets[0], edges, found.edge)
      or not traps.shows_no_walk(sets[first], sets[second], edges, request) {
    panic("a dead end comes with traps that rule out a walk")
  }

  :dead_end(found.edge)
}

// Panics unless some walk has these repeats and this cost.
fn checked_repeat_count<Node: Key + Copy + Owned>(
  edges: [Edge<Node>],
  request: Request<Node>,
  job: Job<Node>,
  repeats: [Int],
  cost: Int,
) -> Problem {
  spec size = walk.required_count(edges) + repeats.sum()

  proved require request.direction == :directed
  proved require walk.has_several_pieces(edges)
    or (walk.is_lower_bound(edges, request, cost) and walk.needs_steps(edges, request, cost, size))

  claim result is :too_many_repeats(count) and count == repeats.sum()
  claim problems.is_true_of(result, edges, request)

  origin = origin_of(job.network, job.request, repeats)
  tree = stitches.spanning_tree(job.network, origin, repeats)
  if trips.cost_with(edges, request, job.numbers.key_at(origin), repeats, tree) != i128(cost) {
    panic("the repeats are balanced and connected, so a walk could have them")
  }

  :too_many_repeats(repeats.sum())
}

// Makes the walk that has the given number of repeats of each edge.
fn walk_with<Node: Key + Copy + Owned>(
  edges: [Edge<Node>],
  request: Request<Node>,
  job: Job<Node>,
  repeats: [Int],
) -> List<Step<Node>> {
  claim walk.is_covering_walk(edges, request, result) and walk.is_marked_truly(edges, result)

  route = stitch(job.network, job.request, repeats)
  walk.follow(edges, request, job.numbers.key_at(route.origin), route.order)
    else panic("balanced repeats are stitched into a covering walk")
}
