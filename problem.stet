// The reasons for refusing to make a plan, and what each of them says about the caller's input.

import ./walk { Edge, Request }

// The graph library numbers up to 2^30 edges, and a directed plan adds two for each node.
pub const max_edges = 1 << 28

// Why there's no plan. A number here is an edge's position in the caller's list, except in
// `too_many_repeats`, where it's how many repeats and transits the plan would have.
pub type Problem =
  | negative_cost(Size)
  | unknown_start
  | unknown_finish
  | disconnected(Size)
  | dead_end(Size)
  | too_costly
  | too_many_edges
  | too_many_repeats(Int)
  | start_cut_off
  | finish_cut_off

pub Problem is Shown {
  fn text(self) -> Text {
    match self {
      :negative_cost(edge) => "edge {edge} has a negative cost"
      :unknown_start => "the start isn't on any edge"
      :unknown_finish => "the finish isn't on any edge"
      :disconnected(edge) => "edge {edge} isn't connected to the first required edge"
      :start_cut_off => "the start is cut off"
      :finish_cut_off => "the finish is cut off"
      :dead_end(edge) => "there's no way back from edge {edge}, and the walk would need one"
      :too_costly => "the walk would cost more than {Int.max_value()}"
      :too_many_edges => "there are more than {max_edges} edges"
      :too_many_repeats(count) => "the walk would need {count} repeats"
    }
  }
}

// Why a plan can't be begun at a node.
pub type StartProblem = not_round_trip | start_off_walk

pub StartProblem is Shown {
  fn text(self) -> Text {
    match self {
      :not_round_trip => "the plan isn't a round trip"
      :start_off_walk => "the start isn't on the walk"
    }
  }
}

// Whether the input really has this problem. The limit is written out, as README.md promises it.
pub spec fn is_true_of<Node: Equal>(
  problem: Problem,
  edges: [Edge<Node>],
  request: Request<Node>,
) -> Bool {
  match problem {
    :too_many_edges => edges.size > 1 << 28
    :negative_cost(edge) => edge < edges.size and edges[edge].cost < 0
    :unknown_start => request.start is some(node) and not walk.touches(edges, node)
    :unknown_finish => request.finish is some(node) and not walk.touches(edges, node)
    :disconnected(edge) => edge < edges.size
      and not edges[edge].is_optional
      and walk.first_required(edges) is some(first)
      and walk.are_disconnected(edges, first, edge)
    :start_cut_off => is_cut_off(edges, request, request.start)
    :finish_cut_off => is_cut_off(edges, request, request.finish)
    :dead_end(edge) => request.direction == :directed
      and edge < edges.size
      and walk.has_no_way_back(edges, edge)
      and walk.has_no_walk(edges, request)
    // With several pieces, these two go by the walk that was found. With one, a bounded plan may
    // cost up to twice as much as the cheapest walk.
    :too_costly => walk.has_several_pieces(edges) or match request.direction {
      :directed => walk.is_lower_bound(edges, request, Int.max_value() + 1)
      :undirected => walk.is_lower_bound(edges, request, Int.max_value() / 2 + 1)
    }
    :too_many_repeats(count) => request.direction == :directed and any cost: Int {
      is_size_of_plan(edges, request, cost, walk.required_count(edges) + count)
    }
  }
}

// Whether nothing joins this end to the first required edge, or if there's none, to the start.
pub spec fn is_cut_off<Node: Equal>(
  edges: [Edge<Node>],
  request: Request<Node>,
  end: Node?,
) -> Bool {
  node = end else return false
  if walk.first_required(edges) is some(first) {
    walk.are_apart(edges, edges[first].from, node)
  } else {
    request.start is some(start) and walk.are_apart(edges, start, node)
  }
}

// Whether some walk has this cost and this many steps. Unless there are several pieces, it has to
// be the cheapest, and of such walks, the shortest.
pub spec fn is_size_of_plan<Node: Equal>(
  edges: [Edge<Node>],
  request: Request<Node>,
  cost: Int,
  size: Int,
) -> Bool {
  walk.has_walk_of(edges, request, cost, size)
    and (walk.has_several_pieces(edges)
      or (walk.is_lower_bound(edges, request, cost)
        and walk.needs_steps(edges, request, cost, size)))
}

// Whether no cost is negative, and each end that's given is on an edge.
pub spec fn is_good_input<Node: Equal>(edges: [Edge<Node>], request: Request<Node>) -> Bool {
  (every edge in edges { edge.cost >= 0 })
    and (if request.start is some(node) { walk.touches(edges, node) } else { true })
    and (if request.finish is some(node) { walk.touches(edges, node) } else { true })
}

// A request that some walk meets is only refused for its size, its costs or its repeats.
pub proof fn rules_out_every_walk<Node: Equal>(
  problem: Problem,
  edges: [Edge<Node>],
  request: Request<Node>,
) {
  require is_true_of(problem, edges, request), not walk.is_covering_walk(edges, request, [])

  claim problem is :too_many_edges | :negative_cost(_) | :too_costly | :too_many_repeats(_)
    or walk.has_no_walk(edges, request)
}
