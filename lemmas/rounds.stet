// Lemmas about going round the same loop from another of its steps.

import ./sums
import ../walk { Direction, Edge, Request, Step, is_covering_walk, is_lower_bound, is_rotation }

pub spec fn round_trip<Node>(direction: Direction, node: Node) -> Request<Node> {
  Request { direction, start: node, finish: node }
}

pub proof fn rotation_covers<Node: Equal>(
  edges: [Edge<Node>],
  request: Request<Node>,
  steps: [Step<Node>],
  first: Int,
  turned: [Step<Node>],
) {
  require is_covering_walk(edges, request, steps), walk.is_round_trip(steps)
  require is_rotation(steps, first, turned)

  claim is_covering_walk(edges, round_trip(request.direction, steps[first].from), turned)

  prove every i in 0..steps.size {
    steps[i].edge == turned[if i >= first { i - first } else { i - first + steps.size }].edge
  }
}

pub proof fn rotation_costs_the_same<Node>(steps: [Step<Node>], first: Int, turned: [Step<Node>]) {
  spec plain = steps[first..] + steps[..first]

  require is_rotation(steps, first, turned)

  claim turned.sum(step => step.cost) == steps.sum(step => step.cost)
  claim turned.sum(step => if step.visit == :transit { step.cost } else { 0 })
    == steps.sum(step => if step.visit == :transit { step.cost } else { 0 })

  prove steps == steps[..first] + steps[first..]
  prove turned.map(step => step.cost) == plain.map(step => step.cost)
  prove turned.map(step => if step.visit == :transit { step.cost } else { 0 })
    == plain.map(step => if step.visit == :transit { step.cost } else { 0 })
}

// Every round trip passes both ends of a required edge, and could be begun at either. So a bound
// for the round trips from there holds for those from anywhere.
pub proof fn bound_holds_elsewhere<Node: Equal>(
  edges: [Edge<Node>],
  direction: Direction,
  edge: Int,
  home: Node,
  start: Node,
  bound: Int,
) {
  require walk.is_required(edges, edge), edges[edge].from == home or edges[edge].to == home
  require is_lower_bound(edges, round_trip(direction, home), bound)

  claim is_lower_bound(edges, round_trip(direction, start), bound)

  prove every steps: List<Step<Node>> {
    if is_covering_walk(edges, round_trip(direction, start), steps) {
      bound <= steps.sum(step => step.cost)
    }
  } by {
    along = steps.find_where(step => step.edge == edge) else 0
    first = if steps[along].from == home {
      along
    } else if along + 1 < steps.size {
      along + 1
    } else {
      0
    }

    turned = steps[first..] + steps[..first]

    // Begun at `home`, the walk is one that the bound is about, and it costs the same.
    rotation_covers(edges, round_trip(direction, start), steps, first, turned)
    rotation_costs_the_same(steps, first, turned)
  }
}

pub proof fn edge_total_is_a_bound<Node: Equal>(edges: [Edge<Node>], request: Request<Node>) {
  require every edge in edges { edge.cost >= 0 }

  claim is_lower_bound(edges, request, edges.sum(edge => if edge.is_optional {
    0
  } else {
    edge.cost
  }))

  prove every steps: List<Step<Node>> {
    if is_covering_walk(edges, request, steps) {
      edges.sum(edge => if edge.is_optional { 0 } else { edge.cost })
        <= steps.sum(step => step.cost)
    }
  } by {
    sums.is_at_least_edges(edges, steps, edges.map(edge => edge.cost))
  }
}
