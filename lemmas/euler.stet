// Euler's theorem, for a directed network that has some covering walk: steps that are along every
// edge, and leave each node as often as they arrive but for the ends, can be put in order as a
// walk.

import ../walk { Edge, Request, Step, is_covering_walk, travels }

// Whether the steps, in any order, balance every node but the two that they'd lead from and to.
pub spec fn are_balanced<Node: Equal>(steps: [Step<Node>], from: Node, to: Node) -> Bool {
  every node: Node { outflow(steps, node) == Int(node == from) - Int(node == to) }
}

pub spec fn outflow<Node: Equal>(steps: [Step<Node>], node: Node) -> Int {
  steps.sum(step => Int(step.from == node) - Int(step.to == node))
}

// Whether the steps, in any order, are each along an edge, and leave out none.
pub spec fn are_covering<Node: Equal>(edges: [Edge<Node>], steps: [Step<Node>]) -> Bool {
  (every step in steps { walk.is_along_its_edge(edges, :directed, step) })
    and every edge in 0..edges.size { travels(steps, edge) }
}

// Whether the steps, in their own order, lead from one node to another.
spec fn lead<Node: Equal>(steps: [Step<Node>], from: Node, to: Node) -> Bool {
  walk.is_continuous(steps)
    and if steps.is_empty() {
      from == to
    } else {
      steps[0].from == from and steps[steps.size - 1].to == to
    }
}

spec fn visits<Node: Equal>(origin: Node, steps: [Step<Node>], node: Node) -> Bool {
  node == origin or any step in steps { step.to == node }
}

pub proof fn can_be_ordered<Node: Equal>(
  edges: [Edge<Node>],
  request: Request<Node>,
  known: [Step<Node>],
  pool: [Step<Node>],
  origin: Node,
  end: Node,
) {
  require request.direction == :directed, is_covering_walk(edges, request, known)
  require request.start is none or request.start == origin
  require request.finish is none or request.finish == end
  require are_covering(edges, pool), are_balanced(pool, origin, end)
  require any edge in edges { edge.from == origin }

  claim walk.has_walk_of(edges, request, pool.sum(step => step.cost), pool.size)

  fills_the_gap(edges, request, known, origin, end, [], origin, pool, end, [])
}

// `head` leads from the origin to `here`, and `tail` from `there` to the end. Each call moves a
// step from the pool to the head. Once the gap is closed, it opens a new one where a step was
// passed by.
proof fn fills_the_gap<Node: Equal>(
  edges: [Edge<Node>],
  request: Request<Node>,
  known: [Step<Node>],
  origin: Node,
  end: Node,
  head: [Step<Node>],
  here: Node,
  pool: [Step<Node>],
  there: Node,
  tail: [Step<Node>],
) {
  spec joined = head + tail

  require request.direction == :directed, is_covering_walk(edges, request, known)
  require request.start is none or request.start == origin
  require request.finish is none or request.finish == end
  require any edge in edges { edge.from == origin }
  require lead(head, origin, here), are_balanced(pool, here, there), lead(tail, there, end)
  require are_covering(edges, joined + pool)
  decreases pool.size

  claim walk.has_walk_of(
    edges,
    request,
    (joined + pool).sum(step => step.cost),
    joined.size + pool.size,
  )

  if here != there {
    has_a_way_out(pool, here)
    if pool.find_where(step => step.from == here) is some(at) {
      moves_a_step(edges, origin, head, here, pool, there, tail, at)
      fills_the_gap(
        edges,
        request,
        known,
        origin,
        end,
        head + [pool[at]],
        pool[at].to,
        pool.without(at),
        there,
        tail,
      )
    }
  } else if not pool.is_empty() {
    has_a_side_trip(edges, request, known, origin, end, joined, pool, here)
    if pool.find_where(step => visits(origin, joined, step.from)) is some(at) {
      fork = pool[at].from
      cut = if joined.find_where(step => step.to == fork) is some(arrival) {
        arrival + 1
      } else {
        0
      }

      // The new gap leads from the fork back to it.
      prove lead(joined[..cut], origin, fork) and lead(joined[cut..], fork, end)
      moves_a_step(edges, origin, joined[..cut], fork, pool, fork, joined[cut..], at)
      fills_the_gap(
        edges,
        request,
        known,
        origin,
        end,
        joined[..cut] + [pool[at]],
        pool[at].to,
        pool.without(at),
        fork,
        joined[cut..],
      )
    }
  }
}

proof fn moves_a_step<Node: Equal>(
  edges: [Edge<Node>],
  origin: Node,
  head: [Step<Node>],
  here: Node,
  pool: [Step<Node>],
  there: Node,
  tail: [Step<Node>],
  at: Int,
) {
  spec before = head + tail + pool
  spec after = head + [pool[at]] + tail + pool.without(at)

  require 0 <= at < pool.size, pool[at].from == here
  require lead(head, origin, here), are_balanced(pool, here, there), are_covering(edges, before)

  claim lead(head + [pool[at]], origin, pool[at].to)
  claim are_balanced(pool.without(at), pool[at].to, there)
  claim are_covering(edges, after)
  claim after.sum(step => step.cost) == before.sum(step => step.cost)
}

proof fn has_a_way_out<Node: Equal>(pool: [Step<Node>], node: Node) {
  require outflow(pool, node) > 0
    or (outflow(pool, node) == 0 and any step in pool { step.to == node })

  claim any step in pool { step.from == node }
}

// If no step of the pool left a node that's been visited, then no edge would join such a node to
// any other, and the known walk couldn't get to the pool's edges.
proof fn has_a_side_trip<Node: Equal>(
  edges: [Edge<Node>],
  request: Request<Node>,
  known: [Step<Node>],
  origin: Node,
  end: Node,
  steps: [Step<Node>],
  pool: [Step<Node>],
  here: Node,
) {
  require request.direction == :directed, is_covering_walk(edges, request, known)
  require any edge in edges { edge.from == origin }
  require lead(steps, origin, end), are_balanced(pool, here, here), pool.size > 0
  require are_covering(edges, steps + pool)

  claim any step in pool { visits(origin, steps, step.from) }

  if not any step in pool { visits(origin, steps, step.from) } {
    prove every step in pool { not visits(origin, steps, step.to) } by {
      has_a_way_out(pool, step.to)
    }

    prove every step in known {
      visits(origin, steps, step.from) == visits(origin, steps, step.to)
    } by {
      prove travels(steps + pool, step.edge)
    }

    stays_on_one_side(origin, steps, known)
    prove travels(known, pool[0].edge)
  }
}

proof fn stays_on_one_side<Node: Equal>(origin: Node, steps: [Step<Node>], known: [Step<Node>]) {
  require walk.is_continuous(known)
  require every step in known {
    visits(origin, steps, step.from) == visits(origin, steps, step.to)
  }

  claim every step in known {
    visits(origin, steps, step.from) == visits(origin, steps, known[0].from)
  }

  if known.size > 1 { stays_on_one_side(origin, steps, known[..known.size - 1]) }
}
