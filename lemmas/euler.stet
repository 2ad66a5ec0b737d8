// Euler's theorem, for a directed network: steps that are along every required edge, can all be
// reached from the origin, and leave each node as often as they arrive but for the ends, can be put
// in order as a walk.

import ../walk { Edge, Request, Step, travels }

// Whether the steps, in any order, balance every node but the two that they'd lead from and to.
pub spec fn are_balanced<Node: Equal>(steps: [Step<Node>], from: Node, to: Node) -> Bool {
  every node: Node { outflow(steps, node) == Int(node == from) - Int(node == to) }
}

pub spec fn outflow<Node: Equal>(steps: [Step<Node>], node: Node) -> Int {
  steps.sum(step => Int(step.from == node) - Int(step.to == node))
}

// Whether a node is the origin, or one of the tree's edges leads to it.
pub spec fn reaches<Node: Equal>(
  edges: [Edge<Node>],
  origin: Node,
  tree: [Size],
  node: Node,
) -> Bool {
  node == origin or any number in tree { number < edges.size and edges[number].to == node }
}

// Whether each of the tree's edges begins at the origin, or where an earlier one ends.
pub spec fn is_tree<Node: Equal>(edges: [Edge<Node>], origin: Node, tree: [Size]) -> Bool {
  every at in 0..tree.size {
    tree[at] < edges.size and reaches(edges, origin, tree[..at], edges[tree[at]].from)
  }
}

// Whether the steps, in any order, are each along an edge that the tree reaches, and leave out none
// that's required or in the tree.
pub spec fn are_covering<Node: Equal>(
  edges: [Edge<Node>],
  origin: Node,
  tree: [Size],
  steps: [Step<Node>],
) -> Bool {
  (every step in steps { walk.is_along_its_edge(edges, :directed, step) })
    and (every step in steps { reaches(edges, origin, tree, step.from) })
    and walk.covers(edges, steps)
    and every number in tree { travels(steps, number) }
}

// Whether the steps, in their own order, lead from one node to another.
spec fn lead<Node: Equal>(steps: [Step<Node>], from: Node, to: Node) -> Bool {
  walk.is_continuous(steps)
    and if steps.is_empty() {
      from == to
    } else {
      steps[0].from == from and steps[steps.size - 1].to == to
    }
}

spec fn visits<Node: Equal>(origin: Node, steps: [Step<Node>], node: Node) -> Bool {
  node == origin or any step in steps { step.to == node }
}

pub proof fn can_be_ordered<Node: Equal>(
  edges: [Edge<Node>],
  request: Request<Node>,
  tree: [Size],
  pool: [Step<Node>],
  origin: Node,
  end: Node,
) {
  require request.direction == :directed, is_tree(edges, origin, tree)
  require request.start is none or request.start == origin
  require request.finish is none or request.finish == end
  require are_covering(edges, origin, tree, pool), are_balanced(pool, origin, end)

  claim walk.has_walk_of(edges, request, pool.sum(step => step.cost), pool.size)

  fills_the_gap(edges, request, tree, origin, end, [], origin, pool, end, [])
}

// `head` leads from the origin to `here`, and `tail` from `there` to the end. Each call moves a
// step from the pool to the head. Once the gap is closed, it opens a new one where a step was
// passed by.
proof fn fills_the_gap<Node: Equal>(
  edges: [Edge<Node>],
  request: Request<Node>,
  tree: [Size],
  origin: Node,
  end: Node,
  head: [Step<Node>],
  here: Node,
  pool: [Step<Node>],
  there: Node,
  tail: [Step<Node>],
) {
  spec joined = head + tail

  require request.direction == :directed, is_tree(edges, origin, tree)
  require request.start is none or request.start == origin
  require request.finish is none or request.finish == end
  require lead(head, origin, here), are_balanced(pool, here, there), lead(tail, there, end)
  require are_covering(edges, origin, tree, joined + pool)
  decreases pool.size

  claim walk.has_walk_of(
    edges,
    request,
    (joined + pool).sum(step => step.cost),
    joined.size + pool.size,
  )

  if here != there {
    has_a_way_out(pool, here)
    if pool.find_where(step => step.from == here) is some(at) {
      moves_a_step(edges, tree, origin, head, here, pool, there, tail, at)
      fills_the_gap(
        edges,
        request,
        tree,
        origin,
        end,
        head + [pool[at]],
        pool[at].to,
        pool.without(at),
        there,
        tail,
      )
    }
  } else if not pool.is_empty() {
    has_a_side_trip(edges, tree, origin, joined, pool)
    if pool.find_where(step => visits(origin, joined, step.from)) is some(at) {
      fork = pool[at].from
      cut = if joined.find_where(step => step.to == fork) is some(arrival) {
        arrival + 1
      } else {
        0
      }

      // The new gap leads from the fork back to it.
      prove lead(joined[..cut], origin, fork) and lead(joined[cut..], fork, end)
      moves_a_step(edges, tree, origin, joined[..cut], fork, pool, fork, joined[cut..], at)
      fills_the_gap(
        edges,
        request,
        tree,
        origin,
        end,
        joined[..cut] + [pool[at]],
        pool[at].to,
        pool.without(at),
        fork,
        joined[cut..],
      )
    }
  }
}

proof fn moves_a_step<Node: Equal>(
  edges: [Edge<Node>],
  tree: [Size],
  origin: Node,
  head: [Step<Node>],
  here: Node,
  pool: [Step<Node>],
  there: Node,
  tail: [Step<Node>],
  at: Int,
) {
  spec before = head + tail + pool
  spec after = head + [pool[at]] + tail + pool.without(at)

  require 0 <= at < pool.size, pool[at].from == here
  require lead(head, origin, here),
    are_balanced(pool, here, there),
    are_covering(edges, origin, tree, before)

  claim lead(head + [pool[at]], origin, pool[at].to)
  claim are_balanced(pool.without(at), pool[at].to, there)
  claim are_covering(edges, origin, tree, after)
  claim after.sum(step => step.cost) == before.sum(step => step.cost)
}

proof fn has_a_way_out<Node: Equal>(pool: [Step<Node>], node: Node) {
  require outflow(pool, node) > 0

  claim any step in pool { step.from == node }
}

// If no step of the pool left a node that's been visited, then the tree's edges would all have been
// travelled, and yet they reach the pool's.
proof fn has_a_side_trip<Node: Equal>(
  edges: [Edge<Node>],
  tree: [Size],
  origin: Node,
  steps: [Step<Node>],
  pool: [Step<Node>],
) {
  require is_tree(edges, origin, tree), pool.size > 0
  require are_covering(edges, origin, tree, steps + pool)

  claim any step in pool { visits(origin, steps, step.from) }

  if not any step in pool { visits(origin, steps, step.from) } {
    visits_the_tree(edges, tree, origin, steps, pool, tree.size)
  }
}

proof fn visits_the_tree<Node: Equal>(
  edges: [Edge<Node>],
  tree: [Size],
  origin: Node,
  steps: [Step<Node>],
  pool: [Step<Node>],
  count: Int,
) {
  require is_tree(edges, origin, tree),
    are_covering(edges, origin, tree, steps + pool),
    0 <= count <= tree.size
  require every step in pool { not visits(origin, steps, step.from) }

  claim every at in 0..count { visits(origin, steps, edges[tree[at]].to) }

  if count > 0 {
    visits_the_tree(edges, tree, origin, steps, pool, count - 1)

    // The edge begins at a node that's been visited, so its step can't be one of the pool's.
    prove visits(origin, steps, edges[tree[count - 1]].from)
  }
}
