// Edges, the steps of a walk along them, and the rules that every plan's steps obey.

// A walk has to travel each *required* edge. It may travel an optional one as often as helps.
pub data Edge<Node> { from: Node, to: Node, cost: Int, is_optional: Bool = false }

pub type Direction = directed | undirected

// What a caller asks of the walk. An end that's none may be anywhere.
pub data Request<Node> { direction: Direction, start: Node?, finish: Node? }

// Every step along an optional edge is a transit.
pub type Visit = first | repeat | transit

// One trip along an edge, where `edge` is its position in the caller's list. `from` and `to` are in
// the order of travel, which for an undirected edge may be the reverse of how it was given.
pub data Step<Node> { edge: Size, from: Node, to: Node, cost: Int, visit: Visit }

// Whether the steps are a continuous walk along every required edge, with the ends that were asked
// for.
pub spec fn is_covering_walk<Node: Equal>(
  edges: [Edge<Node>],
  request: Request<Node>,
  steps: [Step<Node>],
) -> Bool {
  is_walk(edges, request.direction, steps) and has_ends(request, steps) and covers(edges, steps)
}

pub spec fn covers<Node>(edges: [Edge<Node>], steps: [Step<Node>]) -> Bool {
  every edge in 0..edges.size { edges[edge].is_optional or travels(steps, edge) }
}

pub spec fn is_walk<Node: Equal>(
  edges: [Edge<Node>],
  direction: Direction,
  steps: [Step<Node>],
) -> Bool {
  (every step in steps { is_along_its_edge(edges, direction, step) }) and is_continuous(steps)
}

pub spec fn is_along_its_edge<Node: Equal>(
  edges: [Edge<Node>],
  direction: Direction,
  step: Step<Node>,
) -> Bool {
  edge = edges.get(step.edge) else return false
  is_forward = step.from == edge.from and step.to == edge.to
  is_backward = step.from == edge.to and step.to == edge.from
  step.cost == edge.cost and (is_forward or (is_backward and direction == :undirected))
}

pub spec fn is_continuous<Node: Equal>(steps: [Step<Node>]) -> Bool {
  every i in 1..steps.size { steps[i - 1].to == steps[i].from }
}

pub spec fn has_ends<Node: Equal>(request: Request<Node>, steps: [Step<Node>]) -> Bool {
  if steps.is_empty() {
    return request.start is none or request.finish is none or request.start == request.finish
  }

  (request.start is none or request.start == steps[0].from)
    and (request.finish is none or request.finish == steps[steps.size - 1].to)
}

pub spec fn travels<Node>(steps: [Step<Node>], edge: Int) -> Bool {
  any step in steps { step.edge == edge }
}

pub spec fn touches<Node: Equal>(edges: [Edge<Node>], node: Node) -> Bool {
  any edge in edges { edge.from == node or edge.to == node }
}

// The nodes that the edges touch, each once, in the order that they're mentioned.
pub spec fn nodes_of<Node: Equal>(edges: [Edge<Node>]) -> [Node] {
  last = edges.last() else return []
  with_node(with_node(nodes_of(edges[..edges.size - 1]), last.from), last.to)
}

pub spec fn with_node<Node: Equal>(nodes: [Node], node: Node) -> [Node] {
  if nodes.has(node) { nodes } else { nodes + [node] }
}

// The number of required edges at a node, where a loop counts as two.
pub spec fn degree<Node: Equal>(edges: [Edge<Node>], node: Node) -> Int {
  edges.count(edge => not edge.is_optional and edge.from == node)
    + edges.count(edge => not edge.is_optional and edge.to == node)
}

// Whether a node has an odd number of required edges, where a given start or finish counts as one
// more.
pub spec fn is_unbalanced<Node: Equal>(
  edges: [Edge<Node>],
  request: Request<Node>,
  node: Node,
) -> Bool {
  (degree(edges, node) + Int(request.start == node) + Int(request.finish == node)) % 2 == 1
}

pub spec fn unbalanced_count<Node: Equal>(edges: [Edge<Node>], request: Request<Node>) -> Int {
  nodes_of(edges).count(node => is_unbalanced(edges, request, node))
}

// Whether the transits are exactly the steps along optional edges, and the repeats are exactly the
// other steps whose edge was travelled earlier.
pub spec fn is_marked_truly<Node>(edges: [Edge<Node>], steps: [Step<Node>]) -> Bool {
  every i in 0..steps.size {
    steps[i].edge < edges.size
      and (steps[i].visit == :transit) == edges[steps[i].edge].is_optional
      and (steps[i].visit == :repeat)
        == (not edges[steps[i].edge].is_optional and travels(steps[..i], steps[i].edge))
  }
}

pub spec fn is_round_trip<Node: Equal>(steps: [Step<Node>]) -> Bool {
  steps.size > 0 and steps[0].from == steps[steps.size - 1].to
}

// Whether `turned` is the steps from position `first` on, and then those before it. Only which of
// them are first visits and which are repeats may differ.
pub spec fn is_rotation<Node>(steps: [Step<Node>], first: Int, turned: [Step<Node>]) -> Bool {
  0 <= first < steps.size and turned.size == steps.size and every i in 0..turned.size {
    is_same_trip(
      turned[i],
      steps[if first + i < steps.size { first + i } else { first + i - steps.size }],
    )
  }
}

pub spec fn is_same_trip<Node>(a: Step<Node>, b: Step<Node>) -> Bool {
  identical(a, Step { ..b, visit: a.visit }) and (a.visit == :transit) == (b.visit == :transit)
}

// Whether, transits aside, the repeats are exactly the steps whose edge was travelled earlier.
pub spec fn has_true_repeats<Node>(steps: [Step<Node>]) -> Bool {
  every i in 0..steps.size {
    steps[i].visit == :transit or (steps[i].visit == :repeat) == travels(steps[..i], steps[i].edge)
  }
}

// Whether every walk that meets the request costs at least this much.
pub spec fn is_lower_bound<Node: Equal>(
  edges: [Edge<Node>],
  request: Request<Node>,
  bound: Int,
) -> Bool {
  every other: List<Step<Node>> {
    if is_covering_walk(edges, request, other) { bound <= other.sum(step => step.cost) }
  }
}

// Whether every walk that meets the request, and costs no more than this, has at least `count`
// steps.
pub spec fn needs_steps<Node: Equal>(
  edges: [Edge<Node>],
  request: Request<Node>,
  cost: Int,
  count: Int,
) -> Bool {
  every other: List<Step<Node>> {
    if is_covering_walk(edges, request, other) and other.sum(step => step.cost) <= cost {
      count <= other.size
    }
  }
}

// A walk that may be too long for any List.
pub spec data LongWalk<Node> { steps: List<Step<Node>> }

// Whether some walk that meets the request has just this cost and this many steps.
pub spec fn has_walk_of<Node: Equal>(
  edges: [Edge<Node>],
  request: Request<Node>,
  cost: Int,
  count: Int,
) -> Bool {
  any found: LongWalk<Node> {
    is_covering_walk(edges, request, found.steps)
      and found.steps.sum(step => step.cost) == cost
      and found.steps.size == count
  }
}

pub spec fn has_no_walk<Node: Equal>(edges: [Edge<Node>], request: Request<Node>) -> Bool {
  every steps: List<Step<Node>> { not is_covering_walk(edges, request, steps) }
}

// Whether no walk takes both edges, even if directions are ignored.
pub spec fn are_disconnected<Node: Equal>(edges: [Edge<Node>], first: Int, second: Int) -> Bool {
  every steps: List<Step<Node>> {
    if is_walk(edges, :undirected, steps) { not (travels(steps, first) and travels(steps, second)) }
  }
}

// Whether there are two required edges that no walk along required edges alone takes both of, even
// if directions are ignored.
pub spec fn has_several_pieces<Node: Equal>(edges: [Edge<Node>]) -> Bool {
  any first in 0..edges.size {
    any second in 0..edges.size { are_in_different_pieces(edges, first, second) }
  }
}

pub spec fn are_in_different_pieces<Node: Equal>(
  edges: [Edge<Node>],
  first: Int,
  second: Int,
) -> Bool {
  is_required(edges, first) and is_required(edges, second) and every steps: List<Step<Node>> {
    if is_walk(edges, :undirected, steps)
        and (every step in steps { is_required(edges, step.edge) }) {
      not (travels(steps, first) and travels(steps, second))
    }
  }
}

pub spec fn is_required<Node>(edges: [Edge<Node>], number: Int) -> Bool {
  edges.get(number) is some(edge) and not edge.is_optional
}

// Whether no walk passes both nodes, even if directions are ignored.
pub spec fn are_apart<Node: Equal>(edges: [Edge<Node>], first: Node, second: Node) -> Bool {
  first != second and every steps: List<Step<Node>> {
    if is_walk(edges, :undirected, steps) { not (passes(steps, first) and passes(steps, second)) }
  }
}

pub spec fn passes<Node: Equal>(steps: [Step<Node>], node: Node) -> Bool {
  any step in steps { step.from == node or step.to == node }
}

// Whether no directed walk can get back to take this edge again.
pub spec fn has_no_way_back<Node: Equal>(edges: [Edge<Node>], edge: Int) -> Bool {
  every steps: List<Step<Node>> {
    if is_walk(edges, :directed, steps) { travels_at_most_once(steps, edge) }
  }
}

pub spec fn travels_at_most_once<Node>(steps: [Step<Node>], edge: Int) -> Bool {
  every later in 0..steps.size {
    every earlier in 0..later { steps[earlier].edge != edge or steps[later].edge != edge }
  }
}

// How often a walk has to travel the edge.
pub fn Edge.first_visits(self) -> Int { Int(not @is_optional) }

pub fn first_required<Node>(edges: [Edge<Node>]) -> Size? {
  edges.find_where(edge => not edge.is_optional)
}

// Whether the empty walk meets the request.
pub fn can_stay<Node: Equal>(edges: [Edge<Node>], request: Request<Node>) -> Bool {
  claim result == is_covering_walk(edges, request, [])

  edges.all(edge => edge.is_optional)
    and (request.start is none or request.finish is none or request.start == request.finish)
}

pub fn required_count<Node>(edges: [Edge<Node>]) -> Int {
  edges.count(edge => not edge.is_optional)
}

// What the required edges cost, once each, which may not fit in an Int.
pub fn edge_total<Node>(edges: [Edge<Node>]) -> i128 {
  claim result == edges.sum(edge => if edge.is_optional { 0 } else { edge.cost })

  edges.sum(edge => if edge.is_optional { 0 } else { i128(edge.cost) })
}

// What the steps cost, which may not fit in an Int.
pub fn cost_of<Node>(steps: [Step<Node>]) -> i128 {
  claim result == steps.sum(step => step.cost)

  steps.sum(step => i128(step.cost))
}

// Sets out from `origin`, takes the edges in the given order, and returns the marked steps. It
// returns none unless that's a walk which meets the request. Every plan's steps come from here, so
// the code that chooses the order doesn't have to be trusted.
pub fn follow<Node: Equal + Copy + Owned>(
  edges: [Edge<Node>],
  request: Request<Node>,
  origin: Node,
  order: [Size],
) -> List<Step<Node>>? {
  claim if result is some(steps) { is_covering_walk(edges, request, steps) }
  claim if result is some(steps) { is_marked_truly(edges, steps) and steps.size == order.size }

  if request.start is some(start) and start != origin { return none }

  var steps = List<Step<Node>>(), is_travelled = List.filled(edges.size, false), here = origin
  for at, number in order {
    invariant if at == 0 {
      here == origin
    } else {
      steps[0].from == origin and steps[at - 1].to == here
    }

    invariant every edge in 0..edges.size { is_travelled[edge] == travels(steps, edge) }

    edge = try edges.get(number)
    there = try leads_to(edge, request.direction, here)
    visit: Visit = if edge.is_optional {
      :transit
    } else if is_travelled[number] {
      :repeat
    } else {
      :first
    }

    steps.push(Step { edge: number, from: here, to: there, cost: edge.cost, visit })
    is_travelled[number] = true
    here = there
  }

  if request.finish is some(finish) and finish != here { return none }
  for number, edge in edges {
    if not edge.is_optional and not is_travelled[number] { return none }
  }

  steps
}

// The steps from position `first` on, and then those before it. A repeat may now come before its
// edge's first visit, so they're marked afresh.
pub fn rotated<Node: Copy + Owned>(steps: [Step<Node>], first: Size) -> List<Step<Node>> {
  proved require first < steps.size

  claim is_rotation(steps, first, result) and has_true_repeats(result)

  var turned = steps[first..] + steps[..first], travelled = Set<Size>()
  for at in 0..turned.size {
    invariant is_rotation(steps, first, turned) and has_true_repeats(turned[..at])
    invariant every edge: Size { travelled.has(edge) == travels(turned[..at], edge) }

    edit step = turned[at]
    is_new = travelled.add(step.edge)
    if step.visit != :transit {
      step.visit = if is_new { :first } else { :repeat }
    }
  }

  turned
}

fn leads_to<Node: Equal + Copy + Owned>(
  edge: Edge<Node>,
  direction: Direction,
  here: Node,
) -> Node? {
  if edge.from == here { return edge.to }
  if edge.to == here and direction == :undirected { return edge.from }
  none
}
