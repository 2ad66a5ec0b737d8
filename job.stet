// A caller's input once it has been checked, with numbers in place of its nodes.

import ./problem as problems { Problem, max_edges }
import ./solver/network as networks { Network }
import ./traps
import ./walk { Edge, Request, Step }

pub data Job<Node: Key> { network: Network, request: Request<Int>, numbers: Map<Node, Size> }

// Whether the job is this input, with each node's number in its place.
pub spec fn Job.stands_for<Node: Key + Copy + Owned>(
  self,
  edges: [Edge<Node>],
  request: Request<Node>,
) -> Bool {
  networks.is_numbering(@numbers, edges, @network.edges)
    and @numbers.keys() == walk.nodes_of(edges)
    and @network.node_count() == @numbers.size
    and @request.direction == request.direction
    and is_same_end(@numbers, request.start, @request.start)
    and is_same_end(@numbers, request.finish, @request.finish)
}

spec fn is_same_end<Node: Key>(numbers: Map<Node, Size>, end: Node?, numbered: Int?) -> Bool {
  node = end else return numbered is none
  numbers.get(node) is some(number) and numbered == Int(number)
}

pub fn Job.new<Node: Key + Copy + Owned>(edges: [Edge<Node>], request: Request<Node>) -> Job<Node>
    fails Problem {
  claim if fails problem { problems.is_true_of(problem, edges, request) }
  claim never fails :too_costly
  claim never fails :too_many_repeats(_)
  claim if edges.size > 1 << 28 { fails :too_many_edges }
  claim if succeeds { result.stands_for(edges, request) }
  claim if succeeds { problems.is_good_input(edges, request) }

  if edges.size > max_edges { fail :too_many_edges }
  if edges.find_where(edge => edge.cost < 0) is some(edge) { fail :negative_cost(edge) }

  (network, numbers) = networks.numbered(edges)
  if network.first_detached_edge() is some(edge) {
    is_in_its_part = network.attached_to(network.edges[edge].from)
    other_parts = flagged_nodes(numbers, is_in_its_part.map(flag => not flag))
    if edges[edge].is_optional or not traps.shows_disconnected(other_parts, edges, edge) {
      panic("no edge joins one connected part to another")
    }

    fail :disconnected(edge)
  }

  var numbered = Request<Int> { direction: request.direction, start: none, finish: none }
  if request.start is some(node) { numbered.start = numbers.get(node) else fail :unknown_start }
  if request.finish is some(node) {
    numbered.finish = numbers.get(node) else fail :unknown_finish
  }

  // An end that has a number is on an edge, since only the edges' nodes were numbered.
  if request.start is some(node) {
    proof is_touched_if_listed(edges, node)
  }

  if request.finish is some(node) {
    proof is_touched_if_listed(edges, node)
  }

  job = Job { network, request: numbered, numbers }
  if job.is_cut_off(edges, request, request.start) { fail :start_cut_off }
  if job.is_cut_off(edges, request, request.finish) { fail :finish_cut_off }
  job
}

// The required edges have to be connected already, so that only an end that's off them is in doubt.
fn Job.is_cut_off<Node: Key + Copy + Owned>(
  self,
  edges: [Edge<Node>],
  request: Request<Node>,
  end: Node?,
) -> Bool {
  claim if result { problems.is_cut_off(edges, request, end) }

  node = end else return false
  if @network.is_on_piece[@number_of(node)] { return false }

  anchor = if walk.first_required(edges) is some(first) {
    edges[first].from
  } else {
    request.start else return false
  }

  is_attached = @network.attached_to(@number_of(anchor))
  if is_attached[@number_of(node)] { return false }

  if not traps.shows_apart(flagged_nodes(@numbers, is_attached), edges, anchor, node) {
    panic("no edge joins one connected part to another")
  }

  true
}

pub fn Job.has_several_pieces<Node: Key + Copy + Owned>(self, edges: [Edge<Node>]) -> Bool {
  claim if result {
    walk.has_several_pieces(edges) and walk.first_required(edges) is not none
  }

  // The required edges are connected, so only optional ones could be holding them together.
  if edges.all(edge => not edge.is_optional) { return false }

  is_inside = @network.first_of_several_pieces() else return false
  if not traps.shows_several_pieces(flagged_nodes(@numbers, is_inside), edges) {
    panic("no required edge joins one piece to another")
  }

  true
}

fn Job.number_of(self, node: Node) -> Size {
  @numbers.get(node) else panic("the node is on an edge")
}

// The caller's nodes whose numbers are flagged.
pub fn flagged_nodes<Node: Key + Copy + Owned>(
  numbers: Map<Node, Size>,
  flags: [Bool],
) -> Set<Node> {
  Set.of(numbers.filter_map((node, number) => if flags[number] { some(node) } else { none }))
}

proof fn is_touched_if_listed<Node: Equal>(edges: [Edge<Node>], node: Node) {
  claim if walk.nodes_of(edges).has(node) { walk.touches(edges, node) }

  if edges.size > 0 { is_touched_if_listed(edges[..edges.size - 1], node) }
}

// Numbering the nodes doesn't change how many are unbalanced.
pub proof fn has_same_imbalance<Node: Key + Copy + Owned>(
  job: Job<Node>,
  edges: [Edge<Node>],
  request: Request<Node>,
) {
  require job.stands_for(edges, request)

  claim walk.unbalanced_count(edges, request) == range_list(0, job.network.node_count())
    .count(node => walk.is_unbalanced(job.network.edges, job.request, node))

  nodes = job.numbers.keys()
  prove every number, node in nodes {
    walk.is_unbalanced(edges, request, node)
      == walk.is_unbalanced(job.network.edges, job.request, number)
  }
}

// A walk among the caller's nodes is also one among their numbers, so bounds carry over.
pub proof fn has_same_bound<Node: Key + Copy + Owned>(
  job: Job<Node>,
  edges: [Edge<Node>],
  request: Request<Node>,
  bound: Int,
  least_steps: Int,
) {
  require job.stands_for(edges, request)
  require walk.is_lower_bound(job.network.edges, job.request, bound)
  require walk.needs_steps(job.network.edges, job.request, bound, least_steps)

  claim walk.is_lower_bound(edges, request, bound)
    and walk.needs_steps(edges, request, bound, least_steps)

  prove every steps: List<Step<Node>> {
    if walk.is_covering_walk(edges, request, steps) {
      bound < steps.sum(step => step.cost)
        or (bound == steps.sum(step => step.cost) and least_steps <= steps.size)
    }
  } by {
    numbered = steps.map(step => numbered_step(job.numbers, step))
    prove walk.is_walk(job.network.edges, job.request.direction, numbered)
    prove walk.covers(job.network.edges, numbered)
  }
}

spec fn numbered_step<Node: Key>(numbers: Map<Node, Size>, step: Step<Node>) -> Step<Int> {
  from: Int = numbers.get(step.from) else 0
  to: Int = numbers.get(step.to) else 0
  Step { edge: step.edge, from, to, cost: step.cost, visit: step.visit }
}
