// What SPEC.md asks for, written as plainly as possible, and without any of the package's code.

import graph
import postman { Edge, Plan, Problem }
import random

import ./case { Case }

pub fn edges_of(triples: [(Int, Int, Int)]) -> List<Edge<Int>> {
  triples.map(((from, to, cost)) => Edge { from, to, cost })
}

pub fn optional_edges_of(triples: [(Int, Int, Int)]) -> List<Edge<Int>> {
  triples.map(((from, to, cost)) => Edge { from, to, cost, is_optional: true })
}

pub fn has_node(case: Case, node: Int) -> Bool {
  case.edges.any(edge => edge.from == node or edge.to == node)
}

pub fn required_edges(case: Case) -> List<Edge<Int>> {
  case.edges.filter(edge => not edge.is_optional)
}

// How many connected pieces the required edges form, taken alone.
pub fn piece_count(case: Case) -> Int {
  required = required_edges(case)
  var firsts = List<Int>()
  for edge in required {
    if not firsts.any(first => leads(required, first, edge.from, true)) { firsts.push(edge.from) }
  }

  firsts.size
}

// The least that any covering walk costs, or none if there isn't one. It searches every walk, by
// where it has got to and the set of required edges that it has travelled, so it's only for a few
// of those.
pub fn cheapest_cost(case: Case) -> Int? {
  var frontier = Heap<(Int, Int, Int)>(), seen = Set<(Int, Int)>(), bits = List<Int>(), all = 0
  for edge in case.edges {
    bit = if edge.is_optional { 0 } else { all + 1 }
    bits.push(bit)
    all |= bit
    for node in [edge.from, edge.to] {
      if (case.start else node) == node { frontier.push((0, node, 0), (a, b) => a < b) }
    }
  }

  while frontier.pop((a, b) => a < b) is some((cost, here, travelled)) {
    if travelled == all and (case.finish else here) == here { return cost }
    if not seen.add((here, travelled)) { continue }

    for number, edge in case.edges {
      if edge.from != here and (case.is_directed or edge.to != here) { continue }
      there = if edge.from == here { edge.to } else { edge.from }
      frontier.push((cost + edge.cost, there, travelled | bits[number]), (a, b) => a < b)
    }
  }

  none
}

// Expects the plan to be a covering walk whose marks and costs are right, and which takes no
// undirected edge more than twice.
pub fn expect_valid(case: Case, plan: Plan<Int>) {
  var here = case.start else plan.steps.first()?.from else case.finish
  var trips = List.filled(case.edges.size, 0)
  for step in plan.steps {
    edge = case.edges[step.edge]
    expect step.from == here and step.cost == edge.cost
    expect (step.from, step.to) == (edge.from, edge.to)
      or (not case.is_directed and (step.to, step.from) == (edge.from, edge.to))
    expect (step.visit == :transit) == edge.is_optional
    expect (step.visit == :first) == (not edge.is_optional and trips[step.edge] == 0)
    trips[step.edge] += 1
    here = step.to
  }

  expect (case.finish else here) == here
  for number, edge in case.edges {
    expect edge.is_optional or trips[number] > 0
    expect case.is_directed or trips[number] <= 2
  }

  expect plan.repeats().size + plan.transits().size == plan.steps.size - required_edges(case).size
  expect plan.transits() == plan.steps.filter(step => case.edges[step.edge].is_optional)
  expect plan.edge_total == required_edges(case).sum(edge => edge.cost)
  expect plan.repeat_cost() == plan.repeats().sum(step => step.cost)
  expect plan.transit_cost() == plan.transits().sum(step => step.cost)
  expect plan.cost == plan.edge_total + plan.repeat_cost() + plan.transit_cost()
  expect plan.edge_total <= plan.lower_bound() <= plan.cost
}

pub fn expect_bounded(case: Case, plan: Plan<Int>) {
  cheapest = cheapest_cost(case) else panic("there's a plan, but no walk")
  expect plan.quality is :bounded(_) and plan.lower_bound() <= cheapest <= plan.cost
}

// Whether any edges join a node to the first required edge, or if there's none, to the start.
fn is_joined(case: Case, node: Int) -> Bool {
  leads(case.edges, required_edges(case).first()?.from else case.start else node, node, true)
}

// Expects a refusal to name something that's really wrong.
pub fn expect_true_reason(case: Case, problem: Problem) {
  expect match problem {
    :unknown_start => case.start is some(node) and not has_node(case, node)
    :unknown_finish => case.finish is some(node) and not has_node(case, node)
    :disconnected(edge) =>
      case.edges.find_where(each => not each.is_optional and not is_joined(case, each.to)) == edge
    :start_cut_off => case.start is some(node) and not is_joined(case, node)
    :finish_cut_off => case.finish is some(node) and not is_joined(case, node)
    :dead_end(edge) => case.is_directed
      and not leads(case.edges, case.edges[edge].to, case.edges[edge].from, false)
      and needs_way_back(case, edge)
      and blames_the_ends_first(case, case.edges[edge])
    else => false
  }
}

// If the start can't reach all that the walk needs, the edge has to be out of its reach. Otherwise,
// if a required edge can't reach the finish, this one can't.
fn blames_the_ends_first(case: Case, blamed: Edge<Int>) -> Bool {
  if case.start is some(start) {
    needed = required_edges(case).map(edge => edge.from) + [case.finish else start]
    if needed.any(node => not leads(case.edges, start, node, false)) {
      return not leads(case.edges, start, blamed.from, false)
    }
  }

  finish = case.finish else return true
  required_edges(case).all(edge => leads(case.edges, edge.to, finish, false))
    or not leads(case.edges, blamed.to, finish, false)
}

// Whether a way back from this edge is what makes a directed walk possible. A network with several
// faults needs ways back from other edges too, so this tries every set of those.
fn needs_way_back(case: Case, edge: Size) -> Bool {
  for set in 0..1 << case.edges.size {
    if not has_walk(case, ways_back: set) and has_walk(case, ways_back: set | (1 << edge)) {
      return true
    }
  }

  false
}

// Whether there'd be a directed walk if the edges in the set `ways_back` could be taken backward.
// There is if the start leads to the finish, each required edge can lie between them, and of any
// two, one can come after the other.
pub fn has_walk(case: Case, ways_back: Int) -> Bool {
  // Each node has a bit for each node that it leads to.
  node_count = case.node_count()
  var reach = List.filled_by(node_count, node => 1 << node)
  for _ in 0..node_count {
    for number, edge in case.edges {
      reach[edge.from] |= reach[edge.to]
      if has_bit(ways_back, number) { reach[edge.to] |= reach[edge.from] }
    }
  }

  if case.start is some(start) and not has_bit(reach[start], case.finish else start) {
    return false
  }

  required = required_edges(case)
  for number, edge in required {
    if not has_bit(reach[case.start else edge.from], edge.from) { return false }
    if not has_bit(reach[edge.to], case.finish else edge.to) { return false }
    for other in required[..number] {
      if not has_bit(reach[edge.to], other.from) and not has_bit(reach[other.to], edge.from) {
        return false
      }
    }
  }

  true
}

fn has_bit(set: Int, item: Int) -> Bool { item < 63 and ((set >> item) & 1) == 1 }

fn leads(edges: [Edge<Int>], from: Int, to: Int, is_two_way: Bool) -> Bool {
  graph
    .reachable([from], node => edges.filter_map(edge => {
      if edge.from == node {
        edge.to
      } else if is_two_way and edge.to == node {
        edge.from
      } else {
        none
      }
    }))
    .has(to)
}

// A connected network of the nodes 0..node_count, with loops, parallel edges, ties and free edges.
// It has `extra` edges beyond those that connect it.
pub fn random_case(edit rng: random.Rng, is_directed: Bool, node_count: Int, extra: Int) -> Case {
  cost_limit = if rng.chance(0.3) { 3 } else { 100 }
  var triples = List<(Int, Int, Int)>()
  for node in 1..node_count { triples.push((rng.below(node), node, rng.below(cost_limit))) }
  for _ in 0..extra {
    triples.push((rng.below(node_count), rng.below(node_count), rng.below(cost_limit)))
  }

  rng.shuffle(edit triples)
  start: Int? = if rng.chance(0.5) { rng.below(node_count) } else { none }
  finish: Int? = if rng.chance(0.5) { rng.below(node_count) } else { none }
  Case { edges: edges_of(triples), is_directed, start, finish }
}

// The same network, with some edges made optional. It may gain one that's apart from the rest.
pub fn with_some_optional(edit rng: random.Rng, take case: Case) -> Case {
  share = rng.float()
  for edit edge in case.edges { edge.is_optional = rng.chance(share) }
  if rng.chance(0.2) {
    apart = case.node_count()
    edge = Edge { from: apart, to: apart + 1, cost: rng.below(9), is_optional: true }
    case.edges.insert(rng.between(0, case.edges.size), edge)
  }

  case
}

// The same network, with up to `size` required edges, which are connected.
pub fn with_one_piece(edit rng: random.Rng, take case: Case, size: Int) -> Case {
  for edit edge in case.edges { edge.is_optional = true }
  var piece = Set.of([case.edges[rng.below(case.edges.size)].from])
  for _ in 0..size {
    touching = List
      .filled_by(case.edges.size, at => at)
      .filter(at => piece.has(case.edges[at].from) or piece.has(case.edges[at].to))
    edit edge = case.edges[touching[rng.below(touching.size)]]
    edge.is_optional = false
    piece.extend([edge.from, edge.to])
  }

  case
}

// Every network of three edges on three nodes, connected or not, with every choice of ends.
pub fn tiny_cases(is_directed: Bool) -> List<Case> {
  ends: List<Int?> = [none, 0, 1, 2]
  var cases = List<Case>()
  for shape in 0..729 {
    nodes = List.filled_by(6, digit => shape / 3.pow(digit) % 3)
    edges = edges_of([(nodes[0], nodes[1], 1), (nodes[2], nodes[3], 2), (nodes[4], nodes[5], 4)])
    for start in ends {
      for finish in ends { cases.push(Case { edges, is_directed, start, finish }) }
    }
  }

  cases
}
