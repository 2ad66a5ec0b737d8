// Undirected networks that are a tree plus a few edges, and the true cost of their cheapest walks.
// This pairs no nodes and finds no shortest paths, so it can judge the package at any size.
//
// A network's first edges are its tree, in which edge i joins node i + 1 to a lower one.

import postman { Edge }
import random

import ./case { Case }

// It has exactly this many unbalanced nodes, which has to be odd if just one end is free.
pub fn random_network(edit rng: random.Rng, unbalanced: Int, free_ends: Int) -> Case {
  require (unbalanced + free_ends) % 2 == 0

  cost_limit = if rng.chance(0.3) { 3 } else { 100 }
  loop {
    node_count = rng.between(max(unbalanced, 2), 2 * unbalanced + 2)
    var edges = List<Edge<Int>>()
    for node in 1..node_count {
      edges.push(Edge { from: rng.below(node), to: node, cost: rng.below(cost_limit) })
    }

    for _ in 0..rng.between(0, 5) {
      (from, to) = (rng.below(node_count), rng.below(node_count))
      edges.push(Edge { from, to, cost: rng.below(cost_limit) })
    }

    var ends =
      List<Int?>.filled_by(2, i => if i < free_ends { none } else { rng.below(node_count) })
    rng.shuffle(edit ends)
    case = Case { edges, is_directed: false, start: ends[0], finish: ends[1] }
    if odd_nodes(case, case.start, case.finish).count(is_odd => is_odd) == unbalanced {
      return case
    }
  }
}

// Tries every place for the ends, and every choice of which edges outside the tree to repeat.
pub fn cheapest_cost(case: Case) -> Int {
  node_count = case.node_count()
  var least = Int.max_value()
  for start in 0..node_count {
    for finish in 0..node_count {
      if (case.start else start) != start or (case.finish else finish) != finish { continue }
      is_odd = odd_nodes(case, start, finish)
      for set in 0..1 << (case.edges.size - node_count + 1) {
        least = min(least, repeat_cost(case, copy is_odd, set))
      }
    }
  }

  case.edges.sum(edge => edge.cost) + least
}

fn odd_nodes(case: Case, start: Int?, finish: Int?) -> List<Bool> {
  var is_odd = List.filled(case.node_count(), false)
  for edge in case.edges { flip_ends(edit is_odd, edge) }
  for end in [start, finish] {
    if end is some(node) { is_odd[node] = not is_odd[node] }
  }

  is_odd
}

// Once the set of other edges is chosen, there's only one way for the tree to balance each node.
fn repeat_cost(case: Case, take is_odd: List<Bool>, set: Int) -> Int {
  tree_size = is_odd.size - 1
  var cost = 0
  for number, edge in reverse case.edges {
    extra = number - tree_size
    is_repeated = if extra >= 0 { ((set >> extra) & 1) == 1 } else { is_odd[edge.to] }
    if is_repeated {
      cost += edge.cost
      flip_ends(edit is_odd, edge)
    }
  }

  cost
}

fn flip_ends(edit is_odd: [Bool], edge: Edge<Int>) {
  is_odd[edge.from] = not is_odd[edge.from]
  is_odd[edge.to] = not is_odd[edge.to]
}
