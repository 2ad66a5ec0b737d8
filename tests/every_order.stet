// Small towns and menus that have few required edges, and the true cost of their cheapest walks.
// That's found by trying every order for those edges, with shortest paths between them.

import postman { Edge }
import random

import ./case { Case }

const far = 1 << 60

// A grid of streets. If it's directed, half of those that run north are one-way.
pub fn small_town(edit rng: random.Rng, is_directed: Bool, required: Int) -> Case {
  (width, height) = (rng.between(3, 7), rng.between(4, 7))
  var edges = List<Edge<Int>>()
  for node in 0..width * height {
    if node % width > 0 {
      add_street(edit rng, edit edges, node - 1, node, is_directed)
    }

    if node < width { continue }

    is_two_way = is_directed and (node % width == 0 or rng.chance(0.5))
    (from, to) = if rng.chance(0.5) { (node - width, node) } else { (node, node - width) }
    add_street(edit rng, edit edges, from, to, is_two_way)
  }

  with_request(edit rng, width * height, edges, is_directed, required)
}

fn add_street(
  edit rng: random.Rng,
  edit edges: List<Edge<Int>>,
  from: Int,
  to: Int,
  has_way_back: Bool,
) {
  cost = rng.between(20, 400)
  edges.push(Edge { from, to, cost })
  if has_way_back { edges.push(Edge { from: to, to: from, cost }) }
}

// A tree of screens, each with a way back or a way home, and some shortcuts.
pub fn small_menu(edit rng: random.Rng, required: Int) -> Case {
  screens = rng.between(10, 45)
  cost_limit = if rng.chance(0.5) { 1 } else { 9 }
  var pairs = List<(Int, Int)>()
  for screen in 1..screens {
    parent = rng.below(screen)
    pairs.extend([(parent, screen), (screen, if rng.chance(0.7) { parent } else { 0 })])
    if rng.chance(0.5) { pairs.push((screen, rng.below(screens))) }
  }

  edges = pairs.map(((from, to)) => Edge { from, to, cost: rng.between(1, cost_limit) })
  with_request(edit rng, screens, edges, true, required)
}

// Each end is either free, or at node 0, or anywhere.
fn with_request(
  edit rng: random.Rng,
  node_count: Int,
  take edges: List<Edge<Int>>,
  is_directed: Bool,
  required: Int,
) -> Case {
  rng.shuffle(edit edges)
  for number in required..edges.size { edges[number].is_optional = true }
  rng.shuffle(edit edges)

  ends: List<Int?> = [none, 0, 0, rng.below(node_count)]
  Case { edges, is_directed, start: ends[rng.below(4)], finish: ends[rng.below(4)] }
}

// Each node has to lead to every other.
pub fn cheapest_cost(case: Case) -> Int {
  node_count = case.node_count()
  distances = distances_in(case)
  required = case.edges.filter(edge => not edge.is_optional)

  // For each set of required edges, the least that it costs to travel those and be at each node.
  var costs = List.filled(1 << required.size, List.filled(node_count, far))
  costs[0] = if case.start is some(start) { distances[start] } else { List.filled(node_count, 0) }
  for set in 0..costs.size {
    for number, edge in required {
      next = set | (1 << number)
      if next == set { continue }

      for node in 0..node_count {
        forward = costs[set][edge.from] + distances[edge.to][node]
        backward = if case.is_directed {
          far
        } else {
          costs[set][edge.to] + distances[edge.from][node]
        }

        costs[next][node] = min(costs[next][node], edge.cost + min(forward, backward))
      }
    }
  }

  ends = costs[costs.size - 1]
  if case.finish is some(finish) { ends[finish] } else { ends.min() else panic("there are nodes") }
}

fn distances_in(case: Case) -> List<List<Int>> {
  node_count = case.node_count()
  var distances = List.filled_by(
    node_count,
    from => List.filled_by(node_count, to => if from == to { 0 } else { far }),
  )
  for Edge { from, to, cost, .. } in case.edges {
    distances[from][to] = min(distances[from][to], cost)
    if not case.is_directed { distances[to][from] = distances[from][to] }
  }

  for via in 0..node_count {
    for from in 0..node_count {
      for to in 0..node_count {
        distances[from][to] = min(distances[from][to], distances[from][via] + distances[via][to])
      }
    }
  }

  distances
}
