import postman { Edge, plan_directed }
import random

import ../bench/shapes { wizard }
import ./paging { drawn_wizard }

fn is_home(edge: Edge<Int>) -> Bool { edge.to == 0 }

test "a wizard is paged through once" {
  (pages, cost) = each((190, 571), (1000, 3001))
  plan = plan_directed(wizard(pages), 0, 0)
  expect plan.cost == cost and plan.steps.size == 2 * pages + 1 and plan.quality is :bounded(_)
  expect plan_directed(wizard(pages), start: 0).cost == cost - 1
}

test "the order of a wizard's edges doesn't matter, even if they all cost the same" {
  var edges = wizard(1000).map(edge => Edge { ..edge, cost: 1 }), rng = random.new(1)
  expect plan_directed(edges.sorted_by(edge => not is_home(edge)), 0, 0).cost == 2001
  expect plan_directed(edges.sorted_by(is_home), 0, 0).cost == 2001

  rng.shuffle(edit edges)
  expect plan_directed(edges, 0, 0).cost == 2001
}

test "a wizard only goes Home from its last page, whichever Home is cheapest" {
  var edges = wizard(1000), rng = random.new(1)
  for edit edge in edges {
    if edge.is_optional { edge.cost = rng.between(1, 10) }
  }

  nexts = edges.filter(edge => edge.to == edge.from + 1).sum(edge => edge.cost)
  expect plan_directed(edges, 0, 0).cost == 1000 + nexts + edges.filter(is_home)[999].cost
}

test "a wizard's actions may be trips to help screens" {
  var edges = wizard(1000).filter(edge => edge.is_optional)
  for page in 1..=1000 {
    edges.push(Edge { from: page, to: -page, cost: 1 })
    edges.push(Edge { from: -page, to: page, cost: 1 })
  }

  expect plan_directed(edges, 0, 0).cost == 4001
}

test "a wizard whose pages also have a Back is paged through once" {
  backs =
    List.filled_by(300, page => Edge<Int> { from: page + 1, to: page, cost: 1, is_optional: true })
  plan = plan_directed(wizard(300) + backs, 0, 0)
  expect plan.cost == 901 and plan.steps.size == 601 and plan.quality is :bounded(_)
}

test "ten wizards that share their home are each paged through once" {
  var edges = List<Edge<Int>>()
  for number in 0..10 {
    for edge in wizard(300) {
      (from, to) =
        (edge.from + 300 * number * edge.from.sign(), edge.to + 300 * number * edge.to.sign())
      edges.push(Edge { ..edge, from, to })
    }
  }

  expect plan_directed(edges, 0, 0).cost == 9010
}

test "a wizard gets its best walk, whatever its costs, its order and its ends" (seed: u32) {
  var rng = random.new(seed)
  for pages in [rng.between(1, 20), rng.between(200, 300)] {
    (case, cheapest_cost) = drawn_wizard(edit rng, pages)
    expect case.plan(max_repeats: 3 * pages + 3).cost == cheapest_cost
  }
}
