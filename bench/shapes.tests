import postman { plan_directed, plan_undirected }

import ../tests/model { Case }

const size = 20_000

test "a large town's plan is within 2% of its bound" {
  start: Int? = each(none, some(0))
  case = Case { edges: town(size), is_directed: false, start, finish: start }
  plan = plan_undirected(case.edges, case.start, case.finish)
  case.expect_valid(plan)
  expect plan.lower_bound() <= plan.cost and plan.cost * 100 <= plan.lower_bound() * 102
}

test "large undirected networks of other shapes have valid plans" {
  for edges in [machine(size), star(size), ring(size, 24)] {
    Case { edges, is_directed: false, start: none, finish: 1 }.expect_valid(
      plan_undirected(edges, finish: 1)
    )
  }
}

test "large directed networks have valid plans" {
  for edges in [one_way_town(size), machine(size), ring(size, 24), two_depots(size)] {
    Case { edges, is_directed: true, start: 1, finish: none }.expect_valid(
      plan_directed(edges, start: 1)
    )
  }
}

test "two hubs are planned in time, however many roads join them" {
  edges = two_hubs(size)
  Case { edges, is_directed: false, start: 0, finish: 0 }.expect_valid(plan_undirected(edges, 0, 0))
}

test "large networks in many pieces have valid plans" {
  is_directed = each(true, false)
  for edges in [one_way_town(size / 4), machine(size / 4)].map(all => with_a_tenth_required(all)) {
    plan = if is_directed { plan_directed(edges, 0, 0) } else { plan_undirected(edges, 0, 0) }
    Case { edges, is_directed, start: 0, finish: 0 }.expect_valid(plan)
  }
}
