import ../tests/case { Case }
import ../tests/model

const size = 20_000

test "a large town's plan is within 2% of its bound" {
  start: Int? = each(none, some(0))
  case = Case { edges: town(size), is_directed: false, start, finish: start }
  plan = case.plan()
  model.expect_valid(case, plan)
  expect plan.lower_bound() <= plan.cost and plan.cost * 100 <= plan.lower_bound() * 102
}

fn expect_valid_plan(case: Case) { model.expect_valid(case, case.plan()) }

test "large undirected networks of other shapes have valid plans" {
  for edges in [machine(size), star(size), ring(size, 24)] {
    expect_valid_plan(Case { edges, is_directed: false, start: none, finish: 1 })
  }
}

test "large directed networks have valid plans" {
  for edges in [one_way_town(size), machine(size), ring(size, 24), two_depots(size)] {
    expect_valid_plan(Case { edges, is_directed: true, start: 1, finish: none })
  }
}

test "two hubs are planned in time, however many roads join them" {
  expect_valid_plan(Case { edges: two_hubs(size), is_directed: false, start: 0, finish: 0 })
}

test "large networks in many pieces have valid plans" {
  is_directed = each(true, false)
  for edges in [one_way_town(size / 4), machine(size / 4)].map(all => with_a_tenth_required(all)) {
    expect_valid_plan(Case { edges, is_directed, start: 0, finish: 0 })
  }
}
