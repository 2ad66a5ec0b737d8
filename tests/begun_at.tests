import postman { Edge, Plan, StartProblem, plan_directed, plan_undirected }
import random

import ./case { Case }
import ./model { edges_of, optional_edges_of }

// Each edge is written like "a-b", with its cost.
fn roads(pairs: [(Str, Int)], is_optional: Bool = false) -> List<Edge<Text>> {
  pairs.map(((ends, cost)) => Edge<Text> { from: ends[..1], to: ends[2..], cost, is_optional })
}

fn route(plan: Plan<Text>) -> Text { plan.steps.map(step => "{step.from}-{step.to}").join(" ") }

fn triangle() -> Plan<Text> {
  plan_directed(roads([("a-b", 1), ("b-c", 2), ("c-a", 3)]), "a", "a")
}

test "a round trip is begun at another node, and the old plan is left as it was" {
  plan = triangle()
  begun = plan.begun_at("c")
  expect route(begun) == "c-a a-b b-c" and begun.cost == 6 and begun.quality == :optimal
  expect route(plan) == "a-b b-c c-a"
}

test "begun where it already begins, or away and back, it's the same plan" {
  expect triangle().begun_at("a") == triangle()
  expect triangle().begun_at("c").begun_at("a") == triangle()
}

test "away and back, it may begin with another of the steps that leave its start" {
  plan = plan_directed(edges_of([(0, 1, 1), (1, 0, 1), (0, 2, 1), (2, 0, 1)]), 0, 0)
  expect plan.steps.map(step => step.edge) == [0, 1, 2, 3]

  back = plan.begun_at(1).begun_at(0)
  expect back.steps.map(step => step.edge) == [2, 3, 0, 1]
  expect back.cost == 4 and back.quality == :optimal
}

test "a plan only has a home while it's begun away from it" {
  streets: List<Edge<Text>> = [
    Edge { from: "depot", to: "church", cost: 300 },
    Edge { from: "church", to: "market", cost: 400 },
    Edge { from: "market", to: "depot", cost: 250 },
    Edge { from: "market", to: "farm", cost: 500 },
  ]

  plan = plan_undirected(streets, start: "depot", finish: "depot")
  expect plan.home is none

  depot = postman.Home<Text> { node: "depot", quality: :optimal }
  from_farm = plan.begun_at("farm")
  expect from_farm.home == depot and from_farm.begun_at("church").home == depot
  expect from_farm.begun_at("depot").home is none
}

test "it begins with the first step that leaves the node" {
  edges = roads([("s-a", 1), ("a-b", 1), ("b-c", 1), ("c-a", 1), ("b-s", 1)])
  plan = plan_directed(edges, "s", "s")
  expect route(plan) == "s-a a-b b-c c-a a-b b-s"

  begun = plan.begun_at("a")
  expect route(begun) == "a-b b-c c-a a-b b-s s-a" and begun.edge_total == 5 and begun.cost == 6
}

test "a repeat that now comes first is a first visit" {
  edges = roads([("s-a", 1), ("a-b", 1), ("b-c", 1), ("c-a", 1), ("b-s", 1)])
  begun = plan_directed(edges, "s", "s").begun_at("c")
  expect route(begun) == "c-a a-b b-s s-a a-b b-c"
  expect begun.steps.map(step => step.visit) == [:first, :first, :first, :first, :repeat, :first]
}

test "it can begin with a transit, but only at a node that a step leaves" {
  edges = roads([("a-b", 4), ("b-c", 4)]) + roads([("c-a", 3), ("c-d", 1)], is_optional: true)
  plan = plan_directed(edges, "a", "a")
  begun = plan.begun_at("c")
  expect route(begun) == "c-a a-b b-c" and begun.transits().size == 1 and begun.cost == 11
  expect plan.begun_at(each("d", "z")) fails :start_off_walk
}

test "an undirected plan with no ends given goes round the same way" {
  plan = plan_undirected(roads([("a-b", 1), ("b-c", 1), ("c-a", 1)]))
  start: Text = each("a", "b", "c")
  begun = plan.begun_at(start)
  expect begun.cost == 3 and begun.steps[0].from == start and begun.steps[2].to == start
  expect begun.steps.size == 3 and "{route(plan)} {route(plan)}".contains(route(begun))
}

test "a plan for several pieces is still bounded" {
  edges = roads([("a-b", 1), ("c-d", 1)]) + roads([("b-c", 10), ("d-a", 10)], is_optional: true)
  plan = plan_directed(edges, "a", "a")
  begun = plan.begun_at("c")
  expect route(begun) == "c-d d-a a-b b-c" and begun.cost == 22
  expect begun.quality is :bounded(_) and begun.quality == plan.quality
}

test "a plan that isn't a round trip is refused, whatever the node" {
  start: Text = each("a", "b", "z")
  path = plan_directed(roads([("a-b", 1), ("b-c", 1)]), "a", "c")
  expect path.begun_at(start) fails :not_round_trip
  expect plan_directed(roads([])).begun_at(start) fails :not_round_trip

  stay = plan_undirected(roads([("a-b", 1)], is_optional: true), "a", "a")
  expect stay.begun_at(start) fails :not_round_trip
}

fn message(problem: StartProblem) -> Text { "{problem}" }

test message {
  :not_round_trip => "the plan isn't a round trip"
  :start_off_walk => "the start isn't on the walk"
}

// The depot d is up an optional drive from a.
fn with_a_drive(cost: Int) -> List<Edge<Text>> {
  roads([("a-b", 1), ("b-a", 1)]) + roads([("d-a", cost), ("a-d", cost)], is_optional: true)
}

test "a round trip that goes out to its old depot isn't called optimal" {
  edges = with_a_drive(10)
  plan = each(plan_directed(edges, "d", "d"), plan_undirected(edges, "d", "d"))
  expect plan.cost == 22 and plan.quality == :optimal and plan.begun_at("d") == plan
  expect plan_directed(edges, "b", "b").cost == 2

  begun = plan.begun_at("b")
  expect route(begun) == "b-a a-d d-a a-b" and begun.cost == 22 and begun.quality == :bounded(2)
}

test "back at its depot, it's optimal again" {
  plan = plan_directed(with_a_drive(10), "d", "d")
  expect plan.begun_at("b").begun_at("a").quality == :bounded(2)
  expect plan.begun_at("b").begun_at("a").begun_at("d") == plan
}

test "an optimal plan stays so, after it has been begun off the required edges" {
  plan = plan_directed(roads([("a-b", 1)]) + roads([("b-c", 2), ("c-a", 3)], true), "a", "a")
  expect plan.begun_at("c").quality == :optimal
  expect plan.begun_at("c").begun_at("b") == plan.begun_at("b")
  expect plan.begun_at("c").begun_at("a") == plan
}

test "if the way to the depot is free, it's still optimal" {
  expect plan_directed(with_a_drive(0), "d", "d").begun_at("b").quality == :optimal
}

// Expects `begun` to be the loop of `before` from `start`, and a true plan for a round trip from
// there.
fn expect_begun(case: Case, before: Plan<Int>, start: Int, begun: Plan<Int>) {
  var trips = before.steps.map(step => (step.edge, step.from, step.to))
  while trips[0].1 != start { trips.push(trips.remove(0)) }
  expect begun.steps.map(step => (step.edge, step.from, step.to)) == trips
  expect begun.cost == before.cost

  // An optimal plan's lower bound is its cost.
  round_trip = Case { ..case, start, finish: start }
  model.expect_valid(round_trip, begun)
  expect begun.lower_bound() <= (model.cheapest_cost(round_trip) else panic("there's a walk"))
}

// The rule in README.md, which goes by the first plan.
fn expected_quality(case: Case, planned: Plan<Int>, start: Int) -> postman.Quality {
  home = planned.steps[0].from
  is_kept = start == home
    or model.has_node(Case { ..case, edges: model.required_edges(case) }, home)
    or planned.lower_bound() == planned.edge_total
  if is_kept { planned.quality } else { :bounded(planned.edge_total) }
}

test "drawn plans, begun again and again, agree with a search of every walk" {
  var rng = random.new(17), count = 0, lowered = 0
  for _ in 0..1500 {
    node_count = rng.between(2, 6)
    var case = model.random_case(edit rng, rng.chance(0.5), node_count, rng.between(1, 5))
    case = model.with_some_optional(edit rng, case)
    if rng.chance(0.7) { case.finish = case.start }

    planned = case.plan(exact_limit: if rng.chance(0.5) { 0 } else { 24 }) catch _ { continue }
    is_round_trip = planned.steps.first() is some(step) and step.from == planned.steps.last()?.to
    var current = copy planned
    for _ in 0..4 {
      start = rng.below(node_count + 1)
      if not is_round_trip {
        expect current.begun_at(start) fails :not_round_trip
      } else if planned.steps.all(step => step.from != start) {
        expect current.begun_at(start) fails :start_off_walk
      } else {
        begun = current.begun_at(start)
        expect_begun(case, current, start, begun)
        expect start != current.steps[0].from or begun == current
        expect begun.quality == expected_quality(case, planned, start)
        count += 1
        lowered += Int(begun.quality != planned.quality)
        current = begun
      }
    }
  }

  expect count > 1000 and lowered > 50
}
