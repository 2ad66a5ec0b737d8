import graph
import random

import ../bench/shapes { backward, drawn_form }
import ./itinerary
import ./helpers { cost_of, network_of, random_request }

fn between(start: Int?, finish: Int?) -> Request<Int> {
  Request { direction: :directed, start, finish }
}

// Three edges lead from 0 to 1, and the way back is either direct or by way of 2.
const fork = [(0, 1, 1), (0, 1, 1), (0, 1, 1), (1, 0, 9), (1, 2, 2), (2, 0, 3)]

test "the cheapest way back is repeated, unless the ends make up for it" {
  network = network_of(fork)
  expect cheapest_repeats(network, between(0, 0)).repeats == [0, 0, 0, 0, 1, 1]
  expect cheapest_repeats(network, between(1, 0)).repeats == [0, 0, 0, 0, 2, 2]
  expect cheapest_repeats(network, between(1, none)).repeats == [0, 0, 0, 0, 1, 1]
  expect cheapest_repeats(network, between(none, 2)).repeats == [0, 0, 0, 0, 1, 0]
  expect cheapest_repeats(network, between(none, none)).repeats == [0, 0, 0, 0, 0, 0]
}

test "a walk may finish where there's no way out" {
  network = network_of([(0, 1, 1), (1, 0, 1), (1, 2, 1)])
  expect cheapest_repeats(network, between(0, none)).repeats == [1, 0, 0]
}

test "a round trip's repeats cost what the graph library's cheapest flow does" (seed: u32) {
  var rng = random.new(seed)
  size = rng.between(2, 60)
  var triples = List.filled_by(size, node => (Int(node), (node + 1) % size, rng.below(50)))
  for _ in 0..2 * size {
    triples.push((rng.below(size), rng.below(size), rng.below(50)))
  }

  network = network_of(triples)

  // The library's flow runs from one more node to another.
  var arcs = triples.map(((from, to, _)) => (from, to))
  var costs = triples.map(((_, _, cost)) => u32(cost)), capacities = triples.map(_ => u32(1000))
  for node, surplus in network.surpluses(_ => 1) {
    arcs.push(if surplus > 0 { (size, node) } else { (node, size + 1) })
    costs.push(0)
    capacities.push(u32(surplus.abs()))
  }

  reference = graph.Network.from_edges(size + 2, arcs) else panic("the nodes are in range")
  expected = reference.min_cost_flow(size, size + 1, capacities, costs, 1000).cost(costs)

  repeats = cheapest_repeats(network, between(0, 0)).repeats
  expect network.surpluses(edge => repeats[edge] + 1).all(surplus => surplus == 0)
  expect cost_of(network, repeats) == expected
}

test "stops that all prefer one of two depots aren't moved to the other one at a time" {
  var triples = List<(Int, Int, Int)>()
  for stop in 2..2002 {
    triples.extend([(stop, 0, stop), (stop, 1, 3 * stop)])
    for depot in [0, 1, stop % 2] { triples.push((depot, stop, 1_000_000)) }
  }

  expect cheapest_repeats(network_of(triples), between(0, 0)).rounds <= 200
}

// Each hub's costs have a spread of their own, so the stops crowd into the hubs that are cheapest.
test "the rounds grow as the square root of the edges, however stops share their hubs" (seed: u32) {
  var rng = random.new(seed)
  spreads = List.filled_by(rng.between(2, 3), _ => 1 << rng.between(10, 40))
  is_reversed = rng.chance(0.5)
  var triples = List<(Int, Int, Int)>()
  for stop in spreads.size..1500 {
    for hub, spread in spreads {
      triples.extend([(stop, hub, rng.below(spread)), (hub, stop, 1 << 40)])
    }

    triples.push((stop % spreads.size, stop, 1 << 40))
  }

  network =
    network_of(if is_reversed { triples.map(((a, b, cost)) => (b, a, cost)) } else { triples })
  end: Int? = if rng.chance(0.5) { 0 } else { none }
  expect cheapest_repeats(network, between(end, end)).rounds <= 2 * triples.size.isqrt()
}

// A tree of screens with drawn costs, in which the last screens and some others have a way back.
// Some of its edges may be optional, and it may run backward.
fn drawn_menu(edit rng: random.Rng, screens: Int) -> List<Edge<Int>> {
  (width, share) = (rng.between(2, 5), rng.float())
  var pairs = List<(Int, Int)>()
  for screen in 1..screens {
    pairs.push(((screen - 1) / width, screen))
    if screen * width + 1 >= screens or rng.chance(share) {
      pairs.push((screen, if rng.chance(0.9) { 0 } else { rng.below(screen) }))
    }
  }

  cost_limit = 1000.pow(rng.below(4))
  optional_share = if rng.chance(0.5) { 0.0 } else { rng.float() * 0.9 }
  edges = pairs.map(((from, to)) => Edge {
    from,
    to,
    cost: rng.between(1, cost_limit),
    is_optional: rng.chance(optional_share),
  })

  if rng.chance(0.5) { backward(edges) } else { edges }
}

test "each end that's left out adds at most one round to a round trip's" (seed: u32) {
  var rng = random.new(seed)
  screens = 300
  network = Network(screens, drawn_menu(edit rng, screens))
  end = rng.below(screens)
  most = cheapest_repeats(network, between(end, end)).rounds + 1

  expect cheapest_repeats(network, between(end, none)).rounds <= most
  expect cheapest_repeats(network, between(none, end)).rounds <= most
  expect cheapest_repeats(network, between(none, none)).rounds <= most + 1
}

// Few networks need scaling or bulk, so this forces them, and scales from the start or after a
// round.
test "scaling and bulk find as good a flow as plain rounds" (seed: u32) {
  var rng = random.new(seed)
  for _ in 0..20 {
    (drawn, ends) = random_request(edit rng, rng.between(2, 20))
    scale = if rng.chance(0.5) { 1 } else { rng.between(1, Int.max_value() / 100) }
    var triples = drawn.edges.map(edge => (edge.from, edge.to, edge.cost * scale))
    for node in 1..drawn.node_count() {
      if rng.chance(0.9) {
        triples.push((node, rng.below(node), rng.below(100) * scale))
      }
    }

    network = network_of(triples)
    request = between(ends.start, ends.finish)
    if not itinerary.has_walk(network, request) { continue }

    expected = cost_and_count(network, solve_by_paths(network, request, Int.max_value()))
    expect cost_and_count(network, solve_by_paths(network, request, rng.below(2))) == expected

    plain_rounds = if rng.chance(0.2) { rng.below(2) } else { Int.max_value() }
    pinned = solve_in_bulk(network, with_pinned_ends(network, request), plain_rounds)
    expect cost_and_count(network, with_freed_ends(network, request, pinned)) == expected
  }
}

test "a long walk's flow is as good as that of the paths" (seed: u32) {
  var rng = random.new(seed)
  network = network_of(drawn_form(edit rng, 1000).map(edge => (edge.from, edge.to, edge.cost)))
  ends: List<Int?> = [none, 0, 100]
  request = between(ends[rng.below(3)], ends[rng.below(3)])

  expected = solve_by_paths(network, request, network.edges.size.isqrt()).flow_in(network)
  found = cheapest_repeats(network, request)
  expect found.cost == expected.cost and found.repeats.sum() == expected.repeats.sum()
}

fn solve_by_paths(network: Network, request: Request<Int>, plain_rounds: Int) -> Solver {
  solve(network, request, plain_rounds, (edit solver) => solver.run_round(carry_on))
}

// The repeats' cost and their number.
fn cost_and_count(network: Network, solver: Solver) -> (i128, Int) {
  flow = solver.flow_in(network)
  for number, edge in network.edges {
    rise = flow.prices[edge.to] - flow.prices[edge.from]
    expect rise == edge.cost or (rise < edge.cost and flow.repeats[number] == 0)
  }

  (cost_of(network, flow.repeats), flow.repeats.sum())
}
