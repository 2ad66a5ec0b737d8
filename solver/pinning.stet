// Pins a walk's free ends until the rest of its flow is known, and then moves them.
//
// A free end is a shortcut to every node, which only one unit of flow can use. Each round's paths
// would all go by it, and the round would send next to nothing. Moving it afterward takes one path.

part of flow

// If there's a walk, a free start can be on a piece anywhere in the first district that has one,
// and a free finish in the last. Where it can, this makes a round trip, so that leaving out an end
// is never much more work than that.
fn with_pinned_ends(network: Network, request: Request<Int>) -> Request<Int> {
  if request.start is not none and request.finish is not none { return request }

  districts = network.districts()
  nodes = network.piece_nodes()
  start = request.start else nodes.max_by(node => districts[node]) else panic("there's a piece")
  finish = request.finish else nodes.min_by(node => districts[node]) else panic("there's a piece")
  if districts[start] != districts[finish] { return Request { ..request, start, finish } }

  home = request.start else finish
  Request { ..request, start: home, finish: home }
}

// Takes the flow that was found with pinned ends, and moves each of those to where it's cheapest.
fn with_freed_ends(network: Network, request: Request<Int>, take pinned: Solver) -> Solver {
  if request.start is not none and request.finish is not none { return pinned }

  var solver = Solver { ..Solver(network, request), rounds: pinned.rounds }
  for number, edge in network.edges {
    solver.send(:downstream, edge.from, [number], edge.to, pinned.repeats[number])
  }

  // These prices for the two added nodes leave their edges with slack.
  prices = pinned.prices[..network.node_count()]
  highest = prices.max() else panic("there are nodes")
  lowest = prices.min() else panic("there are nodes")
  solver.prices = prices + [highest, lowest]

  while not solver.is_balanced() { solver.run_round(carry_on) }

  solver
}
