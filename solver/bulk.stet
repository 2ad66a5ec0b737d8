// Sends a flow in bulk, so that a round's work doesn't depend on how far the flow has to go.
//
// Each shortage is passed back toward the supplies, and joins any others that it meets, so an edge
// is crossed once for them all. A supply may be asked for more than it has, and is then short
// itself. But some shortage always meets a supply, so each round leaves less to be sent.
//
// Taking back a repeat is a shortcut that only one unit of flow can use, so a large supply could
// spend a round on each. A few *coarse* rounds leave out the small supplies and such shortcuts.

part of flow

// A coarse round may leave more to be sent than there was, so there are only a few.
const coarse_rounds = [8, 16, 32, 64]

fn solve_in_bulk(network: Network, request: Request<Int>, plain_rounds: Int) -> Solver {
  solve(network, request, plain_rounds, (edit solver) => solver.run_bulk_round())
}

fn Solver.run_bulk_round(edit self) {
  @rounds += 1
  if coarse_rounds.has(@rounds) { return @run_coarse_round() }

  if not @gather(:downstream, @move_prices(:downstream).order) {
    panic("there's a walk, so some surplus can get to a shortage")
  }

  _ = @gather(:upstream, @move_prices(:upstream).order)
}

fn Solver.run_coarse_round(edit self) {
  largest = @surpluses.map(surplus => surplus.abs()).max() else panic("there are nodes")
  for heading in Heading.all {
    reached = @move_prices(heading, least: largest.ceil_div(2)).order
    @take_back_slack_repeats()
    _ = @gather(heading, reached)
  }
}

// Passes each shortage to the nodes that a search reached earlier, along edges without slack, and
// returns whether it passed any.
fn Solver.gather(edit self, heading: Heading, reached: [Size]) -> Bool {
  var is_waiting = List.filled(@surpluses.size, false), has_sent = false
  for node in reached { is_waiting[node] = true }

  for here in reverse reached {
    is_waiting[here] = false
    for at in 0..@network.edges_at(here).size {
      if @supply(heading, here) >= 0 { break }

      edge = @network.edges_at(here)[at]
      earlier = @network.across(edge, here)
      if is_waiting[earlier] and @slack(heading, edge, earlier) == 0 {
        @send(heading, earlier, [edge], here, -@supply(heading, here))
        has_sent = true
      }
    }
  }

  has_sent
}
