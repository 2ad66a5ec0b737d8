// Sends a flow in bulk, so that a round's work doesn't depend on how far the flow has to go.
//
// Each shortage is passed back toward the supplies, and joins any others that it meets, so an edge
// is crossed once for them all. A supply may be asked for more than it has, and is then short
// itself. But some shortage always meets a supply, so each round leaves less to be sent.

part of flow

fn Solver.run_bulk_round(edit self) fails Stuck {
  @rounds += 1
  reached = @move_prices(:downstream).order
  if not @gather(:downstream, reached) { fail Stuck { is_trapped: @flags_for(reached) } }

  _ = @gather(:upstream, @move_prices(:upstream).order)
}

// Passes each shortage to the nodes that a search reached earlier, along edges without slack, and
// returns whether it passed any.
fn Solver.gather(edit self, heading: Heading, reached: [Size]) -> Bool {
  var is_waiting = @flags_for(reached), has_sent = false
  for here in reverse reached {
    is_waiting[here] = false
    for at in 0..@network.edges_at(here).size {
      if @supply(heading, here) >= 0 { break }

      edge = @network.edges_at(here)[at]
      earlier = @network.across(edge, here)
      if is_waiting[earlier] and @slack(heading, edge, earlier) == 0 {
        @send(heading, earlier, [edge], here, -@supply(heading, here))
        has_sent = true
      }
    }
  }

  has_sent
}
