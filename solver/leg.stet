// Splits a route at its first visits.
//
// A *leg* leads from the first visit of one required edge to that of the next. The first leg sets
// out from the route's origin, and the last leads to where it ends. So the legs hold all of the
// route's repeats, and each can be swapped for another path between the same nodes.

import ./network { Network }
import ./stitch { Route }

// A leg has no edges if one first visit comes straight after another.
pub data Leg { from: Size, to: Size, cost: i128, edges: [Size] }

// There's one more leg than the route has first visits.
pub fn legs_of(network: Network, route: Route) -> List<Leg> {
  from route

  var is_done = network.edges.map(edge => edge.is_optional), legs = List<Leg>()
  var here = route.origin, from = route.origin, began = 0, cost = i128(0)
  for at, edge in route.order {
    there = network.across(edge, here)
    if is_done[edge] {
      cost += network.edges[edge].cost
    } else {
      legs.push(Leg { from, to: here, cost, edges: route.order[began..at] })
      (is_done[edge], from, began, cost) = (true, there, at + 1, 0)
    }

    here = there
  }

  legs.push(Leg { from, to: here, cost, edges: route.order[began..] })
  legs
}
