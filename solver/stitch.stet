// Joins a network's edges and their repeats into one walk, by Hierholzer's algorithm.

import ../walk { Request }
import ./network { Network }
import ./search { search_by }

// A walk, as the node where it begins and the edges that it takes.
pub data Route { origin: Size, order: List<Size> }

// Returns a route that takes each required edge once, and each edge `repeats[edge]` more times.
// Those trips have to balance every node but the walk's ends. Any that aren't connected to the
// origin are left out.
pub fn stitch(network: Network, request: Request<Int>, repeats: [Int]) -> Route {
  origin = origin_of(network, request, repeats)
  var trips_left = List.filled_by(repeats.size, edge => network.trips(repeats, edge))
  var used_up_at = List.filled(network.node_count(), 0)

  // Walk until there's no way on, and then back up, looking for a side trip that was passed. The
  // edges that are backed over form the end of the route, last first.
  var pending = List<Size>(), order = List<Size>(), here: Size = origin
  loop {
    if network.edges_at(here).get(used_up_at[here]) is some(edge) {
      is_wrong_way = request.direction == :directed and network.edges[edge].from != here
      if is_wrong_way or trips_left[edge] == 0 {
        used_up_at[here] += 1
        continue
      }

      trips_left[edge] -= 1
      pending.push(edge)
      here = network.across(edge, here)
    } else {
      last = pending.pop() else break
      order.push(last)
      here = network.across(last, here)
    }
  }

  order.reverse()
  Route { origin, order }
}

// A free start is at a node that the repeats leave unbalanced. If there's none, the walk is closed.
pub fn origin_of(network: Network, request: Request<Int>, repeats: [Int]) -> Size {
  if request.start is some(start) { return start }

  for node, surplus in network.surpluses(edge => network.trips(repeats, edge)) {
    can_start = match request.direction {
      :directed => surplus < 0
      :undirected => surplus % 2 != 0 and request.finish != node
    }

    if can_start { return node }
  }

  request.finish else network.is_on_piece.find(true) else panic("an empty walk has no origin")
}

// The edges by which a directed walk with these repeats could first get to each node. Each begins
// at the origin, or where an earlier one ends.
pub fn spanning_tree(network: Network, origin: Size, repeats: [Int]) -> List<Size> {
  paths = search_by(network, :along, [origin], edge => {
    if network.trips(repeats, edge) > 0 { i128(0) } else { none }
  })

  paths.order.filter_map(node => paths.last_edges[node].map(edge => Size(edge)))
}
