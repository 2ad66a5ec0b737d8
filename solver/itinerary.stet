// Works out whether a directed network has a walk.
//
// A *district* is a strongly connected part of the network. A walk can go anywhere within one, but
// can't come back once it has left, so there's only one order for the districts that it has to
// visit. There's a walk if each *leg*, from one of those to the next, has a path.

import ../walk { Request }
import ./network { Network }
import ./search { PathBack, search_by }

// It leads from the start or the end of a required edge, to the finish or the beginning of another.
// `beyond` is where the walk would be once it had done that too.
pub data Leg { from: Size, to: Size, beyond: Size }

pub fn has_walk(network: Network, request: Request<Int>) -> Bool {
  _ = crossings(network, request) catch _ { return false }
  true
}

// Returns the optional edges that take a walk from one district to the next, or fails with a leg
// that has no path.
pub fn crossings(network: Network, request: Request<Int>) -> List<Size> fails Leg {
  districts = network.districts()
  legs = legs_of(network, request, districts)

  // No two legs set out from the same district or pass through it, so one search does for them all.
  var leg_through = List<u32?>.filled(network.node_count(), none)
  for number, leg in legs {
    if districts[leg.from] < districts[leg.to] { fail leg }
    for district in districts[leg.to] + 1..=districts[leg.from] {
      leg_through[district] = u32(number)
    }
  }

  paths = search_by(network, :along, legs.map(leg => leg.from), number => {
    edge = network.edges[number]
    is_same_leg = leg_through[districts[edge.to]] == leg_through[districts[edge.from]]
    if is_same_leg { i128(edge.cost) } else { none }
  })

  // For each leg, the length of its shortest path, and the edge by which that arrives.
  var arrivals = List<(i128, Size)?>.filled(legs.size, none)
  for number, edge in network.edges {
    leg = leg_through[districts[edge.from]] else continue
    if districts[edge.to] != districts[legs[leg].to] { continue }
    arrival: (i128, Size) = ((paths.distances[edge.from] else continue) + edge.cost, number)
    if arrivals[leg] is some(best) and best <= arrival { continue }
    arrivals[leg] = arrival
  }

  var found = List<Size>()
  for leg, arrival in arrivals {
    (_, last) = arrival else fail legs[leg]
    found.push(last)
    for number in PathBack(network, paths.last_edges, network.edges[last].from) {
      edge = network.edges[number]
      if districts[edge.from] != districts[edge.to] { found.push(number) }
    }
  }

  found
}

fn legs_of(network: Network, request: Request<Int>, districts: [u32]) -> List<Leg> {
  // Each stop is where a walk has to get to, and where it goes on from.
  var stops =
    network.edges.filter_map(edge => if edge.is_optional { none } else { (edge.from, edge.to) })
  stops.sort_by_int(((from, to)) => -(Int(districts[from]) * districts.size + districts[to]))
  if request.start is some(start) { stops.insert(0, (start, start)) }
  if request.finish is some(finish) { stops.push((finish, finish)) }

  var legs = List<Leg>()
  for at in 1..stops.size {
    leg = Leg { from: stops[at - 1].1, to: stops[at].0, beyond: stops[at].1 }
    if districts[leg.from] != districts[leg.to] { legs.push(leg) }
  }

  legs
}
