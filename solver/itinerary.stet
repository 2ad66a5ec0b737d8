// Works out whether a directed network has a walk.
//
// A *district* is a strongly connected part of the network. A walk can go anywhere within one, but
// can't come back once it has left, so there's only one order for the districts that it has to
// visit. There's a walk if each *hop*, from one of those to the next, has a path.

import ../walk { Request }
import ./network { Network }
import ./search { PathBack, search_by }

// It leads from the start or the end of a required edge, to the finish or the beginning of another.
// `beyond` is where the walk would be once it had done that too.
pub data Hop { from: Size, to: Size, beyond: Size }

pub fn has_walk(network: Network, request: Request<Int>) -> Bool {
  _ = crossings(network, request) catch _ { return false }
  true
}

// Returns the optional edges that take a walk from one district to the next, or fails with a hop
// that has no path.
pub fn crossings(network: Network, request: Request<Int>) -> List<Size> fails Hop {
  districts = network.districts()
  hops = hops_of(network, request, districts)

  // No two hops set out from the same district or pass through it, so one search does for them all.
  var hop_through = List<u32?>.filled(network.node_count(), none)
  for number, hop in hops {
    if districts[hop.from] < districts[hop.to] { fail hop }
    for district in districts[hop.to] + 1..=districts[hop.from] {
      hop_through[district] = u32(number)
    }
  }

  paths = search_by(network, :along, hops.map(hop => hop.from), number => {
    edge = network.edges[number]
    is_same_hop = hop_through[districts[edge.to]] == hop_through[districts[edge.from]]
    if is_same_hop { i128(edge.cost) } else { none }
  })

  // For each hop, the length of its shortest path, and the edge by which that arrives.
  var arrivals = List<(i128, Size)?>.filled(hops.size, none)
  for number, edge in network.edges {
    hop = hop_through[districts[edge.from]] else continue
    if districts[edge.to] != districts[hops[hop].to] { continue }
    arrival: (i128, Size) = ((paths.distances[edge.from] else continue) + edge.cost, number)
    if arrivals[hop] is some(best) and best <= arrival { continue }
    arrivals[hop] = arrival
  }

  var found = List<Size>()
  for hop, arrival in arrivals {
    (_, last) = arrival else fail hops[hop]
    found.push(last)
    for number in PathBack(network, paths.last_edges, network.edges[last].from) {
      edge = network.edges[number]
      if districts[edge.from] != districts[edge.to] { found.push(number) }
    }
  }

  found
}

fn hops_of(network: Network, request: Request<Int>, districts: [u32]) -> List<Hop> {
  // Each stop is where a walk has to get to, and where it goes on from.
  var stops =
    network.edges.filter_map(edge => if edge.is_optional { none } else { (edge.from, edge.to) })
  stops.sort_by_int(((from, to)) => -(Int(districts[from]) * districts.size + districts[to]))
  if request.start is some(start) { stops.insert(0, (start, start)) }
  if request.finish is some(finish) { stops.push((finish, finish)) }

  var hops = List<Hop>()
  for at in 1..stops.size {
    hop = Hop { from: stops[at - 1].1, to: stops[at].0, beyond: stops[at].1 }
    if districts[hop.from] != districts[hop.to] { hops.push(hop) }
  }

  hops
}
