// Chooses the edge to blame when a directed network has no walk.
//
// A *trap* is a part of the network that no edge leads out of. It rules out a walk that has to get
// out of it, to a required edge or the finish. But not every edge into such a trap is at fault:
// the walk may be able to begin with one, and then a way back from it wouldn't help.

import graph

import ../walk { Edge, Request }
import ./itinerary { Hop }
import ./network { Network }
import ./search { Arrows, PathBack, search, search_by }

// An edge that needs a way back, and the traps that show it, each as a flag for every node. The
// edge leads into the first trap, and the two at the positions in `blocking` rule out a walk. One
// trap may do for all three, and listing it once saves the caller from converting it again.
pub data DeadEnd { edge: Size, traps: List<List<Bool>>, blocking: (Size, Size) }

// Fails unless there's a walk. The required edges and the ends have to be connected, if directions
// are ignored.
pub fn check(network: Network, request: Request<Int>) fails DeadEnd {
  _ = itinerary.crossings(network, request) catch hop {
    if network.edges.all(edge => not edge.is_optional) { fail among_required(network, request) }

    edge = first_cure(network, request, suspects(network, request, hop))
    origins: List<Size> = [network.edges[edge].to, hop.from, hop.beyond]
    traps = origins.map(origin => reached(network, :along, origin))
    fail DeadEnd { edge, traps, blocking: (1, 2) }
  }
}

// An optional edge may lead into a trap and be of no use, so the blame is found by trial. This
// gives the suspects a way back one after another, and returns the one that makes a walk possible.
fn first_cure(network: Network, request: Request<Int>, suspects: [Size]) -> Size {
  ways_back = suspects.map(number => {
    edge = network.edges[number]
    Edge { from: edge.to, to: edge.from, cost: 0, is_optional: true }
  })

  edges = network.edges + ways_back
  sizes = List.filled_by(suspects.size, at => network.edges.size + at + 1)
  cure = sizes.partition_point(
    size => not itinerary.has_walk(Network(network.node_count(), copy edges[..size]), request)
  )
  suspects[cure]
}

// The edges that have no way back. If an end is at fault, then those into its trap come last, so
// that one of them is blamed. Otherwise, those that would mend the hop soonest come first.
fn suspects(network: Network, request: Request<Int>, hop: Hop) -> List<Size> {
  paths = search(network, [hop.from], (edge, node) => i128(Int(network.edges[edge].from != node)))
  var is_on_path = List.filled(network.edges.size, false)
  for edge in PathBack(network, paths.last_edges, hop.to) { is_on_path[edge] = true }

  districts = network.districts()
  is_trapped = trap_of_an_end(network, request)
  var found = List<(Bool, Bool, Size)>()
  for number, edge in network.edges {
    if districts[edge.from] == districts[edge.to] { continue }
    is_way_in = is_trapped is some(flags) and flags[edge.to] and not flags[edge.from]
    found.push((is_way_in, not is_on_path[number], number))
  }

  found.sorted().map(suspect => suspect.2)
}

// A trap that keeps the start from a required edge or the finish, or else one that keeps a required
// edge from the finish.
fn trap_of_an_end(network: Network, request: Request<Int>) -> List<Bool>? {
  if request.start is some(start) {
    is_reached = reached(network, :along, start)
    if network.piece_nodes().any(node => not is_reached[node])
        or not is_reached[request.finish else start] {
      return is_reached
    }
  }

  can_finish = reached(network, :against, try request.finish)
  if network.piece_nodes().all(node => can_finish[node]) { return none }
  can_finish.map(can => not can)
}

// With no optional edge, the blame is found without trials, which would take many times as long.
fn among_required(network: Network, request: Request<Int>) -> DeadEnd {
  if trap_of_an_end(network, request) is some(trap) { return first_way_in(network, trap) }

  // The ends aren't at fault, so some trap has several ways in. Two that join the same parts can't
  // both be taken, whatever else is mended, so one of those is blamed if there are any.
  is_trapped = trap_with_several_ways_in(network)
  var parts = graph.UnionFind.new(), ways_in = List<Size>()
  for number, edge in network.edges {
    if is_trapped[edge.from] == is_trapped[edge.to] {
      _ = parts.union(edge.from, edge.to)
    } else {
      ways_in.push(number)
    }
  }

  for edge in reverse ways_in {
    if not parts.union(network.edges[edge].from, network.edges[edge].to) {
      return with_one_trap(edge, is_trapped)
    }
  }

  first_way_in(network, is_trapped)
}

// The districts up to any number are a trap, since an edge never leads to a higher one.
fn trap_with_several_ways_in(network: Network) -> List<Bool> {
  districts = network.districts()
  var has_way_in = List.filled(network.node_count(), false)
  for edge in network.edges {
    for highest in districts[edge.to]..districts[edge.from] {
      if has_way_in[highest] { return districts.map(district => district <= highest) }
      has_way_in[highest] = true
    }
  }

  panic("districts that are in a row, with one edge from each to the next, have a walk")
}

// Flags the nodes that one leads to, or `against` the arrows, those that lead to it.
fn reached(network: Network, arrows: Arrows, origin: Size) -> List<Bool> {
  search_by(network, arrows, [origin], _ => i128(0)).distances.map(distance => distance is not none)
}

fn first_way_in(network: Network, is_trapped: [Bool]) -> DeadEnd {
  edge = network.edges.find_where(edge => not is_trapped[edge.from] and is_trapped[edge.to])
    else panic("a connected network has an edge into each trap")

  with_one_trap(edge, is_trapped)
}

fn with_one_trap(edge: Size, is_trapped: [Bool]) -> DeadEnd {
  DeadEnd { edge, traps: [copy is_trapped], blocking: (0, 0) }
}
