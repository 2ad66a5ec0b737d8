// Makes a walk cheaper, by changing the order in which it first travels its required edges.
//
// Each of those has a *port* at both ends, and there's one for the start and one for the finish.
// The walk is then a row of ports, in which a leg joins the first to the second, a required edge
// joins the second to the third, and so on. A *move* takes out a few legs, and joins their ports by
// shorter ones. As in Lin and Kernighan's method, it only tries legs to nearby ports.

import ../walk { Request }
import ./leg { Leg, legs_of }
import ./nearby { Nearby }
import ./network { Network }
import ./stitch { Route }

const legs_in_a_move = 4
const neighbor_count = 12
const max_passes = 8

// These are shared among the ports, so that the work grows no faster than the network. The first is
// for the edges that searches look at, and the second for the ports that one move may shift.
const search_budget = 1 << 24
const shift_budget = 1 << 31
const least_share = 256

// Ports are numbered by their place in the first walk, so in a directed one, legs lead from even
// ports to odd ones.
type Tour {
  // A free end has no node, and is at no distance from any port.
  nodes: List<Size?>,
  neighbors: List<List<Neighbor>> = [],
  leg_ends: List<LegEnd>,
  row: List<u32>,
  places: List<u32>,
}

data Neighbor { port: u32, distance: Int }

// What a port knows of its leg. Both of a leg's ports have its cost, and one of them says where to
// find its edges.
data LegEnd { cost: i128, path: Path }

type Path = elsewhere | in_route([Size]) | to_neighbor

// Returns the repeats of a walk that costs no more than the route.
pub fn improved(network: Network, request: Request<Int>, route: Route) -> List<Int> {
  var tour = Tour(network, request, route)
  var nearby = Nearby(request.direction, max(least_share, search_budget / tour.row.size))
  tour.find_neighbors(network, request, edit nearby)

  for _ in 0..max_passes {
    if not tour.try_every_leg() { break }
  }

  var repeats = List.filled(network.edges.size, 0)
  for port, end in tour.leg_ends {
    match end.path {
      :elsewhere => {}
      :in_route(edges) => for edge in edges { repeats[edge] += 1 }
      :to_neighbor => {
        from = tour.nodes[port] else continue
        to = tour.nodes[tour.mate(port)] else continue
        for edge in nearby.path(network, from, to) { repeats[edge] += 1 }
      }
    }
  }

  repeats
}

fn Tour.new(network: Network, request: Request<Int>, route: Route) -> Tour {
  var nodes = List<Size?>(), leg_ends = List<LegEnd>()
  for Leg { from, to, cost, edges } in legs_of(network, route) {
    nodes.extend([some(from), some(to)])
    leg_ends.extend([LegEnd { cost, path: :in_route(edges) }, LegEnd { cost, path: :elsewhere }])
  }

  // The first port is the start, and the last is the finish.
  if request.start is none { nodes[0] = none }
  if request.finish is none { nodes[nodes.size - 1] = none }

  row = List.filled_by(nodes.size, port => u32(port))
  Tour { nodes, leg_ends, row, places: row }
}

// Lists the nearest ports that a leg from each could lead to, nearest first.
fn Tour.find_neighbors(edit self, network: Network, request: Request<Int>, edit nearby: Nearby) {
  is_directed = request.direction == :directed
  var ports_at = Map<Size?, List<u32>>()
  for port, node in @nodes {
    if not is_directed or port % 2 == 1 { ports_at.get_or_insert(node, []).push(u32(port)) }
  }

  free_ends = ports_at.get(none)?.map(port => Neighbor { port, distance: 0 }) else []
  for port, node in @nodes {
    var found = List<Neighbor>()
    if node is some(origin) and (not is_directed or port % 2 == 0) {
      found.extend(free_ends)
      nearby.search(network, origin, (reached, distance) => {
        ports = ports_at.get(reached) else return false
        for other in ports.first_items(neighbor_count - found.size) {
          if other != port { found.push(Neighbor { port: other, distance }) }
        }

        found.size == neighbor_count
      })
    }

    @neighbors.push(found)
  }
}

// The port at the other end of this one's leg.
fn Tour.mate(self, port: Size) -> Size { @row[@places[port] ^ 1] }

// The length of a leg from one port to another, if they're near enough for it to be known.
fn Tour.distance(self, from: Size, to: Size) -> Int? {
  if @nodes[from] is none { return 0 }
  @neighbors[from].first_where(neighbor => neighbor.port == to)?.distance
}

// Returns whether it made any move.
fn Tour.try_every_leg(edit self) -> Bool {
  var has_moved = false
  for port in 0..@row.size {
    var chain: List<Size> = [@mate(port), port]
    if @try_chain(edit chain, @leg_ends[port].cost) { has_moved = true }
  }

  has_moved
}

// A *chain* lists the ports of a move. The first two lose their leg, the second gains one to the
// third, which loses its own to the fourth, and so on. `saving` is what that has saved so far. This
// tries to close the chain with a leg back to its first port, or else to make it longer.
fn Tour.try_chain(edit self, edit chain: List<Size>, saving: i128) -> Bool {
  size = chain.size
  last = chain[size - 1]
  if @distance(last, chain[0]) is some(distance) and distance < saving and @make_move(chain) {
    return true
  }

  if size == 2 * legs_in_a_move { return false }

  for at in 0..@neighbors[last].size {
    Neighbor { port, distance } = @neighbors[last][at]
    if distance >= saving { break }
    if chain.has(port) { continue }

    chain.push(port)
    chain.push(@mate(port))

    // allow(may-not-terminate): each call has one more leg, up to `legs_in_a_move`.
    if @try_chain(edit chain, saving - distance + @leg_ends[port].cost) { return true }
    chain.truncate(size)
  }

  false
}

// Returns false if the move would shift too many ports, or leave some in a loop of their own.
fn Tour.make_move(edit self, chain: [Size]) -> Bool {
  cuts = chain.map(port => Size(@places[port])).sorted()
  (first, last) = (cuts[0], cuts[cuts.size - 1])
  if last - first > max(least_share, shift_budget / @row.size) { return false }

  // From the first cut, take each new leg, and then the stretch of the row that it leads to.
  var stretches = List<(Size, Size)>(), here = first
  loop {
    link = chain.find(@row[here]) else panic("a cut is at one of the chain's ports")
    entry: Size =
      @places[chain[(if link % 2 == 1 { link + 1 } else { link - 1 }).floor_mod(chain.size)]]
    if entry == last { break }

    cut = cuts.find(entry) else panic("each of the chain's ports is at a cut")
    here = cuts[if cut % 2 == 1 { cut + 1 } else { cut - 1 }]
    stretches.push((entry, here))
  }

  if stretches.size < cuts.size / 2 - 1 { return false }

  var shifted = List<u32>()
  for (from, to) in stretches {
    if from < to {
      shifted.extend(@row[from..=to])
    } else {
      shifted.append(@row[to..=from].reversed())
    }
  }

  for at, port in shifted {
    @row[first + 1 + at] = port
    @places[port] = u32(first + 1 + at)
  }

  for link in 1..chain.size by 2 {
    (from, to) = (chain[link], chain[(link + 1) % chain.size])
    cost = @distance(from, to) else panic("a new leg leads to a neighbor")
    @leg_ends[from] = LegEnd { cost, path: :to_neighbor }
    @leg_ends[to] = LegEnd { cost, path: :elsewhere }
  }

  true
}
