// Draws the moats which show that an exact pairing is the cheapest, by Sebő's theorem.
//
// Take the pairing's first item, and give each node a *level*: what the cheapest repeats would cost
// if that item were moved there. That's the least, over its possible partners, of the distance to
// the partner plus the cost of pairing the rest. So it's when a ripple arrives, if one sets out
// from each partner after that cost as a delay. The theorem says that each patch which the ripples
// have covered is odd, and that the cheapest repeats cross its edge just once. So it can be a moat.
//
// The exception is a patch that has touched the *ground*, which is even from then on. With no free
// end, the ground is the first item's own node. With two, it's the second of them, which is at no
// distance from any unbalanced node. A stray that's alone spreads until it gets to the piece.

import ../bounds { Moat, Nest }
import ../walk { Edge }
import ./imbalance { Imbalance }
import ./nesting { Nesting }
import ./network { Network }
import ./search { Paths, search }

// The level at which two ripples meet, in halves of a unit of cost. A ripple is known by its
// partner's position, and the ground comes after the last.
data Link { level: i128, first: Size, second: Size }

// `rest_costs` is from the Pairing for this imbalance. The unbalanced nodes have to be connected.
pub fn moats(network: Network, imbalance: Imbalance, rest_costs: [i128]) -> Nest {
  if imbalance.nodes.size <= imbalance.free_ends and imbalance.stray is none {
    return no_moats(network)
  }

  partners = imbalance.nodes[if imbalance.free_ends == 0 { 1 } else { 0 }..]
  delays = rest_costs.last_items(partners.size)
  paths = search(network, partners, (edge, _) => i128(network.edges[edge].cost), delays)

  // The ripple that reaches each node first.
  var ripples = List.filled(network.node_count(), u8(0))
  for ripple, node in partners { ripples[node] = u8(ripple) }
  for node in paths.order {
    ripples[node] = ripples[network.across(paths.last_edges[node] else continue, node)]
  }

  var links = first_meetings(network, paths, ripples)
  ground = partners.size
  if imbalance.free_ends == 0 {
    node = imbalance.nodes[0]
    links.push(Link { level: 2 * level_of(paths, node), first: ripples[node], second: ground })
  } else if imbalance.free_ends == 2 {
    for first, delay in delays {
      links.push(Link { level: rest_costs[0] + delay, first, second: ground })
    }
  } else if partners.size == 1 {
    nearest =
      paths.order.first_where(node => network.is_on_piece[node]) else panic("it isn't cut off")
    links.push(Link { level: 2 * level_of(paths, nearest), first: 0, second: ground })
  }

  Nest { moats, homes: innermost, .. } = around_patches(delays, links)

  // Each node is as far out through its ripple's moats as it is from where that set out. One on a
  // moat's outer bank is put outside it, since the ground may be there, and is unbalanced.
  parents = List.filled_by(moats.size, moat => around_both(moats, max(moat - 1, 0), moat))
  var homes = List<u32>(), offsets = List<i128>()
  for node, ripple in ripples {
    // A node that no ripple reaches is outside all the moats.
    var home = u32(0), offset = i128(0)
    if paths.distances[node] is some(level) {
      (home, offset) = (innermost[ripple], 2 * (level - delays[ripple]))
    }

    while home > 0 and offset >= moats[home].width {
      offset -= moats[home].width
      home = parents[home]
    }

    homes.push(home)
    offsets.push(min(offset, moats[home].width))
  }

  meetings = network.edges.map(edge => around_both(moats, homes[edge.from], homes[edge.to]))
  Nest { moats, homes, offsets, meetings }
}

fn level_of(paths: Paths, node: Size) -> i128 {
  paths.distances[node] else panic("the node is connected to the unbalanced ones")
}

// A link for each two ripples that meet along an edge, at the lowest level that they do.
fn first_meetings(network: Network, paths: Paths, ripples: [u8]) -> List<Link> {
  var levels = Map<(u8, u8), i128>()
  for Edge { from, to, cost, .. } in network.edges {
    if ripples[from] == ripples[to] { continue }
    level = level_of(paths, from) + cost + level_of(paths, to)
    edit lowest = levels.get_or_insert((ripples[from], ripples[to]), level)
    lowest = min(lowest, level)
  }

  levels.map(((first, second), level) => Link { level, first, second })
}

// A moat for each patch, from the level at which it forms to the one at which it joins another. The
// Nest's nodes are the ripples and the ground.
fn around_patches(delays: [i128], links: [Link]) -> Nest {
  ground = delays.size
  var nesting = Nesting(ground + 1), formed_at = delays.map(delay => 2 * delay) + [0]
  for Link { level, first, second } in links.sorted_by(link => link.level) {
    roots = [nesting.root_of(first), nesting.root_of(second)]
    if roots[0] == roots[1] { continue }

    for root in roots {
      if root != nesting.root_of(ground) { nesting.set_width(root, level - formed_at[root]) }
    }

    formed_at[nesting.merge(first, second)] = level
  }

  nesting.finish([])
}

// The innermost moat that's around two others, or is one of them.
fn around_both(moats: [Moat], first: Size, second: Size) -> u32 {
  var moat = min(first, second)
  while moats[moat].end <= max(first, second) { moat -= 1 }
  u32(moat)
}

// This is enough when there are no repeats.
fn no_moats(network: Network) -> Nest {
  Nest {
    moats: [Moat { width: 0, end: 1 }],
    homes: List.filled(network.node_count(), u32(0)),
    offsets: List.filled(network.node_count(), i128(0)),
    meetings: List.filled(network.edges.size, u32(0)),
  }
}
