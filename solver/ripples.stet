// Draws the moats which show that an exact pairing is the cheapest, by Sebő's theorem.
//
// Take the pairing's first item, and give each node a *level*: what the cheapest repeats would cost
// if that item were moved there. That's the least, over its possible partners, of the distance to
// the partner plus the cost of pairing the rest. So it's when a ripple arrives, if one sets out
// from each partner after that cost as a delay. The theorem says that each patch which the ripples
// have covered is odd, and that the cheapest repeats cross its edge just once. So it can be a moat.
//
// The exception is a patch that has touched the *ground*, which is even from then on. With no free
// end, the ground is the first item's own node. With two, it's the second of them, which is at no
// distance from any unbalanced node.

import ../bounds { Moat, Nest }
import ./imbalance { Imbalance }
import ./nesting { Nesting }
import ./network { Network }
import ./search { search }

// The level at which the patches around two nodes meet, in halves of a unit of cost.
data Link { level: i128, from: u32, to: u32 }

// `rest_costs` is from the Pairing for this imbalance. The network has to be connected.
pub fn moats(network: Network, imbalance: Imbalance, rest_costs: [i128]) -> Nest {
  if imbalance.nodes.size <= imbalance.free_ends { return no_moats(network) }

  partners = imbalance.nodes[if imbalance.free_ends == 0 { 1 } else { 0 }..]
  delays = rest_costs.last_items(partners.size)
  paths = search(network, partners, (edge, _) => i128(network.edges[edge].cost), delays)
  levels = paths.distances.map(level => level else panic("the network is connected"))

  var links = network.edges.map(edge => {
    link(edge.from, edge.to, levels[edge.from] + edge.cost + levels[edge.to])
  })

  ground = network.node_count()
  if imbalance.free_ends == 0 {
    first = imbalance.nodes[0]
    links.push(link(ground, first, 2 * levels[first]))
  } else if imbalance.free_ends == 2 {
    for node in partners { links.push(link(ground, node, rest_costs[0] + levels[node])) }
  }

  links.sort_by(each => each.level)

  var nesting = Nesting(ground + 1), formed_at = levels.map(level => 2 * level) + [0]
  for Link { level, from, to } in links {
    (first, second) = (nesting.root_of(from), nesting.root_of(to))
    if first == second { continue }

    grounded = nesting.root_of(ground)
    for root in [first, second] {
      if root != grounded { nesting.set_width(root, level - formed_at[root]) }
    }

    formed_at[nesting.merge(first, second)] = level
  }

  nesting.finish(network)
}

fn link(from: Size, to: Size, level: i128) -> Link { Link { level, from: u32(from), to: u32(to) } }

// This is enough when there are no repeats.
fn no_moats(network: Network) -> Nest {
  Nest {
    moats: [Moat { width: 0, end: 1 }],
    homes: List.filled(network.node_count(), u32(0)),
    offsets: List.filled(network.node_count(), i128(0)),
    meetings: List.filled(network.edges.size, u32(0)),
  }
}
