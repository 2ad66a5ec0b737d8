// Chooses the cheapest repeats for an undirected network that has few unbalanced nodes. Those are
// the shortest paths between the nodes of the best pairing, which is found by dynamic programming.

import ./imbalance { Imbalance }
import ./network { Network }
import ./search { flip_path, search }

// Time and memory grow by 60% with each node, and at this many they're seconds and hundreds of MB.
pub const max_nodes = 32

// Returns the number of repeats of each edge, which is 0 or 1. The network has to be connected.
pub fn cheapest_repeats(network: Network, imbalance: Imbalance) -> List<Int> {
  require imbalance.nodes.size <= max_nodes

  // A free end is one more thing to pair, at no distance from any other.
  nodes = imbalance.nodes
  count = nodes.size + imbalance.free_ends
  var distances = List.filled(count, List.filled(count, i128(0))), trees = List<List<u32?>>()
  for row, node in nodes {
    paths = search(network, [node], (edge, _) => i128(network.edges[edge].cost))
    for column, other in nodes {
      distances[row][column] = paths.distances[other] else panic("the network is connected")
    }

    trees.push(take paths.last_edges)
  }

  var repeats = List.filled(network.edges.size, 0)
  for (first, second) in best_pairs(distances) {
    if second < nodes.size {
      flip_path(network, trees[first], nodes[second], edit repeats)
    }
  }

  repeats
}

// The best way to pair a set of items: its total distance, and the partner of the set's first item.
data Choice { total: i128, partner: u8 }

// Pairs the rows of a table of distances so that the total is least. A pair's lower row is first.
fn best_pairs(distances: [List<i128>]) -> List<(Size, Size)> {
  var known = Map<u64, Choice>(), pairs = List<(Size, Size)>()
  var unpaired = (u64(1) << distances.size) - 1
  while unpaired != 0 {
    first = unpaired.trailing_zeros()
    partner = best_choice(distances, unpaired, edit known).partner
    pairs.push((first, partner))
    unpaired ^= (u64(1) << first) | (u64(1) << partner)
  }

  pairs
}

// `unpaired` has a bit for each item. Since the first is always the one to be paired next, only a
// Fibonacci number of sets ever come up, and not all that the bits could spell.
fn best_choice(distances: [List<i128>], unpaired: u64, edit known: Map<u64, Choice>) -> Choice {
  if known.get(unpaired) is some(choice) { return choice }

  first = unpaired.trailing_zeros()
  others = unpaired & (unpaired - 1)
  var best: Choice? = none, untried = others
  while untried != 0 {
    partner = untried.trailing_zeros()
    untried &= untried - 1

    rest = others ^ (u64(1) << partner)

    // allow(may-not-terminate): each call has two fewer items, so it's at most 17 deep.
    rest_total = if rest == 0 { 0 } else { best_choice(distances, rest, edit known).total }
    total = distances[first][partner] + rest_total

    // A tie goes to the later partner, so that a free end is used before a free path.
    if total <= (best?.total else total) { best = Choice { total, partner: u8(partner) } }
  }

  choice = best else panic("there's an even number of items")
  known[unpaired] = choice
  choice
}
