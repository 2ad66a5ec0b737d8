// Chooses the cheapest repeats for an undirected network that has few unbalanced nodes. Those are
// the shortest paths between the nodes of the best pairing, which is found by dynamic programming.

import ./imbalance { Imbalance }
import ./network { Network }
import ./search { flip_path, search }

// Time and memory grow by 60% with each node, and at this many they're seconds and hundreds of MB.
pub const max_nodes = 32

// The *items* to pair are the free ends and then the unbalanced nodes. `repeats` is 0 or 1 for each
// edge. For each item after the first, `rest_costs` has the least cost of pairing all but those
// two.
pub data Pairing { repeats: List<Int>, rest_costs: List<i128> }

// The unbalanced nodes have to be connected.
pub fn cheapest_repeats(network: Network, imbalance: Imbalance) -> Pairing {
  // Ends that are off the piece take the place of free ones.
  require imbalance.nodes.size + imbalance.free_ends <= max_nodes + 2

  // A free end is at no distance from any item but a stray. A pair's distance is only read from its
  // lower row, so the last node needs no search.
  Imbalance { nodes, free_ends, stray } = imbalance
  count = free_ends + nodes.size
  var distances = List.filled(count, List.filled(count, i128(0))), trees = List<List<u32?>>()
  for row in free_ends..count - 1 {
    paths = search(network, [nodes[row - free_ends]], (edge, _) => i128(network.edges[edge].cost))
    for column in row + 1..count {
      distances[row][column] =
        paths.distances[nodes[column - free_ends]] else panic("they are connected")
    }

    trees.push(take paths.last_edges)
  }

  var from_piece = List<u32?>()
  if stray is some(node) {
    paths = search(network, network.piece_nodes(), (edge, _) => i128(network.edges[edge].cost))
    column = free_ends + (nodes.find(node) else panic("a stray is unbalanced"))
    distances[0][column] = paths.distances[node] else panic("it isn't cut off")
    from_piece = take paths.last_edges
  }

  var known = Map<u64, Choice>(), repeats = List.filled(network.edges.size, 0)
  for (first, second) in best_pairs(distances, edit known) {
    if first >= free_ends {
      flip_path(network, trees[first - free_ends], nodes[second - free_ends], edit repeats)
    } else if stray is some(node) and nodes[second - free_ends] == node {
      flip_path(network, from_piece, node, edit repeats)
    }
  }

  var rest_costs = List<i128>()
  for partner in 1..count {
    rest = all_items(count) ^ 1 ^ (u64(1) << partner)
    rest_costs.push(if rest == 0 { 0 } else { best_choice(distances, rest, edit known).total })
  }

  Pairing { repeats, rest_costs }
}

// The best way to pair a set of items: its total distance, and the partner of the set's first item.
data Choice { total: i128, partner: u8 }

fn all_items(count: Size) -> u64 { (u64(1) << count) - 1 }

// Pairs the rows of a table of distances so that the total is least. A pair's lower row is first.
fn best_pairs(distances: [List<i128>], edit known: Map<u64, Choice>) -> List<(Size, Size)> {
  var pairs = List<(Size, Size)>(), unpaired = all_items(distances.size)
  while unpaired != 0 {
    first = unpaired.trailing_zeros()
    partner = best_choice(distances, unpaired, edit known).partner
    pairs.push((first, partner))
    unpaired ^= (u64(1) << first) | (u64(1) << partner)
  }

  pairs
}

// `unpaired` has a bit for each item. Since the first is always the one to be paired next, only a
// Fibonacci number of sets ever come up, and not all that the bits could spell.
fn best_choice(distances: [List<i128>], unpaired: u64, edit known: Map<u64, Choice>) -> Choice {
  if known.get(unpaired) is some(choice) { return choice }

  first = unpaired.trailing_zeros()
  others = unpaired & (unpaired - 1)
  var best: Choice? = none, untried = others
  while untried != 0 {
    partner = untried.trailing_zeros()
    untried &= untried - 1

    rest = others ^ (u64(1) << partner)

    // allow(may-not-terminate): each call has two fewer items, so it's at most 17 deep.
    rest_total = if rest == 0 { 0 } else { best_choice(distances, rest, edit known).total }
    total = distances[first][partner] + rest_total

    // A tie goes to the later partner, so that a free end is used before a free path.
    if total <= (best?.total else total) { best = Choice { total, partner: u8(partner) } }
  }

  choice = best else panic("there's an even number of items")
  known[unpaired] = choice
  choice
}
