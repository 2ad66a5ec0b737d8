// Checks a lower bound on the cost of an undirected walk, given some moats.
//
// A *moat* surrounds a set of nodes, and has a width. If an odd number of those nodes are
// unbalanced, a walk has to cross it by a repeat or a transit, unless a free end is inside. So if
// no edge is cheaper than the moats that it crosses are wide, those cost at least the width of all
// the moats, less that of the moats around each free end. Nothing is gained by having a free end
// anywhere but on a required edge.
//
// Widths are in halves of a unit of cost.

part lemmas/crossings

import ./lemmas/ends
import ./lemmas/parity
import ./lemmas/sums
import ./solver/imbalance
import ./walk { Edge, Request, Step }

// Moats are listed before those that are inside them, which come next, up to the position `end`.
pub data Moat { width: i128, end: u32 }

// The first moat is around all the others. `homes` has the position of the innermost moat around
// each node, and `meetings` that of the innermost around both ends of each edge. A balanced node
// may be in the water of its home, and `offsets` has how far out it is from the inner bank.
pub data Nest { moats: List<Moat>, homes: List<u32>, offsets: List<i128>, meetings: List<u32> }

// Returns a cost that no walk is cheaper than, or none if the moats break the rules above.
pub fn least_cost(nest: Nest, edges: [Edge<Int>], request: Request<Int>) -> i128? {
  require not walk.can_stay(edges, request)

  claim if result is some(bound) { walk.is_lower_bound(edges, request, bound) }

  if edges.any(edge => edge.cost < 0) { return none }

  depths = try depths_of(nest.moats)
  if not has_offsets_in_range(nest) { return none }
  if not fits_the_edges(nest, depths, edges) { return none }
  if not has_only_odd_moats(nest, edges, request) { return none }

  deepest = deepest_end(nest, depths, edges)
  start_saving = if request.start is none { deepest } else { 0 }
  finish_saving = if request.finish is none { deepest } else { 0 }
  halves = nest.moats.sum(moat => moat.width) - start_saving - finish_saving
  bound = walk.edge_total(edges) + (halves + 1).floor_div(2)

  prove every steps: List<Step<Int>> {
    if walk.is_covering_walk(edges, request, steps) { bound <= steps.sum(step => step.cost) }
  } by {
    ends.trimming_loses_nothing(edges, request, steps)
    pays_for_the_moats(nest, edges, request, ends.trimmed(edges, request, steps), deepest)
  }

  bound
}

// The greatest width of the moats around either end of a required edge.
fn deepest_end(nest: Nest, depths: [i128], edges: [Edge<Int>]) -> i128 {
  proved require depths.size == nest.moats.size and are_nested(nest.moats, nest.moats.size)
  proved require every place, each in depths { each == depth(nest.moats, nest.moats.size, place) }
  proved require are_at_home(nest)

  claim every edge in edges { is_no_deeper(nest, edge, result) }

  var deepest = i128(0)
  for edge in edges {
    if edge.is_optional { continue }
    from_depth = depths[nest.homes[edge.from]] - nest.offsets[edge.from]
    to_depth = depths[nest.homes[edge.to]] - nest.offsets[edge.to]
    deepest = max(deepest, max(from_depth, to_depth))

    // These show that the depths in the claim are the ones worked out here.
    proof is_as_deep_as_its_home(nest, nest.moats.size, edge.from)
    proof is_as_deep_as_its_home(nest, nest.moats.size, edge.to)
  }

  deepest
}

// The total width of each moat and those around it. It's none unless the moats are nested.
fn depths_of(moats: [Moat]) -> List<i128>? {
  claim if result is some(depths) {
    depths.size == moats.size
      and moats.size > 0
      and are_nested(moats, moats.size)
      and every place, each in depths { each == depth(moats, moats.size, place) }
  }

  outermost = try moats.first()
  if outermost.end != moats.size or outermost.width < 0 { return none }

  var depths: List<i128> = [outermost.width], parents: List<u32> = [0]
  for at in 1..moats.size {
    // A moat's parent is the last earlier one that's still open, so all between them have ended.
    invariant every place in 1..at {
      parents[place] < place and are_closed(moats, parents[place], place, place)
    }

    var parent: Size = at - 1
    while moats[parent].end <= at { parent = parents[parent] }

    moat = moats[at]
    if moat.width < 0 or moat.end <= at or moat.end > moats[parent].end { return none }
    depths.push(depths[parent] + moat.width)
    parents.push(u32(parent))
  }

  depths
}

fn has_offsets_in_range(nest: Nest) -> Bool {
  claim if result { are_at_home(nest) }

  nest.offsets.size == nest.homes.size and every node, home in nest.homes {
    nest.moats.get(home) is some(moat) and 0 <= nest.offsets[node] <= moat.width
  }
}

// Whether each edge costs at least the width of the moats that it crosses.
fn fits_the_edges(nest: Nest, depths: [i128], edges: [Edge<Int>]) -> Bool {
  proved require depths.size == nest.moats.size and are_nested(nest.moats, nest.moats.size)
  proved require every place, each in depths { each == depth(nest.moats, nest.moats.size, place) }
  proved require are_at_home(nest)

  claim if result {
    every edge in edges { fits(nest, edge) }
  }

  for at, edge in edges {
    (from, to, meeting) = (nest.homes[edge.from], nest.homes[edge.to], nest.meetings[at])
    if min(from, to) < meeting or max(from, to) >= nest.moats[meeting].end { return false }

    from_depth = depths[from] - nest.offsets[edge.from]
    to_depth = depths[to] - nest.offsets[edge.to]
    from_shared = if from == meeting { from_depth } else { depths[meeting] }
    to_shared = if to == meeting { to_depth } else { depths[meeting] }
    if from_depth + to_depth - 2 * min(from_shared, to_shared) > 2 * i128(edge.cost) {
      return false
    }

    proof crosses_only_inner_moats(nest, nest.moats.size, edge.from, edge.to, meeting)

    // The lemma above speaks of each end's depth, and these show that it's the one worked out here.
    proof is_as_deep_as_its_home(nest, nest.moats.size, edge.from)
    proof is_as_deep_as_its_home(nest, nest.moats.size, edge.to)
  }

  true
}

// Whether each moat that has any width is around an odd number of unbalanced nodes, none of which
// is in its water.
fn has_only_odd_moats(nest: Nest, edges: [Edge<Int>], request: Request<Int>) -> Bool {
  proved require nest.offsets.size == nest.homes.size and are_nested(nest.moats, nest.moats.size)

  claim if result { has_odd_moats(nest, edges, request) }

  // How many unbalanced nodes are at home in each moat, and then in all the moats before each.
  var counts = List.filled(nest.moats.size, 0)
  for node, is_unbalanced in imbalance.unbalanced_flags(nest.homes.size, edges, request) {
    invariant every earlier in 0..node {
      if walk.is_unbalanced(edges, request, earlier) { nest.offsets[earlier] == 0 }
    }

    invariant every place, count in counts {
      count == unbalanced_in(nest, edges, request, node, place, place + 1)
    }

    if not is_unbalanced { continue }
    if nest.offsets[node] != 0 { return false }
    counts[nest.homes[node]] += 1
  }

  var counts_before: List<Int> = [0]
  for at, count in counts {
    invariant counts_before.size == at + 1
    invariant every place, total in counts_before {
      total == unbalanced_in(nest, edges, request, nest.homes.size, 0, place)
    }

    proof unbalanced_add_up(nest, edges, request, nest.homes.size, at, at + 1)
    counts_before.push(counts_before[at] + count)
  }

  for at, moat in nest.moats {
    if moat.width > 0 and (counts_before[moat.end] - counts_before[at]) % 2 == 0 { return false }
  }

  true
}
