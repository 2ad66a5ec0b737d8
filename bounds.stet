// Checks a lower bound on the cost of an undirected walk, given some moats.
//
// A *moat* surrounds a set of nodes, and has a width. If an odd number of those nodes are
// unbalanced, a walk has to repeat an edge that crosses it, unless a free end is inside. So if no
// edge is cheaper than the moats that it crosses are wide, the repeats cost at least the width of
// all the moats, less that of the moats around each free end.
//
// Widths are in halves of a unit of cost.

part lemmas/crossings

import ./lemmas/sums
import ./walk { Edge, Request, Step }

// Moats are listed before those that are inside them, which come next, up to the position `end`.
pub data Moat { width: i128, end: u32 }

// The first moat is around all the others. `homes` has the position of the innermost moat around
// each node, and `meetings` that of the innermost around both ends of each edge.
pub data Nest { moats: List<Moat>, homes: List<u32>, meetings: List<u32> }

// Returns a cost that no walk is cheaper than, or none if the moats break the rules above.
pub fn least_cost(nest: Nest, edges: [Edge<Int>], request: Request<Int>) -> i128? {
  require edges.size > 0

  claim if result is some(bound) { walk.is_lower_bound(edges, request, bound) }

  Nest { moats, homes, .. } = nest
  depths = try depths_of(moats)
  if not fit_the_edges(nest, depths, edges) { return none }
  if not are_odd(moats, homes, edges, request) { return none }

  deepest = try depths.max()
  start_saving = if request.start is none { deepest } else { 0 }
  finish_saving = if request.finish is none { deepest } else { 0 }
  halves = moats.sum(moat => moat.width) - start_saving - finish_saving
  bound = edges.sum(edge => i128(edge.cost)) + halves / 2

  prove every steps: List<Step<Int>> {
    if walk.is_covering_walk(edges, request, steps) { bound <= steps.sum(step => step.cost) }
  } by {
    prove walk.travels(steps, 0)
    pays_for_the_moats(moats, homes, edges, request, steps, deepest)
  }

  bound
}

// The total width of each moat and those around it. It's none unless the moats are nested.
fn depths_of(moats: [Moat]) -> List<i128>? {
  claim if result is some(depths) {
    depths.size == moats.size
      and moats.size > 0
      and are_nested(moats, moats.size)
      and every place, each in depths { each == depth(moats, moats.size, place) }
  }

  outermost = try moats.first()
  if outermost.end != moats.size or outermost.width < 0 { return none }

  var depths: List<i128> = [outermost.width], parents: List<u32> = [0]
  for at in 1..moats.size {
    invariant depths.size == at and parents.size == at and are_nested(moats, at)
    invariant every place in 0..at { depths[place] == depth(moats, moats.size, place) }
    invariant every place in 1..at {
      parents[place] < place and are_closed(moats, parents[place], place, place)
    }

    var parent: Size = at - 1
    while moats[parent].end <= at {
      invariant parent < at and are_closed(moats, parent, at, at)

      parent = parents[parent]
    }

    moat = moats[at]
    if moat.width < 0 or moat.end <= at or moat.end > moats[parent].end { return none }
    proof adds_to_its_parent(moats, parent, at)
    depths.push(depths[parent] + moat.width)
    parents.push(u32(parent))
  }

  depths
}

// Whether each edge costs at least the width of the moats that it crosses.
fn fit_the_edges(nest: Nest, depths: [i128], edges: [Edge<Int>]) -> Bool {
  proved require depths.size == nest.moats.size and are_nested(nest.moats, nest.moats.size)
  proved require every place, each in depths { each == depth(nest.moats, nest.moats.size, place) }

  claim if result {
    every edge in edges { fits(nest.moats, nest.homes, edge) }
  }

  for at, edge in edges {
    invariant every earlier in edges[..at] { fits(nest.moats, nest.homes, earlier) }

    (from, to, meeting) = (nest.homes[edge.from], nest.homes[edge.to], nest.meetings[at])
    if min(from, to) < meeting or max(from, to) >= nest.moats[meeting].end { return false }
    if depths[from] + depths[to] - 2 * depths[meeting] > 2 * i128(edge.cost) { return false }
    proof crosses_only_inner_moats(nest.moats, nest.moats.size, from, to, meeting)
  }

  true
}

// Whether each moat that has any width is around an odd number of unbalanced nodes.
fn are_odd(moats: [Moat], homes: [u32], edges: [Edge<Int>], request: Request<Int>) -> Bool {
  claim if result {
    every at, moat in moats {
      moat.width == 0 or is_odd(homes, edges, request, at, moat.end)
    }
  }

  // How many ends of edges are at home in each moat, and then how many are in the moats before it.
  var ends = List.filled(moats.size, 0)
  for at, edge in edges {
    invariant ends.size == moats.size
    invariant every place, count in ends {
      count == ends_inside(homes, edges[..at], place, place + 1)
    }

    ends[homes[edge.from]] += 1
    ends[homes[edge.to]] += 1
  }

  var ends_before: List<Int> = [0]
  for at, count in ends {
    invariant ends_before.size == at + 1
    invariant every place, total in ends_before { total == ends_inside(homes, edges, 0, place) }

    proof ends_add_up(homes, edges, at, at + 1)
    ends_before.push(ends_before[at] + count)
  }

  for at, moat in moats {
    invariant every place in 0..at {
      moats[place].width == 0 or is_odd(homes, edges, request, place, moats[place].end)
    }

    if moat.width == 0 { continue }
    if moat.end < at { return false }
    proof ends_add_up(homes, edges, at, moat.end)
    has_start = request.start is some(start) and at <= homes[start] < moat.end
    has_finish = request.finish is some(finish) and at <= homes[finish] < moat.end
    count = ends_before[moat.end] - ends_before[at] + Int(has_start) + Int(has_finish)
    if count % 2 == 0 { return false }
  }

  true
}
