// Why a walk has to pay for the moats that bounds.stet has checked.
//
// A *place* is a moat's position, and stands for the nodes whose home it is. So a moat surrounds
// the places from its own up to its end. A `count` limits a term to the first so many moats.

part of bounds

spec fn home(homes: [u32], node: Int) -> Int { homes.get(node) else 0 }

// 1 if the place is in the range, and otherwise 0.
spec fn inside(place: Int, low: Int, high: Int) -> Int { Int(low <= place < high) }

spec fn are_nested(moats: [Moat], count: Int) -> Bool {
  count <= moats.size
    and (every at in 0..count { moats[at].width >= 0 and at < moats[at].end <= moats.size })
    and every inner in 0..count {
      every outer in 0..inner {
        moats[outer].end <= inner or moats[outer].end >= moats[inner].end
      }
    }
}

// Whether the moats between two positions all end by this place.
spec fn are_closed(moats: [Moat], after: Int, before: Int, place: Int) -> Bool {
  0 <= after and before <= moats.size and every at in after + 1..before { moats[at].end <= place }
}

// The width of the moats around a place.
spec fn depth(moats: [Moat], count: Int, place: Int) -> Int {
  if count <= 0 or count > moats.size { return 0 }
  moat = moats[count - 1]
  depth(moats, count - 1, place) + if count - 1 <= place < moat.end { moat.width } else { 0 }
}

// The width of the moats that are around just one of two places.
spec fn crossed(moats: [Moat], count: Int, from: Int, to: Int) -> Int {
  if count <= 0 or count > moats.size { return 0 }
  moat = moats[count - 1]
  crossed(moats, count - 1, from, to) + toll(moat.width, count - 1, moat.end, from, to)
}

spec fn toll(width: Int, low: Int, high: Int, from: Int, to: Int) -> Int {
  if inside(from, low, high) != inside(to, low, high) { width } else { 0 }
}

spec fn fits(moats: [Moat], homes: [u32], edge: Edge<Int>) -> Bool {
  home(homes, edge.from) < moats.size
    and home(homes, edge.to) < moats.size
    and crossed(moats, moats.size, home(homes, edge.from), home(homes, edge.to)) <= 2 * edge.cost
}

spec fn ends_inside(homes: [u32], edges: [Edge<Int>], low: Int, high: Int) -> Int {
  edges.sum(
    edge => inside(home(homes, edge.from), low, high) + inside(home(homes, edge.to), low, high)
  )
}

spec fn end_inside(homes: [u32], end: Int?, low: Int, high: Int) -> Int {
  if end is some(node) { inside(home(homes, node), low, high) } else { 0 }
}

spec fn is_odd(
  homes: [u32],
  edges: [Edge<Int>],
  request: Request<Int>,
  low: Int,
  high: Int,
) -> Bool {
  given = end_inside(homes, request.start, low, high) + end_inside(homes, request.finish, low, high)
  (ends_inside(homes, edges, low, high) + given) % 2 != 0
}

proof fn ends_add_up(homes: [u32], edges: [Edge<Int>], low: Int, high: Int) {
  require 0 <= low <= high

  claim ends_inside(homes, edges, 0, high)
    == ends_inside(homes, edges, 0, low) + ends_inside(homes, edges, low, high)
}

proof fn adds_to_its_parent(moats: [Moat], parent: Int, at: Int) {
  require 0 <= parent < at < moats.size, at < moats[at].end, at < moats[parent].end
  require are_nested(moats, at), are_closed(moats, parent, at, at)

  claim depth(moats, moats.size, at) == depth(moats, moats.size, parent) + moats[at].width

  adds_to_its_parent_so_far(moats, moats.size, parent, at)
}

proof fn adds_to_its_parent_so_far(moats: [Moat], count: Int, parent: Int, at: Int) {
  require 0 <= count <= moats.size
  require 0 <= parent < at < moats.size, at < moats[at].end, at < moats[parent].end
  require are_nested(moats, at), are_closed(moats, parent, at, at)

  claim depth(moats, count, at)
    == depth(moats, count, parent) + if count > at { moats[at].width } else { 0 }

  if count > 0 { adds_to_its_parent_so_far(moats, count - 1, parent, at) }
}

// An edge crosses none of the moats that are around a moat that's around both its ends.
proof fn crosses_only_inner_moats(moats: [Moat], count: Int, from: Int, to: Int, meeting: Int) {
  require 0 <= count <= moats.size, are_nested(moats, moats.size), 0 <= meeting < moats.size
  require meeting <= from < moats[meeting].end, meeting <= to < moats[meeting].end

  claim crossed(moats, count, from, to)
    <= depth(moats, count, from) + depth(moats, count, to) - 2 * depth(moats, count, meeting)

  if count > 0 {
    crosses_only_inner_moats(moats, count - 1, from, to, meeting)
  }
}

// A walk's repeats cost at least the moats' widths, less those around its free ends.
proof fn pays_for_the_moats(
  moats: [Moat],
  homes: [u32],
  edges: [Edge<Int>],
  request: Request<Int>,
  steps: [Step<Int>],
  deepest: Int,
) {
  require walk.is_covering_walk(edges, request, steps), steps.size > 0
  require every moat in moats { moat.width >= 0 }
  require every edge in edges { fits(moats, homes, edge) }
  require every at, moat in moats {
    moat.width == 0 or is_odd(homes, edges, request, at, moat.end)
  }

  require every place in 0..moats.size { depth(moats, moats.size, place) <= deepest }

  claim 2 * (steps.sum(step => step.cost) - edges.sum(edge => edge.cost))
    >= moats.sum(moat => moat.width)
      - (if request.start is none { deepest } else { 0 })
      - (if request.finish is none { deepest } else { 0 })

  slacks = edges.map(
    edge => 2 * edge.cost - crossed(moats, moats.size, home(homes, edge.from), home(homes, edge.to))
  )
  sums.is_at_least_edges(steps, slacks)
  repeats_cross_the_moats(moats, moats.size, homes, edges, request, steps)
  prove every step in steps {
    sums.weight_of(step, slacks)
      == 2 * step.cost - crossed(moats, moats.size, home(homes, step.from), home(homes, step.to))
  } by {
    is_crossed_either_way(moats, moats.size, home(homes, step.from), home(homes, step.to))
  }

  prove steps.sum(step => sums.weight_of(step, slacks))
    == 2 * steps.sum(step => step.cost) - crossed_by_steps(moats, moats.size, homes, steps)
  prove slacks.sum()
    == 2 * edges.sum(edge => edge.cost) - crossed_by_edges(moats, moats.size, homes, edges)
  prove depth(moats, moats.size, home(homes, steps[0].from)) <= deepest
  prove depth(moats, moats.size, home(homes, steps[steps.size - 1].to)) <= deepest
}

proof fn is_crossed_either_way(moats: [Moat], count: Int, from: Int, to: Int) {
  claim crossed(moats, count, from, to) == crossed(moats, count, to, from)
}

spec fn crossed_by_steps(moats: [Moat], count: Int, homes: [u32], steps: [Step<Int>]) -> Int {
  steps.sum(step => crossed(moats, count, home(homes, step.from), home(homes, step.to)))
}

spec fn crossed_by_edges(moats: [Moat], count: Int, homes: [u32], edges: [Edge<Int>]) -> Int {
  edges.sum(edge => crossed(moats, count, home(homes, edge.from), home(homes, edge.to)))
}

proof fn repeats_cross_the_moats(
  moats: [Moat],
  count: Int,
  homes: [u32],
  edges: [Edge<Int>],
  request: Request<Int>,
  steps: [Step<Int>],
) {
  spec first = home(homes, steps[0].from)
  spec last = home(homes, steps[steps.size - 1].to)

  require 0 <= count <= moats.size, steps.size > 0, walk.is_covering_walk(edges, request, steps)
  require every moat in moats { moat.width >= 0 }
  require every at, moat in moats {
    moat.width == 0 or is_odd(homes, edges, request, at, moat.end)
  }

  claim crossed_by_steps(moats, count, homes, steps) - crossed_by_edges(moats, count, homes, edges)
    >= moats[..count].sum(moat => moat.width)
      - (if request.start is none { depth(moats, count, first) } else { 0 })
      - (if request.finish is none { depth(moats, count, last) } else { 0 })

  if count > 0 {
    repeats_cross_the_moats(moats, count - 1, homes, edges, request, steps)
    moat = moats[count - 1]
    repeats_cross_a_moat(moat.width, count - 1, moat.end, homes, edges, request, steps)
    prove crossed_by_steps(moats, count, homes, steps)
      == crossed_by_steps(moats, count - 1, homes, steps)
        + steps_toll(moat.width, count - 1, moat.end, homes, steps)
    prove crossed_by_edges(moats, count, homes, edges)
      == crossed_by_edges(moats, count - 1, homes, edges)
        + edges_toll(moat.width, count - 1, moat.end, homes, edges)
  }
}

spec fn steps_toll(width: Int, low: Int, high: Int, homes: [u32], steps: [Step<Int>]) -> Int {
  steps.sum(step => toll(width, low, high, home(homes, step.from), home(homes, step.to)))
}

spec fn edges_toll(width: Int, low: Int, high: Int, homes: [u32], edges: [Edge<Int>]) -> Int {
  edges.sum(edge => toll(width, low, high, home(homes, edge.from), home(homes, edge.to)))
}

// A walk crosses an odd moat more often than the edges do, unless it has a free end inside.
proof fn repeats_cross_a_moat(
  width: Int,
  low: Int,
  high: Int,
  homes: [u32],
  edges: [Edge<Int>],
  request: Request<Int>,
  steps: [Step<Int>],
) {
  spec has_free_start = request.start is none and low <= home(homes, steps[0].from) < high
  spec has_free_finish =
    request.finish is none and low <= home(homes, steps[steps.size - 1].to) < high

  require steps.size > 0, walk.is_covering_walk(edges, request, steps)
  require width >= 0, width == 0 or is_odd(homes, edges, request, low, high)

  claim steps_toll(width, low, high, homes, steps) - edges_toll(width, low, high, homes, edges)
    >= if has_free_start or has_free_finish { 0 } else { width }

  crossings = edges.map(edge => toll(1, low, high, home(homes, edge.from), home(homes, edge.to)))
  sums.is_at_least_edges(steps, crossings)
  prove every step in steps {
    sums.weight_of(step, crossings)
      == toll(1, low, high, home(homes, step.from), home(homes, step.to))
  }

  prove steps_toll(1, low, high, homes, steps) >= edges_toll(1, low, high, homes, edges)
  steps_cross_as_their_ends_do(low, high, homes, steps)
  edges_cross_as_their_ends_do(low, high, homes, edges)
  prove width == 0
    or has_free_start
    or has_free_finish
    or steps_toll(1, low, high, homes, steps) > edges_toll(1, low, high, homes, edges)
  sum_scaled(
    steps,
    width,
    step => toll(1, low, high, home(homes, step.from), home(homes, step.to)),
    step => toll(width, low, high, home(homes, step.from), home(homes, step.to)),
  )
  sum_scaled(
    edges,
    width,
    edge => toll(1, low, high, home(homes, edge.from), home(homes, edge.to)),
    edge => toll(width, low, high, home(homes, edge.from), home(homes, edge.to)),
  )
}

proof fn steps_cross_as_their_ends_do(low: Int, high: Int, homes: [u32], steps: [Step<Int>]) {
  require steps.size > 0, walk.is_continuous(steps)

  claim steps_toll(1, low, high, homes, steps) % 2
    == toll(1, low, high, home(homes, steps[0].from), home(homes, steps[steps.size - 1].to))

  if steps.size > 1 {
    steps_cross_as_their_ends_do(low, high, homes, steps[..steps.size - 1])
  }
}

proof fn edges_cross_as_their_ends_do(low: Int, high: Int, homes: [u32], edges: [Edge<Int>]) {
  claim edges_toll(1, low, high, homes, edges) % 2 == ends_inside(homes, edges, low, high) % 2

  if edges.size > 0 {
    edges_cross_as_their_ends_do(low, high, homes, edges[..edges.size - 1])
  }
}
