// Why a walk has to pay for the moats that bounds.stet has checked.
//
// A *place* is a moat's position, and stands for the nodes whose home it is. So a moat surrounds
// the places from its own up to its end. A `count` limits a term to the first so many moats or
// nodes.

part of bounds

spec fn are_nested(moats: [Moat], count: Int) -> Bool {
  count <= moats.size
    and (every at in 0..count { moats[at].width >= 0 and at < moats[at].end <= moats.size })
    and every inner in 0..count {
      every outer in 0..inner {
        moats[outer].end <= inner or moats[outer].end >= moats[inner].end
      }
    }
}

// Whether the moats between two positions all end by this place.
spec fn are_closed(moats: [Moat], after: Int, before: Int, place: Int) -> Bool {
  0 <= after and before <= moats.size and every at in after + 1..before { moats[at].end <= place }
}

// The width of the moats around a place.
spec fn depth(moats: [Moat], count: Int, place: Int) -> Int {
  if count <= 0 or count > moats.size { return 0 }
  moat = moats[count - 1]
  depth(moats, count - 1, place) + if count - 1 <= place < moat.end { moat.width } else { 0 }
}

spec fn are_at_home(nest: Nest) -> Bool {
  nest.offsets.size == nest.homes.size and every node, home in nest.homes {
    home < nest.moats.size and 0 <= nest.offsets[node] <= nest.moats[home].width
  }
}

// How much of a moat's width lies between a node and the outside.
spec fn progress(nest: Nest, place: Int, node: Int) -> Int {
  moat = nest.moats.get(place) else return 0
  home = nest.homes.get(node) else return 0
  offset = nest.offsets.get(node) else return 0
  if home == place { moat.width - offset } else if place < home < moat.end { moat.width } else { 0 }
}

spec fn node_depth(nest: Nest, count: Int, node: Int) -> Int {
  if count <= 0 {
    0
  } else {
    node_depth(nest, count - 1, node) + progress(nest, count - 1, node)
  }
}

proof fn is_as_deep_as_its_home(nest: Nest, count: Int, node: Int) {
  require are_nested(nest.moats, nest.moats.size), are_at_home(nest)
  require 0 <= count <= nest.moats.size, 0 <= node < nest.homes.size

  claim node_depth(nest, count, node)
    == depth(nest.moats, count, nest.homes[node])
      - if count > nest.homes[node] { nest.offsets[node] } else { 0 }

  if count > 0 { is_as_deep_as_its_home(nest, count - 1, node) }
}

spec fn gap(first: Int, second: Int) -> Int { max(first - second, second - first) }

// How much of the moats' width lies between two nodes.
spec fn crossed(nest: Nest, count: Int, from: Int, to: Int) -> Int {
  if count <= 0 { return 0 }
  crossed(nest, count - 1, from, to)
    + gap(progress(nest, count - 1, from), progress(nest, count - 1, to))
}

spec fn fits(nest: Nest, edge: Edge<Int>) -> Bool {
  0 <= edge.from < nest.homes.size
    and 0 <= edge.to < nest.homes.size
    and crossed(nest, nest.moats.size, edge.from, edge.to) <= 2 * edge.cost
}

// An edge crosses none of the moats that are outside one that's around both its ends.
proof fn crosses_only_inner_moats(nest: Nest, count: Int, from: Int, to: Int, meeting: Int) {
  spec from_offset = if nest.homes[from] == meeting { nest.offsets[from] } else { 0 }
  spec to_offset = if nest.homes[to] == meeting { nest.offsets[to] } else { 0 }
  spec shared = depth(nest.moats, count, meeting)
    - if count > meeting { max(from_offset, to_offset) } else { 0 }

  require are_nested(nest.moats, nest.moats.size), are_at_home(nest)
  require 0 <= count <= nest.moats.size, 0 <= meeting < nest.moats.size
  require 0 <= from < nest.homes.size, meeting <= nest.homes[from] < nest.moats[meeting].end
  require 0 <= to < nest.homes.size, meeting <= nest.homes[to] < nest.moats[meeting].end

  claim crossed(nest, count, from, to)
    <= node_depth(nest, count, from) + node_depth(nest, count, to) - 2 * shared

  if count > 0 { crosses_only_inner_moats(nest, count - 1, from, to, meeting) }
}

// How many unbalanced nodes are at home in a range of places.
spec fn unbalanced_in(
  nest: Nest,
  edges: [Edge<Int>],
  request: Request<Int>,
  count: Int,
  low: Int,
  high: Int,
) -> Int {
  if count <= 0 or count > nest.homes.size { return 0 }
  is_one = low <= nest.homes[count - 1] < high and walk.is_unbalanced(edges, request, count - 1)
  unbalanced_in(nest, edges, request, count - 1, low, high) + Int(is_one)
}

proof fn unbalanced_add_up(
  nest: Nest,
  edges: [Edge<Int>],
  request: Request<Int>,
  count: Int,
  low: Int,
  high: Int,
) {
  require 0 <= low <= high

  claim unbalanced_in(nest, edges, request, count, 0, 0) == 0
  claim unbalanced_in(nest, edges, request, count, 0, high)
    == unbalanced_in(nest, edges, request, count, 0, low)
      + unbalanced_in(nest, edges, request, count, low, high)

  if count > 0 {
    unbalanced_add_up(nest, edges, request, count - 1, low, high)
  }
}

spec fn is_odd(nest: Nest, edges: [Edge<Int>], request: Request<Int>, place: Int) -> Bool {
  moat = nest.moats.get(place) else return false
  moat.width == 0 or unbalanced_in(nest, edges, request, nest.homes.size, place, moat.end) % 2 != 0
}

spec fn has_odd_moats(nest: Nest, edges: [Edge<Int>], request: Request<Int>) -> Bool {
  (every place in 0..nest.moats.size { is_odd(nest, edges, request, place) })
    and every node, offset in nest.offsets {
      if walk.is_unbalanced(edges, request, node) { offset == 0 }
    }
}

// All that the check finds out, apart from what the edges cost.
spec fn is_sound(nest: Nest, edges: [Edge<Int>], request: Request<Int>) -> Bool {
  are_nested(nest.moats, nest.moats.size)
    and are_at_home(nest)
    and has_odd_moats(nest, edges, request)
}

// Whether an edge is optional, or has both its ends within this depth.
spec fn is_no_deeper(nest: Nest, edge: Edge<Int>, deepest: Int) -> Bool {
  edge.is_optional
    or (node_depth(nest, nest.moats.size, edge.from) <= deepest
      and node_depth(nest, nest.moats.size, edge.to) <= deepest)
}

// A walk's repeats and transits cost at least the moats' widths, less those around its free ends.
proof fn pays_for_the_moats(
  nest: Nest,
  edges: [Edge<Int>],
  request: Request<Int>,
  steps: [Step<Int>],
  deepest: Int,
) {
  spec all = nest.moats.size

  require walk.is_covering_walk(edges, request, steps), steps.size > 0
  require is_sound(nest, edges, request), every edge in edges { fits(nest, edge) }
  require ends.has_tight_ends(edges, request, steps),
    every edge in edges { is_no_deeper(nest, edge, deepest) }

  claim 2 * (
    steps.sum(step => step.cost) - edges.sum(edge => if edge.is_optional { 0 } else { edge.cost })
  )
    >= nest.moats.sum(moat => moat.width)
      - (if request.start is none { deepest } else { 0 })
      - (if request.finish is none { deepest } else { 0 })

  slacks = edges.map(edge => 2 * edge.cost - crossed(nest, all, edge.from, edge.to))
  sums.is_at_least_edges(edges, steps, slacks)
  prove every step in steps {
    sums.weight_of(step, slacks) == 2 * step.cost - crossed(nest, all, step.from, step.to)
  }

  prove steps.sum(step => sums.weight_of(step, slacks))
    == 2 * steps.sum(step => step.cost) - steps.sum(step => crossed(nest, all, step.from, step.to))

  prove range_list(0, edges.size).sum(at => if edges[at].is_optional { 0 } else { slacks[at] })
    == edges.sum(edge => if edge.is_optional {
      0
    } else {
      2 * edge.cost - crossed(nest, all, edge.from, edge.to)
    })

  repeats_cross_the_moats(nest, all, edges, request, steps)
}

proof fn repeats_cross_the_moats(
  nest: Nest,
  count: Int,
  edges: [Edge<Int>],
  request: Request<Int>,
  steps: [Step<Int>],
) {
  require walk.is_covering_walk(edges, request, steps), steps.size > 0
  require is_sound(nest, edges, request), 0 <= count <= nest.moats.size

  claim steps.sum(step => crossed(nest, count, step.from, step.to))
      - edges.sum(edge => if edge.is_optional {
        0
      } else {
        crossed(nest, count, edge.from, edge.to)
      })
    >= nest.moats[..count].sum(moat => moat.width)
      - (if request.start is none { node_depth(nest, count, steps[0].from) } else { 0 })
      - (if request.finish is none { node_depth(nest, count, steps[steps.size - 1].to) } else { 0 })

  if count > 0 {
    place = count - 1
    width = nest.moats[place].width
    repeats_cross_the_moats(nest, place, edges, request, steps)
    repeats_cross_a_moat(nest, place, width, edges, request, steps)
    prove every node: Int { 0 <= progress(nest, place, node) <= width }
    prove steps.sum(step => crossed(nest, count, step.from, step.to))
      == steps.sum(step => crossed(nest, place, step.from, step.to))
        + steps.sum(step => waded(nest, place, width, step.from, step.to))
    prove edges.sum(edge => if edge.is_optional {
      0
    } else {
      crossed(nest, count, edge.from, edge.to)
    })
      == edges.sum(edge => if edge.is_optional {
        0
      } else {
        crossed(nest, place, edge.from, edge.to)
      })
        + edges.sum(edge => if edge.is_optional {
          0
        } else {
          waded(nest, place, width, edge.from, edge.to)
        })
  }
}

// How much of a moat's outer `band` lies between two nodes.
spec fn waded(nest: Nest, place: Int, band: Int, from: Int, to: Int) -> Int {
  gap(min(progress(nest, place, from), band), min(progress(nest, place, to), band))
}

// The nodes that are at least this far across a moat.
spec fn beyond(nest: Nest, place: Int, line: Int) -> [Bool] {
  range_list(0, nest.homes.size).map(node => progress(nest, place, node) >= line)
}

// Each unit of a moat's width is a line around the same unbalanced nodes.
proof fn repeats_cross_a_moat(
  nest: Nest,
  place: Int,
  band: Int,
  edges: [Edge<Int>],
  request: Request<Int>,
  steps: [Step<Int>],
) {
  spec start_progress = progress(nest, place, steps[0].from)
  spec finish_progress = progress(nest, place, steps[steps.size - 1].to)

  require walk.is_covering_walk(edges, request, steps), steps.size > 0
  require is_sound(nest, edges, request), 0 <= place < nest.moats.size
  require 0 <= band <= nest.moats[place].width
  decreases band

  claim steps.sum(step => waded(nest, place, band, step.from, step.to))
      - edges.sum(edge => if edge.is_optional {
        0
      } else {
        waded(nest, place, band, edge.from, edge.to)
      })
    >= band
      - (if request.start is none { min(start_progress, band) } else { 0 })
      - (if request.finish is none { min(finish_progress, band) } else { 0 })

  prove every node: Int { progress(nest, place, node) >= 0 }
  if band > 0 {
    repeats_cross_a_moat(nest, place, band - 1, edges, request, steps)
    inside = beyond(nest, place, band)
    prove every node: Int {
      parity.has(inside, node) == (progress(nest, place, node) >= band)
    }

    has_the_same_unbalanced_nodes(nest, place, band, edges, request, nest.homes.size)
    parity.repeats_cross(inside, edges, request, steps)
    prove steps.sum(step => waded(nest, place, band, step.from, step.to))
      == steps.sum(step => waded(nest, place, band - 1, step.from, step.to))
        + steps.sum(step => parity.crossing(inside, step.from, step.to))
    prove edges.sum(edge => if edge.is_optional {
      0
    } else {
      waded(nest, place, band, edge.from, edge.to)
    })
      == edges.sum(edge => if edge.is_optional {
        0
      } else {
        waded(nest, place, band - 1, edge.from, edge.to)
      })
        + edges.sum(edge => if edge.is_optional {
          0
        } else {
          parity.crossing(inside, edge.from, edge.to)
        })
  } else {
    prove steps.sum(step => waded(nest, place, band, step.from, step.to)) == 0
    prove edges.sum(edge => if edge.is_optional {
      0
    } else {
      waded(nest, place, band, edge.from, edge.to)
    }) == 0
  }
}

proof fn has_the_same_unbalanced_nodes(
  nest: Nest,
  place: Int,
  line: Int,
  edges: [Edge<Int>],
  request: Request<Int>,
  count: Int,
) {
  require is_sound(nest, edges, request), 0 <= place < nest.moats.size
  require 0 < line <= nest.moats[place].width, 0 <= count <= nest.homes.size

  claim parity.unbalanced_among(beyond(nest, place, line), edges, request, count)
    == unbalanced_in(nest, edges, request, count, place, nest.moats[place].end)

  if count > 0 {
    has_the_same_unbalanced_nodes(nest, place, line, edges, request, count - 1)
  }
}
