// Nothing is gained by having a free end anywhere but on a required edge.

import ../walk { Edge, Request, Step, is_covering_walk, is_required }

// Whether there's a step, and the one at each free end is along a required edge.
pub spec fn has_tight_ends(edges: [Edge<Int>], request: Request<Int>, steps: [Step<Int>]) -> Bool {
  steps.size > 0
    and (request.start is not none or is_required(edges, steps[0].edge))
    and (request.finish is not none or is_required(edges, steps[steps.size - 1].edge))
}

// The walk, without any transits at its free ends.
pub spec fn trimmed(edges: [Edge<Int>], request: Request<Int>, steps: [Step<Int>]) -> [Step<Int>] {
  if steps.is_empty() or has_tight_ends(edges, request, steps) { return steps }
  if request.start is none and not is_required(edges, steps[0].edge) {
    trimmed(edges, request, steps[1..])
  } else {
    trimmed(edges, request, steps[..steps.size - 1])
  }
}

pub proof fn trimming_loses_nothing(edges: [Edge<Int>], request: Request<Int>, steps: [Step<Int>]) {
  spec rest = trimmed(edges, request, steps)

  require is_covering_walk(edges, request, steps), not is_covering_walk(edges, request, [])
  require every edge in edges { edge.cost >= 0 }

  claim is_covering_walk(edges, request, rest) and has_tight_ends(edges, request, rest)
  claim rest.size <= steps.size and rest.sum(step => step.cost) <= steps.sum(step => step.cost)

  if steps.size > 0 and not has_tight_ends(edges, request, steps) {
    if request.start is none and not is_required(edges, steps[0].edge) {
      trimming_loses_nothing(edges, request, steps[1..])
    } else {
      trimming_loses_nothing(edges, request, steps[..steps.size - 1])
    }
  }
}
