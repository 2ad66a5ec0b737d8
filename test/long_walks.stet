// Asks for walks that would take gigabytes or hours, and checks that they're refused without them.

import postman { Edge, Problem, plan_directed }
import unix

import ../bench/shapes { form, long_line }

fn is_refused(edges: [Edge<Int>], expected: Str) -> Bool {
  plan = plan_directed(edges, start: 0, finish: 0) catch problem {
    if "{problem}" != expected { Log.line("expected {expected}, and not {problem}") }
    return "{problem}" == expected
  }

  Log.line("expected {expected}, and not a plan of {plan.steps.size} steps")
  false
}

// Whether the program has kept within these limits so far.
fn has_used_under(cpu: Duration, megabytes: Int) -> Bool {
  :ok(user, system, peak) = Process.resource_usage() else panic("a process can read its own usage")
  used = Duration.from_ms((user + system) / 1000)
  if used < cpu and peak < megabytes * 1_000_000 { return true }

  Log.line("the refusals took {used} and {peak / 1_000_000} MB")
  false
}

fn main() -> u8 {
  backward_form = form(100_000, 1).map(edge => Edge { ..edge, from: edge.to, to: edge.from })
  verdicts = [
    is_refused(form(20_000, 10.pow(12)), "{Problem.too_costly}"),
    is_refused(form(20_000, 1), "the walk would need 199990000 repeats"),
    is_refused(form(6326, 1), "the walk would need 20005975 repeats"),
    is_refused(form(100_000, 10.pow(12)), "{Problem.too_costly}"),
    is_refused(backward_form, "the walk would need 4999950000 repeats"),
    is_refused(long_line(30_000), "the walk would need 99990000 repeats"),
    has_used_under(cpu: 10s, megabytes: 200),
  ]

  if verdicts.has(false) { 1 } else { 0 }
}
