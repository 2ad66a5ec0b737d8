// Plans a snowplow's round of a village, and then a test of every transition in a menu.

import postman { Edge, Plan }

// The streets can be plowed in either direction, and their costs are lengths in meters.
const streets: List<Edge<Text>> = [
  Edge { from: "Depot", to: "Church", cost: 300 },
  Edge { from: "Depot", to: "Market", cost: 250 },
  Edge { from: "Church", to: "Market", cost: 400 },
  Edge { from: "Church", to: "School", cost: 150 },
  Edge { from: "Market", to: "School", cost: 200 },
  Edge { from: "School", to: "Farm", cost: 500 },
]

type Screen = home | settings | sound | about

// Each transition only goes one way, and its cost is a number of key presses.
const transitions: List<Edge<Screen>> = [
  Edge { from: :home, to: :settings, cost: 1 },
  Edge { from: :settings, to: :home, cost: 1 },
  Edge { from: :settings, to: :sound, cost: 2 },
  Edge { from: :settings, to: :about, cost: 3 },
  Edge { from: :sound, to: :settings, cost: 1 },
  Edge { from: :about, to: :home, cost: 1 },
]

fn print_plan<Node: Shown>(title: Str, plan: Plan<Node>) {
  Console.print(title)
  for step in plan.steps {
    mark = if step.visit == :first { "" } else { " ({step.visit})" }
    Console.print("  {step.from} -> {step.to}{mark}")
  }

  verdict = match plan.quality {
    :optimal => "No walk is cheaper."
    :bounded(bound) => "No walk costs less than {bound}."
  }

  var sum = "{plan.edge_total} + {plan.repeat_cost()} for repeats"
  if plan.transit_cost() > 0 { sum.add(" + {plan.transit_cost()} for transits") }
  Console.print("  {sum} = {plan.cost}. {verdict}")
}

fn main() {
  print_plan(
    "Plowing, and back to the depot:",
    postman.plan_undirected(streets, start: "Depot", finish: "Depot"),
  )
  print_plan("Plowing, and stopping anywhere:", postman.plan_undirected(streets, start: "Depot"))
  print_plan("Testing the menu:", postman.plan_directed(transitions, start: :home, finish: :home))
}
