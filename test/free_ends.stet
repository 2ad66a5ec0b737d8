// Times the plans of large menus with an end left out, against their round trips.

import postman { Edge, Quality, plan_directed }

import ../bench/shapes { menu }
import ../tests/stopwatch { Stopwatch }

// Plans a round trip from screen 0, and then with only that start, only that finish, and no ends.
// It panics if one of those takes more than a few times as long as the round trip.
fn plan_with_all_ends(edges: [Edge<Int>]) -> List<(Int, Quality)> {
  var plans = List<(Int, Quality)>(), times = List<Duration>()
  ends: List<(Int?, Int?)> = [(0, 0), (0, none), (none, 0), (none, none)]
  for (start, finish) in ends {
    stopwatch = Stopwatch()
    plan = plan_directed(edges, start, finish)
    times.push(stopwatch.elapsed())
    plans.push((plan.cost, plan.quality))

    Console.print("{edges.size} edges: {plans}, in {times}")
    if times.any(time => time > times[0] * 5) { panic("a free end took too long") }
  }

  plans
}

fn main() {
  var sparse = menu(200_000)
  for number in 0..sparse.size { sparse[number].is_optional = number % 11 != 0 }

  [(14_373_602_657, _), (14_372_952_797, _), _, (14_372_552_853, _)] = plan_with_all_ends(sparse)
    else panic("a menu with an eleventh of its edges required has the wrong cost")

  [(611_096_442_850, :optimal), _, (611_095_776_229, :optimal), (611_095_776_229, :optimal)] =
    plan_with_all_ends(menu(666_667)) else panic("a menu of a million edges has the wrong cost")
}
