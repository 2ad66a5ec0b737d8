import system { FakeLog, FakeStdout }

test "the demo prints three plans" {
  var stdout = FakeStdout.new()
  code = with Console = edit stdout, Log = FakeLog.new() { main() }
  expect code == 0
  expect stdout.out.utf8_lossy() == """
    Plowing, and back to the depot:
      Depot -> Church
      Church -> Market
      Market -> School
      School -> Church
      Church -> School (repeat)
      School -> Farm
      Farm -> School (repeat)
      School -> Market (repeat)
      Market -> Depot
      1800 + 850 for repeats = 2650. No walk is cheaper.
    Plowing, and stopping anywhere:
      Depot -> Church
      Church -> Market
      Market -> Depot
      Depot -> Market (repeat)
      Market -> School
      School -> Church
      Church -> School (repeat)
      School -> Farm
      1800 + 400 for repeats = 2200. No walk is cheaper.
    Testing the menu:
      home -> settings
      settings -> home
      home -> settings (repeat)
      settings -> sound
      sound -> settings
      settings -> about
      about -> home
      9 + 1 for repeats = 10. No walk is cheaper.

    """
}

test "a plan's transits are marked, and counted in its sum" {
  lanes: List<Edge<Text>> = [
    Edge { from: "Depot", to: "Farm", cost: 500 },
    Edge { from: "Farm", to: "Depot", cost: 200, is_optional: true },
  ]

  var stdout = FakeStdout.new()
  with Console = edit stdout {
    print_plan("Plowing:", postman.plan_directed(lanes, start: "Depot", finish: "Depot"))
  }

  expect stdout.out.utf8_lossy() == """
    Plowing:
      Depot -> Farm
      Farm -> Depot (transit)
      500 + 0 for repeats + 200 for transits = 700. No walk is cheaper.

    """
}
