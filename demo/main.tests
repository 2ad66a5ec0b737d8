import system { FakeLog, FakeStdout }

test "the demo prints three plans" {
  var stdout = FakeStdout.new()
  code = with Console = edit stdout, Log = FakeLog.new() { main() }
  expect code == 0
  expect stdout.out.utf8_lossy() == """
    Plowing, and back to the depot:
      Depot -> Church
      Church -> Market
      Market -> School
      School -> Church
      Church -> School (repeat)
      School -> Farm
      Farm -> School (repeat)
      School -> Market (repeat)
      Market -> Depot
      1800 + 850 for repeats = 2650. No walk is cheaper.
    Plowing, and stopping anywhere:
      Depot -> Church
      Church -> Market
      Market -> Depot
      Depot -> Market (repeat)
      Market -> School
      School -> Church
      Church -> School (repeat)
      School -> Farm
      1800 + 400 for repeats = 2200. No walk is cheaper.
    Testing the menu:
      home -> settings
      settings -> home
      home -> settings (repeat)
      settings -> sound
      sound -> settings
      settings -> about
      about -> home
      9 + 1 for repeats = 10. No walk is cheaper.

    """
}
