// Measures the calls that the scripts in test/ make. Time goes by the processor's, since they run
// side by side.

import unix

pub type Stopwatch { began: Duration }

pub fn Stopwatch.new() -> Stopwatch { Stopwatch { began: usage().time } }

pub fn Stopwatch.elapsed(self) -> Duration { usage().time - @began }

// The most bytes that the program has had at once.
pub fn peak_memory() -> Int { usage().peak_memory }

type Usage { time: Duration, peak_memory: Int }

fn usage() -> Usage {
  :ok(user, system, peak) = Process.resource_usage() else panic("a process can read its own usage")
  Usage { time: Duration.from_ms((user + system) / 1000), peak_memory: peak }
}
