// Times the calls that the scripts in test/ make. It goes by the processor's time, since they run
// side by side.

import unix

pub type Stopwatch { began: Duration }

pub fn Stopwatch.new() -> Stopwatch { Stopwatch { began: processor_time() } }

pub fn Stopwatch.elapsed(self) -> Duration { processor_time() - @began }

fn processor_time() -> Duration {
  :ok(user, system, _) = Process.resource_usage() else panic("a process can read its own usage")
  Duration.from_ms((user + system) / 1000)
}
