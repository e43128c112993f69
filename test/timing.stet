// How the scripts in this folder leave the machine's own pauses out of their times. This isn't a
// script itself.

const runs = 3
const batches = 8
pub const batch_size = 10_000

// Does a run three times, and keeps each call's quickest time. Every run has to time the same calls
// in the same order.
pub fn quickest_of_each<E>(run: fn() -> List<Duration> fails E) -> List<Duration> fails E {
  var quickest = run()
  for _ in 1..runs {
    for n, time in run() { quickest[n] = min(quickest[n], time) }
  }

  quickest
}

// Times several batches of a step that's too quick to time alone, and returns the quickest. That
// also leaves out any work that only the first step does, such as building an index.
pub fn quickest_batch<E>(step: fn() fails E) -> Duration fails E {
  var times = List<Duration>()
  for _ in 0..batches {
    start = Clock.monotonic()
    for _ in 0..batch_size { step() }
    times.push(Clock.monotonic() - start)
  }

  times.min() else panic("there were batches")
}
