// Times every request while a roomy pipeline grows to two million blocks. Each has room at the
// head, or just past an island or the region's end, so none may take anything like as long as going
// through the blocks would.
import straggler { Block, Ring }
import ./timing { quickest_of_each }

const depth = 2_000_000
const size = 1000
const blocks_per_straggler = 1000
const limit = 2ms

fn time_requests() -> List<Duration> {
  var ring = Ring.new(depth * size * 5 / 4), working = Deque<Block>(), times = List<Duration>()
  for n in 0..2 * depth {
    if working.size == depth and working.pop_front() is some(oldest) { ring.free(oldest) }

    start = Clock.monotonic()
    block = ring.allocate(size)
    times.push(Clock.monotonic() - start)
    if n % blocks_per_straggler != 0 { working.push_back(block) }
  }

  times
}

fn main() {
  longest = quickest_of_each(() => time_requests()).max() else panic("there were requests")
  Console.print("the longest request: {longest}")
  if longest > limit { panic("an ordinary request took {longest}") }
}
