// Checks that both kinds of request stay quick among a million parked blocks.
import random
import straggler { Block, Ring }
import ./timing { batch_size, quickest_batch, quickest_of_each }

const few = 5000
const many = 1_000_000
const most_slowdown = 8
const lap_limit = 100us

// Each plain block is the only one, so the head has to go back with a million blocks parked.
fn time_turnover() -> Duration {
  start = Clock.monotonic()
  var ring = Ring.new(200_000_000), parked = List<Block>()
  for _ in 0..many { parked.push(ring.park(100)) }
  if parked[0].offset != 199_999_900 or parked[many - 1].offset != 100_000_000 {
    panic("the parked blocks aren't at the top")
  }

  for oldest in parked {
    ring.free(oldest)
    plain = ring.allocate(100)
    if plain.offset != 0 { panic("a plain block is at {plain.offset}") }
    if ring.park(100).offset != oldest.offset { panic("the hole at {oldest.offset} wasn't used") }
    if ring.is_island(plain) { panic("parking made an island") }
    ring.free(plain)
  }

  report = ring.report()
  if not report.islands.is_empty() or report.parked.size != many { panic("the report is wrong") }
  Clock.monotonic() - start
}

// The only room is below all the parked blocks, and each of those has a hole above it that's a byte
// too small.
fn time_past_holes(count: Int) -> Duration {
  var ring = Ring.new(200 * count + 100), fillers = List<Block>()
  for _ in 0..count {
    fillers.push(ring.park(99))
    _ = ring.park(101)
  }

  for filler in fillers { ring.free(filler) }
  quickest_batch(() => ring.free(ring.park(100)))
}

// Times the request that starts each lap of a roomy pipeline, which has to pass every parked block.
fn time_laps() -> List<Duration> {
  depth = 100_000
  var ring = Ring.new(100 * (many + 2 * depth)), rng = random.new(1)
  var working = Deque<Block>(), times = List<Duration>()
  for _ in 0..many { _ = ring.park(100) }
  for _ in 0..depth { working.push_back(ring.allocate(100)) }
  while times.size < 10 {
    pick = rng.below(8)
    ring.free(working[pick])
    working[pick] = working[0]
    _ = working.pop_front()

    start = Clock.monotonic()
    block = ring.allocate(100)
    if block.offset == 0 { times.push(Clock.monotonic() - start) }
    working.push_back(block)
  }

  times
}

fn main() {
  turnover = time_turnover()
  Console.print("parking a million blocks, and replacing each: {turnover}")
  if turnover >= 10s { panic("that's too slow") }

  (past_few, past_many) = (time_past_holes(few), time_past_holes(many))
  Console.print("{batch_size} parks past {few} holes: {past_few}, past {many}: {past_many}")
  if past_many > past_few * most_slowdown {
    panic("parking gets slower as the ring gets more blocks")
  }

  longest = quickest_of_each(() => time_laps()).max() else panic("there were laps")
  Console.print("the longest request that passed {many} parked blocks: {longest}")
  if longest > lap_limit { panic("a plain request went through the parked blocks") }
}
