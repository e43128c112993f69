// Times plain requests and frees with nothing parked, and then with one byte parked. The blocks are
// freed in no order, so that most requests have to search, which is where parking costs the most.
import random
import straggler { Block, Ring }

const block_count = 100_000
const largest = 1_000_000
const steps = 2_000_000

// How much of the ring `block_count` blocks would take.
table Load  | percent: Int | title: Str {
  crowded   | 80           | "80% full"
  kept_full | 100          | "kept full"
}

type Churn { ring: Ring, rng: random.Rng, live: List<Block> = [] }

fn Churn.free_any(edit self) { @ring.free(@live.swap_remove(@rng.below(@live.size))) }

// One allocation and one free, with any refusals before them.
fn Churn.step(edit self) {
  size = @rng.between(1, largest)
  if @live.size == block_count { @free_any() }
  loop {
    block = @ring.allocate(size) catch :no_room {
      @free_any()
      continue
    }

    @live.push(block)
    return
  }
}

fn nanoseconds_per_step(load: Load, should_park: Bool) -> Int {
  ring = Ring.new(block_count * largest / 2 * 100 / load.percent)
  var churn = Churn { ring, rng: random.new(1) }
  if should_park { _ = churn.ring.park(1) }
  for _ in 0..10 * block_count { churn.step() }  // These scatter the blocks.

  start = Clock.monotonic()
  for _ in 0..steps { churn.step() }
  (Clock.monotonic() - start).micros() * 1000 / steps
}

fn main() {
  for load in Load.all {
    without = nanoseconds_per_step(load, should_park: false)
    parked = nanoseconds_per_step(load, should_park: true)
    Console.print("{load.title}: {without} ns a step, or {parked} ns with a byte parked")
  }
}
