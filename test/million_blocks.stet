// Keeps a ring of a million blocks full, and frees them in no order at all, which is the hardest
// load for it. If each request walked a lap, this would take hours.
import random
import straggler { Block, Ring }

const block_count = 1_000_000
const steps = 500_000
const largest = 2 << 20
const time_limit = 2m

fn main() {
  deadline = Clock.monotonic() + time_limit
  var rng = random.new(1), ring = Ring.new(block_count * largest / 2), live = List<Block>()
  for _ in 0..block_count + steps {
    if Clock.monotonic() > deadline { panic("requests are too slow in a full ring") }
    allocate_or_make_room(edit ring, edit live, edit rng)
  }

  islands = ring.report().islands.size
  if islands == 0 or islands != live.count(block => ring.is_island(block)) {
    panic("the report has {islands} islands")
  }

  live.sort_by_int(block => block.offset)
  var end = 0
  for block in live {
    if block.offset < end { panic("two blocks overlap at {block.offset}") }
    end = block.offset + block.size
    ring.free(block)
  }

  if end > ring.capacity { panic("a block crosses the end") }
  if ring.allocate(ring.capacity).offset != 0 { panic("the ring didn't come back whole") }
}

fn allocate_or_make_room(edit ring: Ring, edit live: List<Block>, edit rng: random.Rng) {
  size = rng.between(1, largest)
  loop {
    block = ring.allocate(size) catch :no_room {
      ring.free(live.swap_remove(rng.below(live.size)))
      continue
    }

    live.push(block)
    return
  }
}
