// Checks that resizing stays quick among a million blocks.
import straggler { Ring }

const capacity = 200_000_000
const count = 1_000_000
const time_limit = 10s

fn main() {
  start = Clock.monotonic()
  var ring = Ring.new(capacity), blocks = List.filled_by(count, _ => ring.allocate(200))
  if ring.live_bytes != capacity { panic("the blocks don't fill the ring") }

  for size in [100, 150] {
    for edit block in blocks { block = ring.resize(block, size) }
  }

  if ring.live_bytes != 150_000_000 { panic("{ring.live_bytes} bytes are live") }
  if not ring.report().islands.is_empty() { panic("resizing made an island") }

  for block in blocks { ring.free(block) }
  if ring.allocate(capacity).offset != 0 { panic("the ring didn't come back whole") }

  time = Clock.monotonic() - start
  Console.print("resizing a million blocks twice: {time}")
  if time >= time_limit { panic("that's too slow") }
}
