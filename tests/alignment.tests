// What README.md promises of alignment, as a caller sees it.
import random
import straggler { Block, Ring }

// Parks two blocks, frees the upper one, and makes a plain request that has to take its place.
fn offsets_around_parking(capacity: Int) -> List<Int> {
  var ring = Ring.new(capacity)
  (p, q) = (ring.park(16), ring.park(16))
  ring.free(p)
  [p, q, ring.allocate(64), ring.allocate(16)].map(block => block.offset)
}

test "aligned sizes give aligned blocks if the capacity is aligned too, and no padding if it isn't" {
  expect offsets_around_parking(96) == [80, 64, 0, 80]
  expect offsets_around_parking(100) == [84, 68, 0, 84]
}

test "blocks stay aligned in the holes that trimming leaves" {
  var ring = Ring.new(160)
  (p, a) = (ring.park(48), ring.allocate(64))
  expect p.offset == 112 and a.offset == 0
  _ = ring.resize(a, 32)
  expect ring.allocate(48).offset == 32

  _ = ring.resize(p, 16)
  expect ring.park(32).offset == 128
  expect ring.park(16).offset == 96
  expect ring.allocate(16).offset == 80
  expect ring.live_bytes == 160
}

test "thousands of pictures are aligned for direct disk reads, whether or not they're parked" {
  unit = 4096
  var ring = Ring.new(200_000_000 / unit * unit), rng = random.new(1), live = List<Block>()
  for _ in 0..20_000 {
    if live.size == 200 { ring.free(live.swap_remove(rng.below(live.size))) }
    size = rng.between(1, 500_000)
    plenty = (2 * size).round_up(unit)
    block = if rng.chance(0.1) { ring.park(plenty) } else { ring.allocate(plenty) }
    expect block.offset % unit == 0
    live.push(ring.resize(block, size.round_up(unit)))
  }
}
