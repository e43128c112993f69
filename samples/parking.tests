test "a picture that turns out to wait is copied to a parked block, if there's room" {
  var ring = Ring.new(10), region = copy "sofabed...".bytes
  (sofa, bed) = (ring.allocate(4), ring.allocate(3))
  expect move_to_review(edit ring, edit region, sofa) == sofa and ring.is_live(sofa)

  moved = move_to_review(edit ring, edit region, bed)
  expect ring.is_parked(moved) and not ring.is_live(bed) and region.utf8() == "sofabedbed"
}

test "a second move of the same block fails, and parks nothing" {
  var ring = Ring.new(100), region = List.filled(100, u8('.'))
  a = ring.allocate(10)
  region[..10].copy_from("armchair 1")
  moved = move_to_review(edit ring, edit region, a)
  expect moved.offset == 90 and region[90..].utf8() == "armchair 1"

  before = region
  expect move_to_review(edit ring, edit region, a) fails NotLive {}
  expect ring.live_bytes == 10 and ring.report().parked == [moved] and region == before
  ring.free(moved)
  expect ring.allocate(100).offset == 0
}

test "a block that isn't live fails for that reason, even if there's no room" {
  var ring = Ring.new(100), region = List.filled(100, u8(0))
  a = ring.allocate(10)
  _ = ring.allocate(90)
  ring.free(a)
  c = ring.allocate(10)
  expect c.offset == 0 and move_to_review(edit ring, edit region, c) == c
  expect move_to_review(edit ring, edit region, a) fails NotLive {}
  expect ring.live_bytes == 100
}

test "a larger ring's block fails because it isn't live, and not for its size or offset" {
  var ring = Ring.new(100), other = Ring.new(1000), region = List.filled(100, u8(0))
  for block in [other.allocate(200), other.park(10)] {
    expect move_to_review(edit ring, edit region, block) fails NotLive {}
  }

  expect ring.live_bytes == 0
}

test "an island that's moved is parked with its bytes, and leaves no island" {
  var ring = Ring.new(100), region = List.filled(100, u8('.'))
  (a, b) = (ring.allocate(10), ring.allocate(40))
  _ = ring.allocate(50)
  region[..10].copy_from("armchair 1")
  ring.free(b)
  expect ring.allocate(10).offset == 10 and ring.is_island(a)

  moved = move_to_review(edit ring, edit region, a)
  expect ring.is_parked(moved) and moved.offset == 40 and region[40..50].utf8() == "armchair 1"
  expect ring.live_bytes == 70
  expect ring.report().parked == [moved] and ring.report().islands.is_empty()
}
