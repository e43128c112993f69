// Examples of resizing, as a caller sees it.
import straggler { Block, Island, NotLive, Refusal, Report, Ring }
import ./helpers { allocate_at, resize_in_place }

test "the head follows the newest block's end when that's trimmed" {
  var ring = Ring.new(100), a = allocate_at(edit ring, 60, offset: 0)
  a = resize_in_place(edit ring, a, 25)
  expect ring.live_bytes == 25

  b = allocate_at(edit ring, 75, offset: 25)
  expect ring.report().islands.is_empty()
  for block in [a, b] { ring.free(block) }
  _ = allocate_at(edit ring, 100, offset: 0)
}

test "the head follows the newest block's end when that grows, and the same size changes nothing" {
  var ring = Ring.new(100)
  a = allocate_at(edit ring, 10, offset: 0)
  _ = resize_in_place(edit ring, a, 40)
  b = allocate_at(edit ring, 10, offset: 40)
  expect ring.resize(b, 10) == b
  _ = resize_in_place(edit ring, b, 60)
  expect ring.live_bytes == 100
}

test "bytes that are trimmed off behind the head wait for the tail" {
  var ring = Ring.new(100), a = allocate_at(edit ring, 40, offset: 0)
  _ = allocate_at(edit ring, 40, offset: 40)
  a = resize_in_place(edit ring, a, 10)
  _ = allocate_at(edit ring, 20, offset: 80)
  expect ring.report().islands.is_empty()

  _ = allocate_at(edit ring, 30, offset: 10)
  expect ring.report()
    == Report { islands: [Island { block: a, lost_bytes: 0 }], island_bytes: 10, lost_bytes: 0 }
}

test "an island stays one, and the bytes that it gives back are lost until it takes them again" {
  var ring = Ring.new(100), a = allocate_at(edit ring, 10, offset: 0)
  b = allocate_at(edit ring, 40, offset: 10)
  _ = allocate_at(edit ring, 50, offset: 50)
  ring.free(b)
  _ = allocate_at(edit ring, 40, offset: 10)
  expect ring.is_island(a)

  for (size, lost_bytes) in [(4, 6), (7, 3)] {
    a = resize_in_place(edit ring, a, size)
    expect ring.is_island(a)
    expect ring.report()
      == Report { islands: [Island { block: a, lost_bytes }], island_bytes: size, lost_bytes }
  }
}

test "a parked block stays parked and keeps its age, and another can be parked in what it trims" {
  var ring = Ring.new(100)
  (p, q) = (ring.park(30), ring.park(20))
  expect p.offset == 70 and q.offset == 50
  trimmed = resize_in_place(edit ring, p, 10)
  expect ring.is_parked(trimmed)

  report = ring.report()
  expect report.parked == [trimmed, q] and report.parked_bytes == 30
  expect ring.park(15).offset == 85
}

test "the four ways that a resize can fail are told apart" {
  var ring = Ring.new(100), other = Ring.new(100)
  a = allocate_at(edit ring, 30, offset: 0)
  _ = allocate_at(edit ring, 70, offset: 30)
  expect ring.resize(a, each(0, -1, Int.min_value())) fails Refusal.not_positive
  expect ring.resize(a, each(101, Int.max_value())) fails Refusal.too_large
  expect ring.resize(a, each(31, 100)) fails Refusal.no_room
  expect ring.is_live(a) and ring.live_bytes == 100

  theirs = allocate_at(edit other, 30, offset: 0)
  expect ring.resize(theirs, 10) fails NotLive {}
  ring.free(a)
  for size in [10, 0, 30, 101] {
    for block in [a, theirs] { expect ring.resize(block, size) fails NotLive {} }
  }
}

test "a copy that has the old size isn't live" {
  var ring = Ring.new(100)
  stale = ring.allocate(50)
  block = resize_in_place(edit ring, stale, 20)
  expect not ring.is_live(stale)
  expect ring.free(stale) fails NotLive {}
  expect ring.resize(stale, each(10, 20, 50)) fails NotLive {}
  expect ring.is_live(block) and ring.live_bytes == 20

  ring.free(block)
  expect ring.free(block) fails NotLive {}
  expect ring.live_bytes == 0
}

test "an old copy is live again if the block goes back to its size, but none is after a free" {
  var ring = Ring.new(100)
  first = ring.allocate(50)
  trimmed = ring.resize(first, 20)
  expect ring.resize(trimmed, 50) == first and ring.is_live(first) and not ring.is_live(trimmed)

  ring.free(first)
  fresh = allocate_at(edit ring, 50, offset: 0)
  _ = ring.resize(fresh, 20)
  expect not ring.is_live(first) and not ring.is_live(trimmed)
}

test "a block doesn't move or wrap around the end to grow, however much room there is" {
  var ring = Ring.new(100)
  [first, middle, last] = [60, 10, 20].map(size => ring.allocate(size)) else panic("three blocks")
  ring.free(first)
  expect ring.resize(middle, 11) fails Refusal.no_room
  expect (ring.resize(middle, 40) catch :no_room { middle }) == middle  // As a caller writes it.
  expect ring.resize(last, 31) fails Refusal.no_room
  _ = resize_in_place(edit ring, last, 30)
  _ = allocate_at(edit ring, 60, offset: 0)
}

test "a request that was refused gets the bytes that are trimmed off, and not those that are added" {
  var ring = Ring.new(100), a = ring.allocate(60)
  _ = ring.allocate(40)
  expect ring.allocate(30) fails :no_room
  a = ring.resize(a, 20)
  _ = ring.resize(a, 30)
  expect ring.allocate(31) fails :no_room
  expect ring.park(31) fails :no_room
  _ = allocate_at(edit ring, 30, offset: 30)
}

test "the head follows a parked block's end, but not from offset 0" {
  var ring = Ring.new(100)
  (upper, lower) = (ring.park(50), ring.park(20))
  trimmed = ring.resize(upper, 10)
  ring.free(allocate_at(edit ring, 10, offset: 0))

  ring.free(trimmed)
  ring.free(allocate_at(edit ring, 40, offset: 50))
  _ = ring.resize(lower, 5)
  _ = allocate_at(edit ring, 10, offset: 35)
}

test "a block of the largest ring goes from its first byte to all of them, and back" {
  capacity = 1 << 56
  var ring = Ring.new(capacity), block = ring.allocate(1)
  for size in [capacity, 1] { block = resize_in_place(edit ring, block, size) }
  _ = allocate_at(edit ring, capacity - 1, offset: 1)
}

test "a refused growth says where a block can grow, and doesn't blame the ring's size" {
  var ring = Ring.new(100)
  a = allocate_at(edit ring, 10, offset: 0)
  _ = allocate_at(edit ring, 10, offset: 10)
  expect ring.resize(a, 11) fails Refusal.no_room
  printed = "{Refusal.no_room}"
  expect printed.contains("only into the free bytes right after it")
  expect not printed.contains("no free stretch")

  _ = allocate_at(edit ring, 80, offset: 20)
  expect ring.allocate(1) fails :no_room
  expect ring.park(1) fails :no_room
}
