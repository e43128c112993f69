// Examples of parking, as a caller sees it.
import straggler { Block, Island, NotLive, Report, Ring }
import ./helpers { allocate_at, park_at }

test "parked blocks fill the ring from the top, and plain ones from the bottom" {
  var ring = Ring.new(100)
  first = park_at(edit ring, 10, offset: 90)
  second = park_at(edit ring, 20, offset: 70)
  _ = allocate_at(edit ring, 30, offset: 0)
  _ = allocate_at(edit ring, 40, offset: 30)
  expect ring.allocate(1) fails :no_room
  expect ring.park(1) fails :no_room
  expect ring.live_bytes == 100
  expect ring.report() == Report {
    islands: [],
    island_bytes: 0,
    lost_bytes: 0,
    parked: [first, second],
    parked_bytes: 30,
  }
}

test "a request steps around a parked block, which is no island and loses no bytes" {
  var ring = Ring.new(100)
  parked = park_at(edit ring, 20, offset: 80)
  a = allocate_at(edit ring, 10, offset: 0)
  b = allocate_at(edit ring, 40, offset: 10)
  c = allocate_at(edit ring, 25, offset: 50)
  ring.free(b)
  _ = allocate_at(edit ring, 30, offset: 10)
  expect ring.is_island(a) and not ring.is_parked(a)
  expect ring.is_live(parked) and ring.is_parked(parked) and not ring.is_island(parked)
  expect not ring.is_island(c) and not ring.is_parked(c)

  report = ring.report()
  expect report.islands == [Island { block: a, lost_bytes: 0 }]
  expect report.island_bytes == 10 and report.lost_bytes == 0
}

test "parking takes the highest hole and not the tightest, and the report goes by age" {
  var ring = Ring.new(100)
  blocks = [30, 10, 10, 10].map(size => ring.park(size))
  expect blocks.map(block => block.offset) == [70, 60, 50, 40]
  for n in [0, 2] { ring.free(blocks[n]) }
  expect [10, 25, 20, 10].map(size => ring.park(size).offset) == [90, 15, 70, 50]

  report = ring.report()
  expect report.parked.map(block => block.offset) == [60, 40, 90, 15, 70, 50]
  expect report.parked_bytes == 85
}

test "parking behind the head moves neither the head nor the tail" {
  var ring = Ring.new(100)
  a = allocate_at(edit ring, 30, offset: 0)
  b = allocate_at(edit ring, 30, offset: 30)
  _ = allocate_at(edit ring, 30, offset: 60)
  ring.free(b)
  expect ring.park(31) fails :no_room
  _ = park_at(edit ring, 20, offset: 40)
  expect ring.report().islands.is_empty()

  _ = allocate_at(edit ring, 10, offset: 90)
  _ = allocate_at(edit ring, 10, offset: 30)
  expect ring.report().islands.map(island => island.block) == [a]
}

test "a stretch between an island and a parked block is lost beside the island" {
  var ring = Ring.new(100)
  a = allocate_at(edit ring, 10, offset: 0)
  b = allocate_at(edit ring, 40, offset: 10)
  _ = allocate_at(edit ring, 50, offset: 50)
  ring.free(b)
  d = allocate_at(edit ring, 20, offset: 10)
  _ = allocate_at(edit ring, 20, offset: 30)
  ring.free(d)
  expect ring.report().islands == [Island { block: a, lost_bytes: 20 }]

  parked = park_at(edit ring, 5, offset: 25)
  expect ring.report().islands == [Island { block: a, lost_bytes: 15 }]
  ring.free(parked)
  expect ring.report().islands == [Island { block: a, lost_bytes: 20 }]
}

test "the head goes back to the end of a parked block, and to 0 once that's freed" {
  var ring = Ring.new(100)
  upper = park_at(edit ring, 50, offset: 50)
  lower = park_at(edit ring, 20, offset: 30)
  ring.free(upper)
  for size in [40, 10] {
    block = allocate_at(edit ring, size, offset: 50)
    ring.free(block)
  }

  ring.free(lower)
  _ = allocate_at(edit ring, 100, offset: 0)
}

test "parking is refused for a size that could never fit" {
  var ring = Ring.new(100)
  expect ring.park(each(0, -1, Int.min_value())) fails :not_positive
  expect ring.park(each(101, Int.max_value())) fails :too_large
  _ = park_at(edit ring, 100, offset: 0)
}

test "a parked block is freed only once, and only by its own ring" {
  var ring = Ring.new(100), other = Ring.new(100)
  block = park_at(edit ring, 100, offset: 0)
  _ = park_at(edit other, 100, offset: 0)
  expect not other.is_live(block) and not other.is_parked(block)
  expect other.free(block) fails NotLive {}

  ring.free(block)
  expect ring.free(block) fails NotLive {}
  expect not ring.is_live(block) and not ring.is_parked(block)

  fresh = park_at(edit ring, 100, offset: 0)
  expect ring.free(block) fails NotLive {}
  expect not ring.is_live(block) and not ring.is_parked(block) and ring.is_parked(fresh)
}

test "the largest ring parks its last byte, and comes back whole" {
  capacity = 1 << 56
  var ring = Ring.new(capacity)
  last = park_at(edit ring, 1, offset: capacity - 1)
  rest = park_at(edit ring, capacity - 1, offset: 0)
  ring.free(last)
  again = park_at(edit ring, 1, offset: capacity - 1)
  for block in [rest, again] { ring.free(block) }
  _ = park_at(edit ring, capacity, offset: 0)
}
