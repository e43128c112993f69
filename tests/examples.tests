// Examples that mix requests, parking, resizing and reports, as a caller sees them.
import straggler { Block, Island, Refusal, Report, Ring }
import ./helpers { allocate_at, park_at, resize_in_place }

fn islands_of(ring: Ring) -> List<Block> { ring.report().islands.map(island => island.block) }

test "a ring of one byte gives it to either kind of request" {
  var ring = Ring.new(1)
  a = allocate_at(edit ring, 1, offset: 0)
  expect ring.allocate(1) fails :no_room
  expect ring.park(1) fails :no_room
  expect ring.resize(a, 2) fails Refusal.too_large

  ring.free(a)
  ring.free(park_at(edit ring, 1, offset: 0))
  _ = allocate_at(edit ring, 1, offset: 0)
}

test "a freed island's bytes wait for the tail, and are no longer lost" {
  var ring = Ring.new(100)
  a = allocate_at(edit ring, 10, offset: 0)
  b = allocate_at(edit ring, 40, offset: 10)
  c = allocate_at(edit ring, 50, offset: 50)
  ring.free(b)
  _ = allocate_at(edit ring, 20, offset: 10)
  expect islands_of(ring) == [a]

  ring.free(a)
  expect ring.report() == Report { islands: [], island_bytes: 0, lost_bytes: 0 }
  for offset in [30, 40] { _ = allocate_at(edit ring, 10, offset) }
  expect islands_of(ring).is_empty()

  _ = allocate_at(edit ring, 10, offset: 0)
  expect islands_of(ring) == [c]
}

test "an island loses the bytes up to the region's end, until the tail passes them" {
  var ring = Ring.new(100)
  a = allocate_at(edit ring, 80, offset: 0)
  b = allocate_at(edit ring, 10, offset: 80)
  ring.free(a)
  c = allocate_at(edit ring, 30, offset: 0)
  d = allocate_at(edit ring, 40, offset: 30)
  ring.free(c)
  _ = allocate_at(edit ring, 30, offset: 0)
  expect ring.report()
    == Report { islands: [Island { block: b, lost_bytes: 20 }], island_bytes: 10, lost_bytes: 20 }

  ring.free(d)
  expect ring.report()
    == Report { islands: [Island { block: b, lost_bytes: 0 }], island_bytes: 10, lost_bytes: 0 }
}

test "bytes that an island trims off count toward the next island, until that's freed" {
  var ring = Ring.new(100), a = allocate_at(edit ring, 20, offset: 0)
  b = allocate_at(edit ring, 10, offset: 20)
  c = allocate_at(edit ring, 30, offset: 30)
  _ = allocate_at(edit ring, 40, offset: 60)
  ring.free(c)
  _ = allocate_at(edit ring, 30, offset: 30)
  expect ring.report().islands
    == [Island { block: a, lost_bytes: 0 }, Island { block: b, lost_bytes: 0 }]

  a = resize_in_place(edit ring, a, 5)
  expect ring.report().islands
    == [Island { block: a, lost_bytes: 0 }, Island { block: b, lost_bytes: 15 }]

  ring.free(b)
  expect ring.report().islands == [Island { block: a, lost_bytes: 25 }]
}

test "a block grows up to a parked one, and to the whole ring once that's freed" {
  var ring = Ring.new(100)
  p = park_at(edit ring, 20, offset: 80)
  var a = allocate_at(edit ring, 10, offset: 0)
  expect ring.resize(a, 81) fails Refusal.no_room
  a = resize_in_place(edit ring, a, 80)

  ring.free(p)
  a = resize_in_place(edit ring, a, 100)
  expect a.offset == 0 and ring.live_bytes == 100 and islands_of(ring).is_empty()
}
