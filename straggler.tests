fn Ring.allocate_all(edit self, sizes: [Int]) -> List<Block> { sizes.map(size => @allocate(size)) }

test "blocks follow one another until the ring is exactly full" {
  var ring = Ring.new(100)
  expect ring.allocate_all([10, 60, 30]).map(block => block.offset) == [0, 10, 70]
  expect ring.live_bytes == 100
  expect ring.allocate(1) fails :no_room
}

test "a block that would cross the end goes to the start" {
  var ring = Ring.new(100)
  blocks = ring.allocate_all([30, 60])
  ring.free(blocks[0])
  expect ring.allocate(31) fails :no_room  // 40 bytes are free, on the two sides of the end.
  expect ring.allocate(30).offset == 0
}

test "a hole behind the head waits for the tail" {
  var ring = Ring.new(100)
  blocks = ring.allocate_all([10, 10, 10])
  ring.free(blocks[1])
  expect ring.allocate(10).offset == 30
}

test "freeing the newest block takes the head back" {
  var ring = Ring.new(100)
  blocks = ring.allocate_all([50, 30])
  ring.free(blocks[1])
  expect ring.allocate(50).offset == 50
}

test "the whole ring comes back in one piece, whichever block is freed first" {
  var ring = Ring.new(100)
  blocks = ring.allocate_all([30, 30, 30])
  first = each(0..3)
  step = each(1, 2)
  for n in 0..3 { ring.free(blocks[(first + n * step) % 3]) }
  expect ring.live_bytes == 0 and ring.allocate(100).offset == 0
}

test "a size that could never fit is told apart from a full ring" {
  var ring = Ring.new(100)
  expect ring.allocate(each(0, -1, Int.min_value())) fails :not_positive
  expect ring.allocate(each(101, Int.max_value())) fails :too_large
}

test "a second free can't release the block that took the first one's place" {
  var ring = Ring.new(100)
  stale = ring.allocate(10)
  ring.free(stale)
  expect ring.free(stale) fails NotLive {}

  fresh = ring.allocate(10)
  expect fresh.offset == stale.offset and fresh.size == stale.size
  expect ring.free(stale) fails NotLive {}
  expect ring.is_live(fresh) and ring.live_bytes == 10
}

test "a second free can't release a later block that has the same bytes and the same record" {
  var ring = Ring.new(100)
  stale = ring.allocate(10)
  slot = ring.ledger.slot_of(stale)
  ring.free(stale)
  for _ in 1..page_size { ring.free(ring.allocate(10)) }

  fresh = ring.allocate(10)
  expect fresh.offset == stale.offset and ring.ledger.slot_of(fresh) == slot
  expect ring.free(stale) fails NotLive {}
  expect ring.is_live(fresh) and ring.live_bytes == 10
}

test "another ring's block is refused, even if the two have had the same calls" {
  var ring = Ring.new(100), other = Ring.new(100)
  (ours, theirs) = (ring.allocate(10), other.allocate(10))
  expect ours.offset == theirs.offset and ours != theirs and not ring.is_live(theirs)
  expect ring.free(theirs) fails NotLive {}
  expect ring.is_live(ours) and ring.live_bytes == 10
}

// These two number their blocks alike, as two rings hardly ever would.
fn twins(first_page: Int) -> (Ring, Ring) {
  for _ in 0..2 { Random.below.answer_next(first_page) }
  (Ring.new(100), Ring.new(100))
}

test "a ring works from the first and the last serials that it can draw" {
  var (ring, _) = twins(each(0, first_pages - 1))
  straggler = ring.allocate(10)
  var latest = ring.allocate(30)
  for _ in 0..1000 { ring.free(replace(edit latest, ring.allocate(30))) }
  expect ring.report().islands.map(island => island.block) == [straggler]
}

test "parking works from the first and the last serials that a ring can draw" {
  var (ring, _) = twins(each(0, first_pages - 1))
  (plain, first) = (ring.allocate(10), ring.park(10))
  var latest = ring.park(30)
  for _ in 0..1000 { ring.free(replace(edit latest, ring.park(30))) }
  expect ring.report().parked == [first, latest] and latest.offset == 60
  expect ring.is_live(plain) and not ring.is_parked(plain)
}

test "another ring's block is refused if it's later than all of this ring's" {
  var (ring, other) = twins(7)
  for _ in 0..=page_size { ring.free(ring.allocate(10)) }  // These leave their records behind.
  for _ in 0..=page_size { other.free(other.allocate(10)) }
  expect ring.free(other.allocate(10)) fails NotLive {}
}

test "the head goes back to a block whose record has been moved, and that's no island" {
  var ring = Ring.new(100)
  blocks = ring.allocate_all([10, 10])
  slot = ring.ledger.slot_of(blocks[1])
  ring.free(blocks[0])
  for _ in 0..1000 {
    block = ring.allocate(5)
    expect block.offset == 20
    ring.free(block)
  }

  expect ring.ledger.slot_of(blocks[1]) != slot and not ring.is_island(blocks[1])
  ring.free(blocks[1])
  expect ring.allocate(100).offset == 0
}

test "another ring's block is refused if it names other bytes" {
  var (ring, other) = twins(7)
  _ = ring.allocate_all([10, 10])
  for block in other.allocate_all([20, 10, 10]) { expect ring.free(block) fails NotLive {} }
}

test "a straggler becomes an island only once a request can't fit without that" {
  var ring = Ring.new(100)
  [straggler, done, _] = ring.allocate_all([10, 40, 30]) else panic("three blocks")
  ring.free(done)

  expect ring.allocate(20).offset == 80 and not ring.is_island(straggler)
  expect ring.allocate(20).offset == 10 and ring.is_island(straggler)
}

test "later laps step around an island, until it's freed" {
  var ring = Ring.new(100)
  blocks = ring.allocate_all([20, 10, 20])
  ring.free(blocks[0])

  var latest = blocks[2], offsets = List<Int>()
  for n in 0..12 {
    if n == 7 { ring.free(blocks[1]) }
    block = ring.allocate(20)
    ring.free(latest)
    latest = block
    offsets.push(block.offset)
  }

  expect offsets == [50, 70, 0, 30, 50, 70, 0, 20, 40, 60, 80, 0]
}

test "a refused request makes no islands" {
  var ring = Ring.new(100)
  blocks = ring.allocate_all([20, 20, 20, 20, 20])
  ring.free(blocks[1])
  ring.free(blocks[3])
  expect ring.allocate(21) fails :no_room
  expect not blocks.any(block => ring.is_island(block))
}

test "only the blocks in front of the nearest room become islands" {
  var ring = Ring.new(100)
  blocks = ring.allocate_all([10, 5, 10, 20, 10, 35, 10])
  for n in [1, 3, 5] { ring.free(blocks[n]) }
  expect ring.allocate(15).offset == 25
  expect blocks.filter(block => ring.is_island(block)) == [blocks[0], blocks[2]]
}

test "the head goes back across the end rather than make an island" {
  var ring = Ring.new(100)
  blocks = ring.allocate_all([20, 40, 30])
  ring.free(blocks[0])
  wrapped = ring.allocate(15)
  ring.free(blocks[2])
  ring.free(wrapped)
  expect ring.allocate(40).offset == 60 and not ring.is_island(blocks[1])
}

test "the largest ring hands out its last byte, and comes back whole" {
  capacity = 1 << 56
  var ring = Ring.new(capacity)
  blocks = ring.allocate_all([1, capacity - 2, 1])
  ring.free(blocks[1])
  middle = ring.allocate(capacity - 2)
  expect blocks[2].offset == capacity - 1 and middle.offset == 1 and ring.is_island(blocks[0])

  for block in [blocks[0], middle, blocks[2]] { ring.free(block) }
  expect ring.allocate(capacity).offset == 0
}

test "a stretch that's skipped in front of an island is lost until the tail passes it" {
  var ring = Ring.new(100)
  [first, straggler, done, last] = ring.allocate_all([15, 10, 50, 25]) else panic("four blocks")
  ring.free(first)
  ring.free(done)
  expect ring.report() == Report { islands: [], island_bytes: 0, lost_bytes: 0 }

  expect ring.allocate(20).offset == 25
  expect ring.report() == Report {
    islands: [Island { block: straggler, lost_bytes: 15 }],
    island_bytes: 10,
    lost_bytes: 15,
  }

  ring.free(last)
  expect ring.report().lost_bytes == 0 and ring.is_island(straggler)
}

test "a stretch between two islands is counted once, and the region's end not at all" {
  var ring = Ring.new(100)
  blocks = ring.allocate_all([10, 3, 10, 20, 20, 30])
  for n in [1, 3, 4] { ring.free(blocks[n]) }
  after_islands = ring.allocate(20)  // This skips the last 7 bytes, and then the 3.
  expect ring.report().islands.map(island => island.lost_bytes) == [0, 3]

  _ = ring.allocate(20)
  ring.free(after_islands)
  expect ring.report().islands.map(island => island.lost_bytes) == [0, 23]
}
