// A ring allocator for blocks that are freed in roughly arrival order.
//
// A Ring hands out offsets into a region of bytes that its caller owns. New blocks go at the head,
// and space comes back at the tail. When a request doesn't fit between the two, the tail moves past
// the blocks that hold it up. They stay where they are as islands, which the head steps around.
// A block that's known to be a straggler can be parked instead, as near the region's top as it
// fits.

pub module

part ledger, report, proofs/alignment, proofs/ledger, proofs/report

import ./finder { Finder, is_quick }
import ./laps { Laps }
import ./layout { Gap, Layout, Record, Slot, gap_is_clear, seam }
import ./roster {
  Member, Move, Roster, Walk, largest_batch, page_size, place_of, resumes_at, serials_differ,
}
import ./serials { is_parked_serial, lowest_plain_serial, no_serial }

// The size of a ring's region, in bytes. If this and every size that's asked for are multiples of a
// number, so is every offset.
pub type Capacity = Int where 1 <= it <= 1 << 56

// Each ring numbers its blocks from one of this many pages of serials, chosen at random, so that it
// can't mistake another ring's for its own. Plain blocks count up from there, and parked ones down
// from its negative, which leaves about 2^62 serials for each kind.
const first_pages = 1 << 56

// The bytes `offset..offset + size` of the region of the ring that it came from.
pub type Block { pub readonly offset: Size, pub readonly size: Size, serial: Int }
  claim @serial != no_serial  // That marks a vacant record.

pub Block is Equal

// Why a request or a resize was refused. Only `no_room` can be cured by freeing blocks. For a
// resize, the only stretch that counts is the one that directly follows the block.
pub type Refusal = no_room | too_large | not_positive

pub Refusal is Shown {
  fn text(self) -> Text {
    match self {
      :no_room => "no room where the block could go: a new one needs its bytes in one piece, and a "
        + "live one grows only into the free bytes right after it"
      :too_large => "the block is larger than the whole ring"
      :not_positive => "a block needs at least one byte"
    }
  }
}

// The block has been freed already, or has another size now, or isn't one of this ring's.
pub data NotLive {}

pub NotLive is Shown {
  fn text(self) -> Text { "the block isn't live in this ring" }
}

// It's unique because a copy would hand out the same bytes a second time.
pub unique type Ring {
  pub readonly capacity: Capacity,
  pub readonly live_bytes: Size = 0,  // The total size of the blocks that haven't been freed.
  ledger: Ledger,
}
  claim @ledger.is_valid() and @capacity == @ledger.capacity()

  // No call brings a freed block back to life, so a second free can't release somebody else's.
  claim every pub method {
    every block: Block {
      if (old self).has_freed(block) { @has_freed(block) }
    }
  }

// Whether the block isn't live at any size, and its serial has been used up.
pub spec fn Ring.has_freed(self, block: Block) -> Bool {
  @ledger.roster.latest_parked <= block.serial < @ledger.roster.arrivals and every other: Block {
    if other.is_version_of(block) { not @ledger.holds(other) }
  }
}

// Whether two blocks are the same, apart from their sizes.
pub spec fn Block.is_version_of(self, other: Block) -> Bool {
  @serial == other.serial and @offset == other.offset
}

// Whether the block is live, and neither an island nor parked.
pub spec fn Ring.is_queued(self, block: Block) -> Bool { @ledger.is_queued(block) }

// Whether these bytes are in the region, and no live block has any of them.
pub spec fn Ring.is_free(self, offset: Int, size: Int) -> Bool { @ledger.is_free(offset, size) }

// How far the head would go to reach an offset, going around the region's end if it has to.
pub spec fn Ring.distance(self, offset: Int) -> Int { @ledger.distance(offset) }

// Whether the capacity, and every live block's offset and size, are multiples of `unit`.
pub spec fn Ring.is_aligned_to(self, unit: Int) -> Bool {
  is_multiple(@capacity, unit) and every block: Block {
    if @is_live(block) {
      is_multiple(block.offset, unit) and is_multiple(block.size, unit)
    }
  }
}

pub spec fn is_multiple(number: Int, unit: Int) -> Bool {
  opaque
  unit >= 1 and number % unit == 0
}

// Which of two parked blocks is the older.
pub spec fn Block.was_parked_before(self, other: Block) -> Bool { other.serial < @serial }

pub fn Ring.new(capacity: Capacity) -> Ring uses Random {
  claim result.capacity == capacity and result.live_bytes == 0
  claim every block: Block { not result.is_live(block) }
  claim every unit: Int { result.is_aligned_to(unit) == is_multiple(capacity, unit) }

  first_serial = Random.below(first_pages) * page_size
  Ring { capacity, ledger: Ledger.new(capacity, first_serial) }
}

// Hands out `size` contiguous bytes from the first free stretch that can hold them, going around
// the ring from the head. Blocks that it has to pass become islands, unless they're parked. If it
// fails, none do.
pub fn Ring.allocate(edit self, size: Int) -> Block fails Refusal {
  spec before = old self
  claim if succeeds {
    result.size == size and @is_live(result) and not before.is_live(result)
  }

  claim @live_bytes == old @live_bytes + if succeeds { size } else { 0 }
  claim @capacity == old @capacity

  // Its bytes were nobody's, and every other block stays live at the same offset and size.
  claim if succeeds { before.is_free(result.offset, size) }
  claim every other: Block {
    (succeeds and other == result) or @is_live(other) == before.is_live(other)
  }

  // If any free stretch can hold the request, it gets the nearest.
  claim (fails :not_positive) == (size < 1) and (fails :too_large) == (size > @capacity)
  claim every offset: Size {
    if size >= 1 and before.is_free(offset, size) {
      succeeds and before.distance(result.offset) <= before.distance(offset)
    }
  }

  // The new block is the newest plain one, and isn't an island. Those that the head passes
  // become islands, unless they're parked.
  claim if succeeds {
    not @is_island(result) and not @is_parked(result) and every other: Block {
      if before.is_live(other) {
        is_passed = before.distance(other.offset) < before.distance(result.offset)
        other.serial < result.serial
          and @is_parked(other) == before.is_parked(other)
          and @is_island(other)
            == (before.is_island(other) or (is_passed and not @is_parked(other)))
      }
    }
  }

  // A block becomes an island only if the request would otherwise fail, because it stands between
  // the head and every stretch that could hold the request.
  claim every other: Block {
    if @is_island(other) and not before.is_island(other) {
      succeeds and every offset: Size {
        if before.is_free(offset, size) { before.distance(other.offset) < before.distance(offset) }
      }
    }
  }

  // An aligned size keeps an aligned ring aligned.
  claim every unit: Int {
    if before.is_aligned_to(unit) and is_multiple(size, unit) { @is_aligned_to(unit) }
  }

  // Once everything is freed, the whole ring is available in one piece.
  claim if size == @capacity and every block: Block { not before.is_live(block) } {
    succeeds and result.offset == 0
  }

  // If there's room at the head or up to three blocks beyond it, counting the seam as one, a
  // request measures a few gaps and makes no long search. One that starts a page may also move a
  // page of records, and has two more gaps to measure for each.
  claim if before.ledger.is_ordinary(size) and not before.ledger.roster.needs_page() {
    is_quick(11)
  }

  claim if before.ledger.is_ordinary(size) { is_quick(11 + 2 * page_size) }

  // A refusal may update the finder, but nothing that a caller can see.
  claim if fails {
    identical(@ledger, Ledger { ..before.ledger, finder: @ledger.finder })
  }

  prove if every block: Block { not @is_live(block) } { @is_free(0, @capacity) }
  block = @ledger.allocate(size)
  prove every unit: Int {
    if before.is_aligned_to(unit) and is_multiple(size, unit) { is_multiple(block.offset, unit) }
  } by {
    nearest_room_is_aligned(before, block.offset, size, unit)
  }

  @live_bytes += size
  block
}

// Hands out the highest `size` contiguous bytes that are free, for a block that's going to wait. So
// such blocks gather at the region's top, and don't cut up the rest of it.
pub fn Ring.park(edit self, size: Int) -> Block fails Refusal {
  spec before = old self
  claim if succeeds {
    result.size == size and @is_live(result) and @is_parked(result) and not before.is_live(result)
  }

  claim @live_bytes == old @live_bytes + if succeeds { size } else { 0 }
  claim @capacity == old @capacity

  // Its bytes were nobody's, and every other block stays as it was.
  claim if succeeds { before.is_free(result.offset, size) }
  claim every other: Block {
    (succeeds and other == result)
      or (@is_live(other) == before.is_live(other) and @is_parked(other) == before.is_parked(other))
  }

  // If any free stretch can hold the request, it gets the highest.
  claim (fails :not_positive) == (size < 1) and (fails :too_large) == (size > @capacity)
  claim every offset: Size {
    if size >= 1 and before.is_free(offset, size) { succeeds and offset <= result.offset }
  }

  // It makes no island, and moves neither the head nor the tail.
  claim every block: Block { @is_island(block) == before.is_island(block) }
  claim @ledger.head_offset() == before.ledger.head_offset() and @ledger.laps == before.ledger.laps

  // A report will list it after the other parked blocks.
  claim every other: Block {
    if succeeds and before.is_parked(other) { other.was_parked_before(result) }
  }

  // An aligned size keeps an aligned ring aligned.
  claim every unit: Int {
    if before.is_aligned_to(unit) and is_multiple(size, unit) { @is_aligned_to(unit) }
  }

  // Once everything is freed, the whole ring is available in one piece.
  claim if size == @capacity and every block: Block { not before.is_live(block) } {
    succeeds and result.offset == 0
  }

  // A refusal may update the finder, but nothing that a caller can see.
  claim if fails {
    identical(@ledger, Ledger { ..before.ledger, finder: @ledger.finder })
  }

  prove if every block: Block { not @is_live(block) } { @is_free(0, @capacity) }
  block = @ledger.park(size)
  prove every unit: Int {
    if before.is_aligned_to(unit) and is_multiple(size, unit) { is_multiple(block.offset, unit) }
  } by {
    highest_room_is_aligned(before, block.offset, size, unit)
  }

  @live_bytes += size
  block
}

// Gives back the bytes at a live block's end, or adds free ones that directly follow it, so that it
// has `size`. It never moves. Use the result from then on: a copy with another size isn't live.
pub fn Ring.resize(edit self, block: Block, size: Int) -> Block fails NotLive | Refusal {
  spec before = old self
  spec end = block.offset + block.size
  claim if succeeds {
    result.size == size and result.is_version_of(block) and @is_live(result)
  }

  claim @live_bytes == old @live_bytes + if succeeds { size - block.size } else { 0 }
  claim @capacity == old @capacity

  // A live block can always be trimmed, and can grow if the bytes that it would take are nobody's.
  claim (fails NotLive) == not before.is_live(block)
  claim if before.is_live(block) {
    (fails Refusal.not_positive) == (size < 1)
      and (fails Refusal.too_large) == (size > @capacity)
      and succeeds == (size >= 1 and (size <= block.size or before.is_free(end, size - block.size)))
  }

  // The bytes that it gives back are free, so `allocate` and `park` can't refuse that many.
  claim if succeeds and size < block.size { @is_free(block.offset + size, block.size - size) }

  // No copy with another size is live, and every other block stays as it was.
  claim every other: Block {
    if succeeds and other.is_version_of(block) {
      @is_live(other) == (other.size == size)
    } else {
      @is_live(other) == before.is_live(other)
        and @is_island(other) == before.is_island(other)
        and @is_parked(other) == before.is_parked(other)
    }
  }

  claim if succeeds {
    @is_island(result) == before.is_island(block) and @is_parked(result) == before.is_parked(block)
  }

  // An aligned size keeps an aligned ring aligned.
  claim every unit: Int {
    if before.is_aligned_to(unit) and is_multiple(size, unit) { @is_aligned_to(unit) }
  }

  // The head moves only to follow this block's end, and the tail doesn't move.
  spec head = before.ledger.head_offset()
  claim @ledger.head_offset() == if succeeds and head == end { block.offset + size } else { head }
  claim @ledger.laps == before.ledger.laps

  claim if fails or size == block.size { identical(self, before) }

  // It measures two gaps at most, and searches no index.
  claim is_quick(2)
  claim terminates
  claim never allocates

  slot = @ledger.slot_of(block) else fail NotLive {}
  resized = @ledger.resize(block, slot, size)
  @live_bytes += size - block.size
  resized
}

// Gives a block back, even if it's an island or parked. Blocks may be freed in any order.
pub inline fn Ring.free(edit self, block: Block) fails NotLive {
  claim fails == not (old self).is_live(block)
  claim if fails { identical(self, old self) } else { @live_bytes == old @live_bytes - block.size }
  claim @capacity == old @capacity

  // It releases this block, and nobody else's.
  claim not @is_live(block) and (fails or @has_freed(block))
  claim every other: Block {
    other == block or @is_live(other) == (old self).is_live(other)
  }

  claim every unit: Int {
    if (old self).is_aligned_to(unit) { @is_aligned_to(unit) }
  }

  // It makes no island, and the others stay islands, or parked.
  claim every other: Block {
    other == block or @is_island(other) == (old self).is_island(other)
  }

  claim every other: Block {
    other == block or @is_parked(other) == (old self).is_parked(other)
  }

  // If only islands and parked blocks are left, the head goes back to the nearest end of one.
  // Otherwise, freeing a parked block doesn't move it.
  claim if succeeds and every other: Block { not @is_queued(other) } {
    @ledger.is_head_at_last_end(old @ledger.head_offset())
  }

  claim every other: Block {
    if (old self).is_parked(block) and @is_queued(other) {
      @ledger.head_offset() == old @ledger.head_offset()
    }
  }

  // It measures one gap at most, and searches no index.
  claim is_quick(1)
  claim terminates
  claim never allocates

  slot = @ledger.slot_of(block) else fail NotLive {}
  @ledger.release(block, slot)
  proof head_is_at_last_end(@ledger, old @ledger.head_offset())
  @live_bytes -= block.size
}

// Whether the block is live and the tail has passed it. It then stays an island until it's freed.
pub fn Ring.is_island(self, block: Block) -> Bool {
  claim result == @ledger.is_island(block)
  claim never panics
  claim terminates

  not is_parked_serial(block.serial)
    and @is_live(block)
    and @ledger.laps.is_unqueued(block.serial, block.offset)
}

// Whether the block is live and came from `park`.
pub fn Ring.is_parked(self, block: Block) -> Bool {
  claim result == @ledger.is_parked(block)
  claim if result { @is_live(block) and not @is_island(block) }
  claim never panics
  claim terminates

  is_parked_serial(block.serial) and @is_live(block)
}

// Whether this ring handed out the block, and it has this size now and hasn't been freed.
pub fn Ring.is_live(self, block: Block) -> Bool {
  claim result == @ledger.holds(block)
  claim never panics
  claim terminates

  @ledger.slot_of(block) is not none
}

// These hold of every ring, whatever calls it has had.

// Live blocks are inside the region, so none wraps around its end, and no two share a byte.
pub proof fn blocks_are_apart(ring: Ring, a: Block, b: Block) {
  require ring.is_live(a) and ring.is_live(b)
  claim a.size >= 1 and a.offset + a.size <= ring.capacity
  claim a == b or a.offset + a.size <= b.offset or b.offset + b.size <= a.offset

  held_blocks_are_apart(ring.ledger, a, b)
}

// Apart from parked blocks, the islands are the oldest. The others are in arrival order behind the
// head, so the oldest of them is the first that it would come to.
pub proof fn queue_is_behind_the_head(ring: Ring, a: Block, b: Block) {
  require ring.is_queued(a) and ring.is_live(b) and a.serial < b.serial
  claim ring.is_queued(b) and ring.distance(a.offset) < ring.distance(b.offset)
}

// The head is at the end of the newest plain block, unless there are only islands and parked
// blocks.
pub proof fn head_follows_the_newest(ring: Ring, newest: Block) {
  require ring.is_queued(newest)
  require every block: Block {
    if ring.is_live(block) { block.serial <= newest.serial }
  }

  claim ring.distance(newest.offset + newest.size) == 0

  prove ring.is_live(ring.ledger.block_in(ring.ledger.head))
  prove every slot: Slot {
    if ring.ledger.is_in(newest, slot) { slot == ring.ledger.head }
  } by {
    serials_differ(ring.ledger.roster, slot, ring.ledger.head)
  }
}
