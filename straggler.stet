// A ring allocator for blocks that are freed in roughly arrival order.
//
// A Ring hands out offsets into a region of bytes that its caller owns. New blocks go at the head,
// and space comes back at the tail. When a request doesn't fit between the two, the tail moves past
// the blocks that hold it up. They stay where they are as islands, which the head steps around.

pub module

part report

import ./finder { Finder }
import ./laps { Laps }
import ./layout { Gap, Layout, Record, Slot, seam }
import ./roster { Move, Roster, page_size }

// With no more slots than this, the bookkeeping stays in the cache and needs no prefetching.
const cached_slots = 8192

// The size of a ring's region, in bytes.
pub type Capacity = Int where 1 <= it <= 1 << 56

// Each ring numbers its blocks from one of this many pages of serials, chosen at random, so that it
// can't mistake another ring's for its own. That leaves at least 2^62 serials for its blocks.
const first_pages = 1 << 56

// The bytes `offset..offset + size` of the region of the ring that it came from.
pub type Block { pub readonly offset: Size, pub readonly size: Size, serial: Int }

pub Block is Equal

// Why a request was refused. Only `no_room` can be cured by freeing blocks.
pub type Refusal = no_room | too_large | not_positive

pub Refusal is Shown {
  fn text(self) -> Text {
    match self {
      :no_room => "no free stretch of the ring is large enough"
      :too_large => "the block is larger than the whole ring"
      :not_positive => "a block needs at least one byte"
    }
  }
}

// The block has been freed already, or isn't one of this ring's.
pub data NotLive {}

pub NotLive is Shown {
  fn text(self) -> Text { "the block isn't live in this ring" }
}

// It's unique because a copy would hand out the same bytes a second time.
pub unique type Ring {
  pub readonly capacity: Capacity,
  pub readonly live_bytes: Size = 0,  // The total size of the blocks that haven't been freed.
  layout: Layout,
  finder: Finder,
  roster: Roster,
  laps: Laps,

  // The blocks that aren't islands are the queue. The head is at the end of this block, which is
  // the queue's newest. If the queue is empty, it's an island or the seam.
  head: Slot = seam,
}

pub fn Ring.new(capacity: Capacity) -> Ring uses Random {
  first_serial = Random.below(first_pages) * page_size
  Ring {
    capacity,
    layout: Layout.new(capacity),
    finder: Finder.new(capacity, first_serial),
    roster: Roster.new(first_serial),
    laps: Laps.starting_at(first_serial),
  }
}

// Hands out `size` contiguous bytes from the first free stretch that can hold them, going around
// the ring from the head. Blocks that it has to pass become islands. If it fails, none do.
pub fn Ring.allocate(edit self, size: Int) -> Block fails Refusal {
  claim if succeeds { result.size == size and @is_live(result) }
  claim if succeeds { @live_bytes == old @live_bytes + size }

  // A refusal may update the finder, but nothing that a caller can see.
  claim if fails {
    identical(@layout, old @layout) and @live_bytes == old @live_bytes
  }

  claim if fails {
    identical(@roster, old @roster) and @laps == old @laps and @head == old @head
  }

  // Most requests end here. A `place` of their own saves measuring the gap a second time.
  if 1 <= size <= @layout.gap_after(@head).size and not @roster.needs_page() { return @place(size) }

  if size < 1 { fail :not_positive }
  if size > @capacity { fail :too_large }
  if size > @layout.gap_after(@head).size { @step_around(size) }
  if @roster.needs_page() { @open_page() }
  @place(size)
}

// Makes a block at the head.
inline fn Ring.place(edit self, size: Size) -> Block {
  proved require @roster.has_page()

  (serial, slot) = (@roster.arrivals, @roster.next_slot())
  offset = @layout.insert_after(@head, slot, size)
  @roster.add()
  @head = slot
  @live_bytes += size
  Block { offset, size, serial }
}

// Finds room for a request that doesn't fit at the head, and takes the head and the tail there.
fn Ring.step_around(edit self, size: Size) fails Refusal {
  found = @finder.next_fit(@layout, @head, size, @roster.arrivals) else fail :no_room
  (left, entered) = (@layout.gap_after(@head), @layout.gap_after(found))
  @finder.add_gap(left)
  @finder.remove_gap(entered)
  @laps.skip(left.start, entered.start, @roster.arrivals)
  @head = found
}

// Gets slots for the next blocks. If that moves old blocks' records, everything that knows them by
// their slots is told.
fn Ring.open_page(edit self) {
  if @roster.should_retire_page() {
    loop {
      Move { from, to, is_last } = @roster.retire_block()
      @layout.make_room(to + 1)
      @finder.make_room(to + 1)
      if from != @head { @finder.remove_gap(@layout.gap_after(from)) }
      @layout.move(from, to)
      if from != @head { @finder.add_gap(@layout.gap_after(to)) } else { @head = to }
      if is_last { break }
    }
  }

  @roster.open_page()
  @layout.make_room(@roster.slot_count())
  @finder.keep_up(@layout, @head, @roster.arrivals)
}

// Gives a block back, whether or not it's an island. Blocks may be freed in any order.
pub inline fn Ring.free(edit self, block: Block) fails NotLive {
  claim fails == not (old self).is_live(block)
  claim if fails { identical(self, old self) }

  // It releases this block, and nobody else's.
  claim not @is_live(block)
  claim every other: Block {
    other == block or @is_live(other) == (old self).is_live(other)
  }

  claim terminates
  claim never allocates

  slot = @slot_of(block) else fail NotLive {}
  @roster.remove(block.serial, proof_only(slot))
  (absorbed, joined) = @layout.remove(slot)

  // The finder isn't told of the head's own gap.
  @finder.join(absorbed, Gap { ..joined, size: joined.size & -Int(joined.owner != @head) })
  @live_bytes -= block.size
  if slot == @head { @retreat(joined.owner) }
  if block.serial & (page_size - 1) == 0 and @layout.records.size > cached_slots {
    @prefetch_after(block.serial)
  }
}

// Blocks are freed in roughly arrival order, so this starts loading the records of the page after
// next, and everything else that freeing the next page will touch.
fn Ring.prefetch_after(self, serial: Int) {
  if serial + page_size >= @roster.arrivals { return }

  next = @roster.guess_page(serial + page_size)
  after_next = @roster.guess_page(serial + 2 * page_size)
  for n, record in @layout.records[next..Int(next) + page_size] {
    @layout.prefetch(u32(after_next + n))
    @layout.prefetch(record.previous)
    @layout.prefetch(record.next)
    @finder.prefetch(record.end)
  }
}

// Takes the head back as far as the queue allows, so that no block becomes an island for want of
// the bytes that were just freed. Those follow `previous`.
fn Ring.retreat(edit self, previous: Slot) {
  newest = @roster.newest()
  if newest == seam or @has_passed(newest) {
    @head = previous
    @laps = Laps.starting_at(@roster.arrivals)
  } else {
    @head = newest
    @laps.retreat_to(@roster.serial_of(newest))
  }

  @finder.remove_gap(@layout.gap_after(@head))
}

// Whether the block is live and the tail has passed it. It then stays an island until it's freed.
pub fn Ring.is_island(self, block: Block) -> Bool {
  @is_live(block) and @laps.has_passed(block.serial, block.offset)
}

// The seam's serial is later than any block's, so this is false of the seam.
fn Ring.has_passed(self, slot: Slot) -> Bool {
  @laps.has_passed(@roster.serial_of(slot), @layout.records[slot].start)
}

// Whether this ring handed out the block, and it hasn't been freed since.
pub fn Ring.is_live(self, block: Block) -> Bool { @slot_of(block) is not none }

inline fn Ring.slot_of(self, block: Block) -> Slot? {
  slot = try @roster.find(block.serial)
  Record { start, end, .. } = @layout.records[slot]
  if start == block.offset and end - start == block.size { slot } else { none }
}
