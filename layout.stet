// The live blocks of a region, linked in address order.
//
// Free space isn't stored. It's the gap from one block's end to the next one's start, so removing
// a block joins the gaps on its two sides with no further work.

// Says where a block's record is kept. A slot is used again once its block has been removed.
pub type Slot = u32

// The slot that closes the order into a circle. It stands for the seam where the region's end
// meets its start, so it starts at the capacity and ends at 0, and no gap can cross it.
pub const seam: Slot = 0

pub data Record { start: Size = 0, end: Size = 0, previous: Slot = seam, next: Slot = seam }

// The free bytes that directly follow a block, or the seam.
pub data Gap { owner: Slot, start: Size, size: Int }

pub type Layout { pub readonly records: List<Record> }

pub fn Layout.new(capacity: Size) -> Layout { Layout { records: [Record { start: capacity }] } }

pub fn Layout.capacity(self) -> Size { @records[seam].start }

pub fn Layout.make_room(edit self, slots: Size) { @records.grow_to(slots, Record {}) }

pub fn Layout.gap_after(self, slot: Slot) -> Gap {
  record = @records[slot]
  Gap { owner: slot, start: record.end, size: @records[record.next].start - record.end }
}

// Starts loading a record into the cache.
pub fn Layout.prefetch(self, slot: Slot) { @records.prefetch(slot) }

// This reads the slot's own record, so it should come a while after that was prefetched.
pub fn Layout.prefetch_neighbors(self, slot: Slot) {
  @prefetch(@records[slot].previous)
  @prefetch(@records[slot].next)
}

// Visits every gap that isn't empty, apart from the one that follows `slot`.
pub fn Layout.each_other_gap(self, slot: Slot, visit: fn(Gap)) {
  var other = @records[slot].next
  while other != slot {
    gap = @gap_after(other)
    if gap.size > 0 { visit(gap) }
    other = @records[other].next
  }
}

// Puts a new block at the start of the gap that follows `previous`, and returns its offset.
pub inline fn Layout.insert_after(edit self, previous: Slot, slot: Slot, size: Size) -> Size {
  // Every block is made here, so this keeps blocks off each other and off the seam.
  require 1 <= size <= @gap_after(previous).size

  Record { end: start, next, .. } = @records[previous]
  @link(slot, Record { start, end: start + size, previous, next })
  start
}

fn Layout.link(edit self, slot: Slot, record: Record) {
  @records[slot] = record
  @records[record.previous].next = slot
  @records[record.next].previous = slot
}

// Moves a block's record to a slot that's not in use. The block keeps its bytes.
pub fn Layout.move(edit self, from: Slot, to: Slot) { @link(to, @records[from]) }

// Returns the gap that followed the block, and the one that has now taken that in.
pub inline fn Layout.remove(edit self, slot: Slot) -> (Gap, Gap) {
  Record { end, previous, next, .. } = @records[slot]
  (start, limit) = (@records[previous].end, @records[next].start)
  @records[previous].next = next
  @records[next].previous = previous
  (
    Gap { owner: slot, start: end, size: limit - end },
    Gap { owner: previous, start, size: limit - start },
  )
}
