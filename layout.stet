// The live blocks of a region, linked both in address order and in arrival order.
//
// Free space isn't stored. It's the gap from one block's end to the next one's start, so removing
// a block joins the gaps on its two sides with no further work.
import ./laps { no_serial }  // The seam and vacant slots have this serial.

// Says where a block's record is kept. A slot is used again once its block has been removed.
pub type Slot = u32

// The slot that closes both orders into circles. It stands for the seam where the region's end
// meets its start, so it starts at the capacity and ends at 0, and no gap can cross it.
pub const seam: Slot = 0

pub data Record {
  start: Size,
  end: Size,
  serial: Int,            // The number of blocks that arrived before this one.
  previous: Slot = seam,  // The neighbors in address order.
  next: Slot = seam,
  older: Slot = seam,  // The neighbors in arrival order.
  newer: Slot = seam,
}

pub type Layout {
  pub readonly records: List<Record>,
  first_vacant: Slot = seam,  // Vacant slots are chained by `next`, and the seam ends the chain.
  pub readonly arrivals: Int = 0,
}

pub fn Layout.new(capacity: Size) -> Layout {
  Layout { records: [Record { start: capacity, end: 0, serial: no_serial }] }
}

// The number of free bytes that directly follow a block, or the seam.
pub fn Layout.gap_after(self, slot: Slot) -> Int {
  record = @records[slot]
  @records[record.next].start - record.end
}

pub fn Layout.capacity(self) -> Size { @records[seam].start }

// Calls `visit` with the slot that each gap follows, and the gap's start and size.
pub fn Layout.each_gap(self, visit: fn(Slot, Size, Int)) {
  var slot = seam
  loop {
    if @gap_after(slot) > 0 { visit(slot, @records[slot].end, @gap_after(slot)) }
    slot = @records[slot].next
    if slot == seam { return }
  }
}

pub fn Layout.is_vacant(self, slot: Slot) -> Bool {
  slot != seam and @records[slot].serial == no_serial
}

// The block that arrived first, or the seam if there are none.
pub fn Layout.oldest(self) -> Slot { @records[seam].newer }

// The block that arrived last, or the seam if there are none.
pub fn Layout.newest(self) -> Slot { @records[seam].older }

// Puts a new block at the start of the gap that follows `previous`.
pub fn Layout.insert_after(edit self, previous: Slot, size: Size) -> Slot {
  // Every block is made here, so this keeps blocks off each other and off the seam.
  require 1 <= size <= @gap_after(previous)

  start = @records[previous].end
  next = @records[previous].next
  older = @newest()
  slot = @store(Record { start, end: start + size, serial: @arrivals, previous, next, older })
  @arrivals += 1
  @records[previous].next = slot
  @records[next].previous = slot
  @records[older].newer = slot
  @records[seam].older = slot
  slot
}

fn Layout.store(edit self, record: Record) -> Slot {
  slot = @first_vacant
  if slot != seam {
    @first_vacant = @records[slot].next
    @records[slot] = record
    return slot
  }

  @records.push(record)
  u32.of(@records.size - 1) else panic("a ring can't track 2^32 live blocks")
}

pub fn Layout.remove(edit self, slot: Slot) {
  require slot != seam, not @is_vacant(slot)

  Record { previous, next, older, newer, .. } = @records[slot]
  @records[previous].next = next
  @records[next].previous = previous
  @records[older].newer = newer
  @records[newer].older = older
  @records[slot].serial = no_serial
  @records[slot].next = @first_vacant
  @first_vacant = slot
}
