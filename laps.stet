// Says which blocks are in the queue, with no need to visit them.
//
// A live block is queued, an island or parked, and the last two kinds together are *unqueued*. The
// queue is never longer than the ring, so it's made of the end of one lap of the head and the start
// of the next. The tail is an offset in the earlier lap, and it can pass any number of blocks at
// once, which makes them islands.

import ./layout { Layout, Slot }
import ./serials { no_serial }

pub type Laps {
  pub readonly earlier: Int = 0,  // The first serial of the lap that the tail is in.
  // The first serial of the next lap, if the head is in that one.
  pub readonly later: Int = no_serial,
  pub readonly tail: Size = 0,
}

// Whether a block is unqueued wherever it is, because it's parked or the tail has left its lap.
pub fn Laps.is_below_both_laps(self, serial: Int) -> Bool { serial < @earlier }

// Whether a live block is an island or parked.
pub fn Laps.is_unqueued(self, serial: Int, offset: Size) -> Bool {
  @is_below_both_laps(serial) or (serial < @later and offset < @tail)
}

// The same, for the block in a slot. Its record is only read if that's needed.
pub inline fn Laps.is_slot_unqueued(self, layout: Layout, slot: Slot, serial: Int) -> Bool {
  claim result == @is_unqueued_in(layout, slot, serial)

  @is_below_both_laps(serial) or @is_unqueued(serial, layout.records[slot].start)
}

pub spec fn Laps.is_unqueued_in(self, layout: Layout, slot: Slot, serial: Int) -> Bool {
  serial < @earlier or (serial < @later and layout.start(slot) < @tail)
}

// The head has gone forward from one offset to another, to find room for the block `serial`.
pub fn Laps.skip(edit self, from: Size, to: Size, serial: Int) {
  require serial != no_serial

  if to < from {
    if @later != no_serial { self = Laps { earlier: @later } }
    @later = serial
  }

  if @later != no_serial { @tail = max(@tail, to) }
}

// The head has gone back to the end of the block `serial`, which is queued.
pub fn Laps.retreat_to(edit self, serial: Int) {
  if serial < @later { @later = no_serial }
}

// Starts again when no block is queued, so that the block `serial` begins the queue.
pub fn Laps.starting_at(serial: Int) -> Laps { Laps { earlier: serial } }
