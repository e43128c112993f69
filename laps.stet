// Says which blocks the tail has passed, with no need to visit them.
//
// The blocks that are neither islands nor parked are the queue. It's never longer than the ring, so
// it's made of the end of one lap of the head and the start of the next. The tail is an offset in
// the earlier lap, and it can pass any number of blocks at once.

import ./layout { Layout, Slot }
import ./serials { no_serial }

pub type Laps {
  pub readonly earlier: Int = 0,  // The first serial of the lap that the tail is in.
  // The first serial of the next lap, if the head is in that one.
  pub readonly later: Int = no_serial,
  pub readonly tail: Size = 0,
}

// Whether the tail has left the block's lap altogether, and so has passed it wherever it is.
pub fn Laps.has_passed_lap_of(self, serial: Int) -> Bool { serial < @earlier }

// Whether a live block is out of the queue. A parked one always is, since its serial is negative.
pub fn Laps.has_passed(self, serial: Int, offset: Size) -> Bool {
  @has_passed_lap_of(serial) or (serial < @later and offset < @tail)
}

// The same, for the block in a slot. Its record is only read if that's needed.
pub inline fn Laps.has_passed_slot(self, layout: Layout, slot: Slot, serial: Int) -> Bool {
  claim result == @is_past(layout, slot, serial)

  @has_passed_lap_of(serial) or @has_passed(serial, layout.records[slot].start)
}

pub spec fn Laps.is_past(self, layout: Layout, slot: Slot, serial: Int) -> Bool {
  serial < @earlier or (serial < @later and layout.start(slot) < @tail)
}

// The head has gone forward from one offset to another, to find room for the block `serial`.
pub fn Laps.skip(edit self, from: Size, to: Size, serial: Int) {
  require serial != no_serial

  if to < from {
    if @later != no_serial { self = Laps { earlier: @later } }
    @later = serial
  }

  if @later != no_serial { @tail = max(@tail, to) }
}

// The head has gone back to the end of the block `serial`, which isn't an island.
pub fn Laps.retreat_to(edit self, serial: Int) {
  if serial < @later { @later = no_serial }
}

// Starts again when only islands are left, so that the block `serial` begins the queue.
pub fn Laps.starting_at(serial: Int) -> Laps { Laps { earlier: serial } }
