// Every block has a serial, which no other block of its ring ever has.
//
// Plain blocks' serials count up by one as they arrive, and parked blocks' count down from below
// all of those. So of two plain blocks the older has the lower serial, and of two parked ones it
// has the higher. Code that handles both kinds speaks of lower and higher serials, and never of
// age.

pub const lowest_plain_serial = 0

// This is higher than any block's serial.
pub const no_serial = Int.max_value()

// Claims don't call this, so that they would catch a slip in it.
pub fn is_parked_serial(serial: Int) -> Bool { serial < lowest_plain_serial }
