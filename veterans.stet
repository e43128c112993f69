// The blocks that have outlived their page of the Roster, in arrival order.
import ./laps { no_serial }
import ./layout { Slot, seam }

// Each entry keeps its slot for good, and the two are used again together.
type Entry { serial: Int = no_serial, slot: Slot }

// An entry's neighbors in arrival order. These are kept apart from the entries, so that following
// them goes through as little memory as it can.
type Links { older: u32 = ends, newer: u32 = ends }

// This entry closes the arrival order into a circle, and ends the chain of vacant entries.
const ends: u32 = 0

pub type Veterans {
  entries: List<Entry> = [Entry { slot: seam }],
  links: List<Links> = [Links {}],
  by_serial: Map<Int, u32> = Map(),
  first_vacant: u32 = ends,  // Vacant entries are chained by `newer`.
}

pub fn Veterans.new() -> Veterans { Veterans {} }

pub fn Veterans.is_full(self) -> Bool { @first_vacant == ends }

// The number that the next new entry will have.
pub fn Veterans.entry_count(self) -> Size { @entries.size }

// Adds a vacant entry for each of the slots `first..first + count`, in that order.
pub fn Veterans.add_slots(edit self, first: Slot, count: Size) {
  for slot in first..first + count {
    @entries.push(Entry { slot: u32(slot) })
    @links.push(Links { newer: @first_vacant })
    @first_vacant = u32(@entries.size - 1)
  }
}

// Adds a block that's newer than all the others, and returns its slot.
pub fn Veterans.push(edit self, serial: Int) -> Slot {
  require not @is_full()

  entry = @first_vacant
  older = @links[ends].older
  @first_vacant = @links[entry].newer
  @entries[entry].serial = serial
  @links[entry] = Links { older }
  @links[older].newer = entry
  @links[ends].older = entry
  @by_serial[serial] = entry
  @entries[entry].slot
}

pub fn Veterans.find(self, serial: Int) -> Slot? { @entries[try @by_serial.get(serial)].slot }

pub fn Veterans.remove(edit self, serial: Int) {
  entry = @by_serial.swap_remove(serial) else panic("only a live block is removed")
  Links { older, newer } = @links[entry]
  @links[older].newer = newer
  @links[newer].older = older
  @links[entry].newer = @first_vacant
  @first_vacant = entry
}

pub fn Veterans.serial_at(self, entry: Size) -> Int { @entries[entry].serial }

// The slot of the block that arrived last, or the seam if there are none.
pub fn Veterans.newest(self) -> Slot { @entries[@links[ends].older].slot }

// Counts the oldest blocks for as long as they pass a test of their slot and serial, and returns
// the first that doesn't. No block after that one may pass.
pub fn Veterans.count_while(self, test: fn(Slot, Int) -> Bool) -> (Size, Slot?) {
  newest = @entries[@links[ends].older]
  if @by_serial.is_empty() or test(newest.slot, newest.serial) { return (@by_serial.size, none) }

  var count = 0, entry = @links[ends].newer
  while test(@entries[entry].slot, @entries[entry].serial) {
    count += 1
    entry = @links[entry].newer
  }

  (count, @entries[entry].slot)
}

// Visits the slots and serials of the oldest blocks in order, up to `most` of them.
pub fn Veterans.each_oldest(self, most: Size, visit: fn(Slot, Int)) {
  count = min(most, @by_serial.size)

  // The order jumps about, so if much of the list will be read, it's quicker to load it all first.
  if 4 * count > @entries.size {
    for entry in 0..@links.size by 8 { @links.prefetch(entry) }
  }

  var entry = ends
  for _ in 0..count {
    entry = @links[entry].newer
    visit(@entries[entry].slot, @entries[entry].serial)
  }
}
