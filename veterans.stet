// The blocks that have outlived their page of the Roster, in arrival order.
import ./laps { no_serial }
import ./layout { Slot, seam }

// Each entry keeps its slot for good, and the two are used again together.
type Entry { serial: Int = no_serial, slot: Slot, older: u32 = ends, newer: u32 = ends }

// This entry closes the arrival order into a circle, and ends the chain of vacant entries.
const ends: u32 = 0

pub type Veterans {
  entries: List<Entry> = [Entry { slot: seam }],
  by_serial: Map<Int, u32> = Map(),
  first_vacant: u32 = ends,  // Vacant entries are chained by `newer`.
}

pub fn Veterans.new() -> Veterans { Veterans {} }

pub fn Veterans.is_full(self) -> Bool { @first_vacant == ends }

// The number that the next new entry will have.
pub fn Veterans.entry_count(self) -> Size { @entries.size }

// Adds a vacant entry for each of the slots `first..first + count`, in that order.
pub fn Veterans.add_slots(edit self, first: Slot, count: Size) {
  for slot in first..first + count {
    @entries.push(Entry { slot: u32(slot), newer: @first_vacant })
    @first_vacant = u32(@entries.size - 1)
  }
}

// Adds a block that's newer than all the others, and returns its slot.
pub fn Veterans.push(edit self, serial: Int) -> Slot {
  require not @is_full()

  entry = @first_vacant
  older = @entries[ends].older
  Entry { slot, newer: next_vacant, .. } = @entries[entry]
  @first_vacant = next_vacant
  @entries[entry] = Entry { serial, slot, older }
  @entries[older].newer = entry
  @entries[ends].older = entry
  @by_serial[serial] = entry
  slot
}

pub fn Veterans.find(self, serial: Int) -> Slot? { @entries[try @by_serial.get(serial)].slot }

pub fn Veterans.remove(edit self, serial: Int) {
  entry = @by_serial.swap_remove(serial) else panic("only a live block is removed")
  Entry { older, newer, .. } = @entries[entry]
  @entries[older].newer = newer
  @entries[newer].older = older
  @entries[entry].newer = @first_vacant
  @first_vacant = entry
}

pub fn Veterans.serial_at(self, entry: Size) -> Int { @entries[entry].serial }

// The slot of the block that arrived last, or the seam if there are none.
pub fn Veterans.newest(self) -> Slot { @entries[@entries[ends].older].slot }

// Pushes slots from the oldest on, and stops at the first that isn't wanted, which it returns.
pub fn Veterans.list_while(
  self,
  edit slots: List<Slot>,
  is_wanted: fn(Slot, Int) -> Bool,
) -> Slot? {
  var entry = @entries[ends].newer
  while entry != ends {
    Entry { serial, slot, newer, .. } = @entries[entry]
    if not is_wanted(slot, serial) { return slot }
    slots.push(slot)
    entry = newer
  }

  none
}
