// The blocks that have no page of the Roster, because they've outlived theirs or are parked.
// They're linked in the order of their serials, so the parked ones come first.
import ./laps { Laps }
import ./layout { Layout, Slot, seam }
import ./serials { no_serial }

// Each entry keeps its slot for good, and the two are used again together. A vacant one has no
// serial.
type Entry { serial: Int = no_serial, slot: Slot }

// An entry's neighbors in the order of serials. These are kept apart from the entries, so that
// following them goes through as little memory as it can.
type Links { lower: u32 = end_entry, higher: u32 = end_entry }

// This entry closes that order into a circle, and ends the chain of vacant entries.
pub const end_entry: u32 = 0

pub type Veterans {
  entries: List<Entry> = [Entry { slot: seam }],
  links: List<Links> = [Links {}],
  by_serial: Map<Int, u32> = Map(),
  first_vacant: u32 = end_entry,  // Vacant entries are chained by `higher`.
}
  claim @entries.size == @links.size and 1 <= @entries.size <= 1 << 32
  claim @slot(end_entry) == seam and not @has(end_entry)
  claim @is_indexed()
  claim @is_linked()
  claim @is_in_order()
  claim @is_vacancy_chained()

pub spec fn Veterans.size(self) -> Int { @entries.size }

pub spec fn Veterans.slot(self, entry: Int) -> Slot { @entries.get(entry)?.slot else seam }

pub spec fn Veterans.serial(self, entry: Int) -> Int { @entries.get(entry)?.serial else no_serial }

// Whether an entry has a live block.
pub spec fn Veterans.has(self, entry: Int) -> Bool { @serial(entry) != no_serial }

spec fn Veterans.lower(self, entry: Int) -> u32 { @links.get(entry)?.lower else end_entry }

spec fn Veterans.higher(self, entry: Int) -> u32 { @links.get(entry)?.higher else end_entry }

pub spec fn Veterans.is_listed(self, entry: Int) -> Bool { entry == end_entry or @has(entry) }

spec fn Veterans.is_vacant(self, entry: Int) -> Bool {
  end_entry < entry < @size() and not @has(entry)
}

spec fn Veterans.is_indexed(self) -> Bool {
  (every entry: u32 {
    if @has(entry) { @by_serial.get(@serial(entry)) == entry }
  })
    and every serial: Int {
      if @by_serial.get(serial) is some(entry) { @has(entry) and @serial(entry) == serial }
    }
}

spec fn Veterans.is_linked(self) -> Bool {
  every entry: u32 {
    if @is_listed(entry) {
      @is_listed(@higher(entry))
        and @lower(@higher(entry)) == entry
        and @is_listed(@lower(entry))
        and @higher(@lower(entry)) == entry
        and (entry == end_entry or @serial(entry) < @serial(@higher(entry)))
    }
  }
}

// The links pass over no block.
spec fn Veterans.is_in_order(self) -> Bool {
  every a: u32 {
    every b: u32 {
      if @is_listed(a) and @has(b) and (a == end_entry or @serial(a) < @serial(b)) {
        @serial(@higher(a)) <= @serial(b)
      }
    }
  }
}

// The chain leads only to vacant entries, and to none twice.
spec fn Veterans.is_vacancy_chained(self) -> Bool {
  (@first_vacant == end_entry or @is_vacant(@first_vacant))
    and (every a: u32 {
      if @is_vacant(a) and @higher(a) != end_entry {
        @is_vacant(@higher(a)) and @higher(a) != @first_vacant
      }
    })
    and every a: u32 {
      every b: u32 {
        if @is_vacant(a)
            and @is_vacant(b)
            and @higher(a) != end_entry
            and @higher(a) == @higher(b) {
          a == b
        }
      }
    }
}

pub fn Veterans.new() -> Veterans {
  claim result.size() == 1

  Veterans {}
}

pub fn Veterans.is_full(self) -> Bool { @first_vacant == end_entry }

// The number that the next new entry will have.
pub fn Veterans.entry_count(self) -> Size { @entries.size }

// Adds a vacant entry for each of the slots `first..first + count`, in that order.
pub fn Veterans.add_slots(edit self, first: Slot, count: Size) {
  claim @size() == old @size() + count
  claim every entry: u32 { @serial(entry) == (old self).serial(entry) }
  claim every entry in 0..@size() {
    @slot(entry)
      == if entry < old @size() { (old self).slot(entry) } else { first + entry - old @size() }
  }

  for slot in first..first + count {
    invariant @size() == old @size() + slot - first

    @add_slot(u32(slot))
  }
}

fn Veterans.add_slot(edit self, slot: Slot) {
  claim @size() == old @size() + 1 and @slot(old @size()) == slot
  claim every entry: u32 { @serial(entry) == (old self).serial(entry) }
  claim every entry in 0..old @size() { @slot(entry) == (old self).slot(entry) }

  @entries.push(Entry { slot })
  @links.push(Links { higher: @first_vacant })
  @first_vacant = u32(@entries.size - 1)
}

// The entry that `add` will use.
pub spec fn Veterans.vacancy(self) -> u32 { @first_vacant }

pub spec fn Veterans.has_slots_of(self, before: Veterans) -> Bool {
  @size() == before.size() and every entry: u32 { @slot(entry) == before.slot(entry) }
}

// Adds a block whose serial is higher than all the others, or else lower, and returns its slot.
pub fn Veterans.add(edit self, serial: Int, is_highest: Bool) -> Slot {
  require not @is_full()
  proved require serial != no_serial
  proved require every entry: u32 {
    not @has(entry) or if is_highest { @serial(entry) < serial } else { serial < @serial(entry) }
  }

  spec taken = old @vacancy()
  claim end_entry < taken < @size() and not (old self).has(taken) and result == @slot(taken)
  claim @has_slots_of(old self) and @serial(taken) == serial
  claim every entry: u32 { entry == taken or @serial(entry) == (old self).serial(entry) }

  entry = @first_vacant
  (lower, higher) = if is_highest {
    (@links[end_entry].lower, end_entry)
  } else {
    (end_entry, @links[end_entry].higher)
  }

  @first_vacant = @links[entry].higher
  @entries[entry].serial = serial
  @links[entry] = Links { lower, higher }
  @links[lower].higher = entry
  @links[higher].lower = entry
  @by_serial[serial] = entry
  @entries[entry].slot
}

pub fn Veterans.find(self, serial: Int) -> Slot? {
  claim if result is some(slot) {
    any entry: u32 {
      @has(entry) and @serial(entry) == serial and @slot(entry) == slot
    }
  }

  claim every entry: u32 {
    if @has(entry) and @serial(entry) == serial { result == @slot(entry) }
  }

  claim never panics

  @entries[try @by_serial.get(serial)].slot
}

pub fn Veterans.remove(edit self, serial: Int) {
  claim @has_slots_of(old self)
  claim every entry: u32 {
    @serial(entry)
      == if (old self).serial(entry) == serial { no_serial } else { (old self).serial(entry) }
  }

  entry = @by_serial.swap_remove(serial) else panic("only a live block is removed")
  Links { lower, higher } = @links[entry]
  @links[lower].higher = higher
  @links[higher].lower = lower
  @entries[entry].serial = no_serial
  @links[entry].higher = @first_vacant
  @first_vacant = entry
}

pub fn Veterans.serial_at(self, entry: Size) -> Int { @entries[entry].serial }

pub fn Veterans.lowest_serial(self) -> Int {
  claim every entry: u32 { result <= @serial(entry) }

  @entries[@links[end_entry].higher].serial
}

// The slot of the block with the highest serial, or the seam if there are none.
pub fn Veterans.slot_of_highest_serial(self) -> Slot {
  claim result == @slot(@entry_of_highest_serial())

  @entries[@links[end_entry].lower].slot
}

pub spec fn Veterans.entry_of_highest_serial(self) -> u32 {
  claim result == end_entry or @has(result)
  claim every entry: u32 {
    if @has(entry) { @has(result) and @serial(entry) <= @serial(result) }
  }

  @lower(end_entry)
}

// Counts the unqueued blocks, and returns the oldest queued one.
pub fn Veterans.count_unqueued(self, laps: Laps, layout: Layout) -> (Size, Slot?) {
  proved require every a: u32 {
    every b: u32 {
      if @serial(a) <= @serial(b) and @is_unqueued(b, laps, layout) {
        @is_unqueued(a, laps, layout)
      }
    }
  }

  claim if result.1 is some(slot) {
    any first: u32 {
      @has(first)
        and @slot(first) == slot
        and not @is_unqueued(first, laps, layout)
        and every entry: u32 {
          if @serial(entry) < @serial(first) { @is_unqueued(entry, laps, layout) }
        }
    }
  } else {
    every entry: u32 {
      if @has(entry) { @is_unqueued(entry, laps, layout) }
    }
  }

  highest = @entries[@links[end_entry].lower]
  if highest.serial == no_serial or laps.is_slot_unqueued(layout, highest.slot, highest.serial) {
    return (@by_serial.size, none)
  }

  var count = 0, entry = @links[end_entry].higher
  while laps.is_slot_unqueued(layout, @entries[entry].slot, @entries[entry].serial) {
    invariant @has(entry)
    invariant every other: u32 {
      if @serial(other) < @serial(entry) { @is_unqueued(other, laps, layout) }
    }

    count += 1
    entry = @links[entry].higher
  }

  (count, @entries[entry].slot)
}

pub spec fn Veterans.is_unqueued(self, entry: u32, laps: Laps, layout: Layout) -> Bool {
  @has(entry) and laps.is_unqueued_in(layout, @slot(entry), @serial(entry))
}

// The entry with the lowest serial, for a walk that will visit up to `most` of them.
pub fn Veterans.start_walk(self, most: Size) -> u32 {
  claim @is_listed(result) and every entry: u32 { @serial(result) <= @serial(entry) }

  // The order jumps about, so if much of the list will be read, it's quicker to load it all first.
  if 4 * min(most, @by_serial.size) > @entries.size {
    for entry in 0..@links.size by 8 { @links.prefetch(entry) }
  }

  @links[end_entry].higher
}

// The entry with the next serial up. After the last, it's one that has no serial.
pub fn Veterans.after(self, entry: u32) -> u32 {
  proved require @has(entry)
  claim @is_listed(result) and @serial(entry) < @serial(result)
  claim every other: u32 {
    @serial(other) <= @serial(entry) or @serial(result) <= @serial(other)
  }

  @links[entry].higher
}

pub fn Veterans.slot_at(self, entry: Size) -> Slot { @entries[entry].slot }
