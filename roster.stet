// Gives each live block a slot, finds it by its serial, and keeps the order of the serials.
//
// A plain block starts in a page of slots, which it shares with those that arrived with it. If it
// outlives them, it's moved to the Veterans. A parked block joins the Veterans at once. Its serial
// is lower than any before it, so in the order of serials it never comes between two plain blocks.
//
// This file adds, finds and removes blocks. The parts in roster/ hand out the pages, keep their
// directory and retire blocks from them, and count and walk the blocks for a report.
part roster/pages, roster/directory, roster/retiring, roster/counting, roster/walk
part proofs/roster, proofs/walk

import masks
import ./laps { Laps }
import ./layout { Layout, Slot, seam }
import ./serials { is_parked_serial, lowest_plain_serial, no_serial }
import ./veterans { Veterans, end_entry }

// Parked blocks' serials stay above the marks of the veterans.
type LatestParked = Int where veteran_mark + (1 << 33) <= it <= lowest_plain_serial

pub type Roster {
  pub readonly arrivals: Int,                // The next plain block's serial.
  pub readonly latest_parked: LatestParked,  // The next parked block's serial is one less.
  pages: List<Page> = [Page { first_serial: veteran_mark }],
  filling: PageId = end_page,  // The page that new blocks go in.
  first_vacant: PageId = end_page,  // Vacant pages are chained by `newer`.
  paged_count: Int = 0,  // The live blocks that aren't veterans, and the rest of the newest page.

  // The page of each `page_size` serials, going around. Its size is a power of two.
  directory: List<PageId> = [end_page],
  veterans: Veterans = Veterans.new(),

  // The blocks below this serial are veterans, and the others are in pages.
  boundary: ProofOnly<Int> = proof_only(lowest_plain_serial),
  vacant: ProofOnly<SpecSet<PageId>> = proof_only(SpecSet<PageId>()),
}
  claim 1 <= @pages.size <= most_pages and @first(end_page) == veteran_mark
  claim lowest_plain_serial <= @boundary <= @arrivals
  claim @needs_page() or @has_page()
  claim @are_pages_sound()
  claim @are_pages_from(@boundary)
  claim @is_linked()
  claim @is_in_order()
  claim @is_vacancy_chained()
  claim @is_directory_right()
  claim @are_veterans_housed()

// Whether a slot has a live block.
pub spec fn Roster.has(self, slot: Slot) -> Bool {
  opaque

  claim if result { slot != seam and @latest_parked <= @serial(slot) < @arrivals }

  if @is_veterans_page(page_of(slot)) {
    @veterans.has(@entry(slot))
  } else {
    has_bit(@live(page_of(slot)), slot % page_size)
  }
}

// The serial of that block.
pub spec fn Roster.serial(self, slot: Slot) -> Int {
  opaque
  if @is_veterans_page(page_of(slot)) {
    @veterans.serial(@entry(slot))
  } else {
    @first(page_of(slot)) + slot % page_size
  }
}

// Whether a slot has the block that it had before, or is still unused.
pub spec fn Roster.keeps(self, before: Roster, slot: Slot) -> Bool {
  @has(slot) == before.has(slot) and (not @has(slot) or @serial(slot) == before.serial(slot))
}

pub fn Roster.new(first_serial: Int) -> Roster {
  require first_serial >= lowest_plain_serial and place_of(first_serial) == 0
  claim result.arrivals == first_serial and result.is_settled() and not result.has_page()
  claim every slot: Slot { not result.has(slot) }

  Roster { arrivals: first_serial, latest_parked: -first_serial }
}

// The slot of the block that has this serial, if it's live.
pub inline fn Roster.find(self, serial: Int) -> Slot? {
  claim if result is some(slot) { @has(slot) and @serial(slot) == serial }
  claim every slot: Slot {
    if @is_settled() and @has(slot) and @serial(slot) == serial { result == slot }
  }

  claim never panics

  prove every slot: Slot {
    if @is_settled() and @has(slot) and @serial(slot) == serial { @leads_to(serial, slot) }
  } by {
    lookup_is_right(self, slot)
  }

  if not @is_paged(serial) { return @veterans.find(serial) }

  page = @page_for(serial)
  if @pages[page].live & bit_of(serial) == 0 { return none }
  slot_in(page, serial)
}

// What a slot's page says of it. That's its block's serial, or for a veteran, its entry's mark.
fn Roster.serial_or_mark(self, slot: Slot) -> Int {
  @pages[slot >> page_bits].first_serial + place_of(slot)
}

// Pages hold only plain blocks' serials, so any lower number in one is a mark.
fn is_veteran_mark(serial_or_mark: Int) -> Bool { serial_or_mark < lowest_plain_serial }

// The serial of the block in a slot. The seam's is higher than any block's.
pub fn Roster.serial_of(self, slot: Slot) -> Int {
  proved require slot == seam or @has(slot)
  claim result == if slot == seam { no_serial } else { @serial(slot) }
  claim never panics

  number = @serial_or_mark(slot)
  if is_veteran_mark(number) { @veterans.serial_at(number - veteran_mark) } else { number }
}

// Whether the block in a slot has a lower serial than this one. The seam never has.
pub inline fn Roster.has_serial_below(self, slot: Slot, serial: Int) -> Bool {
  proved require @is_settled() and serial >= lowest_plain_serial and (slot == seam or @has(slot))
  claim result == (slot != seam and @serial(slot) < serial)

  if not @is_paged(serial) { return @serial_of(slot) < serial }

  // Every veteran has, so there's no need for a branch that would be hard to predict.
  (@serial_or_mark(slot) < serial) & (slot != seam)
}

pub fn Roster.has_parked(self) -> Bool {
  claim result or every slot: Slot { not @has(slot) or @serial(slot) >= lowest_plain_serial }

  is_parked_serial(@veterans.lowest_serial())
}

// The next block's slot. If that needs a page, `open_page` has to be called first.
pub fn Roster.next_slot(self) -> Slot {
  claim result == @coming_slot()
  claim if @has_page() { result != seam and not @has(result) }

  slot_in(@filling, @arrivals)
}

pub spec fn Roster.coming_slot(self) -> Slot {
  u32(@filling * page_size + @arrivals.floor_mod(page_size))
}

pub fn Roster.add(edit self) {
  proved require @has_page() and @is_settled()
  spec added = old @coming_slot()
  claim @has(added) and @serial(added) == old @arrivals and @arrivals == old @arrivals + 1
  claim every slot: Slot { slot == added or @keeps(old self, slot) }
  claim @is_settled() and @has_page() != @needs_page()

  proof setting_a_bit(@live(@filling), @arrivals)
  @pages[@filling].live |= bit_of(@arrivals)
  @arrivals += 1
}

// Adds a parked block, and returns its slot. Its serial is then `latest_parked`.
pub fn Roster.add_parked(edit self) -> Slot {
  claim not (old self).has(result) and @has(result) and @serial(result) == @latest_parked
  claim every slot: Slot { slot == result or @keeps(old self, slot) }
  claim @latest_parked == old @latest_parked - 1 and @arrivals == old @arrivals
  claim @is_settled() == old @is_settled() and @has_page() == old @has_page()

  if @veterans.is_full() { @give_veterans_a_page() }
  @add_parked_veteran()
}

fn Roster.add_parked_veteran(edit self) -> Slot {
  claim not (old self).has(result) and @has(result) and @serial(result) == @latest_parked
  claim (old self).is_veterans_page(page_of(result))
  claim every slot: Slot { slot == result or @keeps(old self, slot) }
  claim identical(self, Roster { ..old self, veterans: @veterans, latest_parked: @latest_parked })
  claim @latest_parked == old @latest_parked - 1

  @latest_parked -= 1
  @veterans.add(@latest_parked, is_highest: false)
}

// Removes a live block. `removed` is its slot.
pub inline fn Roster.remove(edit self, serial: Int, removed: ProofOnly<Slot>) {
  proved require @is_settled() and @has(removed) and @serial(removed) == serial
  claim not @has(removed)
  claim every slot: Slot { slot == removed or @keeps(old self, slot) }
  claim @is_settled() and @has_page() == old @has_page() and @arrivals == old @arrivals

  proof lookup_is_right(self, removed)
  prove every slot: Slot {
    if @has(slot) and @serial(slot) == serial { slot == removed }
  } by {
    serials_differ(self, slot, removed)
  }

  if @is_paged(serial) { @unpage(@page_for(serial), serial) } else { @remove_veteran(serial) }
}

fn Roster.remove_veteran(edit self, serial: Int) {
  claim identical(self, Roster { ..old self, veterans: @veterans })
  claim every slot: Slot {
    if @is_veterans_page(page_of(slot)) and (old self).serial(slot) == serial {
      not @has(slot)
    } else {
      @keeps(old self, slot)
    }
  }

  @veterans.remove(serial)
}

// The slot of the block with the highest serial, or the seam if there are none. It's only a parked
// one if they all are.
pub fn Roster.slot_of_highest_serial(self) -> Slot {
  claim result == seam or @has(result)
  claim every slot: Slot {
    if @has(slot) { result != seam and @serial(slot) <= @serial(result) }
  }

  last = @pages[end_page].older
  page = if @pages[last].live == 0 { @pages[last].older } else { last }
  if page == end_page {
    @veterans.slot_of_highest_serial()
  } else {
    slot_in(page, @pages[page].live.bit_width() - 1)
  }
}
