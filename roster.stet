// Gives each live block a slot, finds it by its serial, and keeps the order of arrival.
//
// Slots come in pages of 64, and blocks that arrive together share a page. So a pipeline goes
// through its records in order, which memory is quick at, and a block's serial and its place in the
// order needn't be stored. A page is used again when it's empty. A straggler would hold on to a
// whole page, so the last blocks of old pages are moved to slots that the Veterans keep track of.
import masks
import ./laps { no_serial }
import ./layout { Slot, seam }
import ./veterans { Veterans }

const page_size = 64

// Blocks with fewer than this many after them are never moved, or a short pipeline's all would be.
const grace = 4 * page_size

// This page has the seam's slot, and no blocks. It closes the arrival order of pages into a circle,
// and ends the chain of vacant ones.
const ends: u32 = 0

// A page of veterans has this plus the entry of its first slot in place of a serial.
const veteran_mark = Int.min_value()

type Page {
  first_serial: Int,
  live: u64 = 0,  // A bit for each slot. Only the newest page is kept with none, until it's full.
  older: u32 = ends,
  newer: u32 = ends,
}

pub type Roster {
  pub readonly arrivals: Int = 0,  // The next block's serial.
  pages: List<Page> = [Page { first_serial: veteran_mark }],
  first_vacant: u32 = ends,  // Vacant pages are chained by `newer`.
  paged_count: Int = 0,  // The live blocks that aren't veterans, and the rest of the newest page.

  // The page of each 64 serials, going around. Its size is a power of two.
  directory: List<u32> = [ends],
  veterans: Veterans = Veterans.new(),
}

pub fn Roster.new() -> Roster { Roster {} }

pub fn Roster.slot_count(self) -> Size { @pages.size * page_size }

fn bit_of(serial: Int) -> u64 { u64(1) << (serial & 63) }

fn slot_in(page: u32, place: Int) -> Slot { (page <<% 6) | u32(place & 63) }

// The page that has this serial, if any page does.
fn Roster.page_for(self, serial: Int) -> u32 { @directory[(serial >> 6) & (@directory.size - 1)] }

fn Roster.is_paged(self, serial: Int) -> Bool {
  @pages[@page_for(serial)].first_serial == serial & ~63
}

// The slot of the block that has this serial, if it's live.
pub inline fn Roster.find(self, serial: Int) -> Slot? {
  if not @is_paged(serial) { return @veterans.find(serial) }

  page = @page_for(serial)
  if @pages[page].live & bit_of(serial) == 0 { return none }
  slot_in(page, serial)
}

// The serial of the block in a slot. The seam's is later than any block's.
pub fn Roster.serial_of(self, slot: Slot) -> Int {
  serial = @pages[slot >> 6].first_serial + (slot & 63)
  if serial < 0 { @veterans.serial_at(serial - veteran_mark) } else { serial }
}

pub fn Roster.needs_page(self) -> Bool { @arrivals & 63 == 0 }

// Returns the slot of a new block. If that needs a page, `open_page` has to be called first.
pub inline fn Roster.add(edit self) -> Slot {
  require @is_paged(@arrivals)

  serial = @arrivals
  page = @page_for(serial)
  @pages[page].live |= bit_of(serial)
  @arrivals += 1
  slot_in(page, serial)
}

// Removes a live block.
pub inline fn Roster.remove(edit self, serial: Int) {
  if not @is_paged(serial) { return @veterans.remove(serial) }

  page = @page_for(serial)
  @pages[page].live &= ~bit_of(serial)
  @paged_count -= 1
  if @pages[page].live == 0 and serial | 63 < @arrivals { @release(page) }
}

fn Roster.release(edit self, page: u32) {
  Page { older, newer, .. } = @pages[page]
  @pages[older].newer = newer
  @pages[newer].older = older
  @pages[page].newer = @first_vacant
  @first_vacant = page
}

// Starts a page for the next 64 blocks. It may first move the blocks of the oldest page to other
// slots, and it calls `move` with the old and the new slot of each.
pub fn Roster.open_page(edit self, move: fn(Slot, Slot)) {
  require @needs_page()

  is_short_of_room = @first_vacant == ends or @is_directory_full()
  if is_short_of_room and @span() > max(grace, 2 * @paged_count) { @retire_oldest_page(move) }
  if @is_directory_full() { @double_directory() }

  page = @take_page()
  older = @pages[ends].older
  @pages[page] = Page { first_serial: @arrivals, older }
  @pages[older].newer = page
  @pages[ends].older = page
  @enter(page)
  @paged_count += page_size
}

// The number of serials from the start of the oldest page on.
fn Roster.span(self) -> Int {
  oldest = @pages[ends].newer
  if oldest == ends { 0 } else { @arrivals - @pages[oldest].first_serial }
}

fn Roster.is_directory_full(self) -> Bool { @span() >= @directory.size * page_size }

fn Roster.enter(edit self, page: u32) {
  @directory[(@pages[page].first_serial >> 6) & (@directory.size - 1)] = page
}

fn Roster.double_directory(edit self) {
  @directory = List.filled(2 * @directory.size, ends)
  var page = @pages[ends].newer
  while page != ends {
    @enter(page)
    page = @pages[page].newer
  }
}

fn Roster.take_page(edit self) -> u32 {
  page = @first_vacant
  if page != ends {
    @first_vacant = @pages[page].newer
    return page
  }

  if @slot_count() > u32.max_value() { panic("a ring can't have more than 2^32 records") }
  @pages.push(Page { first_serial: no_serial })
  u32(@pages.size - 1)
}

fn Roster.retire_oldest_page(edit self, move: fn(Slot, Slot)) {
  page = @pages[ends].newer
  var live = @pages[page].live
  @paged_count -= live.count_ones()
  while live != 0 {
    if @veterans.is_full() { @give_veterans_a_page() }
    place = masks.first_set_bit(live)
    move(slot_in(page, place), @veterans.push(@pages[page].first_serial + place))
    live = masks.clear_first_set_bit(live)
  }

  @release(page)
  @pages[page] = Page { ..@pages[page], first_serial: no_serial, live: 0 }
}

fn Roster.give_veterans_a_page(edit self) {
  page = @take_page()
  @pages[page] = Page { first_serial: veteran_mark + @veterans.entry_count() }
  @veterans.add_slots(slot_in(page, 0), page_size)
}

// The slot of the block that arrived last, or the seam if there are none.
pub fn Roster.newest(self) -> Slot {
  last = @pages[ends].older
  page = if @pages[last].live == 0 { @pages[last].older } else { last }
  if page == ends { @veterans.newest() } else { slot_in(page, @pages[page].live.bit_width() - 1) }
}

// Lists the slots of the oldest blocks, in order, for as long as they pass a test of their slot and
// serial. Also returns the first that doesn't, or the seam. No block after that one may pass.
pub fn Roster.oldest_while(self, is_wanted: fn(Slot, Int) -> Bool) -> (List<Slot>, Slot) {
  var slots = List<Slot>()
  if @veterans.list_while(edit slots, is_wanted) is some(slot) { return (slots, slot) }

  var page = @pages[ends].newer
  while page != ends {
    var blocks = @pages[page].live
    while blocks != 0 {
      place = masks.first_set_bit(blocks)
      slot = slot_in(page, place)
      if not is_wanted(slot, @pages[page].first_serial + place) { return (slots, slot) }
      slots.push(slot)
      blocks = masks.clear_first_set_bit(blocks)
    }

    page = @pages[page].newer
  }

  (slots, seam)
}
