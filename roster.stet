// Gives each live block a slot, finds it by its serial, and keeps the order of arrival.
//
// Slots come in pages of 64, and blocks that arrive together share a page. So a pipeline goes
// through its records in order, which memory is quick at, and a block's serial and its place in the
// order needn't be stored. A page is used again when it's empty. A straggler would hold on to a
// whole page, so the last blocks of old pages are moved to slots that the Veterans keep track of.
import masks
import ./laps { no_serial }
import ./layout { Slot, seam }
import ./veterans { Veterans }

pub const page_size = 64

type PageId = u32 where it < 1 << 26  // So that every slot fits in a u32.

// Blocks with fewer than this many after them are never moved, or a short pipeline's all would be.
const grace = 4 * page_size

// This page has the seam's slot, and no blocks. It closes the arrival order of pages into a circle,
// and ends the chain of vacant ones.
const ends: PageId = 0

// A page of veterans has this plus the entry of its first slot in place of a serial.
const veteran_mark = Int.min_value()

// A batch is long enough to prefetch within, and short enough to stay in the cache.
const batch_size = 1024

pub data Member { slot: Slot, serial: Int }

type Page {
  first_serial: Int,
  live: u64 = 0,  // A bit for each slot. Only the newest page is kept with none, until it's full.
  older: PageId = ends,
  newer: PageId = ends,
}

pub type Roster {
  pub readonly arrivals: Int,  // The next block's serial.
  pages: List<Page> = [Page { first_serial: veteran_mark }],
  filling: PageId = ends,  // The page that new blocks go in.
  first_vacant: PageId = ends,  // Vacant pages are chained by `newer`.
  paged_count: Int = 0,  // The live blocks that aren't veterans, and the rest of the newest page.

  // The page of each 64 serials, going around. Its size is a power of two.
  directory: List<PageId> = [ends],
  veterans: Veterans = Veterans.new(),
}
  claim @arrivals & 63 == 0 or finds_page(@directory, @pages, @arrivals, @filling)

// Whether `find` will look for the next block where it's going to be put.
pub spec fn Roster.has_page(self) -> Bool { finds_page(@directory, @pages, @arrivals, @filling) }

// Whether looking up a serial leads to this page.
spec fn finds_page(directory: [PageId], pages: [Page], serial: Int, page: PageId) -> Bool {
  directory.get((serial >> 6) & (directory.size - 1)) == page
    and pages.get(page)?.first_serial == serial & ~63
}

pub fn Roster.new(first_serial: Int) -> Roster {
  require first_serial >= 0 and first_serial & 63 == 0

  Roster { arrivals: first_serial }
}

pub fn Roster.slot_count(self) -> Size { @pages.size * page_size }

fn bit_of(serial: Int) -> u64 { u64(1) << (serial & 63) }

fn slot_in(page: PageId, place: Int) -> Slot { (page << 6) | u32(place & 63) }

// The page that has this serial, if any page does.
fn Roster.page_for(self, serial: Int) -> PageId {
  @directory[(serial >> 6) & (@directory.size - 1)]
}

// The first slot of the page that has this serial. If none has, it's that of some other page, so
// it's only good for prefetching. This also starts loading the page's own details.
pub fn Roster.guess_page(self, serial: Int) -> Slot {
  @pages.prefetch(@page_for(serial))
  slot_in(@page_for(serial), 0)
}

fn Roster.is_paged(self, serial: Int) -> Bool {
  @pages[@page_for(serial)].first_serial == serial & ~63
}

// The slot of the block that has this serial, if it's live.
pub inline fn Roster.find(self, serial: Int) -> Slot? {
  if not @is_paged(serial) { return @veterans.find(serial) }

  page = @page_for(serial)
  if @pages[page].live & bit_of(serial) == 0 { return none }
  slot_in(page, serial)
}

// The serial of the block in a slot. The seam's is later than any block's.
pub fn Roster.serial_of(self, slot: Slot) -> Int {
  serial = @pages[slot >> 6].first_serial + (slot & 63)
  if serial < 0 { @veterans.serial_at(serial - veteran_mark) } else { serial }
}

// Whether the block in a slot arrived before the live block `serial`. The seam never did.
pub inline fn Roster.is_before(self, slot: Slot, serial: Int) -> Bool {
  if not @is_paged(serial) { return @serial_of(slot) < serial }

  // Every veteran did, so there's no need for a branch that would be hard to predict.
  (@pages[slot >> 6].first_serial + (slot & 63) < serial) & (slot != seam)
}

pub fn Roster.needs_page(self) -> Bool { @arrivals & 63 == 0 }

// The next block's slot. If that needs a page, `open_page` has to be called first.
pub fn Roster.next_slot(self) -> Slot { slot_in(@filling, @arrivals) }

pub fn Roster.add(edit self) {
  proved require @has_page()

  @pages[@filling].live |= bit_of(@arrivals)
  @arrivals += 1
}

// Removes a live block.
pub inline fn Roster.remove(edit self, serial: Int) {
  if not @is_paged(serial) { return @veterans.remove(serial) }

  page = @page_for(serial)
  @pages[page].live &= ~bit_of(serial)
  @paged_count -= 1
  if @pages[page].live == 0 and serial | 63 < @arrivals { @release(page) }
}

fn Roster.release(edit self, page: PageId) {
  Page { older, newer, .. } = @pages[page]
  @pages[older].newer = newer
  @pages[newer].older = older
  @pages[page].newer = @first_vacant
  @first_vacant = page
}

// Starts a page for the next 64 blocks. It may first move the blocks of the oldest page to other
// slots, and it calls `move` with the old and the new slot of each.
pub fn Roster.open_page(edit self, move: fn(Slot, Slot)) {
  require @needs_page()
  claim @has_page() and @arrivals == old @arrivals

  is_short_of_room = @first_vacant == ends or @is_directory_full()
  if is_short_of_room and @is_oldest_page_wasteful() { @retire_oldest_page(move) }
  if @is_directory_full() { @double_directory() }

  page = @take_page()
  older = @pages[ends].older
  @pages[page] = Page { first_serial: @arrivals, older }
  @pages[older].newer = page
  @pages[ends].older = page
  @enter(page)
  @filling = page
  @paged_count += page_size
}

// The number of serials from the start of the oldest page on.
fn Roster.span(self) -> Int {
  oldest = @pages[ends].newer
  if oldest == ends { 0 } else { @arrivals - @pages[oldest].first_serial }
}

// Whether it's nearly empty, or keeps a mostly empty stretch of serials in the directory.
fn Roster.is_oldest_page_wasteful(self) -> Bool {
  is_sparse = @pages[@pages[ends].newer].live.count_ones() <= page_size / 8
  @span() > grace and (is_sparse or @span() > 2 * @paged_count)
}

fn Roster.is_directory_full(self) -> Bool { @span() >= @directory.size * page_size }

fn Roster.enter(edit self, page: PageId) {
  require @needs_page()

  @directory[(@pages[page].first_serial >> 6) & (@directory.size - 1)] = page
}

fn Roster.double_directory(edit self) {
  require @needs_page()

  @directory = List.filled(2 * @directory.size, ends)
  var page = @pages[ends].newer
  while page != ends {
    @enter(page)
    page = @pages[page].newer
  }
}

fn Roster.take_page(edit self) -> PageId {
  page = @first_vacant
  if page != ends {
    @first_vacant = @pages[page].newer
    return page
  }

  @pages.push(Page { first_serial: no_serial })
  PageId.of(@pages.size - 1) else panic("a ring can't have more than 2^32 records")
}

fn Roster.retire_oldest_page(edit self, move: fn(Slot, Slot)) {
  require @needs_page()

  page = @pages[ends].newer
  var live = @pages[page].live
  @paged_count -= live.count_ones()
  while live != 0 {
    if @veterans.is_full() { @give_veterans_a_page() }
    place = masks.first_set_bit(live)
    move(slot_in(page, place), @veterans.push(@pages[page].first_serial + place))
    live = masks.clear_first_set_bit(live)
  }

  @release(page)
  @pages[page] = Page { ..@pages[page], first_serial: no_serial, live: 0 }
}

fn Roster.give_veterans_a_page(edit self) {
  require @needs_page()

  page = @take_page()
  @pages[page] = Page { first_serial: veteran_mark + @veterans.entry_count() }
  @veterans.add_slots(slot_in(page, 0), page_size)
}

// The slot of the block that arrived last, or the seam if there are none.
pub fn Roster.newest(self) -> Slot {
  last = @pages[ends].older
  page = if @pages[last].live == 0 { @pages[last].older } else { last }
  if page == ends { @veterans.newest() } else { slot_in(page, @pages[page].live.bit_width() - 1) }
}

// Counts the oldest blocks for as long as they pass a test of their slot and serial, and returns
// the first that doesn't, or the seam. No block after that one may pass.
pub fn Roster.count_while(self, test: fn(Slot, Int) -> Bool) -> (Size, Slot) {
  var (count, failing) = @veterans.count_while(test)
  if failing is some(slot) { return (count, slot) }

  var page = @pages[ends].newer
  while @pages[page].live != 0 {
    var Page { first_serial, live, newer, .. } = @pages[page]
    last = live.bit_width() - 1
    if not test(slot_in(page, last), first_serial + last) {
      loop {
        place = masks.first_set_bit(live)
        if not test(slot_in(page, place), first_serial + place) {
          return (count, slot_in(page, place))
        }

        count += 1
        live = masks.clear_first_set_bit(live)
      }
    }

    count += live.count_ones()
    page = newer
  }

  (count, seam)
}

// Visits the oldest `count` blocks in order, about a batch at a time.
pub fn Roster.oldest_in_batches(self, count: Size, visit: fn([Member])) {
  if count == 0 { return }

  var batch = List<Member>(), left = count
  batch.reserve_exact(min(count, batch_size) + page_size)
  @veterans.each_oldest(count, (slot, serial) => {
    if batch.size == batch_size {
      visit(batch)
      left -= batch.size
      batch.clear()
    }

    batch.push(Member { slot, serial })
  })

  var page = @pages[ends].newer
  while batch.size < left {
    if batch.size >= batch_size {
      visit(batch)
      left -= batch.size
      batch.clear()
    }

    var Page { first_serial, live, newer, .. } = @pages[page]
    while live != 0 {
      place = masks.first_set_bit(live)
      batch.push(Member { slot: slot_in(page, place), serial: first_serial + place })
      live = masks.clear_first_set_bit(live)
    }

    page = newer
  }

  visit(batch[..left])
}
