// Hands out pages of slots, to the blocks that arrive next or to the veterans, and takes them back.
//
// Blocks that arrive together share a page. So a pipeline goes through its records in order, which
// memory is quick at, and a block's serial and its place in the order needn't be stored. A page is
// used again when it's empty.
part of roster

// A page has a slot for each bit of its `live`, so it can't be any larger.
const page_bits = 6
pub const page_size = 1 << page_bits

const most_pages = (1 << 32) / page_size  // So that every slot fits in a u32.

type PageId = u32 where it < most_pages

// This page has the seam's slot, and no blocks. It closes the arrival order of pages into a circle,
// and ends the chain of vacant ones.
const end_page: PageId = 0

// A page of veterans has this plus the entry of its first slot in place of a serial.
const veteran_mark = Int.min_value()

// A vacant page has no serial.
type Page {
  first_serial: Int = no_serial,
  live: u64 = 0,  // A bit for each slot. Only the newest page is kept with none, until it's full.
  older: PageId = end_page,
  newer: PageId = end_page,
}

// Which of its page's slots a slot or a plain block's serial is, counting from 0.
pub fn place_of(number: Int) -> Int { number & (page_size - 1) }

// The first and the last serial of the page that a serial belongs in.
fn first_in_page(serial: Int) -> Int { serial & ~(page_size - 1) }

fn last_in_page(serial: Int) -> Int { serial | (page_size - 1) }

fn bit_of(serial: Int) -> u64 { u64(1) << place_of(serial) }

fn slot_in(page: PageId, place: Int) -> Slot {
  claim result == page * page_size + (place & (page_size - 1))

  (page << page_bits) | u32(place_of(place))
}

pub fn Roster.slot_count(self) -> Size { @pages.size * page_size }

// Whether there's a page for the next block.
pub spec fn Roster.has_page(self) -> Bool { @first(@filling) == @arrivals - @arrivals % page_size }

pub fn Roster.needs_page(self) -> Bool { place_of(@arrivals) == 0 }

// Starts a page for the blocks that arrive next.
pub fn Roster.open_page(edit self) {
  proved require not @has_page()
  claim @has_page() and @arrivals == old @arrivals and @is_settled() == old @is_settled()
  claim every slot: Slot { @keeps(old self, slot) }

  if @is_directory_full() { @double_directory() }
  page = @take_page()
  @start_filling(page)
}

// Makes a spare page the newest.
fn Roster.start_filling(edit self, page: PageId) {
  proved require not @has_page() and @is_spare(page) and @directory_reaches(@arrivals + page_size)
  claim @has_page() and @arrivals == old @arrivals and @boundary == old @boundary
  claim every slot: Slot { @keeps(old self, slot) }

  prove every other: PageId {
    if @is_dated(other) {
      cell(@first(other), @directory.size) != cell(@arrivals, @directory.size)
    }
  } by {
    cells_differ(@first(other), @arrivals, @directory.size)
  }

  older = @pages[end_page].older
  @pages[page] = Page { first_serial: @arrivals, older }
  @pages[older].newer = page
  @pages[end_page].older = page
  enter(edit @directory, page, @arrivals)
  @filling = page
  @paged_count += page_size
}

fn Roster.give_veterans_a_page(edit self) {
  claim @arrivals == old @arrivals and @has_page() == old @has_page()
  claim @can_retire() == old @can_retire()
    and (not @can_retire() or @places_retired() == old @places_retired())
  claim every slot: Slot { @keeps(old self, slot) }

  page = @take_page()
  @house_veterans(page)
}

// Adds a spare page's slots to the veterans' vacant ones.
fn Roster.house_veterans(edit self, page: PageId) {
  proved require @is_spare(page)
  claim @arrivals == old @arrivals and @has_page() == old @has_page()
  claim @can_retire() == old @can_retire()
    and (not @can_retire() or @places_retired() == old @places_retired())
  claim every slot: Slot { @keeps(old self, slot) }

  @pages[page].first_serial = veteran_mark + @veterans.entry_count()
  @veterans.add_slots(slot_in(page, 0), page_size)
}

fn Roster.take_page(edit self) -> PageId {
  claim @is_spare(result) and @has_pages_of(old self) and identical(@veterans, old @veterans)
  claim every slot: Slot { @keeps(old self, slot) }

  page = @first_vacant
  if page != end_page {
    @first_vacant = @pages[page].newer
    @vacant = proof_only(@vacant.without(page))
    return page
  }

  @pages.push(Page {})
  PageId.of(@pages.size - 1) else panic("a ring can't have more than 2^32 records")
}

// Takes a block out of its page, and releases the page if it has no more use.
inline fn Roster.unpage(edit self, page: PageId, serial: Int) {
  proved require @is_dated(page) and @first(page) <= serial < @first(page) + page_size
  spec removed = page * page_size + serial % page_size
  claim every slot: Slot {
    if slot == removed { not @has(slot) } else { @keeps(old self, slot) }
  }

  claim @has_page() == old @has_page() and @arrivals == old @arrivals
  claim @boundary == old @boundary and identical(@veterans, old @veterans)
  claim every other: PageId {
    other == page
      or (@first(other) == (old self).first(other) and @live(other) == (old self).live(other))
  }

  claim @live(page) == (old self).live(page) & ~bit_of(serial)
  claim if @live(page) == 0 and (old self).first(page) + page_size <= @arrivals {
    @first(page) == no_serial
  } else {
    @first(page) == (old self).first(page) and @newer(end_page) == old @newer(end_page)
  }

  live = @pages[page].live & ~bit_of(serial)
  prove (last_in_page(serial) < @arrivals) == (@first(page) + page_size <= @arrivals)
  @paged_count -= 1
  if live == 0 and last_in_page(serial) < @arrivals {
    @release(page)
  } else {
    @pages[page].live = live
  }
}

fn Roster.release(edit self, page: PageId) {
  proved require @is_dated(page) and @first(page) + page_size <= @arrivals
  claim @has_page() == old @has_page() and @arrivals == old @arrivals
  claim @boundary == old @boundary and identical(@veterans, old @veterans)
  claim @first(page) == no_serial and @live(page) == 0
  claim every other: PageId {
    other == page
      or (@first(other) == (old self).first(other) and @live(other) == (old self).live(other))
  }

  Page { older, newer, .. } = @pages[page]
  @pages[older].newer = newer
  @pages[newer].older = older
  @pages[page] = Page { newer: @first_vacant }
  @first_vacant = page
  @vacant = proof_only(@vacant.with_key(page))
}
