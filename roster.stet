// Gives each live block a slot, finds it by its serial, and keeps the order of the serials.
//
// Slots come in pages, and blocks that arrive together share a page. So a pipeline goes
// through its records in order, which memory is quick at, and a block's serial and its place in the
// order needn't be stored. A page is used again when it's empty. A straggler would hold on to a
// whole page, so the last blocks of old pages are moved to slots that the Veterans keep track of.
//
// A parked block joins the Veterans at once. Its serial is lower than any before it, so in the
// order of serials it never comes between two plain blocks.
part proofs/roster

import masks
import ./laps { Laps }
import ./layout { Layout, Slot, seam }
import ./serials { is_parked_serial, lowest_plain_serial, no_serial }
import ./veterans { Veterans, end_entry }

// A page has a slot for each bit of its `live`, so it can't be any larger.
const page_bits = 6
pub const page_size = 1 << page_bits

const most_pages = (1 << 32) / page_size  // So that every slot fits in a u32.

type PageId = u32 where it < most_pages

// Blocks with fewer than this many after them are never moved, or a short pipeline's all would be.
const grace = 4 * page_size

// This page has the seam's slot, and no blocks. It closes the arrival order of pages into a circle,
// and ends the chain of vacant ones.
const end_page: PageId = 0

// A page of veterans has this plus the entry of its first slot in place of a serial.
const veteran_mark = Int.min_value()

// Parked blocks' serials stay above those marks.
type LatestParked = Int where veteran_mark + (1 << 33) <= it <= lowest_plain_serial

// A batch is long enough to prefetch within, and short enough to stay in the cache.
const batch_size = 1024
pub const largest_batch = batch_size + page_size

pub data Member { slot: Slot, serial: Int }

// A vacant page has no serial.
type Page {
  first_serial: Int = no_serial,
  live: u64 = 0,  // A bit for each slot. Only the newest page is kept with none, until it's full.
  older: PageId = end_page,
  newer: PageId = end_page,
}

// A block's record has to go from one slot to another.
pub data Move { from: Slot, to: Slot, is_last: Bool }

pub type Roster {
  pub readonly arrivals: Int,                // The next plain block's serial.
  pub readonly latest_parked: LatestParked,  // The next parked block's serial is one less.
  pages: List<Page> = [Page { first_serial: veteran_mark }],
  filling: PageId = end_page,  // The page that new blocks go in.
  first_vacant: PageId = end_page,  // Vacant pages are chained by `newer`.
  paged_count: Int = 0,  // The live blocks that aren't veterans, and the rest of the newest page.

  // The page of each `page_size` serials, going around. Its size is a power of two.
  directory: List<PageId> = [end_page],
  veterans: Veterans = Veterans.new(),

  // The blocks below this serial are veterans, and the others are in pages.
  boundary: ProofOnly<Int> = proof_only(lowest_plain_serial),
  vacant: ProofOnly<SpecSet<PageId>> = proof_only(SpecSet<PageId>()),
}
  claim 1 <= @pages.size <= most_pages and @first(end_page) == veteran_mark
  claim lowest_plain_serial <= @boundary <= @arrivals
  claim @needs_page() or @has_page()
  claim @are_pages_sound()
  claim @are_pages_from(@boundary)
  claim @is_linked()
  claim @is_in_order()
  claim @is_vacancy_chained()
  claim @is_directory_right()
  claim @are_veterans_housed()

// Whether a slot has a live block.
pub spec fn Roster.has(self, slot: Slot) -> Bool {
  opaque

  claim if result { slot != seam and @latest_parked <= @serial(slot) < @arrivals }

  if @is_veterans_page(page_of(slot)) {
    @veterans.has(@entry(slot))
  } else {
    has_bit(@live(page_of(slot)), slot % page_size)
  }
}

// The serial of that block.
pub spec fn Roster.serial(self, slot: Slot) -> Int {
  opaque
  if @is_veterans_page(page_of(slot)) {
    @veterans.serial(@entry(slot))
  } else {
    @first(page_of(slot)) + slot % page_size
  }
}

// Whether a slot has the block that it had before, or is still unused.
pub spec fn Roster.keeps(self, before: Roster, slot: Slot) -> Bool {
  @has(slot) == before.has(slot) and (not @has(slot) or @serial(slot) == before.serial(slot))
}

// Whether there's a page for the next block.
pub spec fn Roster.has_page(self) -> Bool { @first(@filling) == @arrivals - @arrivals % page_size }

// This is false while only some of the oldest page's blocks have been moved.
pub spec fn Roster.is_settled(self) -> Bool { @boundary % page_size == 0 }

pub fn Roster.new(first_serial: Int) -> Roster {
  require first_serial >= lowest_plain_serial and place_of(first_serial) == 0
  claim result.arrivals == first_serial and result.is_settled() and not result.has_page()
  claim every slot: Slot { not result.has(slot) }

  Roster { arrivals: first_serial, latest_parked: -first_serial }
}

pub fn Roster.slot_count(self) -> Size { @pages.size * page_size }

// Which of its page's slots a slot or a plain block's serial is, counting from 0.
pub fn place_of(number: Int) -> Int { number & (page_size - 1) }

// The first serial of the page that a serial belongs in.
fn page_start(serial: Int) -> Int { serial & ~(page_size - 1) }

fn bit_of(serial: Int) -> u64 { u64(1) << place_of(serial) }

fn slot_in(page: PageId, place: Int) -> Slot {
  claim result == page * page_size + (place & (page_size - 1))

  (page << page_bits) | u32(place_of(place))
}

// The page that has this serial, if any page does.
fn Roster.page_for(self, serial: Int) -> PageId {
  @directory[(serial >> page_bits) & (@directory.size - 1)]
}

// The first slot of the page that has this serial. If none has, it's that of some other page, so
// it's only good for prefetching. This also starts loading the page's own details.
pub fn Roster.guess_page(self, serial: Int) -> Slot {
  @pages.prefetch(@page_for(serial))
  slot_in(@page_for(serial), 0)
}

fn Roster.is_paged(self, serial: Int) -> Bool {
  @pages[@page_for(serial)].first_serial == page_start(serial)
}

// The slot of the block that has this serial, if it's live.
pub inline fn Roster.find(self, serial: Int) -> Slot? {
  claim if result is some(slot) { @has(slot) and @serial(slot) == serial }
  claim every slot: Slot {
    if @is_settled() and @has(slot) and @serial(slot) == serial { result == slot }
  }

  claim never panics

  prove every slot: Slot {
    if @is_settled() and @has(slot) and @serial(slot) == serial { @leads_to(serial, slot) }
  } by {
    lookup_is_right(self, slot)
  }

  if not @is_paged(serial) { return @veterans.find(serial) }

  page = @page_for(serial)
  if @pages[page].live & bit_of(serial) == 0 { return none }
  slot_in(page, serial)
}

// What a slot's page says of it. That's its block's serial, or for a veteran, its entry's mark.
fn Roster.serial_or_mark(self, slot: Slot) -> Int {
  @pages[slot >> page_bits].first_serial + place_of(slot)
}

// Pages hold only plain blocks' serials, so any lower number in one is a mark.
fn is_veteran_mark(serial_or_mark: Int) -> Bool { serial_or_mark < lowest_plain_serial }

// The serial of the block in a slot. The seam's is higher than any block's.
pub fn Roster.serial_of(self, slot: Slot) -> Int {
  proved require slot == seam or @has(slot)
  claim result == if slot == seam { no_serial } else { @serial(slot) }
  claim never panics

  number = @serial_or_mark(slot)
  if is_veteran_mark(number) { @veterans.serial_at(number - veteran_mark) } else { number }
}

// Whether the block in a slot has a lower serial than this one. The seam never has.
pub inline fn Roster.has_serial_below(self, slot: Slot, serial: Int) -> Bool {
  proved require @is_settled() and serial >= lowest_plain_serial and (slot == seam or @has(slot))
  claim result == (slot != seam and @serial(slot) < serial)

  if not @is_paged(serial) { return @serial_of(slot) < serial }

  // Every veteran has, so there's no need for a branch that would be hard to predict.
  (@serial_or_mark(slot) < serial) & (slot != seam)
}

pub fn Roster.has_parked(self) -> Bool {
  claim result or every slot: Slot { not @has(slot) or @serial(slot) >= lowest_plain_serial }

  is_parked_serial(@veterans.lowest_serial())
}

pub fn Roster.needs_page(self) -> Bool { place_of(@arrivals) == 0 }

// The next block's slot. If that needs a page, `open_page` has to be called first.
pub fn Roster.next_slot(self) -> Slot {
  claim result == @coming_slot()
  claim if @has_page() { result != seam and not @has(result) }

  slot_in(@filling, @arrivals)
}

pub spec fn Roster.coming_slot(self) -> Slot {
  u32(@filling * page_size + @arrivals.floor_mod(page_size))
}

pub fn Roster.add(edit self) {
  proved require @has_page() and @is_settled()
  spec added = old @coming_slot()
  claim @has(added) and @serial(added) == old @arrivals and @arrivals == old @arrivals + 1
  claim every slot: Slot { slot == added or @keeps(old self, slot) }
  claim @is_settled() and @has_page() != @needs_page()

  proof setting_a_bit(@live(@filling), @arrivals)
  @pages[@filling].live |= bit_of(@arrivals)
  @arrivals += 1
}

// Adds a parked block, and returns its slot. Its serial is then `latest_parked`.
pub fn Roster.add_parked(edit self) -> Slot {
  claim not (old self).has(result) and @has(result) and @serial(result) == @latest_parked
  claim every slot: Slot { slot == result or @keeps(old self, slot) }
  claim @latest_parked == old @latest_parked - 1 and @arrivals == old @arrivals
  claim @is_settled() == old @is_settled() and @has_page() == old @has_page()

  if @veterans.is_full() { @give_veterans_a_page() }
  @add_parked_veteran()
}

fn Roster.add_parked_veteran(edit self) -> Slot {
  claim not (old self).has(result) and @has(result) and @serial(result) == @latest_parked
  claim (old self).is_veterans_page(page_of(result))
  claim every slot: Slot { slot == result or @keeps(old self, slot) }
  claim identical(self, Roster { ..old self, veterans: @veterans, latest_parked: @latest_parked })
  claim @latest_parked == old @latest_parked - 1

  @latest_parked -= 1
  @veterans.add(@latest_parked, is_highest: false)
}

// Removes a live block. `removed` is its slot.
pub inline fn Roster.remove(edit self, serial: Int, removed: ProofOnly<Slot>) {
  proved require @is_settled() and @has(removed) and @serial(removed) == serial
  claim not @has(removed)
  claim every slot: Slot { slot == removed or @keeps(old self, slot) }
  claim @is_settled() and @has_page() == old @has_page() and @arrivals == old @arrivals

  proof lookup_is_right(self, removed)
  prove every slot: Slot {
    if @has(slot) and @serial(slot) == serial { slot == removed }
  } by {
    serials_differ(self, slot, removed)
  }

  if @is_paged(serial) { @unpage(@page_for(serial), serial) } else { @remove_veteran(serial) }
}

fn Roster.remove_veteran(edit self, serial: Int) {
  claim identical(self, Roster { ..old self, veterans: @veterans })
  claim every slot: Slot {
    if @is_veterans_page(page_of(slot)) and (old self).serial(slot) == serial {
      not @has(slot)
    } else {
      @keeps(old self, slot)
    }
  }

  @veterans.remove(serial)
}

// Takes a block out of its page, and releases the page if it has no more use.
inline fn Roster.unpage(edit self, page: PageId, serial: Int) {
  proved require @is_dated(page) and @first(page) <= serial < @first(page) + page_size
  spec removed = page * page_size + serial % page_size
  claim every slot: Slot {
    if slot == removed { not @has(slot) } else { @keeps(old self, slot) }
  }

  claim @has_page() == old @has_page() and @arrivals == old @arrivals
  claim @boundary == old @boundary and identical(@veterans, old @veterans)
  claim every other: PageId {
    other == page
      or (@first(other) == (old self).first(other) and @live(other) == (old self).live(other))
  }

  claim @live(page) == (old self).live(page) & ~bit_of(serial)
  claim if @live(page) == 0 and (old self).first(page) + page_size <= @arrivals {
    @first(page) == no_serial
  } else {
    @first(page) == (old self).first(page) and @newer(end_page) == old @newer(end_page)
  }

  live = @pages[page].live & ~bit_of(serial)
  is_filled = serial | (page_size - 1) < @arrivals
  prove is_filled == (@first(page) + page_size <= @arrivals)
  @paged_count -= 1
  if live == 0 and is_filled { @release(page) } else { @pages[page].live = live }
}

fn Roster.release(edit self, page: PageId) {
  proved require @is_dated(page) and @first(page) + page_size <= @arrivals
  claim @has_page() == old @has_page() and @arrivals == old @arrivals
  claim @boundary == old @boundary and identical(@veterans, old @veterans)
  claim @first(page) == no_serial and @live(page) == 0
  claim every other: PageId {
    other == page
      or (@first(other) == (old self).first(other) and @live(other) == (old self).live(other))
  }

  Page { older, newer, .. } = @pages[page]
  @pages[older].newer = newer
  @pages[newer].older = older
  @pages[page] = Page { newer: @first_vacant }
  @first_vacant = page
  @vacant = proof_only(@vacant.with_key(page))
}

// Whether the oldest page's blocks should be moved to other slots before a page is opened.
pub fn Roster.should_retire_page(self) -> Bool {
  claim if result { @can_retire() }

  (@first_vacant == end_page or @is_directory_full()) and @is_oldest_page_wasteful()
}

pub spec fn Roster.can_retire(self) -> Bool {
  @newer(end_page) != end_page and @first(@newer(end_page)) + page_size <= @arrivals
}

// How many of the oldest page's slots `retire_block` has got past.
pub spec fn Roster.places_retired(self) -> Int { max(@boundary - @first(@newer(end_page)), 0) }

// Moves the oldest page's first block to the veterans. It has to be called until it moves the last.
pub fn Roster.retire_block(edit self) -> Move {
  proved require @can_retire() and not @has_page()
  claim (old self).has(result.from) and not (old self).has(result.to) and result.to != seam
  claim not @has(result.from) and @has(result.to)
  claim @serial(result.to) == (old self).serial(result.from)
  claim every slot: Slot {
    slot == result.from or slot == result.to or @keeps(old self, slot)
  }

  claim if result.is_last { @is_settled() } else { @can_retire() }
  claim @arrivals == old @arrivals and not @has_page()
  claim result.is_last or old @places_retired() < @places_retired() < page_size

  if @veterans.is_full() { @give_veterans_a_page() }
  page = @pages[end_page].newer
  Page { first_serial, live, .. } = @pages[page]
  place = masks.first_set_bit(live)
  serial = first_serial + place
  proof clearing_a_bit(live, serial)
  prove @has(slot_in(page, place)) and @serial(slot_in(page, place)) == serial
  prove every other: PageId {
    if @is_dated(other) and other != page { first_serial + page_size <= @first(other) }
  }

  @unpage(page, serial)
  prove every later in 0..page_size {
    if has_bit(@live(page), later) { place < later }
  }

  is_last = @pages[page].live == 0
  to = @add_veteran(serial, proof_only(if is_last { first_serial + page_size } else { serial + 1 }))
  Move { from: slot_in(page, place), to, is_last }
}

// Gives a block that has left its page a slot among the veterans, and moves the boundary past it.
fn Roster.add_veteran(edit self, serial: Int, boundary: ProofOnly<Int>) -> Slot {
  proved require @boundary <= serial < boundary <= @arrivals and @are_pages_from(boundary)
  claim not (old self).has(result) and @has(result) and @serial(result) == serial
  claim (old self).is_veterans_page(page_of(result))
  claim every slot: Slot { slot == result or @keeps(old self, slot) }
  claim identical(self, Roster { ..old self, veterans: @veterans, boundary })

  slot = @veterans.add(serial, is_highest: true)
  @boundary = boundary
  slot
}

// Starts a page for the blocks that arrive next.
pub fn Roster.open_page(edit self) {
  proved require not @has_page()
  claim @has_page() and @arrivals == old @arrivals and @is_settled() == old @is_settled()
  claim every slot: Slot { @keeps(old self, slot) }

  if @is_directory_full() { @double_directory() }
  page = @take_page()
  @start_filling(page)
}

// Makes a spare page the newest.
fn Roster.start_filling(edit self, page: PageId) {
  proved require not @has_page() and @is_spare(page) and @directory_reaches(@arrivals + page_size)
  claim @has_page() and @arrivals == old @arrivals and @boundary == old @boundary
  claim every slot: Slot { @keeps(old self, slot) }

  prove every other: PageId {
    if @is_dated(other) {
      cell(@first(other), @directory.size) != cell(@arrivals, @directory.size)
    }
  } by {
    cells_differ(@first(other), @arrivals, @directory.size)
  }

  older = @pages[end_page].older
  @pages[page] = Page { first_serial: @arrivals, older }
  @pages[older].newer = page
  @pages[end_page].older = page
  enter(edit @directory, page, @arrivals)
  @filling = page
  @paged_count += page_size
}

// The number of serials from the start of the oldest page on.
fn Roster.span(self) -> Int {
  oldest = @pages[end_page].newer
  if oldest == end_page { 0 } else { @arrivals - @pages[oldest].first_serial }
}

// Whether it's nearly empty, or keeps a mostly empty stretch of serials in the directory.
fn Roster.is_oldest_page_wasteful(self) -> Bool {
  is_sparse = @pages[@pages[end_page].newer].live.count_ones() <= page_size / 8
  @span() > grace and (is_sparse or @span() > 2 * @paged_count)
}

fn Roster.is_directory_full(self) -> Bool {
  claim if @needs_page() and not result { @directory_reaches(@arrivals + page_size) }

  @span() >= @directory.size * page_size
}

fn enter(edit directory: List<PageId>, page: PageId, first_serial: Int) {
  proved require directory.size > 0
    and directory.size.is_power_of_two()
    and first_serial >= lowest_plain_serial
  claim directory == (old directory).with_item_at(cell(first_serial, directory.size), page)

  directory[(first_serial >> page_bits) & (directory.size - 1)] = page
}

fn Roster.double_directory(edit self) {
  claim identical(self, Roster { ..old self, directory: @directory })
  claim @directory_reaches(@arrivals + page_size)

  var directory = List.filled(2 * @directory.size, end_page), page = @pages[end_page].newer
  while page != end_page {
    invariant @is_listed(page) and directory.size == 2 * @directory.size
    invariant every entered in directory { entered < @pages.size }
    invariant every other: PageId {
      if @is_dated(other) and (page == end_page or @first(other) < @first(page)) {
        directory[cell(@first(other), directory.size)] == other
      }
    }

    prove every other: PageId {
      if @is_dated(other) and @first(other) < @first(page) {
        cell(@first(other), directory.size) != cell(@first(page), directory.size)
      }
    } by {
      cells_differ(@first(other), @first(page), directory.size)
    }

    enter(edit directory, page, @pages[page].first_serial)
    page = @pages[page].newer
  }

  @directory = directory
}

fn Roster.take_page(edit self) -> PageId {
  claim @is_spare(result) and @has_pages_of(old self) and identical(@veterans, old @veterans)
  claim every slot: Slot { @keeps(old self, slot) }

  page = @first_vacant
  if page != end_page {
    @first_vacant = @pages[page].newer
    @vacant = proof_only(@vacant.without(page))
    return page
  }

  @pages.push(Page {})
  PageId.of(@pages.size - 1) else panic("a ring can't have more than 2^32 records")
}

fn Roster.give_veterans_a_page(edit self) {
  claim @arrivals == old @arrivals and @has_page() == old @has_page()
  claim @can_retire() == old @can_retire()
    and (not @can_retire() or @places_retired() == old @places_retired())
  claim every slot: Slot { @keeps(old self, slot) }

  page = @take_page()
  @house_veterans(page)
}

// Adds a spare page's slots to the veterans' vacant ones.
fn Roster.house_veterans(edit self, page: PageId) {
  proved require @is_spare(page)
  claim @arrivals == old @arrivals and @has_page() == old @has_page()
  claim @can_retire() == old @can_retire()
    and (not @can_retire() or @places_retired() == old @places_retired())
  claim every slot: Slot { @keeps(old self, slot) }

  @pages[page].first_serial = veteran_mark + @veterans.entry_count()
  @veterans.add_slots(slot_in(page, 0), page_size)
}

// The slot of the block with the highest serial, or the seam if there are none. It's only a parked
// one if they all are.
pub fn Roster.slot_of_highest_serial(self) -> Slot {
  claim result == seam or @has(result)
  claim every slot: Slot {
    if @has(slot) { result != seam and @serial(slot) <= @serial(result) }
  }

  last = @pages[end_page].older
  page = if @pages[last].live == 0 { @pages[last].older } else { last }
  if page == end_page {
    @veterans.slot_of_highest_serial()
  } else {
    slot_in(page, @pages[page].live.bit_width() - 1)
  }
}

// Counts the unqueued blocks, and returns the oldest queued one, or else the seam.
pub fn Roster.count_unqueued(self, laps: Laps, layout: Layout) -> (Size, Slot) {
  proved require @is_settled() and @are_unqueued_lowest(laps, layout)
  claim @starts_queue(result.1, laps, layout)

  proof veterans_are_members(self)
  var (count, oldest_queued) = @veterans.count_unqueued(laps, layout)
  if oldest_queued is some(slot) { return (count, slot) }

  var page = @pages[end_page].newer
  while @pages[page].live != 0 {
    invariant @is_listed(page) and @are_unqueued_below(@start_of(page), laps, layout)

    var Page { first_serial, live, newer, .. } = @pages[page]
    last = live.bit_width() - 1
    proof page_has_members(self, page)
    prove has_bit(live, last) and every place in last + 1..page_size { not has_bit(live, place) }
    prove @has(slot_in(page, last)) and @serial(slot_in(page, last)) == first_serial + last
    if not laps.is_slot_unqueued(layout, slot_in(page, last), first_serial + last) {
      spec var done = 0
      loop {
        invariant 0 <= done <= last and @has_rest_of(page, done, live)
        invariant @are_unqueued_below(first_serial + done, laps, layout)

        place = masks.first_set_bit(live)
        proof next_member(self, page, done, live)
        if not laps.is_slot_unqueued(layout, slot_in(page, place), first_serial + place) {
          return (count, slot_in(page, place))
        }

        count += 1
        live = masks.clear_first_set_bit(live)
        spec done = place + 1
      }
    }

    count += live.count_ones()
    page = newer
  }

  proof page_has_members(self, page)
  (count, seam)
}

spec fn Roster.is_unqueued(self, slot: Slot, laps: Laps, layout: Layout) -> Bool {
  laps.is_unqueued_in(layout, slot, @serial(slot))
}

pub spec fn Roster.are_unqueued_lowest(self, laps: Laps, layout: Layout) -> Bool {
  every a: Slot {
    every b: Slot {
      if @has(a) and @has(b) and @serial(a) <= @serial(b) and @is_unqueued(b, laps, layout) {
        @is_unqueued(a, laps, layout)
      }
    }
  }
}

spec fn Roster.are_unqueued_below(self, serial: Int, laps: Laps, layout: Layout) -> Bool {
  every slot: Slot {
    if @has(slot) and @serial(slot) < serial { @is_unqueued(slot, laps, layout) }
  }
}

spec fn Roster.starts_queue(self, slot: Slot, laps: Laps, layout: Layout) -> Bool {
  if slot == seam {
    @are_unqueued_below(no_serial, laps, layout)
  } else {
    @has(slot)
      and not @is_unqueued(slot, laps, layout)
      and @are_unqueued_below(@serial(slot), laps, layout)
  }
}

// How far a walk through the blocks has got. It goes through the veterans, and then the pages.
pub type Walk { entry: u32, page: PageId }

pub spec fn Walk.is_at_veteran(self) -> Bool { @entry != end_entry }

// Starts at the lowest serial. `most` is about how many will be listed.
pub fn Roster.start_walk(self, most: Size) -> Walk {
  proved require @is_settled()
  claim @can_take(result) and @has_none(@latest_parked, @position(result))

  proof veterans_are_members(self)
  proof page_has_members(self, end_page)
  Walk { entry: @veterans.start_walk(most), page: @pages[end_page].newer }
}

// The walk has gone through the serials below this one.
pub fn Roster.reached(self, walk: Walk) -> Int {
  proved require @can_take(walk)
  claim result == @position(walk)

  if walk.entry != end_entry { return @veterans.serial_at(walk.entry) }
  if walk.page != end_page { @pages[walk.page].first_serial } else { no_serial }
}

// Puts a walk's next blocks in `batch`, in order, and leaves out those from the serial `end`
// on.
pub fn Roster.next_batch(self, edit walk: Walk, end: Int, edit batch: List<Member>) {
  proved require @is_settled() and @can_take(walk) and @position(walk) < end
  claim @can_take(walk) and @lists(batch, @position(old walk), min(@position(walk), end))

  batch.clear()
  if walk.entry != end_entry {
    @list_veterans(edit walk, end, edit batch)
  } else {
    @list_pages(edit walk, end, edit batch)
  }
}

fn Roster.list_veterans(self, edit walk: Walk, end: Int, edit batch: List<Member>) {
  proved require @is_settled() and @can_take(walk) and @position(walk) < end and batch.is_empty()
  claim @can_take(walk) and @lists(batch, @position(old walk), min(@position(walk), end))

  while batch.size < batch_size and @veterans.serial_at(walk.entry) < end {
    // The batch has just the blocks that the walk has passed.
    invariant @can_take(walk) and @lists(batch, @position(old walk), min(@position(walk), end))

    member = @take_veteran(edit walk)
    proof lists_one_more(
      self,
      batch,
      @position(old walk),
      member.serial,
      member,
      min(@position(walk), end),
    )
    batch.push(member)
  }
}

// Moves a walk past the veteran that it has reached.
pub inline fn Roster.take_veteran(self, edit walk: Walk) -> Member {
  proved require @is_settled() and @can_take(walk) and walk.is_at_veteran()
  claim @has(result.slot) and @serial(result.slot) == result.serial
  claim result.serial == @position(old walk)
  claim @can_take(walk) and @has_none(result.serial + 1, @position(walk))

  taken = walk.entry
  walk.entry = @veterans.after(taken)
  proof next_veteran(self, taken, walk)
  Member { slot: @veterans.slot_at(taken), serial: @veterans.serial_at(taken) }
}

fn Roster.list_pages(self, edit walk: Walk, end: Int, edit batch: List<Member>) {
  proved require @is_settled() and @can_take(walk) and @position(walk) < end and batch.is_empty()
  proved require walk.entry == end_entry
  claim @can_take(walk) and @lists(batch, @position(old walk), min(@position(walk), end))

  spec from = @position(walk)
  while batch.size < batch_size and walk.page != end_page and @pages[walk.page].first_serial < end {
    var Page { first_serial, live, newer, .. } = @pages[walk.page]
    spec var done = 0
    while live != 0 {
      invariant 0 <= done <= min(page_size, @arrivals - first_serial)
        and @has_rest_of(walk.page, done, live)
      invariant @lists(batch, from, min(first_serial + done, end))

      place = masks.first_set_bit(live)
      member = Member { slot: slot_in(walk.page, place), serial: first_serial + place }
      proof next_member(self, walk.page, done, live)
      proof if member.serial < end {
        lists_one_more(self, batch, from, first_serial + done, member, member.serial + 1)
      } else {
        lists_further(self, batch, from, min(first_serial + done, end), end)
      }

      if member.serial < end { batch.push(member) }
      live = masks.clear_first_set_bit(live)
      spec done = place + 1
    }

    prove @has_none(first_serial + done, @start_of(newer)) by { page_has_members(self, walk.page) }
    walk.page = newer
  }
}

// Whether no live block has a serial in `from..to`.
pub spec fn Roster.has_none(self, from: Int, to: Int) -> Bool {
  from <= to and every slot: Slot {
    if @has(slot) { @serial(slot) < from or to <= @serial(slot) }
  }
}

// Whether these are just the live blocks that have serials in `from..to`, in order.
pub spec fn Roster.lists(self, batch: [Member], from: Int, to: Int) -> Bool {
  opaque
  @has_none(resumes_at(batch, from, batch.size), to) and every n, member in batch {
    @has(member.slot)
      and @serial(member.slot) == member.serial
      and member.serial < to
      and @has_none(resumes_at(batch, from, n), member.serial)
  }
}

// The first serial after those of a batch's first `count` members.
pub spec fn resumes_at(batch: [Member], from: Int, count: Int) -> Int {
  if batch.get(count - 1) is some(member) { member.serial + 1 } else { from }
}
