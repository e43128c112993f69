// A straggler would hold on to a whole page. So the last blocks of the oldest page are retired,
// which moves them to slots that the Veterans keep track of.
part of roster

// Blocks with fewer than this many after them are never moved, or a short pipeline's all would be.
const grace = 4 * page_size

// A block's record has to go from one slot to another.
pub data Move { from: Slot, to: Slot, is_last: Bool }

// Whether the oldest page's blocks should be moved to other slots before a page is opened.
pub fn Roster.should_retire_page(self) -> Bool {
  claim if result { @can_retire() }

  (@first_vacant == end_page or @is_directory_full()) and @is_oldest_page_wasteful()
}

// Whether it's nearly empty, or keeps a mostly empty stretch of serials in the directory.
fn Roster.is_oldest_page_wasteful(self) -> Bool {
  is_sparse = @pages[@pages[end_page].newer].live.count_ones() <= page_size / 8
  @span() > grace and (is_sparse or @span() > 2 * @paged_count)
}

pub spec fn Roster.can_retire(self) -> Bool {
  @newer(end_page) != end_page and @first(@newer(end_page)) + page_size <= @arrivals
}

// How many of the oldest page's slots `retire_block` has got past.
pub spec fn Roster.places_retired(self) -> Int { max(@boundary - @first(@newer(end_page)), 0) }

// This is false while only some of the oldest page's blocks have been moved.
pub spec fn Roster.is_settled(self) -> Bool { @boundary % page_size == 0 }

// Moves the oldest page's first block to the veterans. It has to be called until it moves the last.
pub fn Roster.retire_block(edit self) -> Move {
  proved require @can_retire() and not @has_page()
  claim (old self).has(result.from) and not (old self).has(result.to) and result.to != seam
  claim not @has(result.from) and @has(result.to)
  claim @serial(result.to) == (old self).serial(result.from)
  claim every slot: Slot {
    slot == result.from or slot == result.to or @keeps(old self, slot)
  }

  claim if result.is_last { @is_settled() } else { @can_retire() }
  claim @arrivals == old @arrivals and not @has_page()
  claim result.is_last or old @places_retired() < @places_retired() < page_size

  if @veterans.is_full() { @give_veterans_a_page() }
  page = @pages[end_page].newer
  Page { first_serial, live, .. } = @pages[page]
  place = masks.first_set_bit(live)
  serial = first_serial + place
  proof clearing_a_bit(live, serial)
  prove @has(slot_in(page, place)) and @serial(slot_in(page, place)) == serial
  prove every other: PageId {
    if @is_dated(other) and other != page { first_serial + page_size <= @first(other) }
  }

  @unpage(page, serial)
  prove every later in 0..page_size {
    if has_bit(@live(page), later) { place < later }
  }

  is_last = @pages[page].live == 0
  to = @add_veteran(serial, proof_only(if is_last { first_serial + page_size } else { serial + 1 }))
  Move { from: slot_in(page, place), to, is_last }
}

// Gives a block that has left its page a slot among the veterans, and moves the boundary past it.
fn Roster.add_veteran(edit self, serial: Int, boundary: ProofOnly<Int>) -> Slot {
  proved require @boundary <= serial < boundary <= @arrivals and @are_pages_from(boundary)
  claim not (old self).has(result) and @has(result) and @serial(result) == serial
  claim (old self).is_veterans_page(page_of(result))
  claim every slot: Slot { slot == result or @keeps(old self, slot) }
  claim identical(self, Roster { ..old self, veterans: @veterans, boundary })

  slot = @veterans.add(serial, is_highest: true)
  @boundary = boundary
  slot
}
