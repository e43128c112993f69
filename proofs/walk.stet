// Why counting and walking a Roster's blocks misses none of them.
part of roster

spec fn Roster.start_of(self, page: PageId) -> Int {
  if page == end_page { no_serial } else { @first(page) }
}

pub spec fn Roster.position(self, walk: Walk) -> Int {
  if walk.entry != end_entry { @veterans.serial(walk.entry) } else { @start_of(walk.page) }
}

pub spec fn Roster.can_take(self, walk: Walk) -> Bool {
  @veterans.is_listed(walk.entry)
    and @is_listed(walk.page)
    and (walk.entry == end_entry or walk.page == @newer(end_page))
}

// Whether `live` has the page's bits from the place `done` on.
spec fn Roster.has_rest_of(self, page: PageId, done: Int, live: u64) -> Bool {
  every place in 0..page_size {
    has_bit(live, place) == (place >= done and has_bit(@live(page), place))
  }
}

// The veterans are just the blocks below the boundary.
proof fn veterans_are_members(roster: Roster) {
  claim every entry: u32 {
    if roster.veterans.has(entry) {
      slot = roster.veterans.slot(entry)
      roster.has(slot)
        and roster.serial(slot) == roster.veterans.serial(entry)
        and roster.serial(slot) < roster.boundary
    }
  }

  claim every slot: Slot {
    if roster.has(slot) and roster.serial(slot) < roster.boundary {
      entry = roster.entry(slot)
      end_entry < entry < 1 << 32
        and roster.veterans.serial(entry) == roster.serial(slot)
        and roster.veterans.slot(entry) == slot
    }
  }
}

// The only blocks from a page's first serial up to the next page's are those that its bits show.
proof fn page_has_members(roster: Roster, page: PageId) {
  require roster.is_settled() and roster.is_listed(page)

  spec from = if page == end_page { roster.boundary } else { roster.first(page) }
  spec to = roster.start_of(roster.newer(page))
  claim roster.is_listed(roster.newer(page))
    and from <= to
    and (page == end_page or from + page_size <= to or to == no_serial)
  claim page == end_page or roster.live(page) != 0 or to == no_serial
  claim every slot: Slot {
    if roster.has(slot) and from <= roster.serial(slot) < to {
      place = roster.serial(slot) - from
      page != end_page and has_bit(roster.live(page), place) and slot == page * page_size + place
    }
  }
}

// The lowest of a page's remaining bits is the next block.
proof fn next_member(roster: Roster, page: PageId, done: Int, live: u64) {
  require roster.is_settled() and roster.is_dated(page) and 0 <= done <= page_size
  require live != 0 and roster.has_rest_of(page, done, live)

  spec place = masks.first_set_bit(live)
  spec slot = slot_in(page, place)
  claim done <= place < page_size
    and roster.has(slot)
    and roster.serial(slot) == roster.first(page) + place
  claim roster.has_none(roster.first(page) + done, roster.first(page) + place)
  claim every other: Slot {
    if roster.has(other) and roster.serial(other) == roster.serial(slot) { other == slot }
  }

  claim roster.has_rest_of(page, place + 1, masks.clear_first_set_bit(live))

  page_has_members(roster, page)
}

proof fn lists_further(roster: Roster, batch: [Member], from: Int, reached: Int, to: Int) {
  require roster.lists(batch, from, reached) and roster.has_none(reached, to)
  claim roster.lists(batch, from, to)
}

proof fn lists_one_more(
  roster: Roster,
  batch: [Member],
  from: Int,
  reached: Int,
  member: Member,
  to: Int,
) {
  require roster.lists(batch, from, reached) and roster.has_none(reached, member.serial)
  require roster.has(member.slot) and roster.serial(member.slot) == member.serial
  require roster.has_none(member.serial + 1, to)
  claim roster.lists(batch + [member], from, to)
}

// No block's serial is between a veteran's and where a walk goes next.
proof fn next_veteran(roster: Roster, entry: u32, walk: Walk) {
  require roster.is_settled() and roster.veterans.has(entry)
  require walk.page == roster.newer(end_page) and roster.veterans.is_listed(walk.entry)

  spec serial = roster.veterans.serial(entry)

  require serial < roster.veterans.serial(walk.entry)
  require every other: u32 {
    roster.veterans.serial(other) <= serial
      or roster.veterans.serial(walk.entry) <= roster.veterans.serial(other)
  }

  claim roster.has(roster.veterans.slot(entry))
    and roster.serial(roster.veterans.slot(entry)) == serial
  claim roster.has_none(serial + 1, roster.position(walk))

  if walk.entry == end_entry { page_has_members(roster, end_page) }
}
