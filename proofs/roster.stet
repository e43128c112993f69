// What a Roster's own claims mean, and the lemmas that its proofs use.
part of roster

spec fn page_of(slot: Slot) -> PageId { PageId(slot / page_size) }

spec fn Roster.first(self, page: PageId) -> Int { @pages.get(page)?.first_serial else no_serial }

spec fn Roster.live(self, page: PageId) -> u64 { @pages.get(page)?.live else 0 }

spec fn Roster.older(self, page: PageId) -> PageId { @pages.get(page)?.older else end_page }

spec fn Roster.newer(self, page: PageId) -> PageId { @pages.get(page)?.newer else end_page }

// Whether the page is for blocks that arrived together.
spec fn Roster.is_dated(self, page: PageId) -> Bool {
  lowest_plain_serial <= @first(page) < no_serial
}

spec fn Roster.is_listed(self, page: PageId) -> Bool { page == end_page or @is_dated(page) }

spec fn Roster.is_veterans_page(self, page: PageId) -> Bool {
  page != end_page and @first(page) < lowest_plain_serial
}

// Whether the page has been taken, and not yet put to use.
spec fn Roster.is_spare(self, page: PageId) -> Bool {
  page < @pages.size and @first(page) == no_serial and not @vacant.has(page)
}

// The entry for a slot in a page of veterans.
spec fn Roster.entry(self, slot: Slot) -> Int {
  @first(page_of(slot)) - veteran_mark + slot % page_size
}

// Where a serial's page is in a directory of this size.
spec fn cell(serial: Int, size: Int) -> Int {
  claim if size > 0 { 0 <= result < size }

  if size > 0 { serial.floor_div(page_size).floor_mod(size) } else { 0 }
}

spec fn Roster.are_pages_sound(self) -> Bool {
  every page: PageId {
    if not @is_dated(page) {
      @live(page) == 0
    } else if @first(page) + page_size <= @arrivals {
      @first(page) % page_size == 0 and @live(page) != 0
    } else {
      page == @filling and @has_page()
    }
  }
}

// Whether the pages only have blocks from this serial on, which have all arrived.
spec fn Roster.are_pages_from(self, serial: Int) -> Bool {
  (every page: PageId {
    if @is_dated(page) { serial < @first(page) + page_size }
  })
    and every page: PageId {
      every place in 0..page_size {
        if has_bit(@live(page), place) { serial <= @first(page) + place < @arrivals }
      }
    }
}

spec fn Roster.is_linked(self) -> Bool {
  every page: PageId {
    if @is_listed(page) {
      @is_listed(@newer(page))
        and @older(@newer(page)) == page
        and @is_listed(@older(page))
        and @newer(@older(page)) == page
        and (@newer(page) == end_page or @first(page) < @first(@newer(page)))
    }
  }
}

// No two pages have the same serials, and the links pass over none.
spec fn Roster.is_in_order(self) -> Bool {
  every a: PageId {
    every b: PageId {
      if @is_listed(a) and @is_dated(b) and a != b and @first(a) <= @first(b) {
        @newer(a) != end_page and @first(@newer(a)) <= @first(b)
      }
    }
  }
}

// The chain leads only to vacant pages, and to none twice.
spec fn Roster.is_vacancy_chained(self) -> Bool {
  (@first_vacant == end_page or @vacant.has(@first_vacant))
    and (every page: PageId {
      if @vacant.has(page) {
        page < @pages.size
          and @first(page) == no_serial
          and (@newer(page) == end_page
            or (@vacant.has(@newer(page)) and @newer(page) != @first_vacant))
      }
    })
    and every a: PageId {
      every b: PageId {
        if @vacant.has(a) and @vacant.has(b) and @newer(a) != end_page and @newer(a) == @newer(b) {
          a == b
        }
      }
    }
}

spec fn Roster.is_directory_right(self) -> Bool {
  @directory.size > 0
    and @directory.size.is_power_of_two()
    and (every page in @directory { page < @pages.size })
    and @directory_reaches(if @has_page() { @first(@filling) + page_size } else { @arrivals })
    and every page: PageId {
      if @is_dated(page) { @directory[cell(@first(page), @directory.size)] == page }
    }
}

// Whether the serials from the oldest page up to `end` go around the directory at most once.
spec fn Roster.directory_reaches(self, end: Int) -> Bool {
  every page: PageId {
    if @is_dated(page) { end <= @first(page) + page_size * @directory.size }
  }
}

// The veterans' entries and the slots of their pages match one to one.
spec fn Roster.are_veterans_housed(self) -> Bool {
  (every entry: u32 {
    if @veterans.has(entry) { @latest_parked <= @veterans.serial(entry) < @boundary }
  })
    and (every entry in 1..@veterans.size() {
      @is_veterans_page(page_of(@veterans.slot(entry))) and @entry(@veterans.slot(entry)) == entry
    })
    and every slot: Slot {
      if @is_veterans_page(page_of(slot)) {
        end_entry < @entry(slot) < @veterans.size() and @veterans.slot(@entry(slot)) == slot
      }
    }
}

spec fn Roster.has_pages_of(self, before: Roster) -> Bool {
  @arrivals == before.arrivals
    and @filling == before.filling
    and @boundary == before.boundary
    and @directory.size == before.directory.size
    and @newer(end_page) == before.newer(end_page)
    and every page: PageId { @first(page) == before.first(page) }
}

// Whether looking up this serial goes the right way for the block in a slot.
spec fn Roster.leads_to(self, serial: Int, slot: Slot) -> Bool {
  if @is_veterans_page(page_of(slot)) {
    not @is_paged(serial)
  } else {
    @is_paged(serial)
      and @page_for(serial) == page_of(slot)
      and place_of(serial) == slot % page_size
  }
}

proof fn lookup_is_right(roster: Roster, slot: Slot) {
  require roster.is_settled() and roster.has(slot)
  claim roster.latest_parked <= roster.serial(slot) < roster.arrivals
  claim roster.leads_to(roster.serial(slot), slot)

  // A parked block's serial can't be mistaken for the mark on a page of veterans.
  serial = roster.serial(slot)
  page = roster.page_for(serial)
  prove serial - page_size < first_in_page(serial) <= serial
  prove if roster.is_veterans_page(page) { roster.entry(slot_in(page, 0)) < 1 << 32 }
}

proof fn cells_differ(a: Int, b: Int, size: Int) {
  require 0 <= a < b < a + page_size * size and a % page_size == 0 and b % page_size == 0
  claim cell(a, size) != cell(b, size)
}

proof fn setting_a_bit(live: u64, serial: Int) {
  require 0 <= serial <= no_serial
  claim every place in 0..page_size {
    has_bit(live | bit_of(serial), place) == (has_bit(live, place) or place == serial % page_size)
  }
}

proof fn clearing_a_bit(live: u64, serial: Int) {
  require 0 <= serial <= no_serial
  claim every place in 0..page_size {
    has_bit(live & ~bit_of(serial), place) == (has_bit(live, place) and place != serial % page_size)
  }
}

pub proof fn serials_differ(roster: Roster, a: Slot, b: Slot) {
  require roster.is_settled() and roster.has(a) and roster.has(b)
  claim a == b or roster.serial(a) != roster.serial(b)

  lookup_is_right(roster, a)
  lookup_is_right(roster, b)
}
