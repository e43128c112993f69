// Finds the page that has a serial. The directory has a cell for each page's worth of serials,
// going around, and is doubled before the newest page would take the oldest one's cell.
part of roster

// The page that has this serial, if any page does.
fn Roster.page_for(self, serial: Int) -> PageId {
  @directory[(serial >> page_bits) & (@directory.size - 1)]
}

fn Roster.is_paged(self, serial: Int) -> Bool {
  @pages[@page_for(serial)].first_serial == first_in_page(serial)
}

// The first slot of the page that has this serial. If none has, it's that of some other page, so
// it's only good for prefetching. This also starts loading the page's own details.
pub fn Roster.guess_page(self, serial: Int) -> Slot {
  @pages.prefetch(@page_for(serial))
  slot_in(@page_for(serial), 0)
}

// The number of serials from the start of the oldest page on.
fn Roster.span(self) -> Int {
  oldest = @pages[end_page].newer
  if oldest == end_page { 0 } else { @arrivals - @pages[oldest].first_serial }
}

fn Roster.is_directory_full(self) -> Bool {
  claim if @needs_page() and not result { @directory_reaches(@arrivals + page_size) }

  @span() >= @directory.size * page_size
}

fn enter(edit directory: List<PageId>, page: PageId, first_serial: Int) {
  proved require directory.size > 0
    and directory.size.is_power_of_two()
    and first_serial >= lowest_plain_serial
  claim directory == (old directory).with_item_at(cell(first_serial, directory.size), page)

  directory[(first_serial >> page_bits) & (directory.size - 1)] = page
}

fn Roster.double_directory(edit self) {
  claim identical(self, Roster { ..old self, directory: @directory })
  claim @directory_reaches(@arrivals + page_size)

  var directory = List.filled(2 * @directory.size, end_page), page = @pages[end_page].newer
  while page != end_page {
    invariant @is_listed(page) and directory.size == 2 * @directory.size
    invariant every entered in directory { entered < @pages.size }
    invariant every other: PageId {
      if @is_dated(other) and (page == end_page or @first(other) < @first(page)) {
        directory[cell(@first(other), directory.size)] == other
      }
    }

    prove every other: PageId {
      if @is_dated(other) and @first(other) < @first(page) {
        cell(@first(other), directory.size) != cell(@first(page), directory.size)
      }
    } by {
      cells_differ(@first(other), @first(page), directory.size)
    }

    enter(edit directory, page, @pages[page].first_serial)
    page = @pages[page].newer
  }

  @directory = directory
}
