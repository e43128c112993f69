// Finds where the queue starts, and how many blocks a report will have to list. It takes one step
// for a page that has no queued block.
part of roster

// Counts the unqueued blocks, and returns the oldest queued one, or else the seam.
pub fn Roster.count_unqueued(self, laps: Laps, layout: Layout) -> (Size, Slot) {
  proved require @is_settled() and @are_unqueued_lowest(laps, layout)
  claim @starts_queue(result.1, laps, layout)

  proof veterans_are_members(self)
  var (count, oldest_queued) = @veterans.count_unqueued(laps, layout)
  if oldest_queued is some(slot) { return (count, slot) }

  var page = @pages[end_page].newer
  while @pages[page].live != 0 {
    invariant @is_listed(page) and @are_unqueued_below(@start_of(page), laps, layout)

    var Page { first_serial, live, newer, .. } = @pages[page]
    last = live.bit_width() - 1
    proof page_has_members(self, page)
    prove has_bit(live, last) and every place in last + 1..page_size { not has_bit(live, place) }
    prove @has(slot_in(page, last)) and @serial(slot_in(page, last)) == first_serial + last
    if not laps.is_slot_unqueued(layout, slot_in(page, last), first_serial + last) {
      spec var done = 0
      loop {
        invariant 0 <= done <= last and @has_rest_of(page, done, live)
        invariant @are_unqueued_below(first_serial + done, laps, layout)

        place = masks.first_set_bit(live)
        proof next_member(self, page, done, live)
        if not laps.is_slot_unqueued(layout, slot_in(page, place), first_serial + place) {
          return (count, slot_in(page, place))
        }

        count += 1
        live = masks.clear_first_set_bit(live)
        spec done = place + 1
      }
    }

    count += live.count_ones()
    page = newer
  }

  proof page_has_members(self, page)
  (count, seam)
}

spec fn Roster.is_unqueued(self, slot: Slot, laps: Laps, layout: Layout) -> Bool {
  laps.is_unqueued_in(layout, slot, @serial(slot))
}

pub spec fn Roster.are_unqueued_lowest(self, laps: Laps, layout: Layout) -> Bool {
  every a: Slot {
    every b: Slot {
      if @has(a) and @has(b) and @serial(a) <= @serial(b) and @is_unqueued(b, laps, layout) {
        @is_unqueued(a, laps, layout)
      }
    }
  }
}

spec fn Roster.are_unqueued_below(self, serial: Int, laps: Laps, layout: Layout) -> Bool {
  every slot: Slot {
    if @has(slot) and @serial(slot) < serial { @is_unqueued(slot, laps, layout) }
  }
}

spec fn Roster.starts_queue(self, slot: Slot, laps: Laps, layout: Layout) -> Bool {
  if slot == seam {
    @are_unqueued_below(no_serial, laps, layout)
  } else {
    @has(slot)
      and not @is_unqueued(slot, laps, layout)
      and @are_unqueued_below(@serial(slot), laps, layout)
  }
}
