// Why a scan of the cells finds the first gap that fits.
part of finder

// Whether every gap that fits is still to come, for a scan that has reached the cell `from`.
spec fn Finder.has_scanned(
  self,
  layout: Layout,
  head: Slot,
  size: Size,
  from: Int,
  has_wrapped: Bool,
) -> Bool {
  opaque
  (has_wrapped or from >= @large.cell(layout.record(head).end)) and every slot: Slot {
    if layout.room(slot) >= size {
      is_ahead = @large.cell(layout.record(slot).end) >= from
      is_below_head = layout.end(slot) < layout.end(head)
      if has_wrapped { is_below_head and is_ahead } else { is_below_head or is_ahead }
    }
  }
}

proof fn scan_starts(finder: Finder, layout: Layout, head: Slot, size: Size) {
  claim finder.has_scanned(layout, head, size, finder.large.cell(layout.record(head).end), false)
}

// Each gap that fits is in its own cell, with a grade that a scan will stop at.
proof fn fits_are_graded(finder: Finder, layout: Layout, head: Slot, size: Size) {
  require finder.can_search(layout, head, size) and size >= finder.large.cell_size
  claim finder.large.grade_for(size) > 0
  claim every slot: Slot {
    if layout.room(slot) >= size {
      cell = finder.large.cell(layout.record(slot).end)
      finder.large.grade_in(cell) >= finder.large.grade_for(size)
        and finder.large.owner_in(cell) == slot
    }
  }

  orders_cells_and_grades(finder.large)
}

proof fn scan_step(
  finder: Finder,
  layout: Layout,
  head: Slot,
  size: Size,
  from: Size,
  has_wrapped: Bool,
  cell: Size,
) {
  require finder.can_search(layout, head, size) and size >= finder.large.cell_size
  require finder.has_scanned(layout, head, size, from, has_wrapped)
  require finder.large.is_first_cell(cell, from, finder.large.grade_for(size))

  spec owner = finder.large.owner_in(cell)
  claim layout.has(owner)
  claim if layout.room(owner) >= size {
    layout.is_next_fit(head, size, owner)
  } else {
    finder.has_scanned(layout, head, size, cell + 1, has_wrapped)
  }

  fits_are_graded(finder, layout, head, size)
  prove has_wrapped or layout.end(owner) > layout.end(head) by {
    orders_cells_and_grades(finder.large)
  }

  // A gap that fits and lies below this one is in an earlier cell.
  prove every slot: Slot {
    if layout.room(slot) >= size and layout.end(slot) < layout.end(owner) {
      finder.large.cell(layout.record(slot).end) < cell
    }
  }
}

proof fn scan_ends(
  finder: Finder,
  layout: Layout,
  head: Slot,
  size: Size,
  from: Size,
  has_wrapped: Bool,
) {
  require finder.can_search(layout, head, size) and size >= finder.large.cell_size
  require finder.has_scanned(layout, head, size, from, has_wrapped)
  require finder.large.are_below(from, finder.large.cell_count(), finder.large.grade_for(size))
  claim if has_wrapped {
    layout.is_next_fit(head, size, none)
  } else {
    finder.has_scanned(layout, head, size, 0, true)
  }

  fits_are_graded(finder, layout, head, size)
}
