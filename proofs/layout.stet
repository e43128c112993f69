// What a Layout's own claims mean, and the lemmas that follow from them.
part of layout

spec fn Layout.is_linked(self) -> Bool {
  every slot: Slot {
    if @has(slot) {
      slot < @records.size
        and @has(@next(slot))
        and @record(@next(slot)).previous == slot
        and @has(@record(slot).previous)
        and @next(@record(slot).previous) == slot
        and (slot == seam or @start(slot) < @end(slot))
        and @end(slot) <= @limit(slot) <= @start(seam)
    }
  }
}

spec fn Layout.is_in_order(self) -> Bool {
  every a: Slot {
    every b: Slot {
      if @has(a) and @has(b) and a != b and @end(a) <= @end(b) {
        b != seam and @limit(a) <= @start(b)
      }
    }
  }
}

// Following the links from the head comes to every gap in turn.
pub proof fn goes_around(layout: Layout, head: Slot, slot: Slot) {
  require layout.has(head) and layout.has(slot)

  spec next = layout.next(slot)
  claim layout.has(next) and (slot == head or layout.turn(head, slot) < layout.turn(head, next))
  claim every other: Slot {
    if layout.has(other) and other != slot { layout.end(other) != layout.end(slot) }
  }

  claim every other: Slot {
    if layout.has(other) and (slot == head or layout.turn(head, slot) < layout.turn(head, other)) {
      layout.turn(head, next) <= layout.turn(head, other)
    }
  }
}

// A gap is in the region, and clear of every other block and gap.
pub proof fn gap_is_clear(layout: Layout, slot: Slot) {
  require layout.has(slot)
  claim layout.end(slot) <= layout.limit(slot) <= layout.start(seam)
  claim slot == seam or layout.start(slot) < layout.end(slot)
  claim every other: Slot {
    if layout.has(other) and other != slot {
      (slot != seam and layout.limit(other) <= layout.start(slot))
        or (other != seam and layout.limit(slot) <= layout.start(other))
    }
  }
}

// The last block that ends at or before an offset, or else the seam. The search starts at `from`.
pub spec fn Layout.last_before(self, offset: Int, from: Slot) -> Slot {
  opaque

  require @has(from) and @end(from) <= offset
  decreases offset - @end(from)
  claim @has(result) and @end(result) <= offset
  claim @next(result) == seam or offset < @end(@next(result))

  next = @next(from)
  if next == seam or offset < @end(next) { from } else { @last_before(offset, next) }
}
