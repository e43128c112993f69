// What's true of a Ledger between calls, and the lemmas that its proofs use.
part of straggler

spec fn Ledger.is_valid(self) -> Bool {
  @agrees()
    and @roster.is_settled()
    and @roster.has_page() != @roster.needs_page()
    and @are_laps_right()
    and @is_head_newest()
}

// Whether its parts all know the same blocks.
spec fn Ledger.agrees(self) -> Bool { @has_same_slots() and @finder.knows(@layout, @head) }

spec fn Ledger.has_same_slots(self) -> Bool {
  every slot: Slot { @layout.has(slot) == (slot == seam or @roster.has(slot)) }
}

// Whether the islands among the earlier blocks are those that were, and those on the way to
// `offset`.
spec fn Ledger.strands(self, before: Ledger, offset: Int) -> Bool {
  every block: Block {
    if before.holds(block) and not before.is_parked(block) {
      @is_island(block)
        == (before.is_island(block) or before.distance(block.offset) < before.distance(offset))
    }
  }
}

// Whether the tail's lap and the head's describe the blocks that arrived in them.
spec fn Ledger.are_laps_right(self) -> Bool {
  Laps { earlier, later, tail } = @laps
  has_wrapped = later != no_serial
  lowest_plain_serial <= earlier <= @roster.arrivals
    and (if has_wrapped { earlier <= later <= @roster.arrivals } else { tail <= @head_offset() })
    and (every block: Block {
      if @holds(block) and block.serial >= earlier {
        if has_wrapped and block.serial < later {
          block.offset < tail or @head_offset() <= block.offset
        } else {
          block.offset + block.size <= @head_offset()
        }
      }
    })
    and every a: Block {
      every b: Block {
        if @holds(a)
            and @holds(b)
            and earlier <= a.serial < b.serial
            and (b.serial < later or later <= a.serial) {
          a.offset < b.offset
        }
      }
    }
}

// Whether the head's block is the newest and is queued, or else no block is queued.
spec fn Ledger.is_head_newest(self) -> Bool {
  serial = @roster.serial(@head)
  @laps == Laps.starting_at(@roster.arrivals)
    or (@roster.has(@head)
      and serial >= @laps.earlier
      and (if @laps.later == no_serial {
        @laps.tail <= @layout.start(@head)
      } else {
        @laps.later <= serial
      })
      and every slot: Slot {
        if @roster.has(slot) { @roster.serial(slot) <= serial }
      })
}

// Whether a slot has the block that it had before, or is still unused.
spec fn Ledger.keeps(self, before: Ledger, slot: Slot) -> Bool {
  @roster.keeps(before.roster, slot) and @layout.keeps(before.layout, slot)
}

spec fn Ledger.has_blocks_of(self, before: Ledger) -> Bool {
  every block: Block { @holds(block) == before.holds(block) }
}

// Whether it has the blocks that it had before, and this new one.
spec fn Ledger.adds(self, before: Ledger, block: Block) -> Bool {
  @holds(block)
    and not before.holds(block)
    and every other: Block { other == block or @holds(other) == before.holds(other) }
}

// Whether it has the blocks that it had before, with `resized` in place of `block`.
spec fn Ledger.replaces(self, before: Ledger, block: Block, resized: Block) -> Bool {
  every other: Block {
    @holds(other) == (other == resized or (other != block and before.holds(other)))
  }
}

// Whether no caller could tell the two apart.
spec fn Ledger.looks_like(self, before: Ledger) -> Bool {
  @has_blocks_of(before)
    and @laps == before.laps
    and @roster.arrivals == before.roster.arrivals
    and @capacity() == before.capacity()
    and @head_offset() == before.head_offset()
}

spec fn Ledger.block_in(self, slot: Slot) -> Block {
  opaque

  require @roster.has(slot) and @layout.has(slot)
  claim @is_in(result, slot) and @holds(result)

  Record { start, end, .. } = @layout.record(slot)
  Block { offset: start, size: end - start, serial: @roster.serial(slot) }
}

proof fn held_blocks_are_apart(ledger: Ledger, a: Block, b: Block) {
  require ledger.has_same_slots() and ledger.holds(a) and ledger.holds(b)
  claim a.size >= 1 and a.offset + a.size <= ledger.capacity()
  claim a == b or a.offset + a.size <= b.offset or b.offset + b.size <= a.offset
}

proof fn gap_is_free(ledger: Ledger, slot: Slot, size: Int) {
  require ledger.has_same_slots() and ledger.layout.has(slot) and size <= ledger.layout.room(slot)
  claim ledger.is_free(ledger.layout.end(slot), size)
}

// The free bytes that directly follow a block are just those of its gap.
proof fn gap_is_all_that_is_free(ledger: Ledger, slot: Slot, size: Int) {
  require ledger.has_same_slots() and ledger.layout.has(slot)
  claim if size >= 1 {
    ledger.is_free(ledger.layout.end(slot), size) == (size <= ledger.layout.room(slot))
  }

  next = ledger.layout.next(slot)
  if next != seam { prove ledger.holds(ledger.block_in(next)) }
}

// No block ends inside the head's gap.
proof fn head_is_at_last_end(ledger: Ledger, offset: Int) {
  require ledger.agrees()
  claim if ledger.head_offset() <= offset <= ledger.layout.limit(ledger.head) {
    ledger.is_head_at_last_end(offset)
  }

  if ledger.head != seam { prove ledger.holds(ledger.block_in(ledger.head)) }
}

// The gap that a free stretch is in.
spec fn Ledger.gap_at(self, offset: Size) -> Slot { @layout.last_before(offset, seam) }

proof fn free_stretches_are_in_gaps(ledger: Ledger, size: Size) {
  require ledger.agrees()
  claim every offset: Size {
    if ledger.is_free(offset, size) {
      slot = ledger.gap_at(offset)
      ledger.layout.has(slot)
        and ledger.layout.end(slot) <= offset
        and offset + size <= ledger.layout.limit(slot)
    }
  } by {
    next = ledger.layout.next(ledger.gap_at(offset))
    if next != seam { prove ledger.holds(ledger.block_in(next)) }
  }
}

proof fn laps_stay_right(before: Ledger, after: Ledger) {
  require before.are_laps_right() and after.looks_like(before)
  claim after.are_laps_right()
}

proof fn parking_keeps_the_queue(before: Ledger, after: Ledger, parked: Block, slot: Slot) {
  require before.are_laps_right() and before.is_head_newest() and not before.roster.has(slot)
  require after.is_in(parked, slot) and parked.serial < before.roster.latest_parked
  require every other: Slot { other == slot or after.keeps(before, other) }
  require after.laps == before.laps and after.roster.arrivals == before.roster.arrivals
  require after.head == before.head and after.head != slot
  claim after.adds(before, parked)
  claim after.are_laps_right() and after.is_head_newest()
}

// Blocks that have the same serial are the same block.
proof fn serial_names_block(ledger: Ledger, a: Block, b: Block) {
  require ledger.roster.is_settled()
    and ledger.holds(a)
    and ledger.holds(b)
    and a.serial == b.serial
  claim a == b

  prove every x: Slot {
    every y: Slot {
      if ledger.is_in(a, x) and ledger.is_in(b, y) { x == y }
    }
  } by {
    serials_differ(ledger.roster, x, y)
  }
}

// The block with the highest serial ends its lap, and it's queued if any block is.
proof fn highest_serial_comes_last(ledger: Ledger, last: Block) {
  require ledger.has_same_slots() and ledger.are_laps_right() and ledger.roster.is_settled()
  require ledger.holds(last)
  require every block: Block {
    if ledger.holds(block) { block.serial <= last.serial }
  }

  claim every block: Block {
    if ledger.holds(block) {
      is_same_lap = ledger.laps.earlier <= block.serial
        and (last.serial < ledger.laps.later or ledger.laps.later <= block.serial)
      (not is_same_lap or block.offset + block.size <= last.offset + last.size)
        and (ledger.is_queued(last) or not ledger.is_queued(block))
    }
  } by {
    if block.serial == last.serial { serial_names_block(ledger, block, last) }
  }
}
