// Why a report is exact.
part of straggler

// Whether a Queue tells the islands from the other blocks, and says which are behind the head.
spec fn Ledger.has_queue(self, queue: Queue) -> Bool {
  queue.first_serial >= lowest_plain_serial
    and (queue.has_parked or @roster.has_none(@roster.latest_parked, lowest_plain_serial))
    and (every block: Block {
      if @holds(block) {
        @is_island(block) == (lowest_plain_serial <= block.serial < queue.first_serial)
      }
    })
    and every block: Block {
      if @is_island(block) { queue.surrounds(block.offset) == @is_behind_head(block) }
    }
}

// Whether a report is right, if the islands are the plain blocks below this serial.
spec fn Ledger.reports_below(self, report: Report, serial: Int) -> Bool {
  serial >= lowest_plain_serial
    and report.is_oldest_first()
    and report.adds_up()
    and (every island in report.islands {
      @holds(island.block)
        and lowest_plain_serial <= island.block.serial < serial
        and @loses(island.block, island.lost_bytes)
    })
    and every block: Block {
      if @holds(block) and lowest_plain_serial <= block.serial < serial { report.has(block) }
    }
}

proof fn reports_one_more(
  ledger: Ledger,
  before: Report,
  from: Int,
  island: Island,
  after: Report,
) {
  require ledger.roster.is_settled() and ledger.reports_below(before, from)
  require ledger.holds(island.block) and ledger.loses(island.block, island.lost_bytes)
  require ledger.roster.has_none(from, island.block.serial)
    and after.islands == before.islands + [island]
  require after.island_bytes == before.island_bytes + island.block.size
  require after.lost_bytes == before.lost_bytes + island.lost_bytes
  claim ledger.reports_below(after, island.block.serial + 1)

  prove every block: Block {
    if ledger.holds(block) and block.serial == island.block.serial { block == island.block }
  } by {
    serial_names_block(ledger, block, island.block)
  }
}

// Whether these are just the parked blocks below this serial, newest first.
spec fn Ledger.lists_parked_below(self, blocks: [Block], serial: Int) -> Bool {
  (every n in 1..blocks.size { blocks[n].was_parked_before(blocks[n - 1]) })
    and (every block in blocks { @is_parked(block) and block.serial < serial })
    and every block: Block {
      if @is_parked(block) and block.serial < serial { blocks.has(block) }
    }
}

proof fn lists_one_more_parked(ledger: Ledger, blocks: [Block], next: Block, to: Int) {
  require ledger.roster.is_settled() and ledger.lists_parked_below(blocks, next.serial)
  require ledger.is_parked(next) and ledger.roster.has_none(next.serial + 1, to)
  claim ledger.lists_parked_below(blocks + [next], to)

  prove every block: Block {
    if ledger.holds(block) and block.serial == next.serial { block == next }
  } by {
    serial_names_block(ledger, block, next)
  }
}

// A block whose serial is lower than an unqueued one's is unqueued too.
proof fn unqueued_are_lowest(ledger: Ledger) {
  require ledger.is_valid()
  claim ledger.roster.are_unqueued_lowest(ledger.laps, ledger.layout)

  prove every a: Slot {
    every b: Slot {
      if ledger.roster.has(a)
          and ledger.roster.has(b)
          and ledger.roster.serial(a) <= ledger.roster.serial(b) {
        a == b
          or (ledger.roster.serial(a) < ledger.roster.serial(b)
            and ledger.holds(ledger.block_in(a))
            and ledger.holds(ledger.block_in(b)))
      }
    }
  } by {
    serials_differ(ledger.roster, a, b)
  }
}

proof fn queue_surrounds(ledger: Ledger, queue: Queue, oldest: Block) {
  require ledger.is_valid() and ledger.is_queued(oldest)
  require every block: Block {
    if ledger.holds(block) {
      ledger.is_island(block) == (lowest_plain_serial <= block.serial < oldest.serial)
    }
  }

  require queue.tail == oldest.offset and queue.head == ledger.head_offset()
  claim every island: Block {
    if ledger.is_island(island) {
      queue.surrounds(island.offset) == ledger.is_behind_head(island)
    }
  }

  prove every block: Block {
    if ledger.is_queued(block) {
      ledger.distance(oldest.offset) <= ledger.distance(block.offset)
    }
  } by {
    if block.serial == oldest.serial { serial_names_block(ledger, block, oldest) }
  }
}

proof fn layout_gap_is_gap(ledger: Ledger, slot: Slot) {
  require ledger.has_same_slots() and ledger.layout.has(slot)
  claim ledger.is_gap(ledger.layout.end(slot), ledger.layout.limit(slot))

  next = ledger.layout.next(slot)
  if slot != seam { prove ledger.holds(ledger.block_in(slot)) }
  if next != seam { prove ledger.holds(ledger.block_in(next)) }
}

proof fn gaps_beside(ledger: Ledger, island: Block, slot: Slot, queue: Queue) {
  require ledger.has_same_slots() and ledger.has_queue(queue) and ledger.is_in(island, slot)

  spec record = ledger.layout.record(slot)
  spec from = ledger.layout.record(record.previous).end
  spec to = ledger.layout.record(record.next).start
  claim ledger.is_gap(from, island.offset) and ledger.is_gap(island.offset + island.size, to)
  claim ledger.has_island_at(to)
    == (record.next != seam
      and lowest_plain_serial <= ledger.roster.serial(record.next) < queue.first_serial)

  layout_gap_is_gap(ledger, slot)
  prove every block: Block {
    if ledger.holds(block) and block.offset == to {
      record.next != seam and block == ledger.block_in(record.next)
    }
  } by {
    if record.next != seam {
      held_blocks_are_apart(ledger, block, ledger.block_in(record.next))
    }
  }
}
