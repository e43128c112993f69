// Lists a ring's islands, and works out what's lost beside each.
part of straggler

// Lost bytes are free, touch an island, and lie between the tail and the head, so that no request
// can have them yet. They come back when the tail passes them.
pub data Report {
  islands: List<Island>,  // Oldest first.
  island_bytes: Int,      // The total size of the islands themselves.
  lost_bytes: Int,
}

// A stretch between two islands counts toward the one that it's in front of, so that the islands'
// lost bytes add up to the report's.
pub data Island { block: Block, lost_bytes: Int }

// The stretch of the ring from the start of the oldest block that's no island to the head.
type Queue { tail: Size, head: Size, first_serial: Int }

// How many islands ahead a report starts loading an island's neighbors. It starts on the island's
// own record twice as far ahead.
const lookahead = 32

// Lists the islands and the space that's lost beside them. It takes a step for each island.
pub fn Ring.report(self) -> Report { @ledger.report() }

fn Ledger.report(self) -> Report {
  (count, oldest) = @roster.count_while(
    (slot, serial) => @laps.has_passed_lap_of(serial)
      or @laps.has_passed(serial, @layout.records[slot].start)
  )

  // If there are only islands, the oldest is the seam, and the queue is the empty stretch there.
  queue = Queue {
    tail: @layout.records[oldest].start,
    head: if oldest == seam { 0 } else { @layout.records[@head].end },
    first_serial: @roster.serial_of(oldest),
  }

  var islands = List<Island>(), lost_bytes = 0, island_bytes = 0
  islands.reserve_exact(count)
  @roster.oldest_in_batches(count, batch => {
    for member in batch.first_items(2 * lookahead) { @layout.prefetch(member.slot) }
    for member in batch.first_items(lookahead) { @layout.prefetch_neighbors(member.slot) }
    for n, member in batch {
      if n + lookahead < batch.size { @layout.prefetch_neighbors(batch[n + lookahead].slot) }
      if n + 2 * lookahead < batch.size { @layout.prefetch(batch[n + 2 * lookahead].slot) }

      islands.prefetch(islands.size + 2 * lookahead)
      record = @layout.records[member.slot]
      block = Block { offset: record.start, size: record.end - record.start, serial: member.serial }
      lost = if queue.surrounds(record.start) { @free_beside(record, queue) } else { 0 }
      islands.push(Island { block, lost_bytes: lost })
      island_bytes += block.size
      lost_bytes += lost
    }
  })

  Report { islands, island_bytes, lost_bytes }
}

// If this is true of an island's start, then it's true of the gaps on its two sides.
fn Queue.surrounds(self, offset: Size) -> Bool {
  if @tail < @head { @tail < offset < @head } else { @tail < offset or offset < @head }
}

// The gap in front of an island, and the one after it unless another island follows that.
inline fn Ledger.free_beside(self, island: Record, queue: Queue) -> Int {
  before = island.start - @layout.records[island.previous].end
  after = @layout.records[island.next].start - island.end
  before + if @roster.is_before(island.next, queue.first_serial) { 0 } else { after }
}
