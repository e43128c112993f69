// Lists a ring's islands and parked blocks, and works out what's lost beside each island.
part of straggler

// Lost bytes are free, touch an island, and lie between the tail and the head. A plain request can
// only have them once the tail has passed them, or by making islands of the blocks in its way.
pub data Report {
  islands: List<Island>,  // Oldest first.
  island_bytes: Int,      // The total size of the islands themselves.
  lost_bytes: Int,
  parked: List<Block> = [],  // Oldest first.
  parked_bytes: Int = 0,     // Their total size.
}

// A stretch between two islands counts toward the one that it's in front of, so that the islands'
// lost bytes add up to the report's.
pub data Island { block: Block, lost_bytes: Int }

// The stretch of the ring from the start of the oldest queued block to the head.
type Queue {
  tail: Size,
  head: Size,
  first_serial: Int,
  has_parked: Bool,  // Anywhere in the ring. If not, a neighbor's serial needn't be looked up.
}

// How many islands ahead a report starts loading an island's neighbors. It starts on the island's
// own record twice as far ahead.
const lookahead = 32

// Lists the islands, the space that's lost beside them, and the parked blocks. It takes a step for
// each block that it lists.
pub fn Ring.report(self) -> Report {
  // It has every island, and nothing else, oldest first.
  claim every block: Block { @is_island(block) == result.has(block) }
  claim result.is_oldest_first()

  claim every island in result.islands { @ledger.loses(island.block, island.lost_bytes) }
  claim result.adds_up()

  // It has every parked block likewise.
  claim every block: Block { @is_parked(block) == result.parked.has(block) }
  claim is_in_parking_order(result.parked)
  claim result.parked_bytes == result.parked.sum(block => block.size)

  @ledger.report()
}

pub spec fn Report.has(self, block: Block) -> Bool {
  any island in @islands { island.block == block }
}

pub spec fn Report.is_oldest_first(self) -> Bool {
  every n in 1..@islands.size { @islands[n - 1].block.serial < @islands[n].block.serial }
}

pub spec fn Report.adds_up(self) -> Bool {
  @island_bytes == @islands.sum(island => island.block.size)
    and @lost_bytes == @islands.sum(island => island.lost_bytes)
}

pub spec fn is_in_parking_order(blocks: [Block]) -> Bool {
  every n in 1..blocks.size { blocks[n - 1].was_parked_before(blocks[n]) }
}

// Whether this many bytes are lost beside an island. None are unless it's between the tail and the
// head. Then it's the free bytes in front of it, and those after it unless another island is next.
spec fn Ledger.loses(self, island: Block, lost_bytes: Int) -> Bool {
  opaque
  end = island.offset + island.size
  if not @is_behind_head(island) { return lost_bytes == 0 }
  any from: Size {
    any to: Size {
      @is_gap(from, island.offset)
        and @is_gap(end, to)
        and lost_bytes == island.offset - from + if @has_island_at(to) { 0 } else { to - end }
    }
  }
}

// Whether the head would come to a queued block before it came to this one.
spec fn Ledger.is_behind_head(self, island: Block) -> Bool {
  any block: Block {
    @is_queued(block) and @distance(block.offset) < @distance(island.offset)
  }
}

// Whether `from..to` is free, and has a block or the region's edge on each side.
spec fn Ledger.is_gap(self, from: Int, to: Int) -> Bool {
  opaque
  from <= to
    and @is_free(from, to - from)
    and (from == 0 or any block: Block { @holds(block) and block.offset + block.size == from })
    and (to == @capacity() or any block: Block { @holds(block) and block.offset == to })
}

spec fn Ledger.has_island_at(self, offset: Int) -> Bool {
  any block: Block { @is_island(block) and block.offset == offset }
}

fn Ledger.report(self) -> Report {
  proved require @is_valid()
  claim every block: Block { @is_island(block) == result.has(block) }
  claim every island in result.islands { @loses(island.block, island.lost_bytes) }
  claim result.is_oldest_first() and result.adds_up()
  claim every block: Block { @is_parked(block) == result.parked.has(block) }
  claim is_in_parking_order(result.parked)
  claim result.parked_bytes == result.parked.sum(block => block.size)

  (unqueued, queue) = @find_queue()
  var walk = @roster.start_walk(unqueued), batch = List<Member>()
  parked = @list_parked(edit walk)
  parked_bytes = parked.sum(block => block.size)
  var report = Report { islands: [], island_bytes: 0, lost_bytes: 0, parked, parked_bytes }
  report.islands.reserve_exact(unqueued - report.parked.size)
  batch.reserve_exact(min(unqueued, largest_batch))
  while @roster.reached(walk) < queue.first_serial {
    invariant @roster.can_take(walk)
      and @reports_below(report, min(@roster.position(walk), queue.first_serial))

    from: ProofOnly<Int> = proof_only(@roster.position(walk))
    @roster.next_batch(edit walk, queue.first_serial, edit batch)
    @add_islands(
      edit report,
      batch,
      queue,
      from,
      proof_only(min(@roster.position(walk), queue.first_serial)),
    )
  }

  report
}

// Takes a new walk past the parked blocks, and returns them oldest first.
fn Ledger.list_parked(self, edit walk: Walk) -> List<Block> {
  proved require @is_valid() and @roster.can_take(walk)
  proved require @roster.has_none(@roster.latest_parked, @roster.position(walk))
  claim @roster.can_take(walk) and @roster.has_none(lowest_plain_serial, @roster.position(walk))
  claim every block: Block { @is_parked(block) == result.has(block) }
  claim is_in_parking_order(result)

  var parked = List<Block>()
  while is_parked_serial(@roster.reached(walk)) {
    invariant @lists_parked_below(parked, @roster.position(walk))

    Member { slot, serial } = @roster.take_veteran(edit walk)
    Record { start, end, .. } = @layout.records[slot]
    block = Block { offset: start, size: end - start, serial }
    proof lists_one_more_parked(self, parked, block, @roster.position(walk))
    parked.push(block)
  }

  parked.reverse()
  parked
}

// Returns the number of unqueued blocks too.
fn Ledger.find_queue(self) -> (Size, Queue) {
  proved require @is_valid()
  claim @has_queue(result.1)

  proof unqueued_are_lowest(self)
  (unqueued, oldest) = @roster.count_unqueued(@laps, @layout)

  // If no block is queued, the oldest is the seam, and the queue is the empty stretch there.
  queue = Queue {
    tail: @layout.records[oldest].start,
    head: if oldest == seam { 0 } else { @layout.records[@head].end },
    first_serial: @roster.serial_of(oldest),
    has_parked: @roster.has_parked(),
  }

  prove every block: Block {
    if @holds(block) {
      @is_island(block) == (lowest_plain_serial <= block.serial < queue.first_serial)
    }
  }

  proof if oldest != seam { queue_surrounds(self, queue, @block_in(oldest)) }
  (unqueued, queue)
}

// Adds a batch, which has the blocks whose serials are in `from..to`.
fn Ledger.add_islands(
  self,
  edit report: Report,
  batch: [Member],
  queue: Queue,
  from: ProofOnly<Int>,
  to: ProofOnly<Int>,
) {
  proved require @is_valid() and @has_queue(queue) and to <= queue.first_serial
  proved require @roster.lists(batch, from, to) and @reports_below(report, from)
  claim @reports_below(report, to)

  for member in batch.first_items(2 * lookahead) { @layout.prefetch(member.slot) }
  for member in batch.first_items(lookahead) { @layout.prefetch_neighbors(member.slot) }
  for n, member in batch {
    invariant @reports_below(report, resumes_at(batch, from, n))

    if n + lookahead < batch.size { @layout.prefetch_neighbors(batch[n + lookahead].slot) }
    if n + 2 * lookahead < batch.size { @layout.prefetch(batch[n + 2 * lookahead].slot) }

    report.islands.prefetch(report.islands.size + 2 * lookahead)
    island = @island_for(member, queue)
    spec earlier = report
    report.islands.push(island)
    report.island_bytes += island.block.size
    report.lost_bytes += island.lost_bytes
    proof reports_one_more(self, earlier, resumes_at(batch, from, n), island, report)
  }
}

inline fn Ledger.island_for(self, member: Member, queue: Queue) -> Island {
  proved require @is_valid() and @has_queue(queue)
  proved require lowest_plain_serial <= member.serial < queue.first_serial
  proved require @roster.has(member.slot) and @roster.serial(member.slot) == member.serial
  claim @is_in(result.block, member.slot) and @loses(result.block, result.lost_bytes)

  record = @layout.records[member.slot]
  block = Block { offset: record.start, size: record.end - record.start, serial: member.serial }
  lost_bytes = if queue.surrounds(record.start) { @free_beside(record, queue) } else { 0 }
  prove @is_in(block, member.slot) and @is_island(block)
  proof gaps_beside(self, block, member.slot, queue)
  Island { block, lost_bytes }
}

// If this is true of an island's start, then it's true of the gaps on its two sides.
fn Queue.surrounds(self, offset: Size) -> Bool {
  if @tail < @head { @tail < offset < @head } else { @tail < offset or offset < @head }
}

// The gap in front of an island, and the one after it unless another island follows that.
inline fn Ledger.free_beside(self, island: Record, queue: Queue) -> Int {
  proved require @roster.is_settled() and queue.first_serial >= lowest_plain_serial
  proved require island.next == seam or @roster.has(island.next)

  before = island.start - @layout.records[island.previous].end
  after = @layout.records[island.next].start - island.end
  if queue.has_parked and is_parked_serial(@roster.serial_of(island.next)) { return before + after }
  before + if @roster.has_serial_below(island.next, queue.first_serial) { 0 } else { after }
}
