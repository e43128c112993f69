// The steps of a ring's calls. They're apart from Ring because its claims only hold between calls.
part of straggler

// With no more slots than this, the bookkeeping stays in the cache and needs no prefetching.
const cached_slots = 8192

type Ledger {
  layout: Layout,
  finder: Finder,
  roster: Roster,
  laps: Laps,

  // The blocks that are neither islands nor parked are the queue. The head is at the end of this
  // block, which is the queue's newest. If the queue is empty, it may be any block, or the seam.
  head: Slot = seam,
}

// Ring's claims are written in these terms.

spec fn Ledger.capacity(self) -> Int { @layout.start(seam) }

spec fn Ledger.head_offset(self) -> Int { @layout.end(@head) }

spec fn Ledger.distance(self, offset: Int) -> Int {
  offset - @head_offset() + if offset < @head_offset() { @capacity() } else { 0 }
}

spec fn Ledger.is_in(self, block: Block, slot: Slot) -> Bool {
  @roster.has(slot)
    and @roster.serial(slot) == block.serial
    and @layout.start(slot) == block.offset
    and @layout.end(slot) == block.offset + block.size
}

// Whether a block is live. Unlike `is_live`, this is right in the middle of a call too.
spec fn Ledger.holds(self, block: Block) -> Bool {
  any slot: Slot { @is_in(block, slot) }
}

spec fn Ledger.is_island(self, block: Block) -> Bool {
  @holds(block) and not @is_parked(block) and @laps.is_unqueued(block.serial, block.offset)
}

spec fn Ledger.is_parked(self, block: Block) -> Bool {
  @holds(block) and block.serial < lowest_plain_serial
}

spec fn Ledger.is_queued(self, block: Block) -> Bool {
  @holds(block) and not @is_island(block) and not @is_parked(block)
}

spec fn Ledger.is_free(self, offset: Int, size: Int) -> Bool {
  0 <= offset and offset + size <= @capacity() and every block: Block {
    if @holds(block) {
      block.offset + block.size <= offset or offset + size <= block.offset
    }
  }
}

// Whether the head is at the nearest end of a block that's at or below an offset, or else at 0.
spec fn Ledger.is_head_at_last_end(self, offset: Int) -> Bool {
  head = @head_offset()
  head <= offset
    and (head == 0 or any block: Block { @holds(block) and block.offset + block.size == head })
    and every block: Block {
      if @holds(block) { not (head < block.offset + block.size <= offset) }
    }
}

// Whether a request fits at the head, or up to three blocks beyond it, counting the seam as one.
spec fn Ledger.is_ordinary(self, size: Int) -> Bool {
  @layout.room(@head) >= size or @layout.has_room_nearby(@head, size)
}

fn Ledger.new(capacity: Capacity, first_serial: Int) -> Ledger {
  proved require first_serial % page_size == 0
  claim result.is_valid() and result.capacity() == capacity
  claim every block: Block { not result.holds(block) }

  Ledger {
    layout: Layout.new(capacity),
    finder: Finder.new(capacity, first_serial),
    roster: Roster.new(first_serial),
    laps: Laps.starting_at(first_serial),
  }
}

// Refuses a size that no block of this ring could have, however much were freed.
inline fn Ledger.check_size(self, size: Int) fails Refusal {
  if size < 1 { fail :not_positive }
  if size > @layout.capacity() { fail :too_large }
}

fn Ledger.allocate(edit self, size: Int) -> Block fails Refusal {
  proved require @is_valid()
  spec before = old self
  claim @is_valid() and @capacity() == old @capacity()
  claim if succeeds {
    result.size == size and @adds(before, result) and before.is_free(result.offset, size)
  }

  claim if succeeds {
    result.serial == before.roster.arrivals and not @is_island(result)
  }

  claim if succeeds {
    @strands(before, result.offset) and @roster.arrivals == result.serial + 1
  }

  claim if fails { identical(self, Ledger { ..before, finder: @finder }) }
  claim (fails :not_positive) == (size < 1) and (fails :too_large) == (size > @capacity())
  claim every offset: Size {
    if size >= 1 and before.is_free(offset, size) {
      succeeds and before.distance(result.offset) <= before.distance(offset)
    }
  }

  claim if before.is_ordinary(size) and not before.roster.needs_page() { is_quick(11) }
  claim if before.is_ordinary(size) { is_quick(11 + 2 * page_size) }

  // Most requests end here. A `place` of their own saves measuring the gap a second time.
  if 1 <= size <= @layout.gap_after(@head).size and not @roster.needs_page() { return @place(size) }

  @check_size(size)
  if size > @layout.gap_after(@head).size { @step_around(size) }
  if @roster.needs_page() { @open_page() }
  @place(size)
}

// Makes a block at the head.
inline fn Ledger.place(edit self, size: Size) -> Block {
  proved require @agrees() and @are_laps_right() and @roster.has_page() and @roster.is_settled()
  claim is_quick(1)
  claim result.serial == old @roster.arrivals and @laps == old @laps and not @is_island(result)
  claim @is_valid() and @capacity() == old @capacity()
  claim result.offset == old @head_offset()
    and result.size == size
    and @roster.arrivals == result.serial + 1
  claim @adds(old self, result) and (old self).is_free(result.offset, size)

  (serial, slot) = (@roster.arrivals, @roster.next_slot())
  offset = @layout.insert_after(@head, slot, size)
  @roster.add()
  @head = slot
  block = Block { offset, size, serial }
  prove @is_in(block, slot)
  prove every other: Slot {
    if other != slot { @keeps(old self, other) }
  }

  proof gap_is_free(old self, old @head, size)
  block
}

fn Ledger.park(edit self, size: Int) -> Block fails Refusal {
  proved require @is_valid()
  spec before = old self
  claim @is_valid() and @capacity() == old @capacity()
  claim @laps == old @laps and @head_offset() == old @head_offset()
  claim if succeeds {
    result.size == size and @adds(before, result) and before.is_free(result.offset, size)
  }

  claim if succeeds {
    result.serial == @roster.latest_parked and result.serial < before.roster.latest_parked
  }

  claim @roster.arrivals == before.roster.arrivals
  claim if fails { identical(self, Ledger { ..before, finder: @finder }) }
  claim (fails :not_positive) == (size < 1) and (fails :too_large) == (size > @capacity())
  claim every offset: Size {
    if size >= 1 and before.is_free(offset, size) { succeeds and offset <= result.offset }
  }

  @check_size(size)
  proof free_stretches_are_in_gaps(self, size)
  owner = @finder.last_fit(@layout, @head, size, @roster.arrivals) else fail :no_room
  @place_parked(owner, size)
}

// Makes a parked block at the top of the gap that follows `owner`.
fn Ledger.place_parked(edit self, owner: Slot, size: Size) -> Block {
  proved require @is_valid() and @layout.has(owner)
  claim @is_valid() and @capacity() == old @capacity()
  claim @laps == old @laps and @head_offset() == old @head_offset()
  claim result.offset == (old @layout).limit(owner) - size and result.size == size
  claim result.serial == @roster.latest_parked and result.serial < old @roster.latest_parked
  claim @roster.arrivals == old @roster.arrivals
  claim @adds(old self, result) and (old self).is_free(result.offset, size)

  slot = @roster.add_parked()
  @layout.make_room(@roster.slot_count())
  @finder.make_room(@roster.slot_count())
  gap = @layout.gap_after(owner)
  proof gap_is_clear(@layout, owner)
  prove @finder.admits(gap)
  offset = @layout.insert_after(owner, slot, size, skipped: gap.size - size)
  @finder.replace_gap(@layout, @head, gap, owner)
  block = Block { offset, size, serial: @roster.latest_parked }
  proof parking_keeps_the_queue(old self, self, block, slot)
  block
}

// Finds room for a request that doesn't fit at the head, and takes the head and the tail there.
fn Ledger.step_around(edit self, size: Size) fails Refusal {
  proved require @is_valid() and @layout.room(@head) < size
  spec before = old self
  claim @agrees() and identical(@layout, old @layout) and identical(@roster, old @roster)
  claim if fails {
    fails :no_room and @is_valid() and identical(self, Ledger { ..before, finder: @finder })
  }

  claim @has_blocks_of(before) and @are_laps_right()
  claim if before.is_ordinary(size) { is_quick(8) }
  claim if succeeds { @strands(before, @head_offset()) }
  claim every offset: Size {
    if before.is_free(offset, size) {
      succeeds and before.distance(@head_offset()) <= before.distance(offset)
    }
  }

  proof free_stretches_are_in_gaps(self, size)
  found = @finder.next_fit(@layout, @head, size, @roster.arrivals) else fail :no_room
  (left, entered) = (@layout.gap_after(@head), @layout.gap_after(found))
  proof gap_is_clear(@layout, @head)
  proof gap_is_clear(@layout, found)
  @finder.add_gap(left)
  @finder.remove_gap(entered)
  @laps.skip(left.start, entered.start, @roster.arrivals)
  @head = found
  prove entered.start != left.start
}

// Gets slots for the next blocks.
fn Ledger.open_page(edit self) {
  proved require @agrees() and @are_laps_right() and @roster.is_settled() and not @roster.has_page()
  claim @agrees() and @roster.is_settled() and @roster.has_page() and @looks_like(old self)
  claim @are_laps_right() and is_quick(2 * page_size)

  if @roster.should_retire_page() { @retire_page() }
  spec retired = self
  @roster.open_page()
  @layout.make_room(@roster.slot_count())
  @finder.keep_up(@roster.slot_count(), @roster.arrivals, @roster.has_parked())
  prove every slot: Slot { @keeps(retired, slot) }
  prove @looks_like(retired)
  proof laps_stay_right(old self, self)
}

fn Ledger.retire_page(edit self) {
  proved require @agrees() and @roster.can_retire() and not @roster.has_page()
  claim @agrees() and @roster.is_settled() and not @roster.has_page() and @looks_like(old self)
  claim is_quick(2 * page_size)

  loop {
    invariant is_quick(2 * @roster.places_retired())
    invariant @roster.places_retired() < page_size

    // After each move, the parts agree again and the blocks are as they were.
    invariant @agrees() and @looks_like(old self)

    is_last = @retire_block()
    if is_last { return }
  }
}

// Moves an old block's record, and tells everything that knows it by its slot. Returns whether it
// was the last of its page.
inline fn Ledger.retire_block(edit self) -> Bool {
  proved require @agrees() and @roster.can_retire() and not @roster.has_page()
  claim @agrees() and not @roster.has_page() and @looks_like(old self)
  claim if result { @roster.is_settled() } else { @roster.can_retire() }
  claim result or old @roster.places_retired() < @roster.places_retired() < page_size
  claim is_quick(2)

  Move { from, to, is_last } = @roster.retire_block()
  @layout.make_room(to + 1)
  @finder.make_room(to + 1)
  gap = @layout.gap_after(from)
  proof gap_is_clear(@layout, from)
  prove @finder.admits(gap)
  @layout.move(from, to)
  if from == @head { @head = to }
  @finder.replace_gap(@layout, @head, gap, to)
  prove every block: Block { @is_in(block, to) == (old self).is_in(block, from) }
  prove every slot: Slot { slot == from or slot == to or @keeps(old self, slot) }
  is_last
}

// Gives a live block, which is in this slot, another size.
fn Ledger.resize(edit self, block: Block, slot: Slot, size: Int) -> Block fails Refusal {
  proved require @is_valid() and @is_in(block, slot)
  spec before = old self
  spec end = block.offset + block.size
  claim @is_valid() and @capacity() == old @capacity()
  claim @laps == old @laps and identical(@roster, old @roster)
  claim if succeeds {
    result.size == size and result.is_version_of(block) and @replaces(before, block, result)
  }

  claim if succeeds and size < block.size { @is_free(block.offset + size, block.size - size) }
  claim if fails or size == block.size { identical(self, before) }
  claim (fails :not_positive) == (size < 1) and (fails :too_large) == (size > @capacity())
  claim succeeds == (size >= 1 and (size <= block.size or before.is_free(end, size - block.size)))
  claim @head_offset()
    == if succeeds and old @head_offset() == end { block.offset + size } else { old @head_offset() }

  claim is_quick(2)

  @check_size(size)
  if size == block.size { return block }

  // A block never moves, so only its own gap can give it more bytes.
  gap = @layout.gap_after(slot)
  proof gap_is_all_that_is_free(self, slot, size - block.size)
  if size - block.size > gap.size { fail :no_room }

  proof gap_is_clear(@layout, slot)
  prove @finder.admits(gap)

  // The head is wherever its block ends, so it follows by itself.
  @layout.resize(slot, size)
  @finder.replace_gap(@layout, @head, gap, slot)
  proof gap_is_free(self, slot, block.size - size)
  Block { ..block, size }
}

// Removes a live block, which is in this slot.
inline fn Ledger.release(edit self, block: Block, slot: Slot) {
  proved require @is_valid() and @is_in(block, slot)
  claim @is_valid() and @capacity() == old @capacity() and (old self).adds(self, block)
  claim @roster.arrivals == old @roster.arrivals and is_quick(1)
  claim every other: Block {
    if @holds(other) { @is_island(other) == (old self).is_island(other) }
  }

  claim if every other: Block { not @is_queued(other) } {
    @head_offset() <= old @head_offset() <= @layout.limit(@head)
  }

  claim every other: Block {
    if (old self).is_parked(block) and @is_queued(other) { @head_offset() == old @head_offset() }
  }

  prove every other: Slot {
    if @is_in(block, other) { other == slot }
  }

  proof gap_is_clear(@layout, slot)
  @roster.remove(block.serial, proof_only(slot))
  (absorbed, joined) = @layout.remove(slot)
  proof gap_is_clear(@layout, joined.owner)

  // The finder isn't told of the head's own gap.
  size = if joined.owner == @head { 0 } else { joined.size }
  prove size == @layout.room_apart_from(@head, joined.owner)
  prove every other: Slot {
    other == slot
      or other == joined.owner
      or @finder.size(other) == @layout.room_apart_from(@head, other)
  }

  @finder.join(absorbed, Gap { ..joined, size })
  prove if slot == @head { @finder.knows_all(@layout) } else { @finder.knows(@layout, @head) }
  prove (old self).adds(self, block)
  if slot == @head { @retreat(joined.owner) }
  if place_of(block.serial) == 0 and @layout.records.size > cached_slots {
    @prefetch_after(block.serial)
  }
}

// Blocks are freed in roughly arrival order, so this starts loading the records of the page after
// next, and everything else that freeing the next page will touch.
fn Ledger.prefetch_after(self, serial: Int) {
  if serial + page_size >= @roster.arrivals { return }

  next = @roster.guess_page(serial + page_size)
  after_next = @roster.guess_page(serial + 2 * page_size)
  for n, record in @layout.records[next..Int(next) + page_size] {
    @layout.prefetch(u32(after_next + n))
    @layout.prefetch(record.previous)
    @layout.prefetch(record.next)
    @finder.prefetch(record.end)
  }
}

// Takes the head back as far as the queue allows, so that no block becomes an island for want of
// the bytes that were just freed. Those follow `previous`.
fn Ledger.retreat(edit self, previous: Slot) {
  proved require @has_same_slots() and @layout.has(previous) and @finder.knows_all(@layout)
  proved require @are_laps_right() and @roster.is_settled()
  claim @agrees() and identical(@layout, old @layout) and identical(@roster, old @roster)
  claim @has_blocks_of(old self) and @are_laps_right() and @is_head_newest() and is_quick(1)
  claim every block: Block { @is_island(block) == (old self).is_island(block) }
  claim @head == previous or any block: Block { @is_queued(block) }

  // If any block is queued, this is the newest of them.
  last = @roster.slot_of_highest_serial()
  proof if last != seam { highest_serial_comes_last(self, @block_in(last)) }
  if last == seam or @is_unqueued(last) {
    @head = previous
    @laps = Laps.starting_at(@roster.arrivals)
  } else {
    @head = last
    @laps.retreat_to(@roster.serial_of(last))
  }

  proof gap_is_clear(@layout, @head)
  @finder.remove_gap(@layout.gap_after(@head))
}

// The seam's serial is higher than any block's, so this is false of the seam.
fn Ledger.is_unqueued(self, slot: Slot) -> Bool {
  proved require slot == seam or @roster.has(slot)

  @laps.is_unqueued(@roster.serial_of(slot), @layout.records[slot].start)
}

inline fn Ledger.slot_of(self, block: Block) -> Slot? {
  proved require @is_valid()
  claim if result is some(slot) { @is_in(block, slot) } else { not @holds(block) }
  claim never panics

  slot = try @roster.find(block.serial)
  Record { start, end, .. } = @layout.records[slot]
  if start == block.offset and end - start == block.size { slot } else { none }
}
