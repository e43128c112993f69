// The steps of a ring's calls. They're apart from Ring because its claims only hold between calls.
part of straggler

// With no more slots than this, the bookkeeping stays in the cache and needs no prefetching.
const cached_slots = 8192

type Ledger {
  layout: Layout,
  finder: Finder,
  roster: Roster,
  laps: Laps,

  // The blocks that aren't islands are the queue. The head is at the end of this block, which is
  // the queue's newest. If the queue is empty, it's an island or the seam.
  head: Slot = seam,
}

fn Ledger.new(capacity: Capacity, first_serial: Int) -> Ledger {
  Ledger {
    layout: Layout.new(capacity),
    finder: Finder.new(capacity, first_serial),
    roster: Roster.new(first_serial),
    laps: Laps.starting_at(first_serial),
  }
}

inline fn Ledger.allocate(edit self, size: Int) -> Block fails Refusal {
  // Most requests end here. A `place` of their own saves measuring the gap a second time.
  if 1 <= size <= @layout.gap_after(@head).size and not @roster.needs_page() { return @place(size) }

  if size < 1 { fail :not_positive }
  if size > @layout.capacity() { fail :too_large }
  if size > @layout.gap_after(@head).size { @step_around(size) }
  if @roster.needs_page() { @open_page() }
  @place(size)
}

// Makes a block at the head.
inline fn Ledger.place(edit self, size: Size) -> Block {
  proved require @roster.has_page()

  (serial, slot) = (@roster.arrivals, @roster.next_slot())
  offset = @layout.insert_after(@head, slot, size)
  @roster.add()
  @head = slot
  Block { offset, size, serial }
}

// Finds room for a request that doesn't fit at the head, and takes the head and the tail there.
fn Ledger.step_around(edit self, size: Size) fails Refusal {
  found = @finder.next_fit(@layout, @head, size, @roster.arrivals) else fail :no_room
  (left, entered) = (@layout.gap_after(@head), @layout.gap_after(found))
  @finder.add_gap(left)
  @finder.remove_gap(entered)
  @laps.skip(left.start, entered.start, @roster.arrivals)
  @head = found
}

// Gets slots for the next blocks.
fn Ledger.open_page(edit self) {
  if @roster.should_retire_page() { @retire_page() }
  @roster.open_page()
  @layout.make_room(@roster.slot_count())
  @finder.keep_up(@layout, @head, @roster.arrivals)
}

fn Ledger.retire_page(edit self) {
  loop {
    is_last = @retire_block()
    if is_last { return }
  }
}

// Moves an old block's record, and tells everything that knows it by its slot. Returns whether it
// was the last of its page.
inline fn Ledger.retire_block(edit self) -> Bool {
  Move { from, to, is_last } = @roster.retire_block()
  @layout.make_room(to + 1)
  @finder.make_room(to + 1)
  if from != @head { @finder.remove_gap(@layout.gap_after(from)) }
  @layout.move(from, to)
  if from != @head { @finder.add_gap(@layout.gap_after(to)) } else { @head = to }
  is_last
}

// Removes a live block, which is in this slot.
inline fn Ledger.release(edit self, block: Block, slot: Slot) {
  @roster.remove(block.serial, proof_only(slot))
  (absorbed, joined) = @layout.remove(slot)

  // The finder isn't told of the head's own gap.
  @finder.join(absorbed, Gap { ..joined, size: joined.size & -Int(joined.owner != @head) })
  if slot == @head { @retreat(joined.owner) }
  if block.serial & (page_size - 1) == 0 and @layout.records.size > cached_slots {
    @prefetch_after(block.serial)
  }
}

// Blocks are freed in roughly arrival order, so this starts loading the records of the page after
// next, and everything else that freeing the next page will touch.
fn Ledger.prefetch_after(self, serial: Int) {
  if serial + page_size >= @roster.arrivals { return }

  next = @roster.guess_page(serial + page_size)
  after_next = @roster.guess_page(serial + 2 * page_size)
  for n, record in @layout.records[next..Int(next) + page_size] {
    @layout.prefetch(u32(after_next + n))
    @layout.prefetch(record.previous)
    @layout.prefetch(record.next)
    @finder.prefetch(record.end)
  }
}

// Takes the head back as far as the queue allows, so that no block becomes an island for want of
// the bytes that were just freed. Those follow `previous`.
fn Ledger.retreat(edit self, previous: Slot) {
  newest = @roster.newest()
  if newest == seam or @has_passed(newest) {
    @head = previous
    @laps = Laps.starting_at(@roster.arrivals)
  } else {
    @head = newest
    @laps.retreat_to(@roster.serial_of(newest))
  }

  @finder.remove_gap(@layout.gap_after(@head))
}

// The seam's serial is later than any block's, so this is false of the seam.
fn Ledger.has_passed(self, slot: Slot) -> Bool {
  @laps.has_passed(@roster.serial_of(slot), @layout.records[slot].start)
}

inline fn Ledger.slot_of(self, block: Block) -> Slot? {
  slot = try @roster.find(block.serial)
  Record { start, end, .. } = @layout.records[slot]
  if start == block.offset and end - start == block.size { slot } else { none }
}
