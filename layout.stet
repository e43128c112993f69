// The live blocks of a region, linked in address order.
//
// Free space isn't stored. It's the gap from one block's end to the next one's start, so removing
// a block joins the gaps on its two sides with no further work.

part proofs/layout

// Says where a block's record is kept. A slot is used again once its block has been removed.
pub type Slot = u32

// The slot that closes the order into a circle. It stands for the seam where the region's end
// meets its start, so it starts at the capacity and ends at 0, and no gap can cross it.
pub const seam: Slot = 0

pub data Record { start: Size = 0, end: Size = 0, previous: Slot = seam, next: Slot = seam }

// The free bytes that directly follow a block, or the seam.
pub data Gap { owner: Slot, start: Size, size: Int }

pub type Layout {
  pub readonly records: List<Record>,
  used: ProofOnly<SpecSet<Slot>> = proof_only(SpecSet<Slot>().with_key(seam)),
}
  claim @has(seam) and @records.size > 0 and @end(seam) == 0
  claim @is_linked()
  claim @is_in_order()

// Whether the slot is the seam, or has a live block.
pub spec fn Layout.has(self, slot: Slot) -> Bool { @used.has(slot) }

pub spec fn Layout.record(self, slot: Slot) -> Record { @records.get(slot) else Record {} }

pub spec fn Layout.start(self, slot: Slot) -> Int { @record(slot).start }

pub spec fn Layout.end(self, slot: Slot) -> Int { @record(slot).end }

pub spec fn Layout.next(self, slot: Slot) -> Slot { @record(slot).next }

// Where the gap after a slot ends.
pub spec fn Layout.limit(self, slot: Slot) -> Int { @start(@next(slot)) }

// The size of the gap after a slot, or 0 if the slot isn't in use.
pub spec fn Layout.room(self, slot: Slot) -> Int {
  if @has(slot) { @limit(slot) - @end(slot) } else { 0 }
}

pub spec fn Layout.room_apart_from(self, head: Slot, slot: Slot) -> Int {
  if slot == head { 0 } else { @room(slot) }
}

pub spec fn Layout.has_gap(self, slot: Slot, gap: Gap) -> Bool {
  gap.owner == slot and gap.start == @end(slot) and gap.size == @limit(slot) - @end(slot)
}

// Numbers the gaps in the order that the head would come to them. Its own is the last.
pub spec fn Layout.turn(self, head: Slot, slot: Slot) -> Int {
  if @end(slot) > @end(head) { @end(slot) } else { @end(slot) + (1 << 57) }
}

// Whether this is the first gap that has `size` bytes, going around from the head, if any has.
pub spec fn Layout.is_next_fit(self, head: Slot, size: Size, found: Slot?) -> Bool {
  (if found is some(owner) { @room(owner) >= size } else { true }) and every slot: Slot {
    if @room(slot) >= size {
      found is some(owner) and @turn(head, owner) <= @turn(head, slot)
    }
  }
}

// Whether this is the highest gap that has `size` bytes, if any has.
pub spec fn Layout.is_last_fit(self, size: Size, found: Slot?) -> Bool {
  (if found is some(owner) { @room(owner) >= size } else { true }) and every slot: Slot {
    if @room(slot) >= size { found is some(owner) and @end(slot) <= @end(owner) }
  }
}

// Whether one of the gaps after the three blocks that follow the head has `size` bytes.
pub spec fn Layout.has_room_nearby(self, head: Slot, size: Int) -> Bool {
  @room(@nearby(head, 0)) >= size
    or @room(@nearby(head, 1)) >= size
    or @room(@nearby(head, 2)) >= size
}

pub spec fn Layout.nearby(self, head: Slot, steps: Int) -> Slot {
  first = @next(head)
  if steps == 0 { first } else if steps == 1 { @next(first) } else { @next(@next(first)) }
}

// Whether no gap that the head would come to before the one after `stop` has `size` bytes.
pub spec fn Layout.has_no_fit_before(self, head: Slot, size: Size, stop: Slot) -> Bool {
  every slot: Slot {
    if @room(slot) >= size { @turn(head, stop) <= @turn(head, slot) }
  }
}

// Whether a slot has the same bytes as it had before.
pub spec fn Layout.keeps(self, before: Layout, slot: Slot) -> Bool {
  @start(slot) == before.start(slot) and @end(slot) == before.end(slot)
}

pub fn Layout.new(capacity: Size) -> Layout {
  claim result.start(seam) == capacity
    and result.limit(seam) == capacity
    and result.records.size == 1
  claim every slot: Slot { result.has(slot) == (slot == seam) }

  Layout { records: [Record { start: capacity }] }
}

pub fn Layout.capacity(self) -> Size { @records[seam].start }

pub fn Layout.make_room(edit self, slots: Size) {
  claim @records.size == max(slots, old @records.size)
  claim every slot: Slot { @has(slot) == (old self).has(slot) }
  claim every slot: Slot { @record(slot) == (old self).record(slot) }

  @records.grow_to(slots, Record {})
}

pub fn Layout.gap_after(self, slot: Slot) -> Gap {
  claim @has_gap(slot, result)

  record = @records[slot]
  Gap { owner: slot, start: record.end, size: @records[record.next].start - record.end }
}

// For a contract, since a proof can't count the calls of `gap_after` if one makes any.
fn Layout.gap_size(self, slot: Slot) -> Int {
  @records[@records[slot].next].start - @records[slot].end
}

// Starts loading a record into the cache.
pub fn Layout.prefetch(self, slot: Slot) { @records.prefetch(slot) }

// This reads the slot's own record, so it should come a while after that was prefetched.
pub fn Layout.prefetch_neighbors(self, slot: Slot) {
  @prefetch(@records[slot].previous)
  @prefetch(@records[slot].next)
}

// Puts a new block in the gap that follows `previous`, `skipped` bytes in, and returns its offset.
pub inline fn Layout.insert_after(
  edit self,
  previous: Slot,
  slot: Slot,
  size: Size,
  skipped: Size = 0,
) -> Size {
  // Every block is made here, so this keeps blocks off each other and off the seam.
  require 1 <= size <= @gap_size(previous) - skipped
  proved require @has(previous) and not @has(slot)
  claim result == (old self).end(previous) + skipped and @records.size == old @records.size
  claim @start(slot) == result and @end(slot) == result + size
  claim @limit(previous) == result and @limit(slot) == (old self).limit(previous)
  claim every other: Slot { @has(other) == (other == slot or (old self).has(other)) }
  claim every other: Slot { other == slot or @keeps(old self, other) }
  claim every other: Slot {
    if (old self).has(other) and other != previous { @limit(other) == (old self).limit(other) }
  }

  Record { end, next, .. } = @records[previous]
  start = end + skipped
  link(edit @records, slot, Record { start, end: start + size, previous, next })
  @used = proof_only(@used.with_key(slot))
  start
}

fn link(edit records: List<Record>, slot: Slot, record: Record) {
  records[slot] = record
  records[record.previous].next = slot
  records[record.next].previous = slot
}

// Moves a block's record to a slot that's not in use. The block keeps its bytes.
pub fn Layout.move(edit self, from: Slot, to: Slot) {
  proved require @has(from) and from != seam and not @has(to)
  claim @records.size == old @records.size
  claim @start(to) == (old self).start(from) and @end(to) == (old self).end(from)
  claim @limit(to) == (old self).limit(from)
  claim every other: Slot {
    @has(other) == (other == to or (other != from and (old self).has(other)))
  }

  claim every other: Slot { other == to or @keeps(old self, other) }
  claim every other: Slot {
    if (old self).has(other) and other != from { @limit(other) == (old self).limit(other) }
  }

  link(edit @records, to, @records[from])
  @used = proof_only(@used.without(from).with_key(to))
}

// Moves a block's end, so that it has `size` bytes.
pub inline fn Layout.resize(edit self, slot: Slot, size: Size) {
  proved require @has(slot) and slot != seam and 1 <= size <= @limit(slot) - @start(slot)
  claim @start(slot) == (old self).start(slot) and @end(slot) == @start(slot) + size
  claim every other: Slot { @has(other) == (old self).has(other) }
  claim every other: Slot { other == slot or @keeps(old self, other) }
  claim every other: Slot { @limit(other) == (old self).limit(other) }

  @records[slot].end = @records[slot].start + size
}

// Returns the gap that followed the block, and the one that has now taken that in.
pub inline fn Layout.remove(edit self, slot: Slot) -> (Gap, Gap) {
  proved require @has(slot) and slot != seam
  spec owner = (old self).record(slot).previous
  claim @records.size == old @records.size
  claim (old self).has_gap(slot, result.0) and @has_gap(owner, result.1)
  claim @has(owner) and (old self).limit(owner) == (old self).start(slot)
  claim @limit(owner) == (old self).limit(slot)
  claim every other: Slot { @has(other) == (other != slot and (old self).has(other)) }
  claim every other: Slot { @keeps(old self, other) }
  claim every other: Slot {
    if @has(other) and other != owner { @limit(other) == (old self).limit(other) }
  }

  Record { end, previous, next, .. } = @records[slot]
  (start, limit) = (@records[previous].end, @records[next].start)
  @records[previous].next = next
  @records[next].previous = previous
  @used = proof_only(@used.without(slot))
  (
    Gap { owner: slot, start: end, size: limit - end },
    Gap { owner: previous, start, size: limit - start },
  )
}
