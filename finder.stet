// Finds the next gap that can hold a request, or the highest.
//
// A large request looks in LargeGaps, and a small one walks from block to block. Either usually
// takes a few steps, but some layouts would make every search a whole lap. So searches have a
// budget of steps. When that runs out, the cells of LargeGaps are made smaller, or a tree takes
// over. Those go through every block, so nothing but a long search does them.
//
// Every lap has to pass the parked blocks, however many there are. So a ring that has any keeps the
// tree that parking built, and only walks for as long as it would take that to catch up.
//
// Neither index has the head's own gap, so a request that fits there needn't touch them.
part proofs/finder

import ./large_gaps { LargeGaps, cells_needed, orders_cells_and_grades }
import ./layout { Gap, Layout, Slot, gap_is_clear, goes_around, seam }
import ./lazy_tree { LazyTree }

// Each new block pays for this many steps of searching, and so does each search.
const credit_per_call = 8

// Passing this many cells costs about as much as a step from one block to the next.
const cells_per_step = 1 << 15

// A new finder has only this many cells, so that it's cheap to make.
const first_cells = 32

// With this many cells for each slot, LargeGaps takes about as much memory as the tree would.
const most_cells_per_slot = 8

pub type Finder {
  large: LargeGaps,
  tree: LazyTree? = none,
  tree_used: Int = 0,        // What the next serial was when the tree was last searched.
  keeps_tree: Bool = false,  // From a park until `keep_up` hears that no block is parked.

  // No gap but the head's is larger than this. So a refused caller, who frees a block and asks
  // again, needs no search until that can succeed.
  largest: Int = 0,

  // How many more steps may be taken before a search uses the tree. It's saved up, and not a limit
  // on each search, so that a run of islands needn't make the tree catch up on a whole lap. A scan
  // can overdraw it, and then searches use the tree until the debt is paid.
  credit: Int = 0,
  credited: Int,  // The serial of the first block that has yet to pay.
}
  claim @largest >= 0 and every slot: Slot { @size(slot) <= @largest }
  claim if @tree is some(tree) {
    tree.covers(@large.capacity)
      and every slot: Slot { tree.tracks(slot, @start(slot), @size(slot)) }
  }

// The size of the gap that it has been told follows a slot, or 0.
pub spec fn Finder.size(self, slot: Slot) -> Int { @large.size(slot) }

pub spec fn Finder.start(self, slot: Slot) -> Size { @large.start(slot) }

pub spec fn Finder.capacity(self) -> Size { @large.capacity }

pub spec fn Finder.admits(self, gap: Gap) -> Bool { @large.admits(gap) }

pub spec fn Finder.only_changes(self, before: Finder, owner: Slot) -> Bool {
  @large.only_changes(before.large, owner)
}

// Whether it has been told of every gap but the head's, and of no others.
pub spec fn Finder.knows(self, layout: Layout, head: Slot) -> Bool {
  layout.has(head) and @capacity() == layout.start(seam) and every slot: Slot {
    @size(slot) == layout.room_apart_from(head, slot)
      and (@size(slot) == 0 or @start(slot) == layout.end(slot))
  }
}

// The same, when there's no head.
pub spec fn Finder.knows_all(self, layout: Layout) -> Bool {
  @capacity() == layout.start(seam) and every slot: Slot {
    @size(slot) == layout.room(slot) and (@size(slot) == 0 or @start(slot) == layout.end(slot))
  }
}

// Whether it knows the layout, except that it still has `before` in place of the gap after `owner`.
pub spec fn Finder.knows_apart_from(
  self,
  layout: Layout,
  head: Slot,
  before: Gap,
  owner: Slot,
) -> Bool {
  layout.has(head)
    and layout.has(owner)
    and @capacity() == layout.start(seam)
    and (if owner == head { @size(before.owner) == 0 } else { @admits(before) })
    and (owner == before.owner or (@size(owner) == 0 and not layout.has(before.owner)))
    and every slot: Slot {
      if slot != owner and slot != before.owner {
        @size(slot) == layout.room_apart_from(head, slot)
          and (@size(slot) == 0 or @start(slot) == layout.end(slot))
      }
    }
}

// Whether a call has measured no more than this many gaps, and has neither built an index nor
// searched one beyond the nearest cells.
pub spec fn is_quick(most_gaps: Int) -> Bool {
  Layout.gap_after.calls.size <= most_gaps
    and not (Finder.look_up called or Finder.last_fit called)
    and not (LargeGaps.next_cell called or index_gaps called)
}

spec fn Finder.can_search(self, layout: Layout, head: Slot, size: Size) -> Bool {
  @knows(layout, head) and layout.room(head) < size
}

// Makes a finder for an empty layout.
pub fn Finder.new(capacity: Size, first_serial: Int) -> Finder {
  claim result.capacity() == capacity and every slot: Slot { result.size(slot) == 0 }

  Finder { large: LargeGaps.new(capacity, first_cells), credited: first_serial }
}

// Has to be called before a gap is added whose owner has a new slot.
pub fn Finder.make_room(edit self, slots: Size) {
  claim identical(@large, old @large)

  if edit @tree is some(tree) { tree.make_room(slots) }
}

// Makes room, and drops a tree that has long gone unused. `arrivals` is the next block's serial.
pub fn Finder.keep_up(edit self, slots: Size, arrivals: Int, has_parked: Bool) {
  claim identical(@large, old @large)

  @keeps_tree = has_parked
  if @tree is not none and not has_parked and arrivals - @tree_used > slots { @tree = none }
  @make_room(slots)
}

fn Finder.recut(edit self, layout: Layout, head: Slot, most_cells: Size) {
  proved require @knows(layout, head)
  claim @knows(layout, head)

  @large = index_gaps(layout, head, most_cells)
}

// Indexes every gap but the head's.
fn index_gaps(layout: Layout, head: Slot, most_cells: Size) -> LargeGaps {
  proved require layout.has(head)
  claim result.capacity == layout.start(seam)
  claim every slot: Slot { result.size(slot) == layout.room_apart_from(head, slot) }
  claim every slot: Slot {
    result.size(slot) == 0 or result.start(slot) == layout.end(slot)
  }

  var large = LargeGaps.new(layout.capacity(), most_cells), slot = layout.records[head].next
  proof goes_around(layout, head, head)
  while slot != head {
    invariant layout.has(slot) and large.capacity == layout.start(seam)
    invariant every other: Slot {
      large.size(other) == 0 or large.start(other) == layout.end(other)
    }

    invariant every other: Slot {
      large.size(other)
        == if layout.turn(head, other) < layout.turn(head, slot) { layout.room(other) } else { 0 }
    }

    proof gap_is_clear(layout, slot)
    gap = layout.gap_after(slot)
    if gap.size > 0 { large.add(gap) }
    slot = layout.records[slot].next
  }

  large
}

// Adds a gap that it doesn't have. By the next search it has to have every gap but the head's, just
// as the layout does, whatever has changed them. `knows` says so, and each search requires it.
pub inline fn Finder.add_gap(edit self, gap: Gap) {
  proved require @admits(gap)
  claim @only_changes(old self, gap.owner)
    and @size(gap.owner) == gap.size
    and @start(gap.owner) == gap.start

  @large.add(gap)
  @largest = max(@largest, gap.size)
  if edit @tree is some(tree) { tree.note(gap.owner, has_gap: gap.size > 0) }
}

// Drops a gap that has become the head's, or whose owner, start or size has changed. It has to be
// given the gap as it was when it was added.
pub inline fn Finder.remove_gap(edit self, gap: Gap) {
  proved require @admits(gap)
  claim @only_changes(old self, gap.owner) and @size(gap.owner) == 0

  @large.remove(gap)
  if edit @tree is some(tree) { tree.note(gap.owner, has_gap: false) }
}

// Brings it up to date once one gap has changed, and is now the one that follows `owner`. `before`
// is that gap as it was. If it's the head's, there's nothing to do.
pub inline fn Finder.replace_gap(edit self, layout: Layout, head: Slot, before: Gap, owner: Slot) {
  proved require @knows_apart_from(layout, head, before, owner)
  claim @knows(layout, head) and is_quick(1)

  if owner == head { return }

  @remove_gap(before)
  @add_gap(layout.gap_after(owner))
}

// Has to be called for each block that's removed. If `joined` is the head's, its size has to be 0.
pub inline fn Finder.join(edit self, absorbed: Gap, joined: Gap) {
  proved require @admits(absorbed) and absorbed.owner != joined.owner
  proved require @large.admits_in_place_of(joined, absorbed.owner)
  claim @size(absorbed.owner) == 0 and @capacity() == old @capacity()
  claim @size(joined.owner) == joined.size and @start(joined.owner) == joined.start
  claim every slot: Slot {
    slot == absorbed.owner
      or slot == joined.owner
      or (@size(slot) == (old self).size(slot) and @start(slot) == (old self).start(slot))
  }

  @large.remove(absorbed)
  @large.add(joined)
  @largest = max(@largest, joined.size)
  if edit @tree is some(tree) {
    tree.note(absorbed.owner, has_gap: false)
    tree.note(joined.owner, has_gap: joined.size > 0)
  }
}

// Starts loading what's needed to add or remove a gap that starts here.
pub fn Finder.prefetch(self, offset: Size) { @large.prefetch(offset) }

// Goes once around the ring from a head whose own gap is too small, and returns the block that's
// followed by the first gap of at least `size` bytes.
pub fn Finder.next_fit(edit self, layout: Layout, head: Slot, size: Size, arrivals: Int) -> Slot? {
  proved require @can_search(layout, head, size)
  claim layout.is_next_fit(head, size, result) and @knows(layout, head)
  claim if layout.has_room_nearby(head, size) { is_quick(6) }

  if size > @largest { return none }

  // Without this limit, a long calm would pay for many laps of walking once the ring filled up.
  earned = credit_per_call * (arrivals - @credited)
  most = if @keeps_tree and @tree is some(tree) { tree.changed_count } else { layout.records.size }
  @credit = min(@credit + earned, most) + credit_per_call
  @credited = arrivals

  found = if size >= @large.cell_size {
    @scan(layout, head, size)
  } else {
    @walk(layout, head, size)
  }

  if found is none { @largest = size - 1 }
  found
}

fn Finder.walk(edit self, layout: Layout, head: Slot, size: Size) -> Slot? {
  proved require @can_search(layout, head, size)
  claim layout.is_next_fit(head, size, result) and @knows(layout, head)
  claim if layout.has_room_nearby(head, size) { is_quick(6) }

  var slot = layout.records[head].next
  proof goes_around(layout, head, head)
  while slot != head {
    invariant layout.has(slot) and layout.has_no_fit_before(head, size, slot)
    invariant if layout.has_room_nearby(head, size) {
      steps = Layout.gap_after.calls.size
      is_quick(2)
        and slot == layout.nearby(head, steps)
        and (steps < 1 or layout.room(layout.nearby(head, 0)) < size)
        and (steps < 2 or layout.room(layout.nearby(head, 1)) < size)
    }

    proof goes_around(layout, head, slot)
    if layout.gap_after(slot).size >= size { return slot }
    if @credit <= 0 { return @stop_walking(layout, head, size) }
    @credit -= 1
    slot = layout.records[slot].next
  }

  none
}

// If smaller cells would make this a large request, they're a cheaper cure than the tree.
fn Finder.stop_walking(edit self, layout: Layout, head: Slot, size: Size) -> Slot? {
  proved require @can_search(layout, head, size)
  claim layout.is_next_fit(head, size, result) and @knows(layout, head)
  claim if layout.has_room_nearby(head, size) { is_quick(3) }

  // A long scan may have left a debt, which mustn't slow down an ordinary request.
  if just_beyond(layout, head, size) is some(slot) { return slot }

  if @keeps_tree { return @look_up(layout, head, size) }

  slots = layout.records.size
  if cells_needed(layout.capacity(), size) is some(cells) and cells <= most_cells_per_slot * slots {
    @recut(layout, head, max(cells, slots))
    @credit = slots
  }

  if size >= @large.cell_size { @scan(layout, head, size) } else { @look_up(layout, head, size) }
}

// A gap of the request's own grade may still be too small, so each one that's found is measured.
fn Finder.scan(edit self, layout: Layout, head: Slot, size: Size) -> Slot? {
  proved require size >= @large.cell_size
  proved require @can_search(layout, head, size)
  claim layout.is_next_fit(head, size, result) and @knows(layout, head)
  claim if layout.has_room_nearby(head, size) { is_quick(4) }

  grade = @large.grade(size)
  var from = @large.cell_at(layout.records[head].end), has_wrapped = false
  proof scan_starts(self, layout, head, size)
  if @large.near_cell(from, grade) is some(cell) {
    owner = @large.owner(cell)
    proof scan_step(self, layout, head, size, from, false, cell)
    if layout.gap_after(owner).size >= size { return owner }
  }

  // Even the longest blocks are passed in a step each, if there's room just beyond them.
  if just_beyond(layout, head, size) is some(slot) { return slot }

  while @credit > 0 {
    // No gap that fits has been passed.
    invariant @large.is_like(old @large)
      and (old self).has_scanned(layout, head, size, from, has_wrapped)

    found = @large.next_cell(from, grade)
    @credit -= 1 + ((found else @large.cell_at(layout.capacity())) - from) / cells_per_step
    if found is some(cell) {
      owner = @large.owner(cell)
      proof scan_step(old self, layout, head, size, from, has_wrapped, cell)
      if layout.gap_after(owner).size >= size { return owner }
      from = cell + 1
    } else {
      proof scan_ends(old self, layout, head, size, from, has_wrapped)
      if has_wrapped { return none }
      (from, has_wrapped) = (0, true)
    }
  }

  @look_up(layout, head, size)
}

// Looks for room after each of the three blocks that follow the head.
fn just_beyond(layout: Layout, head: Slot, size: Size) -> Slot? {
  proved require layout.has(head) and layout.room(head) < size
  claim result is none or layout.is_next_fit(head, size, result)
  claim (result is not none) == layout.has_room_nearby(head, size)
  claim is_quick(3)

  var slot = head
  for _ in 0..3 {
    slot = layout.records[slot].next
    if layout.gap_after(slot).size >= size { return slot }
  }

  none
}

fn Finder.look_up(edit self, layout: Layout, head: Slot, size: Size) -> Slot? {
  proved require @can_search(layout, head, size)
  claim layout.is_next_fit(head, size, result) and @knows(layout, head)

  // This is the next block's serial, since `next_fit` has just credited every arrival.
  @tree_used = @credited
  var tree = @tree.take() else LazyTree.new(layout, head)
  found = tree.next_fit(layout, head, size)
  @tree = tree
  found
}

// Returns the block that's followed by the highest gap of at least `size` bytes, even if that's the
// head's. It always uses the tree, since the top of the region is where small holes gather.
pub fn Finder.last_fit(edit self, layout: Layout, head: Slot, size: Size, arrivals: Int) -> Slot? {
  proved require @knows(layout, head) and size > 0
  claim layout.is_last_fit(size, result) and @knows(layout, head)

  @tree_used = arrivals
  @keeps_tree = true
  var tree = @tree.take() else LazyTree.new(layout, head)
  found = tree.last_fit(layout, head, size)
  @tree = tree
  found
}
