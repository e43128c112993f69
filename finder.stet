// Finds the next gap that can hold a request.
//
// A large request looks in LargeGaps, and a small one walks from block to block. Either usually
// takes a few steps, but some layouts would make every search a whole lap. So searches have a
// budget of steps, and a tree takes over when that runs out. Most rings never build the tree.
//
// Neither index has the head's own gap, so a request that fits there needn't touch them.
import ./large_gaps { LargeGaps }
import ./layout { Gap, Layout, Slot }
import ./lazy_tree { LazyTree }

// Each new block pays for this many steps of searching, and so does each search.
const credit_per_call = 8

// Passing this many cells costs about as much as a step from one block to the next.
const cells_per_step = 1 << 15

// A new finder has this many cells, and keeps them until there are more slots than this. So a ring
// that only ever has a few blocks is cheap to make.
const first_cells = 32
const first_slots = 128

// With this many cells for each slot, LargeGaps takes about as much memory as the tree would.
const most_cells_per_slot = 8

pub type Finder {
  large: LargeGaps,
  sized_for: Size = first_slots,  // `large` has enough cells until there are more slots than this.
  cells_per_slot: Int = 1,
  tree: LazyTree? = none,
  tree_used: Int = 0,  // What the next serial was when the tree was last searched.

  // No gap but the head's is larger than this. So a refused caller, who frees a block and asks
  // again, needs no search until that can succeed.
  largest: Int = 0,

  // How many more steps may be taken before a search uses the tree. It's saved up, and not a limit
  // on each search, so that a run of islands needn't make the tree catch up on a whole lap.
  credit: Int = 0,
  credited: Int,  // The serial of the first block that has yet to pay.
}

// Makes a finder for an empty layout.
pub fn Finder.new(capacity: Size, first_serial: Int) -> Finder {
  Finder { large: LargeGaps.new(capacity, first_cells), credited: first_serial }
}

// Has to be called before a gap is added whose owner has a new slot.
pub fn Finder.make_room(edit self, slots: Size) {
  if edit @tree is some(tree) { tree.make_room(slots) }
}

// Fits the indexes to the layout as it is now, when `arrivals` is the next block's serial.
pub fn Finder.keep_up(edit self, layout: Layout, head: Slot, arrivals: Int) {
  slots = layout.records.size
  if @tree is not none and arrivals - @tree_used > slots { @tree = none }
  @make_room(slots)
  if slots <= @sized_for { return }

  @sized_for = slots + slots / 4
  @recut(layout, head)
}

fn Finder.recut(edit self, layout: Layout, head: Slot) {
  @large = LargeGaps.new(layout.capacity(), @cells_per_slot * @sized_for)
  layout.each_other_gap(head, gap => @large.add(gap))
}

// Has to be called for the head's gap when the head leaves it, and for a block's when it's moved.
pub inline fn Finder.add_gap(edit self, gap: Gap) {
  @large.add(gap)
  @largest = max(@largest, gap.size)
  if edit @tree is some(tree) { tree.note(gap.owner, has_gap: gap.size > 0) }
}

// Has to be called for a gap that becomes the head's, and for a block's before it's moved.
pub inline fn Finder.remove_gap(edit self, gap: Gap) {
  @large.remove(gap)
  if edit @tree is some(tree) { tree.note(gap.owner, has_gap: false) }
}

// Has to be called for each block that's removed. If `joined` is the head's, its size has to be 0.
pub inline fn Finder.join(edit self, absorbed: Gap, joined: Gap) {
  @large.remove(absorbed)
  @large.add(joined)
  @largest = max(@largest, joined.size)
  if edit @tree is some(tree) {
    tree.note(absorbed.owner, has_gap: false)
    tree.note(joined.owner, has_gap: joined.size > 0)
  }
}

// Starts loading what's needed to add or remove a gap that starts here.
pub fn Finder.prefetch(self, offset: Size) { @large.prefetch(offset) }

// Goes once around the ring from a head whose own gap is too small, and returns the block that's
// followed by the first gap of at least `size` bytes.
pub fn Finder.next_fit(edit self, layout: Layout, head: Slot, size: Size, arrivals: Int) -> Slot? {
  if size > @largest { return none }

  // Without this limit, a long calm would pay for many laps of walking once the ring filled up.
  earned = credit_per_call * (arrivals - @credited)
  @credit = min(@credit + earned, layout.records.size) + credit_per_call
  @credited = arrivals

  found = if size >= @large.cell_size {
    @scan(layout, head, size)
  } else {
    @walk(layout, head, size)
  }

  if found is none { @largest = size - 1 }
  found
}

fn Finder.walk(edit self, layout: Layout, head: Slot, size: Size) -> Slot? {
  var slot = layout.records[head].next
  while slot != head {
    if layout.gap_after(slot).size >= size { return slot }
    if @credit <= 0 { return @stop_walking(layout, head, size) }
    @credit -= 1
    slot = layout.records[slot].next
  }

  none
}

// If smaller cells would make this a large request, they're a cheaper cure than the tree.
fn Finder.stop_walking(edit self, layout: Layout, head: Slot, size: Size) -> Slot? {
  // A long scan may have left a debt, which mustn't slow down an ordinary request.
  if just_beyond(layout, head, size) is some(slot) { return slot }

  factor = 1 << u64((@large.cell_size - 1) / size).bit_width()
  if factor <= most_cells_per_slot / @cells_per_slot {
    @cells_per_slot *= factor
    @recut(layout, head)
    @credit = layout.records.size
  }

  if size >= @large.cell_size { @scan(layout, head, size) } else { @look_up(layout, head, size) }
}

// A gap of the request's own grade may still be too small, so each one that's found is measured.
fn Finder.scan(edit self, layout: Layout, head: Slot, size: Size) -> Slot? {
  grade = @large.grade(size)
  var from = @large.cell_at(layout.records[head].end), has_wrapped = false
  if @large.near_cell(from, grade) is some(cell) {
    owner = @large.owner(cell)
    if layout.gap_after(owner).size >= size { return owner }
  }

  // Even the longest blocks are passed in a step each, if there's room just beyond them.
  if just_beyond(layout, head, size) is some(slot) { return slot }

  while @credit > 0 {
    found = @large.next_cell(from, grade)
    @credit -= 1 + ((found else @large.cell_at(layout.capacity())) - from) / cells_per_step
    if found is some(cell) {
      owner = @large.owner(cell)
      if layout.gap_after(owner).size >= size { return owner }
      from = cell + 1
    } else {
      if has_wrapped { return none }
      (from, has_wrapped) = (0, true)
    }
  }

  @look_up(layout, head, size)
}

// Looks for room after each of the three blocks that follow the head.
fn just_beyond(layout: Layout, head: Slot, size: Size) -> Slot? {
  var slot = head
  for _ in 0..3 {
    slot = layout.records[slot].next
    if layout.gap_after(slot).size >= size { return slot }
  }

  none
}

fn Finder.look_up(edit self, layout: Layout, head: Slot, size: Size) -> Slot? {
  @credit = 0
  @tree_used = @credited
  var tree = @tree.take() else LazyTree.new(layout, head)
  found = tree.next_fit(layout, head, size)
  @tree = tree
  found
}
