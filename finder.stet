// Finds the next gap that can hold a request.
//
// The gap is usually a block or two ahead, and a walk is the quickest way there. But in a full ring
// every walk would be a whole lap, so long searches use a GapTree. Keeping that up to date would
// slow down every call, so calls only note which gaps they changed, and the tree catches up when
// it's needed. A ring that has room never builds it.
import ./gap_tree { GapTree }
import ./layout { Layout, Slot, seam }

// Each new block pays for this many steps of walking, and so does each search.
const credit_per_call = 4

pub type Finder {
  tree: GapTree,

  // How many more steps may be walked before a search uses the tree. It's saved up, and not a limit
  // on each search, so that a run of islands needn't make the tree catch up on a whole lap.
  credit: Int = 0,

  // `changed[..changed_count]` has the slots whose gaps the tree may have wrong, once each. Both
  // lists have room for every slot, so that freeing a block never allocates.
  changed: List<Slot> = [seam],
  changed_count: Size = 1,
  is_changed: List<Bool> = [true],
}

// Makes a finder for an empty layout.
pub fn Finder.new(capacity: Size) -> Finder { Finder { tree: GapTree.new(capacity) } }

// Has to be called for each block that's inserted, with the one before it in address order.
pub fn Finder.note_insert(edit self, previous: Slot, slot: Slot) {
  if slot == @is_changed.size {
    @is_changed.push(false)
    @changed.push(seam)
  }

  @credit += credit_per_call
  @note_change(previous)
  @note_change(slot)
}

// Has to be called for each block that's removed, with the one that was before it.
pub fn Finder.note_remove(edit self, previous: Slot, slot: Slot) {
  @note_change(previous)
  @note_change(slot)
}

fn Finder.note_change(edit self, slot: Slot) {
  if @is_changed[slot] { return }

  @is_changed[slot] = true
  @changed[@changed_count] = slot
  @changed_count += 1
}

// Goes once around the ring from the end of `from`, and returns the block that's followed by the
// first gap of at least `size` bytes.
pub fn Finder.next_fit(edit self, layout: Layout, from: Slot, size: Size) -> Slot? {
  // Without this limit, a long calm would pay for many laps of walking once the ring filled up.
  @credit = min(@credit, layout.records.size) + credit_per_call

  var slot = from
  while layout.gap_after(slot) < size {
    if @credit == 0 { return @look_up(layout, layout.records[from].end, size) }
    @credit -= 1
    slot = layout.records[slot].next
    if slot == from { return none }
  }

  slot
}

fn Finder.look_up(edit self, layout: Layout, offset: Size, size: Size) -> Slot? {
  for slot in @changed[..@changed_count] {
    gap = if layout.is_vacant(slot) { 0 } else { layout.gap_after(slot) }
    @tree.set(slot, layout.records[slot].end, gap)
    @is_changed[slot] = false
  }

  @changed_count = 0
  @tree.first_fit(offset, size) else @tree.first_fit(0, size)
}
