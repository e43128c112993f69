// A GapTree that's only brought up to date when it's searched. Until then, calls just note which
// gaps they changed.
import ./gap_tree { GapTree }
import ./layout { Layout, Slot, seam }

pub type LazyTree {
  tree: GapTree,

  // `changed[..changed_count]` has the slots whose gaps the tree may have wrong, once each. Both
  // lists have room for every slot, so that freeing a block never allocates.
  changed: List<Slot> = [],
  pub readonly changed_count: Size = 0,
  is_changed: List<Bool> = [],

  pub readonly last_used: Int = 0,  // How many blocks had arrived by the latest search.
}

pub fn LazyTree.new(layout: Layout) -> LazyTree {
  var lazy = LazyTree { tree: GapTree.new(layout.records[seam].start) }
  lazy.make_room(layout.records.size)
  layout.each_gap((slot, _, _) => lazy.note_change(slot))
  lazy
}

pub fn LazyTree.make_room(edit self, slots: Size) {
  @changed.grow_to(slots, seam)
  @is_changed.grow_to(slots, false)
}

pub fn LazyTree.note_change(edit self, slot: Slot) {
  if @is_changed[slot] { return }

  @is_changed[slot] = true
  @changed[@changed_count] = slot
  @changed_count += 1
}

// Goes once around the ring from the head, and returns the block that's followed by the first gap
// of at least `size` bytes. The head's own gap is left out.
pub fn LazyTree.next_fit(edit self, layout: Layout, head: Slot, size: Size) -> Slot? {
  for slot in @changed[..@changed_count] {
    gap = if slot == head or layout.is_vacant(slot) { 0 } else { layout.gap_after(slot) }
    @tree.set(slot, layout.records[slot].end, gap)
    @is_changed[slot] = false
  }

  @changed_count = 0
  @last_used = layout.arrivals
  @tree.first_fit(layout.records[head].end, size) else @tree.first_fit(0, size)
}
