// A GapTree that's only brought up to date when it's searched. Until then, calls just note which
// gaps they changed.
import ./gap_tree { GapTree }
import ./layout { Layout, Slot, seam }

// What has become of the gap after a slot, since the tree last caught up.
type News = unchanged | changed | gone

pub type LazyTree {
  tree: GapTree,

  // `changed[..changed_count]` has the slots whose gaps the tree may have wrong, once each. Both
  // lists have room for every slot, so that freeing a block never allocates.
  changed: List<Slot> = [],
  pub readonly changed_count: Size = 0,
  news: List<News> = [],
}

pub fn LazyTree.new(layout: Layout, head: Slot) -> LazyTree {
  var lazy = LazyTree { tree: GapTree.new(layout.capacity()) }
  lazy.make_room(layout.records.size)
  layout.each_other_gap(head, gap => lazy.note(gap.owner, has_gap: true))
  lazy
}

pub fn LazyTree.make_room(edit self, slots: Size) {
  @changed.grow_to(slots, seam)
  @news.grow_to(slots, :unchanged)
}

pub fn LazyTree.note(edit self, slot: Slot, has_gap: Bool) {
  if @news[slot] is :unchanged {
    @changed[@changed_count] = slot
    @changed_count += 1
  }

  @news[slot] = if has_gap { :changed } else { :gone }
}

// Goes once around the ring from the head, and returns the block that's followed by the first gap
// of at least `size` bytes.
pub fn LazyTree.next_fit(edit self, layout: Layout, head: Slot, size: Size) -> Slot? {
  for slot in @changed[..@changed_count] {
    gap = if @news[slot] is :gone { 0 } else { layout.gap_after(slot).size }
    @tree.set(slot, layout.records[slot].end, gap)
    @news[slot] = :unchanged
  }

  @changed_count = 0
  @tree.first_fit(layout.records[head].end, size) else @tree.first_fit(0, size)
}
