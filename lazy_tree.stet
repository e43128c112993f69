// A GapTree that's only brought up to date when it's searched. Until then, calls just note which
// gaps they changed.
import ./gap_tree { GapTree }
import ./layout { Layout, Slot, gap_is_clear, goes_around, seam }

// What has become of the gap after a slot, since the tree last caught up.
type News = unchanged | changed | gone

pub type LazyTree {
  tree: GapTree,

  // `changed[..changed_count]` has the slots whose gaps the tree may have wrong, once each. The
  // lists have room for every slot, so that freeing a block never allocates.
  changed: List<Slot> = [],
  pub readonly changed_count: Size = 0,
  news: List<News> = [],
  positions: List<u32> = [],  // In `changed`.
}
  claim @tree.is_valid() and @changed_count <= @changed.size
  claim every at in 0..@changed_count {
    @news_of(@changed[at]) is not :unchanged and @position(@changed[at]) == at
  }
  claim every slot: Slot {
    @news_of(slot) is :unchanged
      or (0 <= @position(slot) < @changed_count and @changed[@position(slot)] == slot)
  }

spec fn LazyTree.news_of(self, slot: Slot) -> News { @news.get(slot) else :unchanged }

spec fn LazyTree.position(self, slot: Slot) -> Int { Int(@positions.get(slot) else 0) }

pub spec fn LazyTree.covers(self, offset: Int) -> Bool { @tree.covers(offset) }

// Whether the tree has this gap after a slot, or will once it has caught up.
pub spec fn LazyTree.tracks(self, slot: Slot, start: Int, size: Int) -> Bool {
  match @news_of(slot) {
    :unchanged => @tree.size(slot) == size and (size == 0 or @tree.start(slot) == start)
    :changed => size > 0
    :gone => size == 0
  }
}

// Whether it tracks every gap but the head's.
pub spec fn LazyTree.tracks_all(self, layout: Layout, head: Slot) -> Bool {
  @covers(layout.start(seam)) and every slot: Slot {
    @tracks(slot, layout.end(slot), layout.room_apart_from(head, slot))
  }
}

pub fn LazyTree.new(layout: Layout, head: Slot) -> LazyTree {
  proved require layout.has(head)
  claim result.tracks_all(layout, head)

  var lazy = LazyTree { tree: GapTree.new(layout.capacity()) }
  lazy.make_room(layout.records.size)
  var slot = layout.records[head].next
  proof goes_around(layout, head, head)
  while slot != head {
    invariant layout.has(slot) and lazy.covers(layout.start(seam))
    invariant every other: Slot {
      is_noted = layout.room(other) > 0 and layout.turn(head, other) < layout.turn(head, slot)
      lazy.news_of(other) == if is_noted { :changed } else { :unchanged }
    }

    if layout.gap_after(slot).size > 0 { lazy.note(slot, has_gap: true) }
    slot = layout.records[slot].next
  }

  lazy
}

pub fn LazyTree.make_room(edit self, slots: Size) {
  claim @tree.has_gaps_of(old @tree)
    and every slot: Slot { @news_of(slot) == (old self).news_of(slot) }

  @tree.make_room(slots)  // Or a search with little to catch up on might have to make many nodes.
  @changed.grow_to(slots, seam)
  @news.grow_to(slots, :unchanged)
  @positions.grow_to(slots, 0)
}

pub fn LazyTree.note(edit self, slot: Slot, has_gap: Bool) {
  claim identical(@tree, old @tree)
  claim if has_gap { @news_of(slot) is :changed } else { @tracks(slot, 0, 0) }
  claim every other: Slot {
    other == slot or @news_of(other) == (old self).news_of(other)
  }

  // Most of a pipeline's gaps come and go before the tree hears of them.
  if not has_gap and not @tree.has(slot) {
    if @news[slot] is not :unchanged { @forget(slot) }
    return
  }

  if @news[slot] is :unchanged {
    @changed[@changed_count] = slot
    @positions[slot] = u32(@changed_count)
    @changed_count += 1
  }

  @news[slot] = if has_gap { :changed } else { :gone }
}

fn LazyTree.forget(edit self, slot: Slot) {
  proved require @news_of(slot) is not :unchanged
  claim identical(@tree, old @tree) and @news_of(slot) is :unchanged
  claim every other: Slot {
    other == slot or @news_of(other) == (old self).news_of(other)
  }

  (position, last) = (@positions[slot], @changed[@changed_count - 1])
  @changed[position] = last
  @positions[last] = position
  @changed_count -= 1
  @news[slot] = :unchanged
}

// Goes once around the ring from the head, and returns the block that's followed by the first gap
// of at least `size` bytes.
pub fn LazyTree.next_fit(edit self, layout: Layout, head: Slot, size: Size) -> Slot? {
  proved require layout.has(head) and layout.room(head) < size and @tracks_all(layout, head)
  claim layout.is_next_fit(head, size, result) and @has_caught_up(layout, head)

  @catch_up(layout, proof_only(head))
  proof goes_around(layout, head, head)
  prove every slot: Slot { @tree.size(slot) == layout.room_apart_from(head, slot) }
  prove every slot: Slot {
    @tree.size(slot) == 0 or @tree.start(slot) == layout.end(slot)
  }

  @tree.first_fit(layout.records[head].end, size) else @tree.first_fit(0, size)
}

// Returns the block that's followed by the highest gap of at least `size` bytes. That may be the
// head, though its gap isn't in the tree.
pub fn LazyTree.last_fit(edit self, layout: Layout, head: Slot, size: Size) -> Slot? {
  proved require layout.has(head) and size > 0 and @tracks_all(layout, head)
  claim layout.is_last_fit(size, result) and @has_caught_up(layout, head)

  @catch_up(layout, proof_only(head))
  found = @tree.last_fit(size)
  at_head = layout.gap_after(head)
  is_higher = found is some(owner) and layout.records[owner].end > at_head.start
  if is_higher or at_head.size < size { found } else { head }
}

spec fn LazyTree.has_caught_up(self, layout: Layout, head: Slot) -> Bool {
  @changed_count == 0 and @tracks_all(layout, head)
}

fn LazyTree.catch_up(edit self, layout: Layout, head: ProofOnly<Slot>) {
  proved require @tracks_all(layout, head)
  claim @has_caught_up(layout, head)

  // Gaps that are close share most of their path down the tree, so in address order that stays in
  // the cache. The highest go first, since a removal lifts the lower of two equal gaps, and going
  // up would then remove each from the tree's top.
  edit slots = @changed[..@changed_count]
  slots.sort_by_int(slot => -layout.records[slot].end)
  for done, slot in slots {
    invariant @tree.is_valid() and @tracks_all(layout, head)
    invariant every other: Slot {
      @news_of(other)
        == if slots[..done].has(other) { :unchanged } else { (old self).news_of(other) }
    }

    gap = if @news[slot] is :gone { 0 } else { layout.gap_after(slot).size }
    @tree.set(slot, layout.records[slot].end, gap)
    @news[slot] = :unchanged
  }

  @changed_count = 0
}
