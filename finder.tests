import random

type Region { layout: Layout, finder: Finder }

fn Region.new(capacity: Size) -> Region {
  Region { layout: Layout.new(capacity), finder: Finder.new(capacity) }
}

fn Region.insert_after(edit self, previous: Slot, size: Size) -> Slot {
  slot = @layout.insert_after(previous, size)
  @finder.note_insert(previous, slot)
  slot
}

fn Region.remove(edit self, slot: Slot) {
  @finder.note_remove(@layout.records[slot].previous, slot)
  @layout.remove(slot)
}

test "the tree and the walk find the same gap, however far behind the tree is" {
  changes_per_search = each(1, 7, 200)
  var rng = random.new(1), region = Region.new(120), slots: List<Slot> = [seam]
  for n in 0..4000 {
    pick = rng.below(slots.size)
    gap = region.layout.gap_after(slots[pick])
    if gap > 0 and rng.chance(0.8) {
      slots.push(region.insert_after(slots[pick], rng.between(1, min(gap, 8))))
    } else if pick > 0 and rng.chance(0.3) {
      region.remove(slots.swap_remove(pick))
    }

    if n % changes_per_search != 0 { continue }
    from = slots[rng.below(slots.size)]
    size = rng.between(1, 12)
    region.finder.credit = slots.size
    walked = region.finder.next_fit(region.layout, from, size)
    expect region.finder.look_up(region.layout, region.layout.records[from].end, size) == walked
  }
}

test "a run of blocks is walked past without the tree, but a full ring isn't walked twice" {
  var region = Region.new(1001), last = seam
  for _ in 0..1000 { last = region.insert_after(last, 1) }
  expect region.finder.next_fit(region.layout, seam, 1) == last
  expect region.finder.changed_count == 1001

  expect region.finder.next_fit(region.layout, seam, 2) is none
  expect region.finder.changed_count == 0 and region.finder.credit == 0
}

test "a short search doesn't make the tree catch up, even if a long one has spent the credit" {
  var region = Region.new(1001), last = seam
  for _ in 0..1000 { last = region.insert_after(last, 1) }
  for _ in 0..2 {
    expect region.finder.next_fit(region.layout, seam, 2) is none
  }

  for _ in 0..2 { region.remove(region.layout.oldest()) }
  expect region.finder.next_fit(region.layout, last, 2) == seam
  expect region.finder.changed_count > 0
}
