import random
import ./layout { seam }

// Between calls, the finder knows every gap. The head is wherever a call needs it.
type Region {
  layout: Layout,
  finder: Finder,
  arrivals: Int = 0,
  vacant: List<Slot> = [],
  has_parked: Bool = false,
}

fn Region.new(capacity: Size) -> Region {
  var region = Region { layout: Layout.new(capacity), finder: Finder.new(capacity, 0) }
  region.add_gap(seam)
  region
}

fn Region.add_gap(edit self, slot: Slot) { @finder.add_gap(@layout.gap_after(slot)) }

fn Region.remove_gap(edit self, slot: Slot) { @finder.remove_gap(@layout.gap_after(slot)) }

fn Region.insert_after(edit self, previous: Slot, size: Size) -> Slot {
  @remove_gap(previous)
  slot = @vacant.pop() else u32(@layout.records.size)
  @layout.make_room(slot + 1)
  _ = @layout.insert_after(previous, slot, size)
  @arrivals += 1
  @finder.keep_up(@layout.records.size, @arrivals, @has_parked)

  // This gives it about a cell for each slot, as if there had been long searches.
  if slot % 64 == 0 { @finder.recut(@layout, slot, @layout.records.size) }
  @add_gap(slot)
  slot
}

fn Region.remove(edit self, slot: Slot) {
  (absorbed, joined) = @layout.remove(slot)
  @finder.join(absorbed, joined)
  @vacant.push(slot)
}

fn Region.next_fit(edit self, head: Slot, size: Size) -> Slot? {
  @remove_gap(head)
  found = @finder.next_fit(@layout, head, size, @arrivals)
  @add_gap(head)
  found
}

fn Region.highest_fit(self, slots: [Slot], size: Size) -> Slot? {
  gaps = slots.map(slot => @layout.gap_after(slot)).filter(gap => gap.size >= size)
  gaps.max_by(gap => gap.start)?.owner
}

// So much of it is one block that all the other gaps are small.
fn Region.with_ones(count: Int) -> (Region, List<Slot>) {
  var region = Region.new((1 << 30) + count + 1), slots = List<Slot>()
  slots.push(region.insert_after(seam, 1 << 30))
  for n in 0..count { slots.push(region.insert_after(slots[n], 1)) }
  (region, slots)
}

test "the tree, the cells and the walk find the same gap, however far behind the tree is" {
  changes_per_search = each(1, 7, 200)
  scale = each(1, 10, 1000)
  var rng = random.new(1), region = Region.new(120 * scale), slots: List<Slot> = [seam]
  for n in 0..4000 {
    pick = rng.below(slots.size)
    gap = region.layout.gap_after(slots[pick]).size
    if gap > 0 and rng.chance(0.8) {
      slots.push(region.insert_after(slots[pick], rng.between(1, min(gap, 8 * scale))))
    } else if pick > 0 and rng.chance(0.3) {
      region.remove(slots.swap_remove(pick))
    }

    if n % changes_per_search != 0 { continue }
    head = slots[rng.below(slots.size)]
    size = rng.between(1, 12 * scale)
    region.remove_gap(head)
    region.finder.credit = 3 * slots.size
    walked = region.finder.walk(region.layout, head, size)
    if size >= region.finder.large.cell_size and region.layout.gap_after(head).size < size {
      expect region.finder.scan(region.layout, head, size) == walked
    }

    expect region.finder.look_up(region.layout, head, size) == walked
    expect region.finder.last_fit(region.layout, head, size, region.arrivals)
      == region.highest_fit(slots, size)
    region.add_gap(head)
  }
}

test "the highest gap that fits may be above the head's, or below it, or the head's own" {
  var (region, slots) = Region.with_ones(100)
  for n in [10, 11, 12, 50, 51] { region.remove(slots[n]) }
  head = slots[49]
  region.remove_gap(head)
  found = [1, 2, 3, 4].map(size => region.finder.last_fit(region.layout, head, size, 101))
  expect found == [slots[100], head, slots[9], none]
}

test "a run of blocks is walked past without the tree, but a full ring isn't walked twice" {
  var (region, slots) = Region.with_ones(1000)
  expect region.next_fit(seam, 1) == slots[1000]
  expect region.finder.tree is none

  expect region.next_fit(seam, 2) is none
  expect region.finder.tree is not none and region.finder.credit == 0
}

test "a short search doesn't make the tree catch up, even if a long one has spent the credit" {
  var (region, slots) = Region.with_ones(1000)
  for size in [3, 2] { expect region.next_fit(seam, size) is none }

  for n in [1, 2, 500] { region.remove(slots[n]) }
  expect region.next_fit(slots[1000], 2) == slots[0]
  expect (region.finder.tree?.changed_count else 0) > 2
}

test "room just beyond a long block is found at once, even when the credit is overdrawn" {
  var (region, slots) = Region.with_ones(1000)
  region.remove(slots[0])
  long = region.insert_after(seam, 1 << 29)
  region.finder.credit = -1_000_000
  expect region.next_fit(slots[1000], each(2, 1 << 29)) == long
  expect region.finder.tree is none
}

test "a request that was refused is refused again with no search, until there's room" {
  var (region, slots) = Region.with_ones(1000)
  expect region.next_fit(seam, 2) is none
  region.remove(slots[500])
  credit = region.finder.credit
  expect region.next_fit(seam, 2) is none and region.finder.credit == credit

  region.remove(slots[501])
  expect region.next_fit(seam, 2) == slots[499]
}

test "the tree takes over from the cells when many gaps are only just too small" {
  var region = Region.new(2_000_000), last = seam, slots = List<Slot>()
  for n in 0..2000 {
    last = region.insert_after(last, if n % 2 == 0 { 1100 } else { 900 })
    slots.push(last)
  }

  for n in 0..2000 by 2 { region.remove(slots[n]) }
  expect 1101 >= region.finder.large.cell_size
  for size in reverse 1101..1105 { expect region.next_fit(last, size) is none }
  expect region.finder.tree is not none
}

test "long walks for a request that's nearly large make the cells smaller, and build no tree" {
  var region = Region.new(2_000_000), last = seam, slots = List<Slot>()
  for _ in 0..2000 {
    last = region.insert_after(last, 1000)
    slots.push(last)
  }

  region.remove(slots[1990])
  expect 300 < region.finder.large.cell_size
  for _ in 0..10 { expect region.next_fit(seam, 300) == slots[1989] }
  expect 300 >= region.finder.large.cell_size and region.finder.tree is none
}

test "the tree is dropped once it has gone unused for long enough" {
  var (region, slots) = Region.with_ones(1000)
  for size in [3, 2] { expect region.next_fit(seam, size) is none }
  expect region.finder.tree is not none

  for _ in 0..2000 { region.remove(region.insert_after(slots[1000], 1)) }
  expect region.finder.tree is none
}

test "the tree is kept while blocks are parked, and hears nothing of gaps that came and went" {
  var (region, slots) = Region.with_ones(1000)
  region.has_parked = true
  for size in [3, 2] { expect region.next_fit(seam, size) is none }
  for _ in 0..2000 { region.remove(region.insert_after(slots[1000], 1)) }
  expect region.finder.tree?.changed_count == 1

  region.has_parked = false
  region.remove(region.insert_after(slots[1000], 1))
  expect region.finder.tree is none
}

test "a scan of many cells is paid for before the next one" {
  var region = Region.new(1 << 30), last = seam
  for _ in 0..4 { last = region.insert_after(last, 1 << 27) }
  region.finder.recut(region.layout, seam, 1 << 24)

  // The first scan passes millions of cells, which costs more than ten searches earn.
  for _ in 0..10 {
    expect region.next_fit(seam, 1000) == last and region.finder.credit < 0
  }
}
