// Compares the ring with the listed one on long runs, with hundreds of blocks of real sizes.
import random
import straggler { Block, NotLive, Refusal, Ring }
import ./listed { ListedIsland, ListedRing }

table Sizes | capacity: Int {
  pictures  | 1_000_000_000
  equal     | 300_000
  close     | 300_000_000  // Most gaps are only just too small or only just large enough.
  any_width | 1 << 56
  specks    | 1 << 40  // The first block takes all but a speck of the ring.
}

fn Sizes.draw(self, edit rng: random.Rng) -> Int {
  match self {
    :pictures => match rng.below(100) {
      0..=59 => rng.between(20_000, 200_000)
      60..=96 => rng.between(1_000_000, 8_000_000)
      else => rng.between(30_000_000, 70_000_000)
    }
    :equal => 1000
    :close => rng.between(1, 3) * 1_000_000 + rng.below(50)
    :any_width => rng.between(1, 1 << rng.below(55))
    :specks => rng.between(1, 20)
  }
}

// How many plain requests there are to each park.
table Parking | spacing: Int? {
  unused      | none
  rare        | 700
  steady      | 30
  heavy       | 2
}

// Which block finishes next.
type Order = nearly_oldest | nearly_newest | any

type Pair {
  ring: Ring,
  listed: ListedRing,
  rng: random.Rng,
  working: List<Block> = [],  // Oldest first.
  stragglers: List<Block> = [],
  freed: List<Block> = [],
}

fn Pair.allocate(edit self, size: Int) -> Block? {
  expected = @listed.allocate(size)
  block = @ring.allocate(size) catch :no_room {
    expect expected is none
    return none
  }

  expect block.offset == expected and block.size == size
  block
}

// A parked block waits with the stragglers.
fn Pair.park(edit self, size: Int) {
  expected = @listed.park(size)
  block = @ring.park(size) catch :no_room {
    expect expected is none
    return
  }

  expect block.offset == expected and block.size == size
  @stragglers.push(block)
}

fn Pair.free(edit self, block: Block) {
  @ring.free(block)
  @listed.free(block.offset)
  @freed.push(block)
}

// Returns the block as it is afterward.
fn Pair.resize(edit self, block: Block, size: Int) -> Block {
  has_room = @listed.resize(block.offset, size)
  resized = @ring.resize(block, size) catch Refusal.no_room {
    expect not has_room
    return block
  }

  expect has_room and resized.offset == block.offset and resized.size == size
  resized
}

// Resizes a block that's being worked on, and one that's waiting.
fn Pair.resize_two(edit self, sizes: Sizes) {
  if not @working.is_empty() {
    pick = @rng.below(@working.size)
    @working[pick] = @resize(@working[pick], sizes.draw(edit @rng))
  }

  if not @stragglers.is_empty() {
    pick = @rng.below(@stragglers.size)
    @stragglers[pick] = @resize(@stragglers[pick], sizes.draw(edit @rng))
  }
}

fn Pair.finish_one(edit self, order: Order) {
  if not @stragglers.is_empty() and (@working.is_empty() or @rng.below(2000) < @stragglers.size) {
    @free(@stragglers.swap_remove(@rng.below(@stragglers.size)))
  }

  if @working.is_empty() { return }

  near = @rng.below(min(@working.size, 8))
  block = @working.remove(match order {
    :nearly_oldest => near
    :nearly_newest => @working.size - 1 - near
    :any => @rng.below(@working.size)
  })

  if @rng.chance(0.03) { @stragglers.push(block) } else { @free(block) }
}

fn Pair.compare_reports(self) {
  report = @ring.report()
  expected = @listed.report()
  expect expected == report.islands.map(island => ListedIsland {
    offset: island.block.offset,
    size: island.block.size,
    lost_bytes: island.lost_bytes,
  })

  expect report.island_bytes == expected.sum(island => island.size)
  expect report.lost_bytes == expected.sum(island => island.lost_bytes)
  expect report.islands.all(island => @ring.is_island(island.block))

  parked = @listed.parked_blocks()
  expect parked == report.parked.map(block => (Int(block.offset), Int(block.size)))
  expect report.parked_bytes == parked.sum(block => block.1)
  expect report.parked.all(block => @ring.is_parked(block))
}

// Each spell has its own order and depth, so the ring fills up, stays full and drains.
fn compare_on(sizes: Sizes, seed: Int, spells: Int, parking: Parking, should_resize: Bool) {
  ring = Ring.new(sizes.capacity)
  var pair = Pair { ring, listed: ListedRing.new(sizes.capacity), rng: random.new(seed) }
  giant = if sizes is :specks { pair.allocate(sizes.capacity - 3000) } else { none }
  for spell in 0..spells {
    order = Order.all[pair.rng.below(Order.all.size)]
    depth = [1, 10, 200, 600][pair.rng.below(4)]
    for step in 0..500 {
      if pair.allocate(sizes.draw(edit pair.rng)) is some(block) {
        pair.working.push(block)
      } else {
        pair.finish_one(order)
      }

      if parking.spacing is some(spacing) and (500 * spell + step) % spacing == 0 {
        pair.park(sizes.draw(edit pair.rng))
      }

      if should_resize { pair.resize_two(sizes) }
      while pair.working.size > depth { pair.finish_one(order) }
      if step % 100 == 0 { pair.compare_reports() }
    }
  }

  for block in pair.freed { expect pair.ring.free(block) fails NotLive {} }
  if giant is some(block) { pair.stragglers.push(block) }
  for block in pair.working + pair.stragglers { pair.free(block) }
  expect pair.allocate(sizes.capacity)?.offset == 0
}

test "long runs give the listed ring's answers" {
  set_time_limit(120s)
  (sizes, parking, should_resize) = (each(Sizes.all), each(Parking.all), each(false, true))
  compare_on(sizes, seed: 1, spells: 24, parking: parking, should_resize: should_resize)
}

// Each test has its own budget of work for generated inputs, so as one these would try half as
// many.
test "generated runs give the listed ring's answers" (sizes: Sizes, seed: Int, parking: Parking) {
  set_time_limit(120s)
  compare_on(sizes, seed, spells: 3, parking: parking, should_resize: false)
}

test "generated runs that resize give its answers" (sizes: Sizes, seed: Int, parking: Parking) {
  set_time_limit(120s)
  compare_on(sizes, seed, spells: 3, parking: parking, should_resize: true)
}
