// Checks that at worst, the average request costs about as much with millions of blocks as with
// thousands.
//
// A run of islands stands between the head and the only room. Freeing the newest block takes the
// head back, so every request has to get past them all. The sizes and the holes between the islands
// are chosen to take each of the finder's ways: the walk, the cells and the tree.
import straggler { Block, Ring }
import ./timing { quickest_batch }

const few = 20_000
const many = 4_000_000
const island_size = 1000
const room = 100_000
const most_slowdown = 8

table Holes      | spacing: Int {
  no_holes       | 0
  rare_holes     | 100_000
  frequent_holes | 100
}

// Each hole is a byte too small for the request.
fn ring_with_islands(count: Int, holes: Holes, size: Int) -> Ring {
  has_hole = List.filled_by(count, n => holes.spacing > 0 and n % holes.spacing == 0)
  var ring = Ring.new(1 + count * island_size + has_hole.count(it => it) * (size - 1) + room)
  var fillers = List<Block>()
  first = ring.allocate(1)
  for is_after_hole in has_hole {
    _ = ring.allocate(island_size)
    if is_after_hole { fillers.push(ring.allocate(size - 1)) }
  }

  fillers.push(ring.allocate(room))
  ring.free(first)
  _ = ring.allocate(1)
  for filler in fillers { ring.free(filler) }
  ring
}

fn time_batch(count: Int, holes: Holes, size: Int) -> Duration {
  var ring = ring_with_islands(count, holes, size)
  quickest_batch(() => ring.free(ring.allocate(size)))
}

// Only the slowest kinds are compared, since a small ring's quicker ones don't use up their credit.
fn slowest_batch(count: Int) -> Duration {
  var slowest = 0s
  for holes in Holes.all {
    for size in [10, 300, 50_000] {
      time = time_batch(count, holes, size)
      Console.print("{count} islands, {holes.name}, {size} bytes: {time}")
      slowest = max(slowest, time)
    }
  }

  slowest
}

fn main() {
  if slowest_batch(many) > slowest_batch(few) * most_slowdown {
    panic("requests get slower as the ring gets more blocks")
  }
}
