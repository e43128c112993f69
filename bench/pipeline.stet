// A picture pipeline, written as a caller would write it. Most pictures finish in roughly arrival
// order, 1% wait for review for 2 to 20 laps, and a rush takes in pictures until one is refused.
//
// This isn't a benchmark itself. bench/pictures.stet times it, and test/pictures.stet checks it.
import random
import straggler { Block, Ring }

const kb = 1000
const mb = 1000 * kb

table Picture | percent: Int | smallest: Int | largest: Int {
  thumbnail   | 60           | 20 * kb       | 200 * kb
  photo       | 37           | 1 * mb        | 8 * mb
  original    | 3            | 30 * mb       | 70 * mb
}

// A range of sizes for each percent of the pictures.
const size_ranges =
  Picture.all.flat_map(kind => List.filled(kind.percent, (kind.smallest, kind.largest)))

const mean_size = size_ranges.sum(range => range.0 + range.1) / 200
const disorder = 8  // The block that finishes is one of this many oldest.
pub const allocations_per_report = 100_000
pub const reports_per_million = 10  // The last of these follows a rush.

pub fn draw_size(edit rng: random.Rng) -> Int {
  (smallest, largest) = size_ranges[rng.below(100)]
  rng.between(smallest, largest)
}

data Review { due: Int, block: Block }

fn is_due_sooner(a: Review, b: Review) -> Bool { a.due < b.due }

pub type Pipeline {
  depth: Int,  // The blocks in flight outside a rush, including those in review.
  ring: Ring,
  rng: random.Rng,
  working: Deque<Block> = Deque(),
  in_review: Heap<Review> = Heap(),
  allocations: Int = 0,
  pub readonly refusals: Int = 0,
  pub readonly digest: Int = 0,  // Of every offset and every report that the ring has given.
}

// The blocks in flight fill about two thirds of the ring.
pub fn Pipeline.new(depth: Int) -> Pipeline {
  ring = Ring.new(max(depth * mean_size * 3 / 2, Picture.original.largest))
  Pipeline { depth, ring, rng: random.new(1) }
}

pub fn Pipeline.run(edit self, allocations: Int, is_rush: Bool) {
  for _ in 0..allocations {
    while @in_review.peek() is some(review) and review.due <= @allocations { @finish_review() }
    while not is_rush and @working.size + @in_review.size >= @depth { @finish_one() }
    @take_in()
  }
}

fn Pipeline.take_in(edit self) {
  size = draw_size(edit @rng)
  loop {
    block = @ring.allocate(size) catch :no_room {
      @refusals += 1
      @finish_one()
      continue
    }

    @working.push_back(block)
    @allocations += 1
    @note(block.offset)
    return
  }
}

fn Pipeline.finish_one(edit self) {
  if @working.is_empty() { return @finish_review() }

  pick = @rng.below(min(disorder, @working.size))
  block = @working[pick]
  @working[pick] = @working[0]  // The front of the queue is still the oldest, in some order.
  @working.pop_front()
  if @rng.below(100) > 0 { return @ring.free(block) }

  lap = @ring.capacity / mean_size
  due = @allocations + @rng.between(2 * lap, 20 * lap)
  @in_review.push(Review { due, block }, is_due_sooner)
}

fn Pipeline.finish_review(edit self) {
  if @in_review.pop(is_due_sooner) is some(review) { @ring.free(review.block) }
}

pub fn Pipeline.read_report(edit self) {
  report = @ring.report()
  @note(report.island_bytes)
  @note(report.lost_bytes)
  for island in report.islands { @note(island.block.offset + island.lost_bytes) }
}

fn Pipeline.note(edit self, answer: Int) { @digest = @digest *% 31 +% answer }
