// Runs the ring as a caller would, with real bytes. After each call it's compared with the plain
// ring, and the rules in NOTES.md are checked directly, in case both rings share a mistake.
import random
import straggler { Block, NotLive, Refusal, Ring }
import ./plain { PlainBlock, PlainRing }

const unused = 0

// A live block, and the number that its owner wrote all over it.
data Buffer { block: Block, mark: Int }

type Trial {
  ring: Ring,
  plain: PlainRing,
  region: List<Int>,
  live: List<Buffer> = [],  // Oldest first.
  freed: List<Block> = [],
}

fn Trial.new(capacity: Int) -> Trial {
  Trial {
    ring: Ring.new(capacity),
    plain: PlainRing.new(capacity),
    region: List.filled(capacity, unused),
  }
}

fn Trial.allocate(edit self, size: Int) {
  islands_before = @island_count()
  needs_no_island = @has_room_outside_queue(size)
  expected = @plain.allocate(size)
  block = @ring.allocate(size) catch refusal {
    expect refusal == :no_room and expected is none
    expect not has_run(@region, size) and @island_count() == islands_before
    return
  }

  expect block.offset == expected and block.size == size
  expect (@island_count() == islands_before) == needs_no_island
  @fill(block)
}

fn Trial.park(edit self, size: Int) {
  before = @ring.report()
  expected = @plain.park(size)
  block = @ring.park(size) catch refusal {
    expect refusal == :no_room and expected is none
    expect not has_run(@region, size) and @ring.report() == before
    return
  }

  expect block.offset == expected and block.size == size
  expect not has_run(@region[block.offset + 1..], size) and @island_count() == before.islands.size
  @fill(block)
}

fn Trial.fill(edit self, block: Block) {
  mark = @live.size + @freed.size + 1
  edit bytes = @region[block.offset..block.offset + block.size]
  expect bytes.all(byte => byte == unused)
  bytes.fill(mark)
  @live.push(Buffer { block, mark })
  @compare()
}

fn Trial.free(edit self, position: Int) {
  Buffer { block, mark } = @live.remove(position)
  edit bytes = @region[block.offset..block.offset + block.size]
  expect bytes.all(byte => byte == mark)
  bytes.fill(unused)

  @ring.free(block)
  @plain.free(position)
  @freed.push(block)
  @compare()
}

fn Trial.resize(edit self, position: Int, size: Int) {
  Buffer { block, mark } = @live[position]
  (before, extra) = (@ring.report(), size - block.size)
  has_room = @plain.resize(position, size)
  resized = @ring.resize(block, size) catch Refusal.no_room {
    expect not has_room and @ring.is_live(block) and @ring.report() == before
    expect @region[block.offset + block.size..].first_items(extra) != List.filled(extra, unused)
    return @compare()
  }

  expect has_room and resized.offset == block.offset and resized.size == size
  expect @ring.is_live(resized) and @ring.is_live(block) == (extra == 0)
  expect @ring.report().islands.size == before.islands.size

  edit bytes = @region[block.offset..block.offset + max(size, block.size)]
  expect bytes[..block.size].all(byte => byte == mark)
  expect bytes[block.size..].all(byte => byte == unused)
  bytes[..size].fill(mark)
  bytes[size..].fill(unused)
  @live[position].block = resized
  @compare()
}

// Frees what's left, and then asks for the whole ring in both ways.
fn Trial.finish(edit self) {
  for block in @freed { expect @ring.free(block) fails NotLive {} }
  while not @live.is_empty() { @free(@live.size / 2) }
  @park(@region.size)
  @free(0)
  expect @ring.allocate(@region.size).offset == 0
}

fn Trial.compare(self) {
  expect @ring.live_bytes == @live.sum(buffer => buffer.block.size)
  expect @plain.blocks == @live.map(buffer => PlainBlock {
    offset: buffer.block.offset,
    size: buffer.block.size,
    is_island: @ring.is_island(buffer.block),
    is_parked: @ring.is_parked(buffer.block),
  })

  report = @ring.report()
  islands = @live.map(buffer => buffer.block).filter(block => @ring.is_island(block))
  expect report.islands.map(island => island.block) == islands
  expect report.island_bytes == islands.sum(block => block.size)
  expect report.lost_bytes == @plain.lost_bytes()

  parked = @live.map(buffer => buffer.block).filter(block => @ring.is_parked(block))
  expect report.parked == parked and report.parked_bytes == parked.sum(block => block.size)
}

fn Trial.island_count(self) -> Int { @live.count(buffer => @ring.is_island(buffer.block)) }

// Whether the request fits between the newest and the oldest of the blocks that are neither islands
// nor parked.
fn Trial.has_room_outside_queue(self, size: Int) -> Bool {
  queue = @live
    .map(buffer => buffer.block)
    .filter(block => not @ring.is_island(block) and not @ring.is_parked(block))
  [oldest, ..] = queue else return has_run(@region, size)
  newest = queue[queue.size - 1]
  head = newest.offset + newest.size
  if head <= oldest.offset { return has_run(@region[head..oldest.offset], size) }
  has_run(@region[head..], size) or has_run(@region[..oldest.offset], size)
}

fn has_run(bytes: [Int], size: Int) -> Bool {
  var run = 0
  for byte in bytes {
    run = if byte == unused { run + 1 } else { 0 }
    if run == size { return true }
  }

  false
}

type SmallCapacity = Int where 1 <= it <= 24
type Step = allocate(u8) | allocate_byte | park(u8) | park_byte | free(u8) | resize(u8, u8)

test "any calls keep the rules" (capacity: SmallCapacity, steps: List<Step>) {
  var trial = Trial.new(capacity)
  for step in steps {
    match step {
      :allocate(pick) => trial.allocate(1 + Int(pick) % capacity)
      :allocate_byte => trial.allocate(1)
      :park(pick) => trial.park(1 + Int(pick) % capacity)
      :park_byte => trial.park(1)
      :free(pick) => if not trial.live.is_empty() { trial.free(Int(pick) % trial.live.size) }
      :resize(pick, size) => if not trial.live.is_empty() {
        trial.resize(Int(pick) % trial.live.size, 1 + Int(size) % capacity)
      }
    }
  }

  trial.finish()
}

// Generated lists of steps are too short to go round many times.
test "many laps keep the rules, whether the ring is roomy or full" {
  set_time_limit(120s)
  depth = each(3, 20, 200)  // The most blocks that are in the pipeline, apart from stragglers.
  largest = each(1, 6, 30)
  var rng = random.new(u64(depth + largest)), trial = Trial.new(200), stragglers = 0
  for _ in 0..2000 {
    trial.allocate(rng.between(1, largest))
    waiting = trial.live.size - stragglers
    if stragglers > 0 and rng.chance(0.03) {
      trial.free(rng.below(stragglers))
      stragglers -= 1
    } else if waiting > 0 and rng.chance(0.04) {
      stragglers += 1
    } else if waiting > depth or (waiting > 0 and rng.chance(0.7)) {
      trial.free(stragglers + rng.below(min(waiting, 3)))
    }
  }

  trial.finish()
}

test "many laps keep the rules among parked blocks and islands, with resizing and without" {
  set_time_limit(120s)
  most_live = each(3, 12, 60)
  largest = each(3, 12)
  (parked_share, should_resize) = each((0.1, false), (0.5, false), (0.0, true), (0.2, true))
  var rng = random.new(u64(most_live + largest)), trial = Trial.new(80)
  for _ in 0..2000 {
    size = rng.between(1, largest)
    if rng.chance(parked_share) { trial.park(size) } else { trial.allocate(size) }
    while should_resize and rng.chance(0.6) {
      trial.resize(rng.below(trial.live.size), rng.between(1, largest))
    }

    while trial.live.size > most_live or (trial.live.size > 0 and rng.chance(0.3)) {
      trial.free(rng.below(trial.live.size))
    }
  }

  trial.finish()
}

// A position counts from the oldest live block.
type Call = allocate(Int) | park(Int) | free(Int) | resize(Int, Int)

// A call on a block that isn't there is skipped.
fn Trial.make(edit self, call: Call) {
  match call {
    :allocate(size) => @allocate(size)
    :park(size) => @park(size)
    :free(position) => if position < @live.size { @free(position) }
    :resize(position, size) => if position < @live.size { @resize(position, size) }
  }
}

// Each digit of a run's number picks one of the calls.
fn try_every_run(length: Int, calls: [Call]) {
  for run in 0..calls.size.pow(length) {
    var trial = Trial.new(5)
    for place in 0..length { trial.make(calls[run / calls.size.pow(place) % calls.size]) }
    trial.finish()
  }
}

test "every run of seven calls on a five-byte ring keeps the rules" {
  set_time_limit(120s)
  try_every_run(7, [:allocate(1), :allocate(2), :allocate(3), :free(0), :free(1), :free(2)])
}

test "every run of six calls that may park keeps the rules on a five-byte ring" {
  set_time_limit(120s)
  try_every_run(6, [:allocate(1), :allocate(2), :park(1), :park(2), :free(0), :free(1), :free(2)])
}

test "every run of six calls that may resize keeps the rules on a five-byte ring" {
  set_time_limit(120s)
  try_every_run(6, [
    :allocate(2),
    :park(2),
    :free(0),
    :free(1),
    :resize(0, 1),
    :resize(1, 1),
    :resize(0, 3),
    :resize(1, 3),
  ])
}
