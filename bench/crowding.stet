// Times a roomy ring and a full one, with few and with many blocks in flight. A step is one
// allocation and one free, with any refusals before them, and it includes the workload's own queues
// and random numbers.
import random
import straggler { Block, Ring }

const mean_size = 2 << 20
const time_per_case = 500ms
const steps_per_batch = 100

// A finished block is one of the `disorder` oldest. A ring of 100 percent has just the room that
// the workload would like, so requests are refused all the time.
table Load   | disorder: Int | straggler_share: F64 | room_percent: Int {
  in_order   | 1             | 0.0                  | 150
  stragglers | 8             | 0.01                 | 150
  kept_full  | 8             | 0.01                 | 100
}

type Workload {
  load: Load,
  depth: Int,
  ring: Ring,
  rng: random.Rng,
  working: Deque<Block> = Deque(),
  in_review: Deque<Block> = Deque(),
}

fn Workload.new(load: Load, depth: Int) -> Workload {
  ring = Ring.new(depth * mean_size / 100 * load.room_percent)
  Workload { load, depth, ring, rng: random.new(1) }
}

fn Workload.step(edit self) {
  size = @rng.between(1, 2 * mean_size)
  if @working.size == @depth { @finish_one() }
  loop {
    block = @ring.allocate(size) catch :no_room {
      @finish_one()
      continue
    }

    @working.push_back(block)
    return
  }
}

// A straggler waits until a twentieth of the depth have come after it, which is about five laps.
fn Workload.finish_one(edit self) {
  pick = @rng.below(min(@load.disorder, @working.size))
  block = @working[pick]
  @working[pick] = @working[0]
  _ = @working.pop_front()
  if not @rng.chance(@load.straggler_share) { return @ring.free(block) }

  @in_review.push_back(block)
  if @in_review.size > @depth / 20 and @in_review.pop_front() is some(reviewed) {
    @ring.free(reviewed)
  }
}

// Runs up to ten times the depth in steps, so that the islands have time to build up.
fn Workload.warm_up(edit self) {
  deadline = Clock.monotonic() + 10s
  for _ in 0..@depth * 10 / steps_per_batch {
    for _ in 0..steps_per_batch { @step() }
    if Clock.monotonic() > deadline { return }
  }
}

fn Workload.nanoseconds_per_step(edit self) -> Int {
  start = Clock.monotonic()
  var steps = 0
  while Clock.monotonic() - start < time_per_case {
    for _ in 0..steps_per_batch { @step() }
    steps += steps_per_batch
  }

  (Clock.monotonic() - start).micros() * 1000 / steps
}

fn main() {
  Console.print("load          blocks   ns a step    islands  in use")
  for load in Load.all {
    for depth in [1000, 30_000, 1_000_000] {
      var workload = Workload.new(load, depth)
      workload.warm_up()
      time = workload.nanoseconds_per_step()
      islands = workload.ring.report().islands.size
      percent = workload.ring.live_bytes * 100 / workload.ring.capacity
      cells = [column(depth, 10), column(time, 12), column(islands, 11), column(percent, 7)]
      Console.print("{load.name.pad_end(10)}{cells.join("")}%")
    }
  }
}

fn column(number: Int, width: Size) -> Text { number.with_commas().pad_start(width) }
