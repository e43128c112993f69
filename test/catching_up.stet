// Checks that a park or a long search takes about as long whatever order the gaps were changed in,
// for each way that a gap can change.
//
//     catching_up [BLOCKS]
import random
import straggler { Block, Ring }
import unix { Process }
import ./timing { quickest_of_each }

const most_slowdown = 4

// Each block is parked with 200 bytes, and has `size_before` when the tree last catches up.
table Change    | size_before: Int | search: Search {
  trim          | 200              | :request
  trim_again    | 150              | :park
  trim_unevenly | 200              | :park
  grow_back     | 150              | :request
  free_half     | 200              | :request
}

type Search = request | park

fn Change.apply(self, edit ring: Ring, block: Block, position: Int) {
  match self {
    :trim | :trim_again => _ = ring.resize(block, 100)
    :trim_unevenly => _ = ring.resize(block, 1 + position * position % 199)
    :grow_back => _ = ring.resize(block, 200)
    :free_half => if position % 2 == 0 { ring.free(block) }
  }
}

// On a busy machine, the longer of two searches is the likelier to be kept waiting for a core.
fn cpu_time() -> Duration { 1us * (Process.read_clock(:thread) / 1000) }

// The only room for 500 bytes is below all the parked blocks, which are changed in this order.
fn time_search(change: Change, positions: [Int]) -> Duration {
  var ring = Ring.new(200 * positions.size + 1000)
  blocks = List.filled_by(positions.size, _ => ring.resize(ring.park(200), change.size_before))
  for n in positions { change.apply(edit ring, blocks[n], n) }

  (first, second) = (ring.allocate(600), ring.allocate(400))
  if first.offset != 0 or second.offset != 600 { panic("the plain blocks aren't at the bottom") }
  ring.free(first)

  start = cpu_time()
  (block, expected) = match change.search {
    :request => (ring.allocate(500), 0)
    :park => (ring.park(500), 100)
  }

  time = cpu_time() - start
  if block.offset != expected { panic("the search gave {block.offset}") }
  if not ring.report().islands.is_empty() { panic("the search made an island") }
  time
}

fn main() {
  numbers = Env.args().map(arg => arg.to_int() else panic("BLOCKS is a number"))
  oldest_first = List.filled_by(numbers.first() else 1_000_000, n => n)
  var shuffled = copy oldest_first, rng = random.new(1)
  rng.shuffle(edit shuffled)

  // A run makes every search, so that one search's runs are too far apart for a busy spell to slow
  // them all.
  times = quickest_of_each(() => Change.all.flat_map(change => {
    [time_search(change, oldest_first), time_search(change, shuffled)]
  }))

  var is_slowed = false
  for n, change in Change.all {
    (in_order, in_no_order) = (times[2 * n], times[2 * n + 1])
    Console.print("{change.name}: {in_order} in order, {in_no_order} in no order")
    if in_no_order > in_order * most_slowdown { is_slowed = true }
  }

  if is_slowed { panic("the order of the changes slows a search down") }
}
