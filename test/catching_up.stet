// Checks that a park or a long search takes about as long whatever order the gaps were changed in,
// for each way that a gap can change.
//
//     catching_up [BLOCKS]
import random
import straggler { Block, Ring }

const runs = 3
const most_slowdown = 4

// Each block is parked with 200 bytes, and has `size_before` when the tree last catches up.
table Change    | size_before: Int | search: Search {
  trim          | 200              | :request
  trim_again    | 150              | :park
  trim_unevenly | 200              | :park
  grow_back     | 150              | :request
  free_half     | 200              | :request
}

type Search = request | park

fn Change.apply(self, edit ring: Ring, block: Block, position: Int) {
  match self {
    :trim | :trim_again => _ = ring.resize(block, 100)
    :trim_unevenly => _ = ring.resize(block, 1 + position * position % 199)
    :grow_back => _ = ring.resize(block, 200)
    :free_half => if position % 2 == 0 { ring.free(block) }
  }
}

// The only room for 500 bytes is below all the parked blocks, which are changed in this order.
fn time_search(change: Change, positions: [Int]) -> Duration {
  var ring = Ring.new(200 * positions.size + 1000)
  blocks = List.filled_by(positions.size, _ => ring.resize(ring.park(200), change.size_before))
  for n in positions { change.apply(edit ring, blocks[n], n) }

  (first, second) = (ring.allocate(600), ring.allocate(400))
  if first.offset != 0 or second.offset != 600 { panic("the plain blocks aren't at the bottom") }
  ring.free(first)

  start = Clock.monotonic()
  (block, expected) = match change.search {
    :request => (ring.allocate(500), 0)
    :park => (ring.park(500), 100)
  }

  time = Clock.monotonic() - start
  if block.offset != expected { panic("the search gave {block.offset}") }
  if not ring.report().islands.is_empty() { panic("the search made an island") }
  time
}

fn main() {
  numbers = Env.args().map(arg => arg.to_int() else panic("BLOCKS is a number"))
  oldest_first = List.filled_by(numbers.first() else 1_000_000, n => n)
  var shuffled = copy oldest_first, rng = random.new(1), slowed = List<Change>()
  for change in Change.all {
    rng.shuffle(edit shuffled)

    // The two take turns, and each counts at its quickest, to leave out the machine's own pauses.
    times =
      List.filled_by(runs, _ => (time_search(change, oldest_first), time_search(change, shuffled)))
    in_order = times.map(pair => pair.0).min() else panic("there were runs")
    in_no_order = times.map(pair => pair.1).min() else panic("there were runs")
    Console.print("{change.name}: {in_order} in order, {in_no_order} in no order")
    if in_no_order > in_order * most_slowdown { slowed.push(change) }
  }

  if not slowed.is_empty() { panic("the order slows the search down after {slowed}") }
}
