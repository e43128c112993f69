// Checks that a long search takes about as long whatever order the blocks were changed in.
//
//     catching_up [BLOCKS]
import random
import straggler { Ring }

const runs = 3
const most_slowdown = 4

// The only room for the timed request is below all the parked blocks, whose gaps have all changed.
fn time_request(positions: [Int]) -> Duration {
  var ring = Ring.new(200 * positions.size + 1000)
  blocks = List.filled_by(positions.size, _ => ring.park(200))
  for n in positions { _ = ring.resize(blocks[n], 100) }

  (first, second) = (ring.allocate(600), ring.allocate(400))
  if first.offset != 0 or second.offset != 600 { panic("the plain blocks aren't at the bottom") }
  ring.free(first)

  start = Clock.monotonic()
  block = ring.allocate(500)
  time = Clock.monotonic() - start
  if block.offset != 0 { panic("the request gave {block.offset}") }
  if not ring.report().islands.is_empty() { panic("the request made an island") }
  time
}

fn main() {
  numbers = Env.args().map(arg => arg.to_int() else panic("BLOCKS is a number"))
  oldest_first = List.filled_by(numbers.first() else 1_000_000, n => n)
  var shuffled = copy oldest_first, rng = random.new(1)
  rng.shuffle(edit shuffled)

  // The two take turns, and each counts at its quickest, to leave out the machine's own pauses.
  times = List.filled_by(runs, _ => (time_request(oldest_first), time_request(shuffled)))
  in_order = times.map(pair => pair.0).min() else panic("there were runs")
  in_no_order = times.map(pair => pair.1).min() else panic("there were runs")
  Console.print("{in_order} in order, {in_no_order} in no order")
  if in_no_order > in_order * most_slowdown { panic("the order slows the search down") }
}
