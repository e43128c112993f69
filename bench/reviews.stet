// Counts a picture pipeline's refusals and times it, with its reviews parked and without.
//
//     reviews [PICTURES]
//
// A picture that's refused is turned away, so both runs are offered the same pictures at the same
// times.
import random
import straggler { Block, Ring }
import ./pipeline { draw_size }

const capacity = 2 << 30

// A picture is freed once this many more have arrived. A lap of the ring is about 660 pictures.
table Stay | shortest: Int | longest: Int {
  working  | 200           | 208
  review   | 1300          | 13_000
}

fn count_refusals(pictures: Int, review_percent: Int, should_park: Bool) -> Int {
  var ring = Ring.new(capacity), rng = random.new(1), refusals = 0
  var due = List.filled(Stay.review.longest + 1, List<Block>())  // By arrival, going around.
  for n in 0..pictures {
    while due[n % due.size].pop() is some(finished) { ring.free(finished) }

    size = draw_size(edit rng)
    stay: Stay = if rng.below(100) < review_percent { :review } else { :working }
    end = n + rng.between(stay.shortest, stay.longest)
    is_parked = should_park and stay is :review
    block = (if is_parked { ring.park(size) } else { ring.allocate(size) }) catch :no_room {
      refusals += 1
      continue
    }

    due[end % due.size].push(block)
  }

  refusals
}

fn main() {
  numbers = Env.args().map(arg => arg.to_int() else panic("PICTURES is a number"))
  pictures = numbers.first() else 10_000_000
  for percent in 1..=4 {
    for should_park in [false, true] {
      start = Clock.monotonic()
      refusals = count_refusals(pictures, percent, should_park)
      time = (Clock.monotonic() - start).micros() * 1000 / pictures
      way = if should_park { "parked" } else { "not parked" }
      Console.print("{percent}% in review, {way}: {refusals.with_commas()} refused, {time} ns each")
    }
  }
}
