// README.md's first sample.
import straggler { Ring }

fn main() {
  var ring = Ring.new(100), region = List.filled(100, u8(0))
  in_review = ring.allocate(10)
  finished = ring.allocate(60)
  working = ring.allocate(25)
  ring.free(finished)

  // This doesn't fit in the last 5 bytes, so it goes around, and past the block in review.
  block = ring.allocate(40) catch :no_room {
    Console.print("no room: finish a picture, and try again")
    return
  }

  region[block.offset..block.offset + block.size].fill(0xff)

  // 10 true 0
  Console.print("{block.offset} {ring.is_island(in_review)} {ring.report().lost_bytes}")
  for held in [in_review, working, block] { ring.free(held) }
}
