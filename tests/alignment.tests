// What README.md promises of alignment, as a caller sees it.
import straggler { Ring }

// Parks two blocks, frees the upper one, and makes a plain request that has to take its place.
fn offsets_around_parking(capacity: Int) -> List<Int> {
  var ring = Ring.new(capacity)
  (p, q) = (ring.park(16), ring.park(16))
  ring.free(p)
  [p, q, ring.allocate(64), ring.allocate(16)].map(block => block.offset)
}

test "rounding every size up gives aligned blocks" {
  for offset in offsets_around_parking(each(96, 100)) { expect offset % 16 == 0 }
}
