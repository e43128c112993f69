// README.md's parking sample.
import straggler { Block, NotLive, Ring }

// Returns the block that now has the picture. If `block` isn't live, it fails and changes nothing.
fn move_to_review(edit ring: Ring, edit region: [u8], block: Block) -> Block {
  // The free would refuse it too, but only once a block had been parked that nobody could free.
  if not ring.is_live(block) { fail NotLive {} }

  parked = ring.park(block.size) catch :no_room { return block }
  region.copy_items(block.offset, parked.offset, block.size)
  ring.free(block)
  parked
}

// These claims are kept out of the sample, so that those who copy it needn't prove them.
pub fn proved_move_to_review(edit ring: Ring, edit region: [u8], block: Block) -> Block {
  // It fails only for a block that isn't live, and then changes nothing.
  claim if (old ring).is_live(block) { succeeds } else { fails NotLive }
  claim if fails { identical(ring, old ring) and region == old region }

  // Otherwise the block that it returns takes the place of the one that it was given.
  claim every other: Block {
    if succeeds {
      ring.is_live(other) == (other == result or (other != block and (old ring).is_live(other)))
    }
  }

  move_to_review(edit ring, edit region, block)
}
