// README.md's parking sample.
import straggler { Block, Ring }

// Returns the block that now has the picture.
fn move_to_review(edit ring: Ring, edit region: [u8], block: Block) -> Block {
  parked = ring.park(block.size) catch :no_room { return block }
  region.copy_items(block.offset, parked.offset, block.size)
  ring.free(block)
  parked
}
