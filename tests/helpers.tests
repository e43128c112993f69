// Calls that check their own answers, for the tests that go through an example step by step.
import straggler { Block, Ring }

pub fn allocate_at(edit ring: Ring, size: Int, offset: Int) -> Block {
  block = ring.allocate(size)
  expect block.offset == offset and block.size == size and not ring.is_parked(block)
  block
}

pub fn park_at(edit ring: Ring, size: Int, offset: Int) -> Block {
  block = ring.park(size)
  expect block.offset == offset and block.size == size and ring.is_parked(block)
  block
}

pub fn resize_in_place(edit ring: Ring, block: Block, size: Int) -> Block {
  resized = ring.resize(block, size)
  expect resized.offset == block.offset and resized.size == size and ring.is_live(resized)
  resized
}
