// Why a new block is aligned though the ring doesn't know the alignment: it always touches an end
// of the region, or a live block.
part of straggler

// The nearest room starts at the head, or else it can't slide a byte down.
proof fn nearest_room_is_aligned(ring: Ring, offset: Size, size: Int, unit: Int) {
  require ring.is_aligned_to(unit) and size >= 1 and ring.is_free(offset, size)
  require every other: Size {
    if ring.is_free(other, size) { ring.distance(offset) <= ring.distance(other) }
  }

  claim is_multiple(offset, unit)

  if ring.ledger.head != seam { prove ring.is_live(ring.ledger.block_in(ring.ledger.head)) }
  prove offset == 0 or offset == ring.ledger.head_offset() or not ring.is_free(offset - 1, size)
  prove every block: Block {
    if ring.is_live(block) { is_multiple(block.offset + block.size, unit) }
  }
}

// The highest room can't slide a byte up.
proof fn highest_room_is_aligned(ring: Ring, offset: Size, size: Int, unit: Int) {
  require ring.is_aligned_to(unit) and is_multiple(size, unit)
  require size >= 1 and ring.is_free(offset, size)
  require every other: Size {
    if ring.is_free(other, size) { other <= offset }
  }

  claim is_multiple(offset, unit)

  prove not ring.is_free(offset + 1, size)

  multiples_add_up(offset, size, unit)
}

proof fn multiples_add_up(a: Size, b: Size, unit: Int) {
  require is_multiple(b, unit)
  claim is_multiple(a + b, unit) == is_multiple(a, unit)
}
