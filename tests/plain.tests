// A slow, obvious ring, whose head moves one byte at a time. It shares no code with the package.

pub data PlainBlock { offset: Int, size: Int, is_island: Bool = false, is_parked: Bool = false }

fn PlainBlock.is_queued(self) -> Bool { not @is_island and not @is_parked }

pub type PlainRing {
  pub readonly blocks: List<PlainBlock> = [],  // The live blocks, oldest first.
  is_taken: List<Bool>,
  head: Int = 0,
}

pub fn PlainRing.new(capacity: Size) -> PlainRing {
  PlainRing { is_taken: List.filled(capacity, false) }
}

// Returns the new block's offset, or none if there's no room for it anywhere.
pub fn PlainRing.allocate(edit self, size: Int) -> Int? {
  var is_passed = List.filled(@is_taken.size, false)
  for distance in 0..@is_taken.size {
    offset = (@head + distance) % @is_taken.size
    if @is_free(offset, size) {
      for edit block in @blocks {
        if is_passed[block.offset] and not block.is_parked { block.is_island = true }
      }

      @blocks.push(PlainBlock { offset, size })
      @is_taken[offset..offset + size].fill(true)
      @head = offset + size
      return offset
    }

    is_passed[offset] = true
  }

  none
}

// Tries every offset, from the top down.
pub fn PlainRing.park(edit self, size: Int) -> Int? {
  for offset in reverse 0..@is_taken.size {
    if @is_free(offset, size) {
      @blocks.push(PlainBlock { offset, size, is_parked: true })
      @is_taken[offset..offset + size].fill(true)
      return offset
    }
  }

  none
}

fn PlainRing.is_free(self, offset: Int, size: Int) -> Bool {
  offset + size <= @is_taken.size and not @is_taken[offset..offset + size].has(true)
}

// Frees the block that has this many older ones.
pub fn PlainRing.free(edit self, position: Int) {
  freed = @blocks.remove(position)
  @is_taken[freed.offset..freed.offset + freed.size].fill(false)
  if @blocks.last_where(block => block.is_queued()) is some(newest) {
    @head = newest.offset + newest.size
  }

  while @head > 0 and not @is_taken[@head - 1] { @head -= 1 }
}

// Resizes the block that has this many older ones. Returns false if there's no room at its end.
pub fn PlainRing.resize(edit self, position: Int, size: Int) -> Bool {
  block = @blocks[position]
  (end, new_end) = (block.offset + block.size, block.offset + size)
  if new_end > end and not @is_free(end, new_end - end) { return false }

  @is_taken[block.offset..end].fill(false)
  @is_taken[block.offset..new_end].fill(true)
  @blocks[position].size = size
  if @head == end { @head = new_end }
  true
}

// Counts the free bytes that can be reached from an island without crossing a block or the
// region's end, and that the tail would pass on its way to the head.
pub fn PlainRing.lost_bytes(self) -> Int {
  oldest = @blocks.first_where(block => block.is_queued()) else return 0
  capacity = @is_taken.size

  var is_beside_island = List.filled(capacity, false)
  for island in @blocks.filter(block => block.is_island) {
    for (from, step) in [(island.offset - 1, -1), (island.offset + island.size, 1)] {
      var at = from
      while 0 <= at < capacity and not @is_taken[at] {
        is_beside_island[at] = true
        at += step
      }
    }
  }

  var lost = 0, at = oldest.offset
  loop {
    if is_beside_island[at] { lost += 1 }
    if at + 1 == @head { return lost }
    at = (at + 1) % capacity
  }
}
