// A plain ring that keeps its blocks in sorted lists, and goes through them for every call. Unlike
// the one in plain.tests, it can be given real sizes. It shares no code with the package.

data Span { start: Int, end: Int }

pub data ListedIsland { offset: Int, size: Int, lost_bytes: Int }

pub type ListedRing {
  capacity: Int,
  by_address: List<Span> = [],
  islands: List<Span> = [],  // Oldest first.
  queue: List<Span> = [],    // Likewise.
  parked: List<Span> = [],   // Likewise.
  head: Int = 0,
}

pub fn ListedRing.new(capacity: Int) -> ListedRing { ListedRing { capacity } }

fn ListedRing.count_below(self, offset: Int) -> Int {
  @by_address.partition_point(span => span.start < offset)
}

// The free bytes in front of the block at this position, or in front of the region's end.
fn ListedRing.gap(self, position: Int) -> Span {
  Span {
    start: @by_address.get(position - 1)?.end else 0,
    end: @by_address.get(position)?.start else @capacity,
  }
}

fn ListedRing.distance(self, offset: Int) -> Int {
  if offset >= @head { offset - @head } else { @capacity - @head + offset }
}

// Returns the new block's offset, or none if there's no room for it anywhere.
pub fn ListedRing.allocate(edit self, size: Int) -> Int? {
  first = @count_below(@head)
  for step in 0..=@by_address.size {
    position = (first + step) % (@by_address.size + 1)
    Span { start, end } = @gap(position)
    if end - start < size { continue }

    while @queue.first() is some(oldest) and @distance(oldest.start) < @distance(start) {
      @islands.push(@queue.remove(0))
    }

    @head = start + size
    @by_address.insert(position, Span { start, end: @head })
    @queue.push(Span { start, end: @head })
    return start
  }

  none
}

pub fn ListedRing.park(edit self, size: Int) -> Int? {
  for position in reverse 0..=@by_address.size {
    Span { start, end } = @gap(position)
    if end - start < size { continue }

    block = Span { start: end - size, end }
    @by_address.insert(position, block)
    @parked.push(block)
    return block.start
  }

  none
}

// The offset and size of each, oldest first.
pub fn ListedRing.parked_blocks(self) -> List<(Int, Int)> {
  @parked.map(span => (span.start, span.end - span.start))
}

pub fn ListedRing.free(edit self, offset: Int) {
  freed = @by_address.remove(@count_below(offset))
  if @queue.find(freed) is some(at) {
    @queue.remove(at)
  } else if @islands.find(freed) is some(at) {
    @islands.remove(at)
  } else if @parked.find(freed) is some(at) {
    @parked.remove(at)
  }

  @head = @queue.last()?.end else @gap(@count_below(@head)).start
}

// Returns false if there's no room at the block's end.
pub fn ListedRing.resize(edit self, offset: Int, size: Int) -> Bool {
  position = @count_below(offset)
  (block, resized) = (@by_address[position], Span { start: offset, end: offset + size })
  if resized.end > @gap(position + 1).end { return false }

  @by_address[position] = resized
  if @queue.find(block) is some(at) {
    @queue[at] = resized
  } else if @islands.find(block) is some(at) {
    @islands[at] = resized
  } else if @parked.find(block) is some(at) {
    @parked[at] = resized
  }

  if @head == block.end { @head = resized.end }
  true
}

pub fn ListedRing.report(self) -> List<ListedIsland> {
  starts = Set.of(@islands.map(island => island.start))
  @islands.map(island => {
    var lost_bytes = 0
    if @queue.first() is some(tail) and @distance(tail.start) < @distance(island.start) {
      position = @count_below(island.start)
      lost_bytes += island.start - @gap(position).start
      next_start = @gap(position + 1).end
      if not starts.has(next_start) { lost_bytes += next_start - island.end }
    }

    ListedIsland { offset: island.start, size: island.end - island.start, lost_bytes }
  })
}
