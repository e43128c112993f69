import random

test "a larger gap never has a lower grade, and no large gap has grade 0" {
  gaps = LargeGaps.new(each(1, 1000, 1 << 30, 1 << 56), each(1, 100))
  var size: Int = gaps.cell_size, previous: Grade = 1
  while size <= 1 << 56 {
    expect gaps.grade(size) >= previous
    previous = gaps.grade(size)
    size += 1 + size / 50
  }
}

test "a gap that isn't large doesn't disturb one that starts in the same cell" {
  var gaps = LargeGaps.new(1024, 16)
  gaps.add(Gap { owner: 7, start: 100, size: 64 })
  gaps.add(Gap { owner: 8, start: 70, size: 20 })
  gaps.remove(Gap { owner: 8, start: 70, size: 20 })
  expect gaps.next_cell(0, 1).map(cell => gaps.owner(cell)) == 7

  gaps.remove(Gap { owner: 7, start: 100, size: 64 })
  expect gaps.next_cell(0, 1) is none
}

test "it agrees with a search of a plain list" {
  cells = each(1, 63, 64, 65, 10_000)
  var rng = random.new(1), gaps = LargeGaps.new(16 * cells, cells), sizes = List.filled(cells, 0)
  starts = List.filled_by(20, _ => rng.below(cells))
  for _ in 0..500 {
    start = starts[rng.below(starts.size)]
    gaps.remove(Gap { owner: u32(start), start: 16 * start, size: 16 * sizes[start] })
    sizes[start] = rng.below(12)
    gaps.add(Gap { owner: u32(start), start: 16 * start, size: 16 * sizes[start] })

    from = rng.between(0, cells)
    size = rng.between(1, 12)
    found = gaps.next_cell(gaps.cell_at(16 * from), gaps.grade(16 * size))
      .map(cell => Int(gaps.owner(cell)))
    expect found == starts.filter(at => at >= from and sizes[at] >= size).min()
  }
}

// Otherwise every long search for that size would go through the blocks to cut the cells again.
test "the cells that a size needs make it large, and half as many don't" {
  capacity = each(32, 33, 1000, 1023, 1024, 1025, 100_000)
  size = each(16, 17, 31, 32)
  cells = cells_needed(capacity, size) else panic("a cell can be this small")
  expect LargeGaps.new(capacity, cells).cell_size <= size
  if cells > 1 { expect LargeGaps.new(capacity, cells / 2).cell_size > size }
}

test "no cells are small enough for under 16 bytes" {
  expect cells_needed(1000, each(1, 15)) is none and LargeGaps.new(1000, 1000).cell_size == 16
}
