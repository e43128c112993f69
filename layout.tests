fn Layout.starts_in_order(self, first: Slot, step: fn(Record) -> Slot) -> List<Int> {
  var starts = List<Int>(), slot = first
  while slot != seam {
    starts.push(@records[slot].start)
    slot = step(@records[slot])
  }

  starts
}

test "removing a block joins the gaps on its two sides" {
  var layout = Layout.new(100)
  first = layout.insert_after(seam, 10)
  second = layout.insert_after(first, 20)
  expect layout.gap_after(seam) == 0 and layout.gap_after(second) == 70

  layout.remove(first)
  expect layout.gap_after(seam) == 10
  layout.remove(second)
  expect layout.gap_after(seam) == 100
}

test "a block that fills an early gap is first by address and last by arrival" {
  var layout = Layout.new(100)
  first = layout.insert_after(seam, 10)
  _ = layout.insert_after(layout.insert_after(first, 20), 30)
  layout.remove(first)
  _ = layout.insert_after(seam, 5)

  expect layout.starts_in_order(layout.records[seam].next, r => r.next) == [0, 10, 30]
  expect layout.starts_in_order(layout.records[seam].previous, r => r.previous) == [30, 10, 0]
  expect layout.starts_in_order(layout.oldest(), r => r.newer) == [10, 30, 0]
  expect layout.starts_in_order(layout.newest(), r => r.older) == [0, 30, 10]
}

test "a steady turnover of blocks needs no more records" {
  var layout = Layout.new(100)
  for _ in 0..1000 {
    first = layout.insert_after(seam, 1)
    second = layout.insert_after(first, 1)
    layout.remove(first)
    layout.remove(second)
  }

  expect layout.records.size == 3
}
