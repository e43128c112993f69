fn Layout.starts_in_order(self, step: fn(Record) -> Slot) -> List<Int> {
  var starts = List<Int>(), slot = step(@records[seam])
  while slot != seam {
    starts.push(@records[slot].start)
    slot = step(@records[slot])
  }

  starts
}

// The blocks follow one another from offset 0, in slots 1, 2 and so on.
fn layout_of(sizes: [Int]) -> Layout {
  var layout = Layout.new(100)
  layout.make_room(10)
  for n, size in sizes { _ = layout.insert_after(u32(n), u32(n + 1), size) }
  layout
}

test "removing a block joins the gaps on its two sides" {
  var layout = layout_of([10, 20])
  expect layout.gap_after(seam).size == 0 and layout.gap_after(2).size == 70

  _ = layout.remove(1)
  expect layout.gap_after(seam).size == 10
  expect layout.remove(2)
    == (Gap { owner: 2, start: 30, size: 70 }, Gap { owner: seam, start: 0, size: 100 })
  expect layout.gap_after(seam).size == 100
}

test "a block that fills an early gap is first by address, wherever the records are" {
  var layout = layout_of([10, 20, 30])
  _ = layout.remove(1)
  expect layout.insert_after(seam, 4, 5) == 0
  layout.move(each(2, 3, 4), 9)

  expect layout.starts_in_order(record => record.next) == [0, 10, 30]
  expect layout.starts_in_order(record => record.previous) == [30, 10, 0]
}
