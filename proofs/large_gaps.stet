// What the claims on LargeGaps mean, and the lemmas that its proofs use.
part of large_gaps

spec fn cell_size_for(bits: Int) -> Int {
  opaque

  claim result > 0

  if 0 <= bits <= 56 { 1 << bits } else { 1 }
}

spec fn cell_of(offset: Size, bits: Int) -> Int {
  opaque

  claim result >= 0

  if 0 <= bits <= 56 { offset >> bits } else { 0 }
}

spec fn grade_of(size: Int, bits: Int) -> Grade {
  opaque
  if 4 <= bits <= 56 and size >= 0 {
    grade_table.grades[min(size >> (bits - 4), most_sixteenths)]
  } else {
    0
  }
}

pub spec fn LargeGaps.cell(self, offset: Size) -> Int { cell_of(offset, @cell_bits) }

pub spec fn LargeGaps.grade_for(self, size: Int) -> Grade { grade_of(size, @cell_bits) }

pub spec fn LargeGaps.grade_in(self, cell: Int) -> Grade { @grades.get(cell) else 0 }

pub spec fn LargeGaps.owner_in(self, cell: Int) -> Slot { @owners.get(cell) else 0 }

pub spec fn LargeGaps.cell_count(self) -> Int { @grades.size }

// Whether the two differ only in the grades of their groups.
pub spec fn LargeGaps.is_like(self, other: LargeGaps) -> Bool {
  identical(self, LargeGaps { ..other, group_grades: @group_grades })
}

pub spec fn LargeGaps.are_below(self, from: Int, to: Int, grade: Grade) -> Bool {
  every cell in from..to { @grade_in(cell) < grade }
}

pub spec fn LargeGaps.is_first_cell(self, cell: Size, from: Size, grade: Grade) -> Bool {
  from <= cell and @grade_in(cell) >= grade and @are_below(from, cell, grade)
}

spec fn LargeGaps.has_every_large_gap(self) -> Bool {
  every slot: Slot {
    if @size(slot) >= @cell_size {
      @cell(@start(slot)) < @spare_cell
        and @owner_in(@cell(@start(slot))) == slot
        and @grade_in(@cell(@start(slot))) == @grade_for(@size(slot))
    }
  }
}

spec fn LargeGaps.has_only_large_gaps(self) -> Bool {
  every cell in 0..@grades.size {
    if @grade_in(cell) > 0 {
      @size(@owner_in(cell)) >= @cell_size and @cell(@start(@owner_in(cell))) == cell
    }
  }
}

spec fn LargeGaps.are_groups_graded(self) -> Bool {
  every cell in 0..@grades.size { @grade_in(cell) <= (@group_grades.get(cell / 64) else 0) }
}

proof fn grades_rise(a: Int, b: Int, bits: Int) {
  require 0 <= a <= b <= 1 << 56 and 4 <= bits <= 56
  claim grade_of(a, bits) <= grade_of(b, bits)
  claim (grade_of(a, bits) > 0) == (a >= cell_size_for(bits))

  table_rises(min(a >> (bits - 4), most_sixteenths), min(b >> (bits - 4), most_sixteenths))
}

proof fn table_rises(a: Int, b: Int) {
  require 0 <= a <= b <= most_sixteenths
  claim grade_of_sixteenths(a) <= grade_of_sixteenths(b) by bits
  claim (grade_of_sixteenths(a) > 0) == (a >= 16) by bits
}

// No other large gap starts in the same cell as this one, if it's large.
proof fn has_its_own_cell(gaps: LargeGaps, gap: Gap) {
  require gaps.admits(gap)
  claim (gaps.grade_for(gap.size) > 0) == (gap.size >= gaps.cell_size)
  claim gaps.cell(gap.start) < gaps.spare_cell
  claim every slot: Slot {
    if slot != gap.owner and gap.size >= gaps.cell_size and gaps.size(slot) >= gaps.cell_size {
      gaps.cell(gaps.start(slot)) != gaps.cell(gap.start)
    }
  }

  grades_rise(gap.size, gap.size, gaps.cell_bits)
}

// A later offset is never in an earlier cell, and a larger gap never has a lower grade.
pub proof fn orders_cells_and_grades(gaps: LargeGaps) {
  claim every a: Size {
    every b: Size {
      (a > b or gaps.cell(a) <= gaps.cell(b))
        and (a + gaps.cell_size > b or gaps.cell(a) < gaps.cell(b))
    }
  }

  claim every a: Size {
    every b: Size {
      if gaps.cell_size <= a <= b { 0 < gaps.grade_for(a) <= gaps.grade_for(b) }
    }
  } by {
    grades_rise(a, b, gaps.cell_bits)
  }
}
