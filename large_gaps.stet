// An index of the large gaps by address, which is cheap enough to keep up to date on every free.
//
// The region is cut into equal cells, and a gap is large if it's at least as long as one. So no two
// large gaps start in the same cell. Each cell has a byte that grades the size of its gap, and a
// search compares 64 of those at once.
import masks
import ./layout { Gap, Slot }

// A larger gap never has a lower grade. 0 says that there's no gap.
pub type Grade = u8

const group_size = 64

pub type LargeGaps {
  cell_bits: Int where 0 <= it <= 56,
  pub readonly cell_size: Size,
  grades: List<Grade>,
  owners: List<Slot>,  // The block that each cell's gap follows.

  // No cell in a group has a higher grade than this. It's lowered when a search finds it too high.
  group_grades: List<Grade>,
}

// Makes an empty index with `most_cells` cells or as few as half that, if the region has the bytes.
pub fn LargeGaps.new(capacity: Size, most_cells: Size) -> LargeGaps {
  cell_bits = u64((capacity - 1) / most_cells).bit_width()
  cells = (capacity >> cell_bits) + 2
  groups = cells.ceil_div(group_size)

  // The padding lets a search read 64 grades from anywhere.
  LargeGaps {
    cell_bits,
    cell_size: 1 << cell_bits,
    grades: List.filled((groups + 1) * group_size, 0),
    owners: List.filled(cells, 0),
    group_grades: List.filled(groups + group_size, 0),
  }
}

pub fn LargeGaps.cell_at(self, offset: Size) -> Size { (offset >> @cell_bits) + 1 }

pub fn LargeGaps.owner(self, cell: Size) -> Slot { @owners[cell] }

// The grade of a large size. It's the exponent and four more bits of a float, so there are 16 steps
// to each doubling, up to the highest grade.
pub fn LargeGaps.grade(self, size: Int) -> Grade {
  steps = Int(F32(size).bits() >> 19) - (127 + @cell_bits) * 16
  u8.wrap(min(steps + 1, 255))
}

// All ones if a gap is large, and otherwise 0. Other gaps are all written to cell 0 as no gap,
// which saves a branch that would be hard to predict. The region's cells come after that one.
fn LargeGaps.mask(self, size: Int) -> Int { -Int(size >= @cell_size) }

// Records a gap, in place of any with the same start. It does nothing unless the gap is large.
pub inline fn LargeGaps.add(edit self, gap: Gap) {
  Gap { owner, start, size } = gap
  cell = @cell_at(start) & @mask(size)
  grade = @grade(size) & u8.wrap(@mask(size))
  group = cell >> 6
  @grades[cell] = grade
  @owners[cell] = owner
  @group_grades[group] = max(@group_grades[group], grade)
}

pub inline fn LargeGaps.remove(edit self, gap: Gap) {
  @grades[@cell_at(gap.start) & @mask(gap.size)] = 0
}

// The first cell from `from` on whose gap has at least this grade.
pub simd fn LargeGaps.next_cell(edit self, from: Size, grade: Grade) -> Size? {
  near = at_least(@grades, from, grade)
  if near != 0 { return from + near.trailing_zeros() }

  var group = from / group_size + 1
  while group + group_size <= @group_grades.size {
    groups = at_least(@group_grades, group, grade)
    if groups == 0 {
      group += group_size
      continue
    }

    group += groups.trailing_zeros()
    first = group * group_size
    cells = at_least(@grades, first, grade)
    if cells != 0 { return first + cells.trailing_zeros() }

    @group_grades[group] = highest(@grades, first)
    group += 1
  }

  none
}

inline fn at_least(grades: [Grade], from: Size, grade: Grade) -> u64 {
  require from + 64 <= grades.size

  masks.bitmask_x64(k => grades[from + k] >= grade)
}

inline fn highest(grades: [Grade], from: Size) -> Grade {
  require from + 64 <= grades.size

  var top: Grade = 0
  for k in 0..64 { top = max(top, grades[from + k]) }
  top
}
