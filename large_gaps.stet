// An index of the large gaps by address, which is cheap enough to keep up to date on every free.
//
// The region is cut into equal cells, and a gap is large if it's at least as long as one. So no two
// large gaps start in the same cell. Each cell has a byte that grades the size of its gap, and a
// search compares 64 of those at once.
import masks
import ./layout { Gap, Slot }

// A larger gap never has a lower grade, and one that isn't large has 0.
pub type Grade = u8

// Sizes are measured in sixteenths of a cell, and there are 16 grades to each doubling. All that
// are 256 cells or longer share the top grade.
const sixteenth_bits = 4
const most_sixteenths = (256 << sixteenth_bits) - 1
const grade_table: List<Grade> = List.filled_by(most_sixteenths + 1, grade_of_sixteenths)

fn grade_of_sixteenths(sixteenths: Int) -> Grade {
  doublings = u64(sixteenths).bit_width() - 1 - sixteenth_bits
  if doublings < 0 { 0 } else { u8(16 * doublings + (sixteenths >> doublings) - 15) }
}

const group_size = 64

pub type LargeGaps {
  cell_bits: Int where sixteenth_bits <= it <= 56,
  pub readonly cell_size: Size,

  // This cell comes after the region's. Gaps that aren't large are all written to it, with grade 0,
  // which saves a branch that would be hard to predict.
  spare_cell: Size,

  grades: List<Grade>,
  owners: List<Slot>,  // The block that each cell's gap follows.

  // No cell in a group has a higher grade than this. It's lowered when a search finds it too high.
  group_grades: List<Grade>,
}

// Makes an empty index with `most_cells` cells or as few as half that, if the region has the bytes.
pub fn LargeGaps.new(capacity: Size, most_cells: Size) -> LargeGaps {
  cell_bits = max(u64((capacity - 1) / most_cells).bit_width(), sixteenth_bits)
  cells = (capacity >> cell_bits) + 2
  groups = cells.ceil_div(group_size)

  // The padding lets a search read 64 grades from anywhere.
  LargeGaps {
    cell_bits,
    spare_cell: cells - 1,
    cell_size: 1 << cell_bits,
    grades: List.filled((groups + 1) * group_size, 0),
    owners: List.filled(cells, 0),
    group_grades: List.filled(groups + group_size, 0),
  }
}

pub fn LargeGaps.cell_at(self, offset: Size) -> Int { offset >> @cell_bits }

pub fn LargeGaps.owner(self, cell: Size) -> Slot { @owners[cell] }

pub fn LargeGaps.grade(self, size: Int) -> Grade {
  grade_table[min(size >> (@cell_bits - sixteenth_bits), most_sixteenths)]
}

fn LargeGaps.cell_for(self, gap: Gap) -> Int {
  (cell, spare) = (@cell_at(gap.start), @spare_cell)
  if gap.size >= @cell_size { cell } else { spare }
}

// Records a gap, in place of any with the same start. It does nothing unless the gap is large.
pub inline fn LargeGaps.add(edit self, gap: Gap) {
  cell = @cell_for(gap)
  grade = @grade(gap.size)
  @grades[cell] = grade
  @owners[cell] = gap.owner
  edit group_grade = @group_grades[cell >> 6]
  group_grade = max(group_grade, grade)
}

pub inline fn LargeGaps.remove(edit self, gap: Gap) { @grades[@cell_for(gap)] = 0 }

pub fn LargeGaps.prefetch(self, offset: Size) {
  @grades.prefetch(@cell_at(offset))
  @owners.prefetch(@cell_at(offset))
}

// Of the 64 cells from `from` on, the first whose gap has at least this grade.
pub simd fn LargeGaps.near_cell(self, from: Size, grade: Grade) -> Size? {
  near = at_least(@grades, from, grade)
  if near != 0 { from + near.trailing_zeros() } else { none }
}

// The first cell from `from` on whose gap has at least this grade.
pub simd fn LargeGaps.next_cell(edit self, from: Size, grade: Grade) -> Size? {
  if @near_cell(from, grade) is some(cell) { return cell }

  var group = from / group_size + 1
  while group + group_size <= @group_grades.size {
    groups = at_least(@group_grades, group, grade)
    if groups == 0 {
      group += group_size
      continue
    }

    group += groups.trailing_zeros()
    first = group * group_size
    cells = at_least(@grades, first, grade)
    if cells != 0 { return first + cells.trailing_zeros() }

    @group_grades[group] = highest(@grades, first)
    group += 1
  }

  none
}

inline fn at_least(grades: [Grade], from: Size, grade: Grade) -> u64 {
  require from + 64 <= grades.size

  masks.bitmask_x64(k => grades[from + k] >= grade)
}

inline fn highest(grades: [Grade], from: Size) -> Grade {
  require from + 64 <= grades.size

  var top: Grade = 0
  for k in 0..64 { top = max(top, grades[from + k]) }
  top
}
