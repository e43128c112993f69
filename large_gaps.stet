// An index of the large gaps by address, which is cheap enough to keep up to date on every free.
//
// The region is cut into equal cells, and a gap is large if it's at least as long as one. So no two
// large gaps start in the same cell. Each cell has a byte that grades the size of its gap, and a
// search compares 64 of those at once.
part proofs/large_gaps

import masks
import ./layout { Gap, Slot }

// A larger gap never has a lower grade, and one that isn't large has 0.
pub type Grade = u8

// Sizes are measured in sixteenths of a cell, and there are 16 grades to each doubling. All that
// are 256 cells or longer share the top grade.
const sixteenth_bits = 4
const most_sixteenths = (256 << sixteenth_bits) - 1
const grade_table = GradeTable.new()

// A proof knows a large constant by its type's claims.
type GradeTable { grades: List<Grade> }
  claim @grades.size == most_sixteenths + 1
  claim every sixteenths, grade in @grades { grade == grade_of_sixteenths(sixteenths) }

fn GradeTable.new() -> GradeTable {
  GradeTable { grades: List.filled_by(most_sixteenths + 1, grade_of_sixteenths) }
}

fn grade_of_sixteenths(sixteenths: Int) -> Grade {
  require 0 <= sixteenths <= most_sixteenths
  claim never panics

  doublings = u64(sixteenths).bit_width() - 1 - sixteenth_bits
  if doublings < 0 { 0 } else { u8(16 * doublings + (sixteenths >> doublings) - 15) }
}

const group_size = 64

pub type LargeGaps {
  cell_bits: Int where sixteenth_bits <= it <= 56,
  pub readonly cell_size: Size,

  // This cell comes after the region's. Gaps that aren't large are all written to it, with grade 0,
  // which saves a branch that would be hard to predict.
  spare_cell: Size,

  grades: List<Grade>,
  owners: List<Slot>,  // The block that each cell's gap follows.

  // No cell in a group has a higher grade than this. It's lowered when a search finds it too high.
  group_grades: List<Grade>,

  pub readonly capacity: ProofOnly<Size>,

  // Every gap that has been added and not removed, whether or not it's large.
  told: ProofOnly<SpecMap<Slot, Gap>> = proof_only(SpecMap<Slot, Gap>()),
}
  claim @cell_size == cell_size_for(@cell_bits) and @cell(@capacity) < @spare_cell < @owners.size
  claim @owners.size + 64 <= @grades.size and @grades.size == (@group_grades.size - 63) * 64
  claim @has_every_large_gap()
  claim @has_only_large_gaps()
  claim @are_groups_graded()

// The size of the gap that it has been told follows a slot, or 0.
pub spec fn LargeGaps.size(self, slot: Slot) -> Int { @told.get(slot)?.size else 0 }

pub spec fn LargeGaps.start(self, slot: Slot) -> Size { @told.get(slot)?.start else 0 }

// Whether a gap is in the region and overlaps no other slot's, and takes in any that its own has.
pub spec fn LargeGaps.admits(self, gap: Gap) -> Bool { @admits_in_place_of(gap, gap.owner) }

// The same, once the gap after `removed` has gone.
pub spec fn LargeGaps.admits_in_place_of(self, gap: Gap, removed: Slot) -> Bool {
  0 <= gap.size <= @capacity - gap.start
    and (@size(gap.owner) == 0 or (@start(gap.owner) == gap.start and @size(gap.owner) <= gap.size))
    and every slot: Slot {
      slot == gap.owner
        or slot == removed
        or @size(slot) == 0
        or gap.size == 0
        or @start(slot) + @size(slot) <= gap.start
        or gap.start + gap.size <= @start(slot)
    }
}

// Whether it knows what it did before, apart from one slot's gap.
pub spec fn LargeGaps.only_changes(self, before: LargeGaps, owner: Slot) -> Bool {
  @capacity == before.capacity and every slot: Slot {
    slot == owner or (@size(slot) == before.size(slot) and @start(slot) == before.start(slot))
  }
}

// Makes an empty index with `most_cells` cells or as few as half that, if the region has the bytes.
pub fn LargeGaps.new(capacity: Size, most_cells: Size) -> LargeGaps {
  claim result.capacity == capacity
  claim every slot: Slot { result.size(slot) == 0 }

  cell_bits = max(u64((capacity - 1) / most_cells).bit_width(), sixteenth_bits)
  cells = (capacity >> cell_bits) + 2
  groups = cells.ceil_div(group_size)

  // The padding lets a search read 64 grades from anywhere.
  LargeGaps {
    cell_bits,
    spare_cell: cells - 1,
    cell_size: 1 << cell_bits,
    grades: List.filled((groups + 1) * group_size, 0),
    owners: List.filled(cells, 0),
    group_grades: List.filled(groups + group_size, 0),
    capacity: proof_only(capacity),
  }
}

// How many cells a new index needs for a gap of this size to be large, unless it's too short.
pub fn cells_needed(capacity: Size, size: Size) -> Size? {
  cell_bits = u64(size).bit_width() - 1
  if cell_bits < sixteenth_bits { none } else { capacity.ceil_div(1 << cell_bits) }
}

pub fn LargeGaps.cell_at(self, offset: Size) -> Int {
  claim result == @cell(offset)

  offset >> @cell_bits
}

pub fn LargeGaps.owner(self, cell: Size) -> Slot { @owners[cell] }

pub fn LargeGaps.grade(self, size: Int) -> Grade {
  claim result == @grade_for(size)

  grade_table.grades[min(size >> (@cell_bits - sixteenth_bits), most_sixteenths)]
}

fn LargeGaps.cell_for(self, gap: Gap) -> Int {
  (cell, spare) = (@cell_at(gap.start), @spare_cell)
  if gap.size >= @cell_size { cell } else { spare }
}

// Records a gap, in place of any with the same start. It does nothing unless the gap is large.
pub inline fn LargeGaps.add(edit self, gap: Gap) {
  proved require @admits(gap)
  claim @only_changes(old self, gap.owner)
    and @size(gap.owner) == gap.size
    and @start(gap.owner) == gap.start

  proof has_its_own_cell(self, gap)
  cell = @cell_for(gap)
  grade = @grade(gap.size)
  @grades[cell] = grade
  @owners[cell] = gap.owner
  edit group_grade = @group_grades[cell >> 6]
  group_grade = max(group_grade, grade)
  @told = proof_only(@told.with_entry(gap.owner, gap))
}

pub inline fn LargeGaps.remove(edit self, gap: Gap) {
  proved require @admits(gap)
  claim @only_changes(old self, gap.owner) and @size(gap.owner) == 0

  proof has_its_own_cell(self, gap)
  @grades[@cell_for(gap)] = 0
  @told = proof_only(@told.without(gap.owner))
}

pub fn LargeGaps.prefetch(self, offset: Size) {
  @grades.prefetch(@cell_at(offset))
  @owners.prefetch(@cell_at(offset))
}

// Of the 64 cells from `from` on, the first whose gap has at least this grade.
pub simd fn LargeGaps.near_cell(self, from: Size, grade: Grade) -> Size? {
  claim if result is some(cell) {
    @is_first_cell(cell, from, grade)
  } else {
    @are_below(from, from + 64, grade)
  }

  near = at_least(@grades, from, grade)
  if near != 0 { from + near.trailing_zeros() } else { none }
}

// The first cell from `from` on whose gap has at least this grade.
pub simd fn LargeGaps.next_cell(edit self, from: Size, grade: Grade) -> Size? {
  claim @is_like(old self)
  claim if result is some(cell) {
    @is_first_cell(cell, from, grade)
  } else {
    @are_below(from, @cell_count(), grade)
  }

  if @near_cell(from, grade) is some(cell) { return cell }

  var group = from / group_size + 1
  while group + group_size <= @group_grades.size {
    invariant from <= group * 64 and @are_below(from, group * 64, grade) and @are_groups_graded()

    groups = at_least(@group_grades, group, grade)
    if groups == 0 {
      group += group_size
      continue
    }

    group += groups.trailing_zeros()
    first = group * group_size
    cells = at_least(@grades, first, grade)
    if cells != 0 { return first + cells.trailing_zeros() }

    @group_grades[group] = highest(@grades, first)
    group += 1
  }

  none
}

inline fn at_least(grades: [Grade], from: Size, grade: Grade) -> u64 {
  require from + 64 <= grades.size
  claim if result == 0 {
    every at in from..from + 64 { grades[at] < grade }
  } else {
    result.trailing_zeros() < 64
      and grades[from + result.trailing_zeros()] >= grade
      and every at in from..from + result.trailing_zeros() { grades[at] < grade }
  }

  masks.bitmask_x64(k => grades[from + k] >= grade)
}

inline fn highest(grades: [Grade], from: Size) -> Grade {
  require from + 64 <= grades.size
  claim every at in from..from + 64 { grades[at] <= result }

  var top: Grade = 0
  for k in 0..64 { top = max(top, grades[from + k]) }
  top
}
