// An index of gaps, which finds the first from some offset on that can hold a request, or the last.
//
// It's a radix priority search tree. No gap is larger than its parent, and the bits of a gap's
// start, from the highest down, choose the branches that lead to it. So it needs no balancing, and
// a call takes a step or two for each bit of the capacity, however many gaps there are.
part proofs/gap_tree

import ./layout { Slot }

// Nodes are numbered by the slot that their gap follows, so that one can be found to be replaced.
type Node { start: Size = 0, size: Size = 0, children: [Slot?; 2] = [none, none] }

pub type GapTree {
  nodes: List<Node> = [],  // A node of size 0 isn't in the tree.
  root: Slot? = none,
  top_bit: Size,  // The bit of a start that chooses between the root's children.
  members: ProofOnly<Slots> = proof_only(SpecSet<Slot>()),
}

pub spec fn GapTree.start(self, slot: Slot) -> Size { node_in(@nodes, slot).start }

pub spec fn GapTree.size(self, slot: Slot) -> Size { node_in(@nodes, slot).size }

// Whether an offset is one that the tree was made for.
pub spec fn GapTree.covers(self, offset: Int) -> Bool { offset < 2 * @top_bit }

pub spec fn GapTree.is_valid(self) -> Bool {
  opaque
  @top_bit.is_power_of_two()
    and is_tree(@nodes, @root, @members, @top_bit)
    and (every slot: Slot { @members.has(slot) == (@size(slot) > 0) })
    and every slot: Slot { @size(slot) == 0 or @covers(@start(slot)) }
}

pub spec fn GapTree.has_gaps_of(self, before: GapTree) -> Bool {
  identical(self, GapTree { ..before, nodes: @nodes }) and every slot: Slot {
    @start(slot) == before.start(slot) and @size(slot) == before.size(slot)
  }
}

pub fn GapTree.new(capacity: Size) -> GapTree {
  require capacity >= 1
  claim result.is_valid() and result.covers(capacity)
  claim every slot: Slot { result.size(slot) == 0 }

  GapTree { top_bit: 1 << (u64(capacity).bit_width() - 1) }
}

pub fn GapTree.has(self, slot: Slot) -> Bool { @nodes.get(slot) is some(node) and node.size > 0 }

pub fn GapTree.make_room(edit self, slots: Size) {
  proved require @is_valid()
  claim @is_valid() and @has_gaps_of(old self)

  @nodes.grow_to(slots, Node {})
  proof stays_a_tree(old @nodes, @nodes, @root, @members, @members, @top_bit)
}

// Records the gap that follows a slot, in place of any earlier one. A size of 0 says there's none.
pub fn GapTree.set(edit self, slot: Slot, start: Size, size: Size) {
  proved require @is_valid() and (size == 0 or @covers(start))
  claim @is_valid() and @top_bit == old @top_bit and @start(slot) == start and @size(slot) == size
  claim every other: Slot {
    other == slot
      or (@start(other) == (old self).start(other) and @size(other) == (old self).size(other))
  }

  if slot >= @nodes.size { @make_room(Int(slot) + 1) }
  if @nodes[slot].start == start and @nodes[slot].size == size { return }

  if @nodes[slot].size > 0 {
    @root = @remove(@root, slot, @top_bit, @members)
    @members = proof_only(@members.without(slot))
  }

  spec second = @nodes
  @nodes[slot] = Node { start, size }
  proof stays_a_tree(second, @nodes, @root, @members, @members, @top_bit)
  if size > 0 {
    @root = @insert(@root, slot, @top_bit, @members)
    @members = proof_only(@members.with_key(slot))
  }
}

// Of the gaps that start at or after `from` and have at least `size` bytes, finds the first.
pub fn GapTree.first_fit(self, from: Size, size: Size) -> Slot? {
  proved require @is_valid() and @covers(from) and size > 0
  claim if result is some(found) { @fits(found, from, size) }
  claim every slot: Slot {
    if @fits(slot, from, size) { result is some(found) and @start(found) <= @start(slot) }
  }

  @search(@root, from, size, @top_bit, @members, proof_only(0))
}

// Of the gaps that have at least `size` bytes, finds the last.
pub fn GapTree.last_fit(self, size: Size) -> Slot? {
  proved require @is_valid() and size > 0
  claim if result is some(found) { @size(found) >= size }
  claim every slot: Slot {
    if @size(slot) >= size { result is some(found) and @start(slot) <= @start(found) }
  }

  @search_down(@root, size, proof_only(@top_bit), @members, proof_only(0))
}

pub spec fn GapTree.fits(self, slot: Slot, from: Size, size: Size) -> Bool {
  @start(slot) >= from and @size(slot) >= size
}

// Each function below is given a subtree's top node, and the bit that chooses between its children.
// Its proof is also given all of the subtree's nodes, as `members`.

// `from` is 0 if the whole subtree is at or after the offset that's wanted. `base` has the bits
// that the subtree's starts share.
// allow(may-not-terminate): each call goes one level down, and there's a level for each bit.
fn GapTree.search(
  self,
  subtree: Slot?,
  from: Size,
  size: Size,
  bit: Size,
  members: ProofOnly<Slots>,
  base: ProofOnly<Int>,
) -> Slot? {
  proved require is_tree(@nodes, subtree, members, bit) and is_aligned(base, bit)
  proved require from == 0 or is_within(from, base, bit)
  proved require every slot: Slot {
    if members.has(slot) { is_within(@start(slot), base, bit) }
  }

  claim if result is some(found) { members.has(found) and @fits(found, from, size) }
  claim every slot: Slot {
    if members.has(slot) and @fits(slot, from, size) {
      result is some(found) and @start(found) <= @start(slot)
    }
  }

  top = try subtree
  node = @nodes[top]
  if node.size < size { return none }

  [low, high] = node.children
  lows: ProofOnly<Slots> = proof_only(branch(@nodes, members, top, bit, 0))
  highs: ProofOnly<Slots> = proof_only(branch(@nodes, members, top, bit, 1))
  middle: ProofOnly<Int> = proof_only(base + bit)
  proof halves(base, bit)
  below = if side_of(from, bit) == 1 {
    @search(high, from, size, bit >> 1, highs, middle)
  } else {
    @search(low, from, size, bit >> 1, lows, base)
      else @search(high, 0, size, bit >> 1, highs, middle)
  }

  if node.start < from or (below is some(other) and @nodes[other].start < node.start) {
    below
  } else {
    top
  }
}

// Searches from the highest start down. A subtree that has no fit says so at its top, so this
// follows a single path.
// allow(may-not-terminate): each call goes one level down, and there's a level for each bit.
fn GapTree.search_down(
  self,
  subtree: Slot?,
  size: Size,
  bit: ProofOnly<Size>,
  members: ProofOnly<Slots>,
  base: ProofOnly<Int>,
) -> Slot? {
  proved require is_tree(@nodes, subtree, members, bit) and is_aligned(base, bit)
  proved require every slot: Slot {
    if members.has(slot) { is_within(@start(slot), base, bit) }
  }

  claim if result is some(found) { members.has(found) and @size(found) >= size }
  claim every slot: Slot {
    if members.has(slot) and @size(slot) >= size {
      result is some(found) and @start(slot) <= @start(found)
    }
  }

  top = try subtree
  node = @nodes[top]
  if node.size < size { return none }

  [low, high] = node.children
  lows: ProofOnly<Slots> = proof_only(branch(@nodes, members, top, bit, 0))
  highs: ProofOnly<Slots> = proof_only(branch(@nodes, members, top, bit, 1))
  proof halves(base, bit)
  below = @search_down(high, size, proof_only(bit >> 1), highs, proof_only(base + bit))
    else @search_down(low, size, proof_only(bit >> 1), lows, base)
  if below is some(other) and @nodes[other].start > node.start { below } else { top }
}

// Adds a node that has no children, and returns the subtree's new top.
// allow(may-not-terminate): each call goes one level down, and there's a level for each bit.
fn GapTree.insert(
  edit self,
  subtree: Slot?,
  slot: Slot,
  bit: Size,
  members: ProofOnly<Slots>,
) -> Slot {
  proved require is_tree(@nodes, subtree, members, bit) and not members.has(slot)
  proved require @size(slot) > 0
    and child(@nodes, slot, 0) is none
    and child(@nodes, slot, 1) is none
  claim is_tree(@nodes, result, members.with_key(slot), bit)
  claim @only_relinks(old self, members.with_key(slot))

  var top = subtree else return slot
  var sinking = slot
  spec first = @nodes
  spec first_top = top
  if @nodes[slot].size > @nodes[top].size {
    @nodes[slot].children = replace(edit @nodes[top].children, [none, none])
    swap(edit top, edit sinking)
  }

  side = side_of(@nodes[sinking].start, bit)
  near: ProofOnly<Slots> = proof_only(branch(first, members, first_top, bit, side))
  proof stays_a_tree(first, @nodes, child(first, first_top, side), near, near, bit >> 1)
  below = @insert(@nodes[top].children[side], sinking, bit >> 1, near)
  spec second = @nodes
  @nodes[top].children[side] = below
  proof {
    all = members.with_key(slot)
    stays_a_tree(
      second,
      @nodes,
      below,
      near.with_key(sinking),
      branch(@nodes, all, top, bit, side),
      bit >> 1,
    )
    far = branch(first, members, first_top, bit, 1 - side)
    stays_a_tree(
      first,
      @nodes,
      child(first, first_top, 1 - side),
      far,
      branch(@nodes, all, top, bit, 1 - side),
      bit >> 1,
    )
    makes_a_tree(@nodes, top, all, bit, side)
  }

  top
}

// Returns the subtree's new top.
// allow(may-not-terminate): each call goes one level down, and there's a level for each bit.
fn GapTree.remove(
  edit self,
  subtree: Slot?,
  slot: Slot,
  bit: Size,
  members: ProofOnly<Slots>,
) -> Slot? {
  proved require is_tree(@nodes, subtree, members, bit) and members.has(slot)
  claim is_tree(@nodes, result, members.without(slot), bit)
  claim @only_relinks(old self, members)

  top = subtree else panic("a node is on the path that its start chooses")
  if top == slot { return @promote_child(top, proof_only(bit), members) }

  side = side_of(@nodes[slot].start, bit)
  spec first = @nodes
  near: ProofOnly<Slots> = proof_only(branch(first, members, top, bit, side))
  below = @remove(@nodes[top].children[side], slot, bit >> 1, near)
  spec second = @nodes
  @nodes[top].children[side] = below
  proof {
    all = members.without(slot)
    stays_a_tree(
      second,
      @nodes,
      below,
      near.without(slot),
      branch(@nodes, all, top, bit, side),
      bit >> 1,
    )
    far = branch(first, members, top, bit, 1 - side)
    stays_a_tree(
      first,
      @nodes,
      child(first, top, 1 - side),
      far,
      branch(@nodes, all, top, bit, 1 - side),
      bit >> 1,
    )
  }

  top
}

// Fills the place of `top` with its larger child, and that one's place likewise. Lifting a whole
// subtree instead would leave its nodes under the wrong bits.
// allow(may-not-terminate): each call goes one level down, and there's a level for each bit.
fn GapTree.promote_child(
  edit self,
  top: Slot,
  bit: ProofOnly<Size>,
  members: ProofOnly<Slots>,
) -> Slot? {
  proved require is_tree(@nodes, top, members, bit)
  claim is_tree(@nodes, result, members.without(top), bit)
  claim @only_relinks(old self, members)

  var children = @nodes[top].children
  side = Int(@size_of(children[1]) > @size_of(children[0]))
  spec first = @nodes
  near: ProofOnly<Slots> = proof_only(branch(first, members, top, bit, side))
  spec far = branch(first, members, top, bit, 1 - side)
  prove is_tree(first, children[side], near, bit >> 1)
    and is_tree(first, children[1 - side], far, bit >> 1)
  prove every slot: Slot {
    (members.has(slot) and slot != top) == (near.has(slot) or far.has(slot))
  }

  promoted = try children[side]
  children[side] = @promote_child(promoted, proof_only(bit >> 1), near)
  spec second = @nodes
  @nodes[promoted].children = children
  proof {
    all = members.without(top)
    stays_a_tree(
      second,
      @nodes,
      children[side],
      near.without(promoted),
      branch(@nodes, all, promoted, bit, side),
      bit >> 1,
    )
    stays_a_tree(
      first,
      @nodes,
      children[1 - side],
      far,
      branch(@nodes, all, promoted, bit, 1 - side),
      bit >> 1,
    )
  }

  promoted
}

fn GapTree.size_of(self, subtree: Slot?) -> Size {
  if subtree is some(top) { @nodes[top].size } else { 0 }
}

fn side_of(start: Size, bit: Size) -> Int { Int((start & bit) != 0) }
