// An index of gaps, which finds the first one from some offset on that can hold a request.
//
// It's a radix priority search tree. No gap is larger than its parent, and the bits of a gap's
// start, from the highest down, choose the branches that lead to it. So it needs no balancing, and
// a call takes a step or two for each bit of the capacity, however many gaps there are.
import ./layout { Slot }

// Nodes are numbered by the slot that their gap follows, so that one can be found to be replaced.
type Node { start: Size = 0, size: Size = 0, children: [Slot?; 2] = [none, none] }

pub type GapTree {
  nodes: List<Node> = [],  // A node of size 0 isn't in the tree.
  root: Slot? = none,
  top_bit: Size,  // The bit of a start that chooses between the root's children.
}

pub fn GapTree.new(capacity: Size) -> GapTree {
  require capacity >= 1

  GapTree { top_bit: 1 << (u64(capacity).bit_width() - 1) }
}

// Records the gap that follows a slot, in place of any earlier one. A size of 0 says there's none.
pub fn GapTree.set(edit self, slot: Slot, start: Size, size: Size) {
  if slot >= @nodes.size { @nodes.grow_to(Int(slot) + 1, Node {}) }
  if @nodes[slot].start == start and @nodes[slot].size == size { return }

  if @nodes[slot].size > 0 { @root = @remove(@root, slot, @top_bit) }
  @nodes[slot] = Node { start, size }
  if size > 0 { @root = @insert(@root, slot, @top_bit) }
}

// Of the gaps that start at or after `from` and have at least `size` bytes, finds the first.
pub fn GapTree.first_fit(self, from: Size, size: Size) -> Slot? {
  @search(@root, from, size, @top_bit)
}

// Each function below is given a subtree's top node, and the bit that chooses between its children.

// `from` is 0 if the whole subtree is at or after the offset that's wanted.
// allow(may-not-terminate): each call goes one level down, and there's a level for each bit.
fn GapTree.search(self, subtree: Slot?, from: Size, size: Size, bit: Size) -> Slot? {
  top = try subtree
  node = @nodes[top]
  if node.size < size { return none }

  [low, high] = node.children
  below = if side_of(from, bit) == 1 {
    @search(high, from, size, bit >> 1)
  } else {
    @search(low, from, size, bit >> 1) else @search(high, 0, size, bit >> 1)
  }

  if node.start < from or (below is some(other) and @nodes[other].start < node.start) {
    below
  } else {
    top
  }
}

// Adds a node that has no children, and returns the subtree's new top.
// allow(may-not-terminate): each call goes one level down, and there's a level for each bit.
fn GapTree.insert(edit self, subtree: Slot?, slot: Slot, bit: Size) -> Slot {
  var top = subtree else return slot
  var sinking = slot
  if @nodes[slot].size > @nodes[top].size {
    @nodes[slot].children = replace(edit @nodes[top].children, [none, none])
    swap(edit top, edit sinking)
  }

  side = side_of(@nodes[sinking].start, bit)
  @nodes[top].children[side] = @insert(@nodes[top].children[side], sinking, bit >> 1)
  top
}

// Returns the subtree's new top.
// allow(may-not-terminate): each call goes one level down, and there's a level for each bit.
fn GapTree.remove(edit self, subtree: Slot?, slot: Slot, bit: Size) -> Slot? {
  top = subtree else panic("a node is on the path that its start chooses")
  if top == slot { return @promote_child(top) }

  side = side_of(@nodes[slot].start, bit)
  @nodes[top].children[side] = @remove(@nodes[top].children[side], slot, bit >> 1)
  top
}

// Fills the place of `top` with its larger child, and that one's place likewise. Lifting a whole
// subtree instead would leave its nodes under the wrong bits.
// allow(may-not-terminate): each call goes one level down, and there's a level for each bit.
fn GapTree.promote_child(edit self, top: Slot) -> Slot? {
  var children = @nodes[top].children
  side = Int(@size_of(children[1]) > @size_of(children[0]))
  promoted = try children[side]
  children[side] = @promote_child(promoted)
  @nodes[promoted].children = children
  promoted
}

fn GapTree.size_of(self, subtree: Slot?) -> Size {
  if subtree is some(top) { @nodes[top].size } else { 0 }
}

fn side_of(start: Size, bit: Size) -> Int { Int((start & bit) != 0) }
