// What makes a GapTree's nodes a tree, and the lemmas that its proofs use.
part of gap_tree

type Slots = SpecSet<Slot>

spec fn node_in(nodes: [Node], slot: Slot) -> Node { nodes.get(slot) else Node {} }

spec fn child(nodes: [Node], slot: Slot, side: Int) -> Slot? {
  if side == 0 { node_in(nodes, slot).children[0] } else { node_in(nodes, slot).children[1] }
}

// The members that belong under one child of `top`.
spec fn branch(nodes: [Node], members: Slots, top: Slot, bit: Size, side: Int) -> Slots {
  opaque

  claim every slot: Slot {
    result.has(slot)
      == (members.has(slot) and slot != top and side_of(node_in(nodes, slot).start, bit) == side)
  }

  claim if members.has(top) { result.size() < members.size() }

  members.without(top).filter(slot => side_of(node_in(nodes, slot).start, bit) == side)
}

// Whether a subtree has just these members, with the largest on top and each under its own bits.
spec fn is_tree(nodes: [Node], subtree: Slot?, members: Slots, bit: Size) -> Bool {
  decreases members.size()

  top = subtree else return every slot: Slot { not members.has(slot) }
  members.has(top)
    and (every slot: Slot {
      if members.has(slot) { 0 < node_in(nodes, slot).size <= node_in(nodes, top).size }
    })
    and is_tree(nodes, child(nodes, top, 0), branch(nodes, members, top, bit, 0), bit >> 1)
    and is_tree(nodes, child(nodes, top, 1), branch(nodes, members, top, bit, 1), bit >> 1)
}

// Whether nothing has changed but the children of these members.
spec fn GapTree.only_relinks(self, before: GapTree, members: Slots) -> Bool {
  identical(self, GapTree { ..before, nodes: @nodes })
    and @nodes.size == before.nodes.size
    and (every slot: Slot {
      @start(slot) == before.start(slot) and @size(slot) == before.size(slot)
    })
    and every slot: Slot {
      members.has(slot) or node_in(@nodes, slot) == node_in(before.nodes, slot)
    }
}

proof fn makes_a_tree(nodes: [Node], top: Slot, members: Slots, bit: Size, side: Int) {
  require members.has(top) and 0 <= side <= 1
  require every slot: Slot {
    if members.has(slot) { 0 < node_in(nodes, slot).size <= node_in(nodes, top).size }
  }

  require is_tree(nodes, child(nodes, top, side), branch(nodes, members, top, bit, side), bit >> 1)
  require is_tree(
    nodes,
    child(nodes, top, 1 - side),
    branch(nodes, members, top, bit, 1 - side),
    bit >> 1,
  )
  claim is_tree(nodes, top, members, bit)
}

// A subtree depends on no nodes but its own.
proof fn stays_a_tree(
  before: [Node],
  after: [Node],
  subtree: Slot?,
  members: Slots,
  same: Slots,
  bit: Size,
) {
  require is_tree(before, subtree, members, bit)
  require every slot: Slot { members.has(slot) == same.has(slot) }
  require every slot: Slot {
    if members.has(slot) { node_in(before, slot) == node_in(after, slot) }
  }

  decreases members.size()
  claim is_tree(after, subtree, same, bit)

  if subtree is some(top) {
    stays_a_tree(
      before,
      after,
      child(before, top, 0),
      branch(before, members, top, bit, 0),
      branch(after, same, top, bit, 0),
      bit >> 1,
    )
    stays_a_tree(
      before,
      after,
      child(before, top, 1),
      branch(before, members, top, bit, 1),
      branch(after, same, top, bit, 1),
      bit >> 1,
    )
  }
}

// Whether `base` has no bits from `bit` down.
spec fn is_aligned(base: Int, bit: Size) -> Bool {
  opaque
  0 <= base <= (1 << 57) - 2 * bit
    and (bit == 0 or (bit.is_power_of_two() and base & (2 * bit - 1) == 0))
}

spec fn is_within(start: Int, base: Int, bit: Size) -> Bool {
  base <= start < base + max(2 * bit, 1)
}

// The bit splits the starts that a subtree can have into a lower and a higher half.
proof fn halves(base: Int, bit: Size) {
  require is_aligned(base, bit)
  claim is_aligned(base, bit >> 1) and is_aligned(base + bit, bit >> 1)
  claim every start: Size {
    if is_within(start, base, bit) {
      if side_of(start, bit) == 1 {
        bit > 0 and is_within(start, base + bit, bit >> 1)
      } else {
        is_within(start, base, bit >> 1)
      }
    }
  }

  prove every start: Size {
    if bit > 0 and is_within(start, base, bit) {
      (side_of(start, bit) == 1) == (start >= base + bit)
    }
  } by {
    bit_chooses_half(start, base, bit)
  }

  prove max(2 * (bit >> 1), 1) == max(bit, 1)
}

proof fn bit_chooses_half(start: Size, base: Int, bit: Size) {
  require 0 <= base <= start < base + 2 * bit
    and bit.is_power_of_two()
    and base & (2 * bit - 1) == 0
  claim (start & bit != 0) == (start >= base + bit) by bits
}
