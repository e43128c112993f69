import random

fn GapTree.height(self, subtree: Slot?) -> Int {
  top = subtree else return 0
  [low, high] = @nodes[top].children
  1 + max(@height(low), @height(high))
}

test "it finds the first gap that fits, and not the largest or the tightest" {
  var tree = GapTree.new(100)
  for slot, (start, size) in [(70, 30), (0, 5), (20, 12), (50, 10)] {
    tree.set(u32(slot), start, size)
  }

  expect tree.first_fit(0, 10) == 2 and tree.first_fit(20, 10) == 2
  expect tree.first_fit(21, 10) == 3 and tree.first_fit(21, 11) == 0
  expect tree.first_fit(71, 1) is none and tree.first_fit(0, 31) is none

  tree.set(2, 20, 0)
  expect tree.first_fit(0, 10) == 3
}

test "it finds the last gap that fits, and not the largest or the tightest" {
  var tree = GapTree.new(100)
  for slot, (start, size) in [(0, 30), (90, 5), (60, 12), (40, 10)] {
    tree.set(u32(slot), start, size)
  }

  expect tree.last_fit(5) == 1 and tree.last_fit(10) == 2 and tree.last_fit(13) == 0
  expect tree.last_fit(31) is none
}

// Starts may repeat here, as they do while a batch of changes is only partly recorded.
test "it agrees with a search of a plain list" {
  capacity = each(1, 2, 31, 32, 33, 1000)
  var rng = random.new(1), tree = GapTree.new(capacity), gaps = List.filled(40, (0, 0))
  for _ in 0..3000 {
    slot = rng.below(gaps.size)
    gaps[slot] = (rng.below(capacity), rng.below(12))
    tree.set(u32(slot), gaps[slot].0, gaps[slot].1)

    from = rng.between(0, capacity)
    size = rng.between(1, 12)
    expected = gaps.filter(gap => gap.0 >= from and gap.1 >= size).map(gap => gap.0).min()
    found = tree.first_fit(from, size).map(owner => gaps[owner])
    expect found.map(gap => gap.0) == expected
    if found is some(gap) { expect gap.1 >= size }

    last = tree.last_fit(size).map(owner => gaps[owner])
    expect last.map(gap => gap.0) == gaps.filter(gap => gap.1 >= size).map(gap => gap.0).max()
    if last is some(gap) { expect gap.1 >= size }
  }
}

test "gaps that come in sorted order don't make it tall" {
  growth = each(-1, 0, 1)
  var tree = GapTree.new(1 << 20)
  for n in 0..5000 { tree.set(u32(n), n, 10_000 + growth * n) }
  expect tree.height(tree.root) <= 22
}
