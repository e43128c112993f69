// A ring allocator for blocks that are freed in roughly arrival order.
//
// A Ring hands out offsets into a region of bytes that its caller owns. New blocks go at the head,
// and space comes back at the tail, which is the oldest block.

pub module

import ./layout { Layout, Slot, seam }

// The size of a ring's region, in bytes.
pub type Capacity = Int where 1 <= it <= 1 << 56

// The bytes `offset..offset + size` of the region. Use a Block only with the ring that it came
// from.
pub type Block { pub readonly offset: Size, pub readonly size: Size, slot: Slot, serial: Int }

pub Block is Equal

// Why a request was refused. Only `no_room` can be cured by freeing blocks.
pub type Refusal = no_room | too_large | not_positive

pub Refusal is Shown {
  fn text(self) -> Text {
    match self {
      :no_room => "no free stretch of the ring is large enough"
      :too_large => "the block is larger than the whole ring"
      :not_positive => "a block needs at least one byte"
    }
  }
}

// The block has been freed already, or isn't one of this ring's.
pub data NotLive {}

pub NotLive is Shown {
  fn text(self) -> Text { "the block isn't live in this ring" }
}

// It's unique because a copy would hand out the same bytes a second time.
pub unique type Ring {
  pub readonly capacity: Capacity,
  pub readonly live_bytes: Size = 0,  // The total size of the blocks that haven't been freed.
  layout: Layout,
}

pub fn Ring.new(capacity: Capacity) -> Ring { Ring { capacity, layout: Layout.new(capacity) } }

// Hands out `size` contiguous bytes at the head, or at the region's start if they'd cross its end.
pub fn Ring.allocate(edit self, size: Int) -> Block fails Refusal {
  if size < 1 { fail :not_positive }
  if size > @capacity { fail :too_large }

  var previous = @layout.newest()
  if @layout.gap_after(previous) < size {
    previous = @layout.records[previous].next
    if previous != seam or @layout.gap_after(seam) < size { fail :no_room }
  }

  slot = @layout.insert_after(previous, size)
  @live_bytes += size
  @block_in(slot)
}

// Gives a block back. Blocks may be freed in any order.
pub fn Ring.free(edit self, block: Block) fails NotLive {
  if not @is_live(block) { fail NotLive {} }

  @layout.remove(block.slot)
  @live_bytes -= block.size
}

// Whether this ring handed out the block, and it hasn't been freed since.
pub fn Ring.is_live(self, block: Block) -> Bool {
  record = @layout.records.get(block.slot) else return false
  record.serial == block.serial
    and record.start == block.offset
    and record.end - record.start == block.size
}

fn Ring.block_in(self, slot: Slot) -> Block {
  record = @layout.records[slot]
  Block { offset: record.start, size: record.end - record.start, slot, serial: record.serial }
}
