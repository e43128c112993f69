// Checks that the reason that's printed for a failure is true, whichever call gave it.
import straggler { Block, Ring }

const capacity = 8

const no_room = "no room where the block could go: a new one needs its bytes in one piece, and a "
  + "live one grows only into the free bytes right after it"

// What was so when a call failed. `block` is the one that it was given, if any.
data Facts { live: List<Block>, block: Block?, size: Int? }

// Says what each reason means to someone who reads it in a log. New words need a new arm here,
// written from the words and not from the code.
fn Facts.bear_out(self, reason: Str) -> Bool {
  match reason {
    _ if reason == no_room => @size is some(size) and not @has_room(size)
    "the block is larger than the whole ring" => @size is some(size) and size > capacity
    "a block needs at least one byte" => @size is some(size) and size < 1
    "the block isn't live in this ring" => @block is some(block) and not @live.has(block)
    else => false
  }
}

fn Facts.has_room(self, size: Int) -> Bool {
  if @block is some(block) {
    return size <= block.size or @is_free(block.offset + block.size, block.offset + size)
  }

  for start in 0..capacity {
    if @is_free(start, start + size) { return true }
  }

  false
}

fn Facts.is_free(self, start: Int, end: Int) -> Bool {
  end <= capacity and @live.all(block => block.offset + block.size <= start or end <= block.offset)
}

type Asked = Int where -1 <= it <= capacity + 1
type Call = allocate(Asked) | park(Asked) | resize(u8, Asked) | free(u8)

test "the reason that's printed for any failure is true" (calls: List<Call>) {
  var ring = Ring.new(capacity), other = Ring.new(capacity)
  var given: List<Block> = [ring.allocate(1), other.allocate(1)]
  for call in calls {
    var facts = Facts { live: given.filter(block => ring.is_live(block)), block: none, size: none }
    match call {
      :allocate(size) => {
        facts.size = size
        given.push(ring.allocate(size))
      }
      :park(size) => {
        facts.size = size
        given.push(ring.park(size))
      }
      :resize(pick, size) => {
        block = given[Int(pick) % given.size]
        (facts.block, facts.size) = (block, size)
        given.push(ring.resize(block, size))
      }
      :free(pick) => {
        block = given[Int(pick) % given.size]
        facts.block = block
        ring.free(block)
      }
    } catch problem {
      expect facts.bear_out("{problem}")
    }
  }
}
