# straggler
A ring allocator for blocks that are freed in roughly arrival order, such as a pipeline's buffers. You own the bytes, and it hands out offsets into them. New blocks go at the head, and space comes back at the tail. If an old block holds up the tail and a request would fail, that block becomes an *island*: it stays where it is, and later laps step around it.

These lines are from the demo, where picture B waits for review while the others lap it:

    E comes  .......BBBBBCCCCCCCCCDDDDDDDDEEEEEEEEEE.........
    F comes  .......BBBBB.........DDDDDDDDEEEEEEEEEEFFFFFF...
    G comes  .......BBBBBGGGGGGGGG........EEEEEEEEEEFFFFFF...  island at 7, 7 lost

## Using it
Add this folder to your project with `stet add DIR pictures/straggler`.

```stet
import pictures/straggler { Ring }

fn main() {
  var ring = Ring.new(100), region = List.filled(100, u8(0))
  in_review = ring.allocate(10)
  resized = ring.allocate(60)
  _ = ring.allocate(25)
  ring.free(resized)

  // This doesn't fit in the last 5 bytes, so it goes around, and past the block in review.
  block = ring.allocate(40) catch :no_room {
    Console.print("full: finish a picture, and try again")
    return
  }

  region[block.offset..block.offset + block.size].fill(0xff)
  Console.print("{block.offset} {ring.is_island(in_review)} {ring.report().lost_bytes}")  // 10 true 0
}
```

| Call | What it does |
|-|-|
| `Ring.new(capacity)` | Makes an empty ring of 1 to 2^56 bytes. |
| `allocate(size)` | Returns a Block with an `offset` and a `size`, from the first free stretch that can hold it, going around from the head. It fails with `:no_room` only if no stretch anywhere can, with `:too_large` if the whole ring couldn't, and with `:not_positive` for a size below 1. |
| `free(block)` | Gives a block back, in any order. A second free fails with `NotLive`. |
| `report()` | Lists the islands, oldest first, with their total size and the bytes lost beside each. *Lost* bytes are free, touch an island, and lie behind the head, so they wait for the tail. |
| `is_live(block)`, `is_island(block)` | Say what has become of a block. |
| `capacity`, `live_bytes` | The ring's size, and the total size of its live blocks. |

There's no padding, so for aligned blocks, round every size up to a multiple of the alignment. Use a Block only with the ring that it came from.

To run the demo: `stet build demo/main.stet -o tmp/demo && tmp/demo`.

## Speed
A free takes a fixed few steps, and so does a request whose room is at the head or up to three blocks beyond it, unless the bookkeeping has to grow. A longer search walks on for as long as earlier calls have paid for, and then uses an index. So averaged over a run, a call takes a few steps for each bit of the capacity at worst, however many blocks there are.

bench/main.stet, which is built like the demo, gave these times for one allocation and one free. They include its own queues and random numbers.

| Blocks in flight | In order | 1% are stragglers | The same, in a ring that's kept full |
|-:|-:|-:|-:|
| 1,000 | 45 ns | 55 ns | 0.8 µs |
| 1,000,000 | 55 ns | 115 ns | 2 µs |

Leave the ring some slack. One that's kept full fills any hole that it can, so most of its blocks become islands. The index is brought up to date only when it's needed, so the first long searches after a calm are slow: up to 80 ms with a million blocks.

The bookkeeping is on the heap, and grows with the most blocks that have been live at once: 45 bytes for each, and 32 more once the index is used. It has room for 2^32 - 1 live blocks, and panics beyond that.

## What's proved, and what's tested
Proved, for calls that return:
- A block that's handed out has the size that was asked for, and is live.
- A refused request changes no block, makes no island, and leaves the head and the tail where they were.
- A free succeeds exactly when its block is live. It releases that block, and every other stays live at the same offset and size. A free that fails changes nothing.
- A free always ends, and never allocates.

Checked on every allocation: the new block fits between the two neighbors that the ring has on record. Indexes into the bookkeeping are checked at run time too.

Only tested:
- Blocks never overlap, cross the end, or move when another is allocated.
- A block becomes an island only when a request would otherwise fail, and a request is refused only when no free stretch can hold it.
- Once everything is freed, the whole ring is available in one piece.
- The report is exact.

The tests check those rules on real bytes after every call, and compare the ring with a plain one whose head moves a byte at a time. They try generated calls, runs of many laps, and every run of seven calls from a small set on a five-byte ring. A script checks for overlaps in a full ring of a million blocks. The time that a call takes is measured, and not proved.
