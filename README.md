# straggler
A ring allocator for blocks that are freed in roughly arrival order, such as a pipeline's buffers. You own the bytes, and it hands out offsets into them. New blocks go at the head, and space comes back at the tail. If an old block holds up the tail and a request would fail, that block becomes an *island*: it stays where it is, and later laps step around it.

These lines are from the demo, where picture B waits for review while the others lap it:

    E comes  .......BBBBBCCCCCCCCCDDDDDDDDEEEEEEEEEE.........
    F comes  .......BBBBB.........DDDDDDDDEEEEEEEEEEFFFFFF...
    G comes  .......BBBBBGGGGGGGGG........EEEEEEEEEEFFFFFF...  island at 7, 7 lost

## Using it
Add this folder to your project with `stet add DIR pictures/straggler`, and put `may use Random` below its entry in your package.stet. Each ring draws one random number, to tell its blocks from other rings'. No offset depends on it.

```stet
import pictures/straggler { Ring }

fn main() {
  var ring = Ring.new(100), region = List.filled(100, u8(0))
  in_review = ring.allocate(10)
  resized = ring.allocate(60)
  _ = ring.allocate(25)
  ring.free(resized)

  // This doesn't fit in the last 5 bytes, so it goes around, and past the block in review.
  block = ring.allocate(40) catch :no_room {
    Console.print("full: finish a picture, and try again")
    return
  }

  region[block.offset..block.offset + block.size].fill(0xff)
  Console.print("{block.offset} {ring.is_island(in_review)} {ring.report().lost_bytes}")  // 10 true 0
}
```

| Call | What it does |
|-|-|
| `Ring.new(capacity)` | Makes an empty ring of 1 to 2^56 bytes. |
| `allocate(size)` | Returns a Block with an `offset` and a `size`, from the first free stretch that can hold it, going around from the head. It fails with `:no_room` only if no stretch anywhere can, with `:too_large` if the whole ring couldn't, and with `:not_positive` for a size below 1. |
| `free(block)` | Gives a block back, in any order. A second free fails with `NotLive`. So does a free of another ring's block, apart from a chance of at most 1 in 2^56. |
| `report()` | Lists the islands, oldest first, with their total size and the bytes lost beside each. *Lost* bytes are free, touch an island, and lie behind the head, so they wait for the tail. |
| `is_live(block)`, `is_island(block)` | Say what has become of a block. |
| `capacity`, `live_bytes` | The ring's size, and the total size of its live blocks. |

There's no padding, so for aligned blocks, round every size up to a multiple of the alignment.

To run the demo: `stet build demo/main.stet -o tmp/demo && tmp/demo`.

## Speed
A free takes a fixed few steps, with a hash lookup for a block that has long outlived its neighbors. So does a request whose room is at the head or up to three blocks beyond it, unless the bookkeeping has to grow. One request in 64 also starts a page of records, and may move up to 64 old ones. A longer search uses an index of the large gaps, or walks from block to block. If that takes more steps than earlier calls have paid for, it builds a tree of all the gaps. So averaged over a run, a call takes a few steps for each bit of the capacity at worst, however many blocks there are.

bench/pictures.stet, which is built like the demo, runs a pipeline of 50 million pictures from 20 KB to 70 MB. 1% wait for review, the ring is two thirds full apart from rushes that fill it, and a report is read every 100,000 pictures. On a shared machine whose times vary by a third, it gave:

| Blocks in flight | Time | For each picture | Peak memory |
|-:|-:|-:|-:|
| 1,000 | 3.5 s | 70 ns | 0.5 MB |
| 200,000 | 7 s | 140 ns | 40 MB |

That includes the pipeline's own queues and random numbers, which take about 2 s. With 200,000 in flight, 2 s goes to the reports, and over half of the memory is the pipeline's queue and the report's list.

bench/main.stet has blocks of 1 byte to 4 MB, and gave these times for one allocation and one free, including its own work:

| Blocks in flight | In order | 1% are stragglers | The same, in a ring that's kept full |
|-:|-:|-:|-:|
| 1,000 | 55 ns | 60 ns | 0.17 µs |
| 30,000 | 50 ns | 70 ns | 0.3 µs |
| 1,000,000 | 60 ns | 80 ns | 2.8 µs |

Leave the ring some slack. One that's crowded fills any hole that it can, so most of its blocks become islands, as they do in the picture pipeline. The call that builds the tree, or rebuilds the index as the ring grows, goes through every block.

The bookkeeping is on the heap. It starts at 4 KB, and grows with the most blocks that have been live at once: about 30 bytes for each in a pipeline, and 50 more for each straggler. Blocks that are freed in no order can take up to three times as many records. If searches run long, the index can take up to 50 bytes more for each record, and the tree takes 32 while it's in use. A ring panics beyond 2^32 records, which is at least 1.4 billion live blocks.

## What's proved, and what's tested
Proved, for calls that return:
- A block that's handed out has the size that was asked for, and is live.
- A refused request changes no block, makes no island, and leaves the head and the tail where they were.
- A free succeeds exactly when its block is live. It releases that block, and every other stays live at the same offset and size. A free that fails changes nothing.
- A free always ends, and never allocates.

Checked on every allocation: the new block fits between the two neighbors that the ring has on record. Indexes into the bookkeeping are checked at run time too.

Only tested:
- Blocks never overlap, cross the end, or move when another is allocated.
- A block becomes an island only when a request would otherwise fail, and a request is refused only when no free stretch can hold it.
- Once everything is freed, the whole ring is available in one piece.
- The report is exact.

The tests check those rules on real bytes after every call, and compare the ring with a plain one whose head moves a byte at a time. They try generated calls, runs of many laps, and every run of seven calls from a small set on a five-byte ring. Longer runs with real sizes are compared with a second plain ring, which keeps sorted lists. One script checks for overlaps in a full ring of a million blocks, and another checks a digest of all the answers to 8 million pictures of the pipeline. The time that a call takes is measured, and not proved.
