# straggler
A ring allocator for blocks that are freed in roughly arrival order, such as a pipeline's buffers. You own the bytes, and it hands out offsets into them. New blocks go at the head, and space comes back at the tail. If an old block holds up the tail and a request would fail, that block becomes an *island*: it stays where it is, and later laps step around it. If you know that a block will wait, you can *park* it at the region's top, out of the others' way. If its size is a guess, you can trim it later.

These lines are from the demo, where picture B waits for review while the others lap it:

    E comes  .......BBBBBCCCCCCCCCDDDDDDDDEEEEEEEEEE.........
    F comes  .......BBBBB.........DDDDDDDDEEEEEEEEEEFFFFFF...
    G comes  .......BBBBBGGGGGGGGG........EEEEEEEEEEFFFFFF...  island at 7, 7 lost

## Using it
Add this folder to your project with `stet add DIR pictures/straggler`, and put `may use Random` below its entry in your package.stet. Each ring draws one random number, to tell its blocks from other rings'. No offset depends on it.

```stet
import pictures/straggler { Ring }

fn main() {
  var ring = Ring.new(100), region = List.filled(100, u8(0))
  in_review = ring.allocate(10)
  finished = ring.allocate(60)
  working = ring.allocate(25)
  ring.free(finished)

  // This doesn't fit in the last 5 bytes, so it goes around, and past the block in review.
  block = ring.allocate(40) catch :no_room {
    Console.print("no room: finish a picture, and try again")
    return
  }

  region[block.offset..block.offset + block.size].fill(0xff)

  // 10 true 0
  Console.print("{block.offset} {ring.is_island(in_review)} {ring.report().lost_bytes}")
  for held in [in_review, working, block] { ring.free(held) }
}
```

For the samples further down, import `Block` and `NotLive` too.

| Call | What it does |
|-|-|
| `Ring.new(capacity)` | Makes an empty ring of 1 to 2^56 bytes. For aligned blocks, the capacity has to be a multiple of the alignment, like every size. |
| `allocate(size)` | Returns a Block with an `offset` and a `size`, from the first free stretch that can hold it, going around from the head. It fails with `:no_room` only if no stretch anywhere can, with `:too_large` if the whole ring couldn't, and with `:not_positive` for a size below 1. |
| `park(size)` | Returns a parked Block, at the highest offset that has `size` free bytes in one piece. It fails for the same three reasons. |
| `resize(block, size)` | Returns the block at its new size and the same offset. Use that one from then on, since a copy with another size isn't live. It fails with `NotLive` as a free does, whatever the size. Otherwise it fails with `:not_positive` or `:too_large` as a request does, or with `:no_room` if the bytes that it would add at the block's end aren't all free. |
| `free(block)` | Gives a block back, in any order, whether or not it's parked. A second free fails with `NotLive`. So does a free of another ring's block, apart from a chance of at most 1 in 2^56. |
| `report()` | Lists the islands, oldest first, with their total size and the bytes lost beside each. *Lost* bytes are free, touch an island, and lie behind the head, so they wait for the tail. Apart from those, it lists the `parked` blocks, oldest first, and their total size, `parked_bytes`. |
| `is_live(block)`, `is_island(block)`, `is_parked(block)` | Say what has become of a block. |
| `capacity`, `live_bytes` | The ring's size, and the total size of its live blocks. |

To run the demo: `stet build demo/main.stet -o tmp/demo && tmp/demo`.

## Alignment
The ring isn't told your alignment, and adds no padding. **If the capacity and every size that you give `allocate`, `park` and `resize` are multiples of a number, so is every offset.** So round the capacity down, as in `Ring.new(region.size / 4096 * 4096)`, and every size up, as in `size.round_up(4096)`. Your region has to start at an aligned address too.

Nothing warns you if one of them isn't a multiple, and it can misalign later blocks whose own sizes are.

## Trimming
If you don't know a picture's size until it's encoded, ask for plenty, and then give back what you didn't use. Here `encode` is your own, and returns how many bytes it wrote, or fails. A block can't be trimmed to nothing, so the sample frees one that turns out to need no bytes.

```stet
// Returns the block that has just the encoded picture, or none if the encoder wrote nothing. Keep
// this one, and free it when you're done. For aligned blocks, round both sizes up.
fn store(edit ring: Ring, edit region: [u8], picture: [u8]) -> Block? {
  plenty = ring.allocate(2 * picture.size)
  {
    size = encode(picture, edit region[plenty.offset..plenty.offset + plenty.size])
    if size != 0 { return ring.resize(plenty, size) }
  } catch problem {
    ring.free(plenty)  // The caller doesn't have this block, so nobody else could free it.
    fail problem
  }

  ring.free(plenty)
  none
}
```

Trim as early as you can. If the block is still the newest, the head follows its end, and the next request gets the rest at once. Bytes that are trimmed off behind the head wait for the tail, as freed ones do, unless a request would otherwise fail or a parked block takes them.

If the guess was too low, resize to a larger size. A live block never moves, so it can only grow into free bytes that directly follow it, however many are free elsewhere. If that fails with `:no_room`, the block is as it was, and you can request a larger one, copy the bytes, and free the old one.

For aligned blocks, round up the size that you trim or grow to, as well as the first guess, and keep the picture's own length yourself. The sample rounds neither, and the next block can start right at the trimmed end. The capacity has to be a multiple of the alignment too.

A resized block keeps its age, and stays an island or parked if it was one.

## Parking
Park a block if you expect it to outlast a lap of the ring, as a picture that's going to review does. Islands end up scattered, and cut the free space into pieces that are too small for a large picture, but parked blocks stay together. Don't park short-lived blocks: a park is always a search, and the holes that they leave would spread the others out.

No space is set aside for parking. It moves neither the head nor the tail, and makes no island. A parked block never becomes one, and never holds up the tail. Plain requests step around parked blocks, and still use the holes between them.

Parked blocks are placed down from the region's end, so for aligned blocks, the capacity has to be a multiple of the alignment, like every size. In a ring of 100, parking 16 gives offset 84, and a plain block can later get that offset too. In a ring of 96, it gives 80.

A live block never moves. So if you only learn later that a picture will wait, park a new block, copy the bytes, and free the old one. That needs room for both at once. If there's none, keep the old block, which at worst becomes an island.

```stet
// Returns the block that now has the picture. If `block` isn't live, it fails and changes nothing.
fn move_to_review(edit ring: Ring, edit region: [u8], block: Block) -> Block {
  // The free would refuse it too, but only once a block had been parked that nobody could free.
  if not ring.is_live(block) { fail NotLive {} }

  parked = ring.park(block.size) catch :no_room { return block }
  region.copy_items(block.offset, parked.offset, block.size)
  ring.free(block)
  parked
}
```

bench/reviews.stet, which is built like the demo, offers pictures of 20 KB to 70 MB to a ring of 2 GiB, and turns away any that's refused. About 200 are being worked on at a time, and a review lasts 2 to 20 laps. The time includes the pipeline's own work.

| Going to review | Parked | Refused, of 40,000 | Refused, of 10 million | Time for each picture |
|-:|-|-:|-:|-:|
| 1% | no | 48 | 10,479 | 29 ns |
| 1% | yes | 0 | 0 | 43 ns |
| 2% | no | 356 | 102,375 | 33 ns |
| 2% | yes | 0 | 5 | 50 ns |
| 3% | no | 615 | 190,425 | 35 ns |
| 3% | yes | 0 | 516 | 58 ns |
| 4% | no | 849 | 246,988 | 35 ns |
| 4% | yes | 6 | 8,006 | 66 ns |

All the times for parking and resizing are from a machine that's about twice as fast as the one that ran bench/pictures.stet and bench/main.stet, below.

## Speed
A free or a resize takes a fixed few steps, with a hash lookup for a block that's parked or has long outlived its neighbors. So does a plain request whose room is at the head or up to three blocks beyond it, counting parked blocks and the region's end. One request in 64 also starts a page of records, and may move up to 64 old ones, or double a list or the hash table. That took at most 0.4 ms in a roomy pipeline of two million blocks, 3 ms in a ring that had about a million stragglers, and 6 ms in one with a million parked blocks. A longer search uses an index of the large gaps, or walks from block to block. If that takes more steps than earlier calls have paid for, it makes the index finer, or builds a tree of all the gaps. So averaged over a run, a call takes a few steps for each bit of the capacity at worst, however many blocks there are.

A park searches that tree, in a few steps for each bit of the capacity. The first park builds it, and each later one brings it up to date with the gaps that have changed, which took 30 ms after half a million frees in order, and 60 ms in no order. The ring keeps the tree for as long as any block is parked, and plain requests use it too, so a lap doesn't go through the parked blocks: passing a million took under 10 µs. But that makes a ring that's kept full up to five times slower than it is with nothing parked. Parking a million blocks and then replacing each, as test/parking.stet does, takes 0.4 s.

Resizing a million blocks in order took 6 ns each, or 46 ns if they were parked, and in no order 110 or 370 ns. A resize changes a gap as a free does, so the next park or long search has to catch up on it. It sorts those gaps first, so the order of the changes matters little. After a million parked blocks had all been resized, it took:

| The blocks | Resized in order | In no order |
|-|-:|-:|
| Were trimmed for the first time | 60 ms | 130 ms |
| Had been trimmed before the last search too | 170 ms | 220 ms |
| The same, and had taken the records of others that were freed in no order | 440 ms | 520 ms |
| All of that, in a ring of 2^56 bytes and not 200 MB | 610 ms | 690 ms |

With five million, the first row was 0.32 and 0.65 s. test/catching_up.stet measures the first two, and takes the number of blocks as its argument.

bench/pictures.stet, which is built like the demo, runs a pipeline of 50 million pictures from 20 KB to 70 MB. 1% wait for review, the ring is two thirds full apart from rushes that fill it, and a report is read every 100,000 pictures. On a shared machine whose times vary by a third, it gave:

| Blocks in flight | Time | For each picture | Peak memory |
|-:|-:|-:|-:|
| 1,000 | 3.5 s | 70 ns | 0.5 MB |
| 200,000 | 7 s | 140 ns | 40 MB |

That includes the pipeline's own queues and random numbers, which take about 2 s. With 200,000 in flight, 2 s goes to the reports, and over half of the memory is the pipeline's queue and the report's list.

bench/main.stet has blocks of 1 byte to 4 MB, and gave these times for one allocation and one free, including its own work:

| Blocks in flight | In order | 1% are stragglers | The same, in a ring that's kept full |
|-:|-:|-:|-:|
| 1,000 | 55 ns | 60 ns | 0.17 µs |
| 30,000 | 50 ns | 70 ns | 0.3 µs |
| 1,000,000 | 60 ns | 80 ns | 2.8 µs |

Leave the ring some slack. One that's crowded fills any hole that it can, so most of its blocks become islands, as they do in the picture pipeline. A search that builds the tree or rebuilds the index goes through every block. In a full ring of a million blocks that are freed in no order, such a request has taken up to 270 ms, while no free took more than 10 µs. test/pauses.stet measures those, and takes the number of blocks as its argument.

The bookkeeping is on the heap. It starts at 4 KB, and grows with the most blocks that have been live at once: about 30 bytes for each in a pipeline, and 50 more for each straggler. A parked block takes about 125 in all, with its share of the tree. Blocks that are freed in no order can take up to three times as many records. If searches run long, the index can take up to 40 bytes more for each record, and the tree takes about 40 while it's in use, and 4 more for each changed gap while it catches up. A ring panics beyond 2^32 records, which is at least 1.4 billion live blocks.

## What's proved, and what's tested
These are proved for any calls on a ring of any size, within the limits that follow them.

Blocks:
- A live block is inside the region, so it never wraps around the end, and it shares no byte with another.
- A new or resized block has exactly the size that was asked for.
- If the capacity and every size that's asked for are multiples of a number, so is every offset.
- A block stays live, at the same offset, until it's freed. Only a resize of that block changes its size.
- `live_bytes` starts at 0, and changes by just the bytes that are handed out or given back.
- A call that fails gives the right reason, and changes nothing that a caller can see.

Requests:
- A request for 1 byte or more, plain or parked, succeeds if any free stretch can hold it. So once everything is freed, the whole ring is available in one piece.
- A plain request gets the nearest such stretch, going around from the head.
- A park gets the highest offset that fits, and moves neither the head nor the tail.

Frees and resizes:
- A free succeeds exactly when its block is live, and releases that block alone. A freed block never becomes live again, at any size.
- A resize succeeds exactly when its block is live, the size is at least 1, and any bytes that it adds are free and inside the region. A resize to the same size changes nothing.
- A resized block keeps its age, and no copy with another size is live. The bytes that it gives back are free for either kind of request.

Islands and parked blocks:
- Only a plain request makes islands. It makes them of just the blocks that it has to pass to reach the nearest room, apart from parked ones. An island stays one until it's freed.
- A block from `park` is parked until it's freed, and is never an island. A block from `allocate` is never parked.
- A report lists exactly the islands and the parked blocks, each oldest first. It has the right number of bytes lost beside each island, and its totals add up.

The head:
- It's at the end of the newest block that isn't parked, unless only islands and parked blocks are left.
- After a free that leaves only those, it goes back to the nearest end of a block at or below it, or else to 0. Otherwise, freeing a parked block doesn't move it.
- If it's at the end of a block that's resized, it follows that end. No other resize moves it.

Speed:
- An ordinary call takes a few steps. That's a free, a resize, or a plain request whose room is at the head or up to three blocks beyond it, counting parked blocks and the region's end. What's proved of this is that it starts no long search, builds no index, and looks up only a few gaps between blocks: at most 11, or 139 for the one request in 64 that starts a page of records. Its other work, such as growing a list or the hash table, is only timed.
- A free and a resize always end, and never allocate. The compiler checks for allocation in this package's own build, and not in your program's or in JavaScript.
- `is_live`, `is_island` and `is_parked` always return.

The samples above:
- Whether the trimming sample returns or fails, and whatever its encoder does, it adds no live block but the one that it returns, and frees none of yours.
- The parking sample fails exactly when its block isn't live, with `NotLive`, and then changes nothing. Otherwise the block that it returns is live in place of the one that it was given, and no other is added or freed.

Where the proofs stop:
- They cover the calls that return. That `allocate`, `park`, `resize`, `free` and `report` don't panic is only tested, and so is that `allocate`, `park` and `report` end.
- That a new block fits between its two neighbors is checked on every call, and the proof that blocks never overlap relies on that check. So a mistake there would be a panic, and never a shared byte.
- All times and memory sizes are only measured. So is the cost of parking, of passing many parked blocks, and of any other long search.
- They're about one ring. That another ring's block is refused rests on the random number, and is only tested.
- A sample that panics, as it would if your encoder did or your region were smaller than the ring, can leave its new block live. That the samples store and copy the right bytes is only tested.
- That a failure gives the right case is proved, but that its printed words are true is only tested.
- The ring only hands out offsets, so it can't stop you from writing outside your block, or after you've freed or trimmed it.

The claims are in straggler.stet, report.stet and samples/. That folder has this page's samples, and a test checks that they're printed here just as they are there. proofs/ has the lemmas, and the longer searches that `stet prove` has saved.

The tests also check the rules on real bytes after every call, and compare the ring with a plain one whose head moves a byte at a time. They try generated calls, runs of many laps, and every run of seven calls from a small set on a five-byte ring, or of six if they may park or resize. Longer runs with real sizes are compared with a second plain ring, which keeps sorted lists. One script checks for overlaps in a full ring of a million blocks, and another checks a digest of all the answers to 8 million pictures of the pipeline. A third times every call in a full ring of 300,000 blocks, and fails if a free takes over half a millisecond, or a request that fits at the head and starts no page. A fourth fails if any request takes over 2 ms while a roomy pipeline grows to two million blocks. A fifth fails if the slowest kind of long search averages eight times as long past four million islands than past 20,000. A sixth parks a million blocks, and fails if replacing them all takes 10 s, if parking below them takes eight times as long as below 5,000, or if a lap takes over 0.1 ms to pass them. A seventh fails if resizing a million blocks twice takes 10 s. An eighth trims, grows or frees a million parked blocks, and fails if the next search takes over four times as long when that's done in no order.
