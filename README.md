# straggler
This package is a ring allocator for blocks that are freed in roughly the order that they arrived, such as the buffers of a picture pipeline. You own a region of bytes, and it hands out offsets into that region.

New blocks go at the *head*, which moves around the region, and space comes back at the *tail*, which follows it. In most rings, one block that waits for a long time holds up the tail and stalls everything. Here, if a request would otherwise fail, that block becomes an *island*. It stays where it is, and later laps step around it.

These lines are from the demo, where picture B waits for review while the others lap it:

    E comes  .......BBBBBCCCCCCCCCDDDDDDDDEEEEEEEEEE.........
    F comes  .......BBBBB.........DDDDDDDDEEEEEEEEEEFFFFFF...
    G comes  .......BBBBBGGGGGGGGG........EEEEEEEEEEFFFFFF...  island at 7, 7 lost

The seven bytes in front of B are *lost* for now. That means that they're free and touch an island, but lie behind the head, so they wait for the tail.

## Using it
Add this folder to your project with `stet add DIR pictures/straggler`, and put `may use Random` below its entry in your package.stet. Then make a ring, request a block for each picture, and free it when you're done. This program prints `10 true 0`.

```stet
import pictures/straggler { Ring }

fn main() {
  var ring = Ring.new(100), region = List.filled(100, u8(0))
  in_review = ring.allocate(10)
  finished = ring.allocate(60)
  working = ring.allocate(25)
  ring.free(finished)

  // This doesn't fit in the last 5 bytes, so it goes around, and past the block in review.
  block = ring.allocate(40) catch :no_room {
    Console.print("no room: finish a picture, and try again")
    return
  }

  region[block.offset..block.offset + block.size].fill(0xff)

  // 10 true 0
  Console.print("{block.offset} {ring.is_island(in_review)} {ring.report().lost_bytes}")
  for held in [in_review, working, block] { ring.free(held) }
}
```

| Call | What it does |
|-|-|
| `Ring.new(capacity)` | Makes an empty ring of 1 to 2^56 bytes. |
| `allocate(size)` | Makes a *plain* request. It returns a Block with an `offset` and a `size`, from the first free stretch that can hold it, going around from the head. |
| `park(size)` | Returns a *parked* Block, at the highest offset where it fits. Use it for a picture that will wait. |
| `resize(block, size)` | Returns the block at its new size and the same offset. Use that one from then on, since a copy with another size isn't live. |
| `free(block)` | Gives a block back. Blocks may be freed in any order. |
| `report()` | Lists the islands with the bytes lost beside each, and the parked blocks. Both lists are oldest first, and have totals. |
| `is_live(block)`, `is_island(block)`, `is_parked(block)` | Say what has become of a block. |
| `capacity`, `live_bytes` | Give the ring's size, and the total size of its live blocks. |

A request, a park or a resize fails with `:not_positive` for a size below 1, with `:too_large` for one above the capacity, and otherwise with `:no_room` if the block can't fit. A free or a resize fails with `NotLive`, whatever the size, if the block was already freed, has another size now or is another ring's.

For the samples below, import `Block` and `NotLive` too.

### Trimming a block
If you don't know a picture's size until it's encoded, ask for plenty, and then give back what you didn't use. Here `encode` is your own, and returns how many bytes it wrote, or fails. A block can't be trimmed to nothing, so the sample frees one that needs no bytes.

```stet
// Returns the block that has just the encoded picture, or none if the encoder wrote nothing. Keep
// this one, and free it when you're done. For aligned blocks, round both sizes up.
fn store(edit ring: Ring, edit region: [u8], picture: [u8]) -> Block? {
  plenty = ring.allocate(2 * picture.size)
  {
    size = encode(picture, edit region[plenty.offset..plenty.offset + plenty.size])
    if size != 0 { return ring.resize(plenty, size) }
  } catch problem {
    ring.free(plenty)  // The caller doesn't have this block, so nobody else could free it.
    fail problem
  }

  ring.free(plenty)
  none
}
```

Trim as early as you can. If the block is still the newest, the next request gets the rest of its bytes at once, and otherwise they may have to wait for the tail. **Trimming is no substitute for parking the pictures that will wait.** A trimmed block stays where it is, so it can still become an island and cut up the free space.

If your guess was too low, resize to a larger size. A live block never moves, so it can only grow into the free bytes that directly follow it. If that fails with `:no_room`, request a larger block, copy the bytes, and free the old one.

### Parking a block
Park a block if you expect it to outlast a lap of the ring. Islands end up scattered, and cut the free space into pieces that are too small for a large picture, but parked blocks stay together at the top. No space is set aside for them, and they never hold up the tail. Don't park short-lived blocks, since a park always has to search, and the holes that they leave would spread the others out.

If you only learn later that a picture will wait, park a new block, copy the bytes, and free the old one. That needs room for both at once. If there's none, keep the old block, which at worst becomes an island.

```stet
// Returns the block that now has the picture. If `block` isn't live, it fails and changes nothing.
fn move_to_review(edit ring: Ring, edit region: [u8], block: Block) -> Block {
  // The free would refuse it too, but only once a block had been parked that nobody could free.
  if not ring.is_live(block) { fail NotLive {} }

  parked = ring.park(block.size) catch :no_room { return block }
  region.copy_items(block.offset, parked.offset, block.size)
  ring.free(block)
  parked
}
```

## Limits to know
- **The ring only hands out offsets.** It can't stop you from writing outside your block, or after you've freed or trimmed it.
- **It adds no padding.** For aligned blocks, the capacity and every size that you give `allocate`, `park` and `resize` have to be multiples of the alignment, and your region has to start at an aligned address. So round the capacity down, as in `region.size / 4096 * 4096`, and each size up, as in `size.round_up(4096)`. Nothing warns you if you don't, and one odd size can misalign later blocks. In a ring of 100, for instance, parking 16 gives offset 84.
- **It needs real randomness to refuse another ring's block.** Each ring draws one random number to mark its blocks, and no offset depends on it. The chance that it accepts another's is then at most 1 in 2^56. But in a test with generated inputs, or with a fake Random, two rings can draw the same number, and then one may accept the other's block and free its own.
- **A sample that panics can leave its new block live.** It would panic if your encoder did, or if your region were smaller than the ring.
- **Its bookkeeping is on the heap.** That starts at 4 KB, and grows with the most blocks that have been live at once. It takes about 30 bytes for each block in a pipeline, 80 for one that long outlives its neighbors, and 125 for a parked one. Long searches can add about 85 bytes for each, and blocks that are freed in no order can take up to three times as much.
- **It panics if its bookkeeping runs out of numbers,** which takes at least 1.4 billion live blocks.

## Speed
An *ordinary* call takes a few steps, however many blocks there are. That's every free and resize, and every plain request whose room is at the head or up to three blocks beyond it, counting parked blocks and the region's end. Other requests, and all parks, have to search. Averaged over a run, a call takes at worst a few steps for each bit of the capacity.

All of these times were measured on one machine, with four AMD EPYC cores. They vary by up to a third from run to run, and none is a bound.

**Leave the ring some slack.** One that's kept full fills any hole that it can, so most of its blocks become islands. bench/crowding.stet gave these times for one request and one free:

| Blocks in flight | Two thirds full, freed in order | The same, but 1% wait | Kept full, and 1% wait |
|-:|-:|-:|-:|
| 1,000 | 26 ns | 27 ns | 74 ns |
| 1,000,000 | 27 ns | 34 ns | 1,400 ns |

**Parking costs time, and saves refusals.** bench/reviews.stet offers ten million pictures of 20 KB to 70 MB to a ring of 2 GiB. About 200 are being worked on at a time, and a review lasts 2 to 20 laps.

| Going to review | Refused without parking | Refused with it | Time for each picture, without and with |
|-:|-:|-:|-:|
| 1% | 10,479 | 0 | 33 and 49 ns |
| 2% | 102,375 | 5 | 36 and 57 ns |
| 4% | 246,988 | 8,006 | 40 and 78 ns |

Parking costs far more in a crowded ring, because searches are slower while any block is parked. bench/parking_cost.stet frees 100,000 blocks of 1 byte to 1 MB in no order. At 80% full, parking one byte made a request and a free about ten times slower, from 150 to 1,450 ns. In a ring that was kept full, they went from 200 to 1,250 ns.

**Allow for a rare pause.** Now and then a search has to go through every block, or catch up on all that has changed since the last one. Among a million blocks, that took 150 ms in a full ring, and 60 to 200 ms after they had all been parked and trimmed. The worst that was found was 670 ms, when they had also replaced blocks that were freed in no order, in a ring of 2^56 bytes. Even an ordinary request pauses when the bookkeeping has to grow, which took 0.1 ms in a pipeline of two million blocks, and 10 to 20 ms with over a million that were waiting. No free took more than a few microseconds.

## What's proved, and what's tested
The rules below are proved for any calls on a ring of any size, so long as those calls return. The claims are in straggler.stet, report.stet and samples/.

Blocks:
- A live block is inside the region, so it never wraps around the end, and it shares no byte with another. That proof relies on a check, made on every call, that a new block fits between its neighbors. So a mistake there would be a panic, and never a shared byte.
- A block has exactly the size that was last asked for, and stays live at the same offset until it's freed.
- If the capacity and every size that's asked for are multiples of a number, so is every offset.
- `live_bytes` starts at 0, and changes by just the bytes that are handed out or given back.
- A call that fails gives the right reason, and changes nothing that a caller can see.

Requests, frees and resizes:
- A request for 1 byte or more, plain or parked, succeeds if any free stretch can hold it. So once everything is freed, the whole ring is available in one piece.
- A plain request gets the nearest such stretch, going around from the head. A park gets the highest offset that fits, and moves neither the head nor the tail.
- A free succeeds exactly when its block is live, and releases that block alone. A freed block never becomes live again, at any size.
- A resize succeeds exactly when its block is live, the size is at least 1, and any bytes that it adds are free and inside the region. A resize to the same size changes nothing.
- A resized block keeps its age, and no copy with another size is live. The bytes that it gives back are free for either kind of request.

Islands and parked blocks:
- Only a plain request makes islands. It makes them of just the blocks that it has to pass to reach the nearest room, apart from parked ones. An island stays one until it's freed.
- A block from `park` is parked until it's freed, and is never an island. A block from `allocate` is never parked.
- A report lists exactly the islands and the parked blocks, each oldest first. It has the right number of bytes lost beside each island, and its totals add up.

The head:
- The head is at the end of the newest plain block, unless only islands and parked blocks are left.
- After a free that leaves only those, it goes back to the nearest end of a block at or below it, or else to 0. Otherwise, freeing a parked block doesn't move it.
- If it's at the end of a block that's resized, it follows that end. No other resize moves it.

Speed:
- An ordinary call starts no long search, and measures at most 11 gaps between blocks, or 139 for the one request in 64 that also tidies the bookkeeping.
- `is_live`, `is_island` and `is_parked` always return. A free and a resize always end, and never allocate memory, though that's checked in this package's own build, and not in your program's or in JavaScript.

The samples:
- Whether the trimming sample returns or fails, it adds no live block but the one that it returns, and frees none of yours.
- The parking sample fails exactly when its block isn't live, with `NotLive`, and then changes nothing. Otherwise the block that it returns is live in place of the one that it was given, and no other is added or freed.

These things are only tested:
- `allocate`, `park`, `resize`, `free` and `report` don't panic, and `allocate`, `park` and `report` end.
- Another ring's block is refused.
- The words that are printed for a failure are true.
- The samples store and copy the right bytes, and are printed here just as they are in samples/.

Times and memory sizes are only measured, and so is the cost of a search or of growing the bookkeeping.

The tests check the rules on real bytes after every call, and compare the ring with two slow, simple ones. They try generated calls, runs of many laps, and every run of six or seven calls from a small set on a five-byte ring. These scripts then try it at full size:

| Script in test/ | It fails if |
|-|-|
| million_blocks.stet | Two blocks overlap in a full ring of a million, or the ring doesn't come back whole. |
| pictures.stet | Any answer has changed in a pipeline of 8 million pictures. |
| pauses.stet | A free, or a request that fits at the head and does no tidying, takes over 0.5 ms in a full ring of 300,000 blocks. |
| growth.stet | A request takes over 2 ms while a roomy pipeline grows to two million blocks. |
| scaling.stet | The slowest kind of search takes over eight times as long past four million islands as past 20,000. |
| parking.stet | A million parked blocks take 10 s to replace, make a park over eight times slower than 5,000 do, or take a lap over 0.1 ms to pass. |
| resizing.stet | Resizing a million blocks twice takes 10 s. |
| catching_up.stet | A search takes over four times as long after a million parked blocks have changed in no order as after they've changed in order. |

## What's where
| Place | What it holds |
|-|-|
| The top folder | The package's code. Start with straggler.stet, which has the calls. A module's own tests are beside it. |
| roster/ | The parts of roster.stet, which keeps track of the live blocks. |
| proofs/ | The lemmas, and the long searches that `stet prove` has saved. |
| samples/ | This page's three samples, with their claims and tests. |
| tests/ | Tests that use the package as a caller would. `stet test` runs them. |
| test/ | The scripts above, which are whole programs on a real clock. Only `stet test --scripts` runs them. |
| bench/ | Benchmarks, which print times and check nothing. Besides the three above, pictures.stet times the picture pipeline in pipeline.stet. |
| demo/ | The demo at the top of this page. |

To run the demo or a benchmark, build it first, as in `stet build demo/main.stet -o tmp/demo && tmp/demo`.
