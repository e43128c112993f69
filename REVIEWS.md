# Reviews

## 2027-01-09, a second look at the same code
**One bug found.**

### Bug: parking breaks the alignment that README.md promises
README.md says "for aligned blocks, round every size up to a multiple of the alignment", and asks nothing else.

- **Input.** For an alignment of 16, in a ring of 100, park P and Q of 16 each. Free P, and request 64 and then 16.
- **Right answer.** Every size is a multiple of 16, so by that sentence every offset is too. Rule 8 of NOTES.md puts P at the highest place, so the two promises can't both hold here.
- **What it did.** P was at 84 and Q at 68, and the plain block of 16 was at 84. Nothing failed or warned.
- **At a real size.** In a ring of 200,000,000 bytes, 100,000 pictures were each rounded up to 4,096, and 2% were parked. 1,581 of the 2,106 parked blocks weren't aligned, and nor were 1,730 plain ones. With no parking they all were, as they were in a ring of 200,003,584. A caller who needs alignment, as for direct disk reads or vector loads, would see it fail only once they began to park.

### What was tried
This left the comparison with a model to the review below. All of it was done from new projects that add the package.
- 2,000 random runs of 200,000 rounds, in which one ring keeps changing its depth, its sizes, its order of frees and how much it parks and resizes. None had a panic or revived a block, and each ring came back whole.
- Other builds. 300 of those runs gave the same answers in a development build and in Wasm, and 100 did in JavaScript. So did 30 short ones with the lowest and the highest random number that a ring can draw. The ticket's case 8 took 0.2 s in Wasm, and 1.7 s in JavaScript.
- A search for slow workloads, by 16,000 generated patterns that repeat a few calls, with tied, rising and falling sizes, in rings sized for 50,000 blocks. None that made over 50,000 calls averaged 0.5 µs a call. The slowest twelve took at most 1.5 µs when scaled to a million blocks.
- Single pauses in a pipeline of two million blocks, after a park and when its tree is dropped. The longest plain request took 3 ms. README.md's memory figures for a new ring, a pipeline, stragglers and parked blocks are about right.
- Misuse. Copying a ring, and forging or editing a Block, don't compile. 220,000 rings, some made on other threads, all told their first blocks apart.
- Fifty tasks sharing one ring through a port, README.md's parking sample, and `stet release` of the package and of a program that uses it. They work.

### For the owner to decide
The five in the review below are still open.

1. **The parking sample leaks a parked block if it's called twice for one picture.** In a ring of 100, request A of 10, and call `move_to_review` with A twice. The second call fails with `NotLive`, but has already parked 10 more bytes, which it doesn't return. Once the caller has freed all that they hold, a request for 100 is refused. Only the report still has that block. Should the sample test `is_live` first?
2. **In a user's generated tests, one ring can free another's block.** README.md gives that a chance of 1 in 2^56, and says that it rests on the random number. But a test with parameters generates that number too, and often repeats it. Make two rings in one, request the same size from each, and free the first's block in the second. `stet test` soon found a run where that succeeded. A user's fake Random that returns a constant has the same effect. It didn't happen in a built program, a plain test or a simulation. Should README.md warn of it?

## 2027-01-09, after resizing was added
**No bug found.**

### What was tried
- 1,624 random runs, of 126 million calls in all, against a model in C++ written for this review. They mixed plain requests, parks, resizes and frees in four orders, with equal, nearly equal and widely spread sizes, rings of up to 2^56 bytes, and up to 36,000 live blocks. Every offset, refusal and report agreed, no freed block came back to life, and each ring came back whole. Twelve more runs, in rings sized for 200,000 blocks and without the model, had no panic.
- Rings of 1, 2, 15, 16, 17, 2^56 - 1 and 2^56 bytes, asked for 0, -1, a byte too many, and the smallest and largest Int, by all three calls.
- Times among 1,000, 100,000 and 2 million blocks, with a hole after each that's a byte too small, repeated refusals, and a rare park. Also stragglers at fixed strides, parked blocks replaced at the counts where a hash table might keep rehashing, and a nearly empty ring after a peak. None averaged over 3 µs a round.
- Memory with 100,000 blocks freed in no order. It was the same after 50 million had been replaced as after a million, with parking or without.
- README.md's steps for adding the package and its first sample, in a new project. They work. So does the demo, and the table of refusals is exact.

### For the owner to decide
README.md or NOTES.md names each of these, but they could hurt a user. The worst is first.

1. **The trimming sample loses its block if `encode` returns 0.** In a ring of 100, `store` with a picture of 10 bytes then fails with `:not_positive`. 20 bytes stay live, the caller has no Block to free, and a request for 100 is refused. The text above the sample warns of this, but callers copy the code. Should the sample free the block itself?
2. **One plain request can stall for seconds after many parked blocks have changed.** Park N blocks of 200 bytes, leaving 1,000 below them, and trim each to 100. Request 600 and 400, free the 600, and request 500. With a million blocks, that last request took 60 ms if they were trimmed in order, and 0.7 s in no order. With five million it took 0.3 s and 6 to 7 s. The longest catch-up that README.md gives is 270 ms, for a million. Is that acceptable?
3. **Parking can cost more than README.md's "up to five times".** With 100,000 blocks of 1 byte to 1 MB that are freed in no order, a request and a free took 151 ns in a ring that's 80% full, and 1,514 ns once a single byte was parked. Kept full, it was 228 and 1,438 ns. With frees in roughly arrival order and some slack, it's only 25 and 35 ns. Should the figure change, or the code?
4. **A refused growth prints something untrue.** In a ring of 100, request A and B of 10 each, and resize A to 11. It prints "no free stretch of the ring is large enough", though a request for 80 then succeeds. Someone reading a log would think that the ring is full. The refusal itself is the open question in NOTES.md. Should it have its own words?
5. **An old copy can free a block that has gone back to its size.** Request A of 50, resize it to 20 and back to 50, and free the first copy. That succeeds, and the next request gets those bytes. So a caller who wrongly keeps an old copy isn't always caught. The ticket allows this.
