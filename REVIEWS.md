# Reviews

## 2027-01-09, after resizing was added
**No bug found.**

### What was tried
- 1,624 random runs, of 126 million calls in all, against a model in C++ written for this review. They mixed plain requests, parks, resizes and frees in four orders, with equal, nearly equal and widely spread sizes, rings of up to 2^56 bytes, and up to 36,000 live blocks. Every offset, refusal and report agreed, no freed block came back to life, and each ring came back whole. Twelve more runs, in rings sized for 200,000 blocks and without the model, had no panic.
- Rings of 1, 2, 15, 16, 17, 2^56 - 1 and 2^56 bytes, asked for 0, -1, a byte too many, and the smallest and largest Int, by all three calls.
- Times among 1,000, 100,000 and 2 million blocks, with a hole after each that's a byte too small, repeated refusals, and a rare park. Also stragglers at fixed strides, parked blocks replaced at the counts where a hash table might keep rehashing, and a nearly empty ring after a peak. None averaged over 3 µs a round.
- Memory with 100,000 blocks freed in no order. It was the same after 50 million had been replaced as after a million, with parking or without.
- README.md's steps for adding the package and its first sample, in a new project. They work. So does the demo, and the table of refusals is exact.

### For the owner to decide
README.md or NOTES.md names each of these, but they could hurt a user. The worst is first.

1. **The trimming sample loses its block if `encode` returns 0.** In a ring of 100, `store` with a picture of 10 bytes then fails with `:not_positive`. 20 bytes stay live, the caller has no Block to free, and a request for 100 is refused. The text above the sample warns of this, but callers copy the code. Should the sample free the block itself?
2. **One plain request can stall for seconds after many parked blocks have changed.** Park N blocks of 200 bytes, leaving 1,000 below them, and trim each to 100. Request 600 and 400, free the 600, and request 500. With a million blocks, that last request took 60 ms if they were trimmed in order, and 0.7 s in no order. With five million it took 0.3 s and 6 to 7 s. The longest catch-up that README.md gives is 270 ms, for a million. Is that acceptable?
3. **Parking can cost more than README.md's "up to five times".** With 100,000 blocks of 1 byte to 1 MB that are freed in no order, a request and a free took 151 ns in a ring that's 80% full, and 1,514 ns once a single byte was parked. Kept full, it was 228 and 1,438 ns. With frees in roughly arrival order and some slack, it's only 25 and 35 ns. Should the figure change, or the code?
4. **A refused growth prints something untrue.** In a ring of 100, request A and B of 10 each, and resize A to 11. It prints "no free stretch of the ring is large enough", though a request for 80 then succeeds. Someone reading a log would think that the ring is full. The refusal itself is the open question in NOTES.md. Should it have its own words?
5. **An old copy can free a block that has gone back to its size.** Request A of 50, resize it to 20 and back to 50, and free the first copy. That succeeds, and the next request gets those bytes. So a caller who wrongly keeps an old copy isn't always caught. The ticket allows this.
