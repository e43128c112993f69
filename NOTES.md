# Notes

## Open questions
None.

## Rules that must always hold
1. Nobody else is given any byte of my block until I free it or trim that byte off, and it never moves, whether or not it's parked or resized.
2. My block is one piece of exactly the size that I last asked for, inside the region. It never wraps around the end.
3. My block becomes an island only if a plain request would otherwise fail. Neither parking nor resizing makes an island, and a parked block never becomes one.
4. A straggler never stalls me: with either kind of request, I'm refused only if no free stretch is large enough. That includes the bytes that a resize gave back.
5. Once everything is freed, I can have the whole ring in one piece, by either kind of request.
6. The report tells me exactly which blocks are islands, how much is lost beside them, and which blocks are parked.
7. An ordinary call takes a few steps, however many blocks are live or parked. That's every free and every resize, and every plain request whose room is at the head or up to three blocks beyond it, where a parked block and the region's end each count as one.
8. A block that I park gets the highest place that can hold it.
9. A resize that fails changes nothing.
10. If the capacity and every size that I ask for, by request, park or resize, are multiples of a number, so is every offset that I'm given.
11. However one of README.md's samples ends, I hold every block that it leaves live.
12. The reason that's printed for a failure is true.
13. My block grows only into the free bytes that directly follow it. If those are too few, I'm refused for want of room, however many are free elsewhere.

## Other rules
- An island needs no minimum age. Any block that isn't parked becomes one if it stands between the head and the nearest room, so a ring that's kept full makes islands of young blocks too.
- Lost bytes are a reading of the present, and not a running total. They're the free bytes that touch an island and lie behind the head, where the tail hasn't reclaimed them yet.
- A rare long search is acceptable, and so is the rare growth of a list or the hash table, even in an ordinary request. Averaged over a run, neither kind of request may slow down in step with the number of blocks. A report takes a step for each island and each parked block.
- A request that passes many parked blocks is a search, since any stretch between them might hold it. It doesn't go through them, but it takes some steps for each gap that has changed since the last park or long search. That takes at most four times as long if they changed in no order as if they changed oldest first.
- Each ring draws a random number, so that it can refuse another ring's blocks. No offset may depend on it.
- Parking moves neither the head nor the tail, and a parked block never holds up the tail.
- Freeing the newest block takes the head back to the end of the newest one that's left and is neither an island nor parked. After a free that leaves only islands and parked blocks, it goes back to the nearest end of one that's at or below it, or to offset 0. Otherwise, freeing a parked block doesn't move it.
- An island stays one until it's freed. Its bytes can be used at once if they're ahead of the head, and otherwise they wait for the tail. A parked block can have them at once, wherever they are.
- A lost stretch between two islands is reported with the one at the higher offset, and one between an island and a parked block with the island. Bytes that are skipped at the region's end or beside a parked block count as lost only if they touch an island.
- A resized block keeps its offset and its age, and stays queued, an island or parked. If the head is at its end, the head follows that end. A head at offset 0 isn't at the end of a block that reaches the region's end.
- Bytes that are trimmed off are like freed ones: they can be used at once if they're ahead of the head, and otherwise they wait for the tail. The block itself can grow into any free bytes that directly follow it, even lost ones.
- Only a copy of a block that has its present size is live. So an old copy is live again if the block goes back to that size, but no copy is once the block is freed.
- A resize of a block that isn't live fails for that reason, whatever size it asks for.
- All three calls print the same words when there's no room, and those say that a block grows only into the free bytes right after it.
