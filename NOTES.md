# Notes

## Open questions
None.

## Rules that must always hold
1. Nobody else is given any byte of my block until I free it or trim that byte off, and it never moves, whether or not it's parked or resized.
2. My block is one piece of exactly the size that I last asked for, inside the region. It never wraps around the end.
3. My block becomes an island only if a plain request would otherwise fail. Neither parking nor resizing makes an island, and a parked block never becomes one.
4. A straggler never stalls me: with either kind of request, I'm refused only if no free stretch is large enough, counting the bytes that a resize gave back. So once everything is freed, I can have the whole ring in one piece.
5. The report tells me exactly which blocks are islands, how much is lost beside them, and which blocks are parked.
6. An ordinary call takes a few steps, however many blocks are live or parked. That's every free and every resize, and every plain request whose room is at the head or up to three blocks beyond it, where a parked block and the region's end each count as one.
7. A block that I park gets the highest place that can hold it.
8. My block can grow into any free bytes that directly follow it, even lost ones, and into no others. If those are too few, I'm refused for want of room, however many are free elsewhere.
9. A call that fails changes nothing, and the reason that's printed for it is true.
10. If the capacity and every size that I ask for, by request, park or resize, are multiples of a number, so is every offset that I'm given.
11. However one of README.md's samples ends, I hold every block that it leaves live.

## Other rules
- An island needs no minimum age. Any block that isn't parked becomes one if it stands between the head and the nearest room.
- Bytes that are freed or trimmed off, even an island's, can be used at once if they're ahead of the head. Otherwise they wait for the tail, unless a plain request would fail without them. A parked block can have them at once, wherever they are.
- Lost bytes are a reading of the present, and not a running total. A lost stretch between two islands is reported with the one at the higher offset, and one between an island and a parked block with the island. Bytes that are skipped at the region's end or beside a parked block count as lost only if they touch an island.
- A report takes a step for each island and each parked block. A request that passes many parked blocks doesn't go through them, but takes some steps for each gap that has changed since the last park or long search.
- A head at offset 0 isn't at the end of a block that reaches the region's end, so it doesn't follow that block's end in a resize.
- An old copy of a block is live again if the block goes back to that size, but no copy is once the block is freed.
- All three calls print the same words when there's no room, and those say that a block grows only into the free bytes right after it.
