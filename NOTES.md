# Notes

## Open questions
- **Is a request "ordinary" if it has to pass many parked blocks to get around the region's end?** It's taken to be a search, since any stretch between them might hold it. So a parked block counts as one of the three blocks in rule 7. That search doesn't go through the parked blocks, and passes a million in a few microseconds, but it does take some steps for each gap that has changed since the last park or long search. The alternative is to keep the tree of gaps up to date, which would cost every free a step for each bit of the capacity.

## Rules that must always hold
1. Nobody else is given any byte of my block until I free it, and it never moves, whether or not it's parked.
2. My block is one piece of the size that I asked for, inside the region. It never wraps around the end.
3. My block becomes an island only if a plain request would otherwise fail. Parking makes no island, and a parked block never becomes one.
4. A straggler never stalls me: with either kind of request, I'm refused only if no free stretch is large enough.
5. Once everything is freed, I can have the whole ring in one piece, by either kind of request.
6. The report tells me exactly which blocks are islands, how much is lost beside them, and which blocks are parked.
7. An ordinary call takes a few steps, however many blocks are live or parked. That's every free, and every plain request whose room is at the head or up to three blocks beyond it, where the region's end counts as a block.
8. A block that I park gets the highest place that can hold it.

## Other rules
- An island needs no minimum age. Any block that isn't parked becomes one if it stands between the head and the nearest room, so a ring that's kept full makes islands of young blocks too.
- Lost bytes are a reading of the present, and not a running total. They're the free bytes that touch an island and lie behind the head, where the tail hasn't reclaimed them yet.
- A rare long search is acceptable, and so is the rare growth of a list or the hash table, even in an ordinary request. Averaged over a run, neither kind of request may slow down in step with the number of blocks. A report takes a step for each island and each parked block.
- Each ring draws a random number, so that it can refuse another ring's blocks. No offset may depend on it.
- Parking moves neither the head nor the tail, and a parked block never holds up the tail.
- Freeing the newest block takes the head back to the end of the newest one that's left and is neither an island nor parked. After a free that leaves only islands and parked blocks, it goes back to the nearest end of one that's at or below it, or to offset 0. Otherwise, freeing a parked block doesn't move it.
- An island stays one until it's freed. Its bytes can be used at once if they're ahead of the head, and otherwise they wait for the tail. A parked block can have them at once, wherever they are.
- A lost stretch between two islands is reported with the one at the higher offset, and one between an island and a parked block with the island. Bytes that are skipped at the region's end or beside a parked block count as lost only if they touch an island.
