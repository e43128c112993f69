# Notes

## Open questions
- **How old must a block be to become an island?** SPEC.md gives no age, and the ring can't tell a straggler from a block that's about to be freed. So any block that stands between the head and the nearest room becomes one. A ring that's kept full therefore makes islands of young blocks too, rather than refuse a request that it has room for. In a trial at 91% full, nearly every block became one, though only 5% were stragglers. The alternative is a minimum age, below which the request is refused.
- **What is "space lost beside islands"?** It's taken to be the free bytes that touch an island and lie behind the head, where the tail hasn't reclaimed them yet. It's a reading of the present, and not a running total.
- **Which calls are "ordinary"?** Every free, and every request that fits at the head or just past the end of the region or an island. A report takes a step for each island. Two kinds of call are only quick on average. A request that has to look further may take a quarter of a second in a full ring of a million blocks. The alternative is to keep the tree of gaps up to date, which would cost every free a step for each bit of the capacity. And an ordinary request may have to double a list or the hash table, which takes 3 ms with a million stragglers. The alternative there is for the caller to say how many blocks a new ring should have room for.
- **May the package use a random number?** SPEC.md doesn't say. Without one, two new rings are the same value, so neither could refuse the other's blocks. The price is that each importer has to grant it `Random`.

## Rules that must always hold
1. Nobody else is given any byte of my block until I free it, and it never moves.
2. My block is one piece of the size that I asked for, inside the region. It never wraps around the end.
3. My block becomes an island only if a request would otherwise fail.
4. A straggler never stalls me: I'm refused only if no free stretch is large enough.
5. Once everything is freed, I can have the whole ring in one piece.
6. The report tells me exactly which blocks are islands, and how much is lost beside them.
7. An ordinary call takes a few steps, however many blocks are live.

## Other rules
- Freeing the newest block takes the head back to the end of the newest one that's left and isn't an island. If only islands are left, it goes back to the end of the nearest one below it, or to offset 0.
- An island stays one until it's freed. Its bytes can be used at once if they're ahead of the head, and otherwise they wait for the tail.
- A lost stretch between two islands is reported with the one at the higher offset. Bytes that are skipped at the region's end count as lost only if they touch an island.
