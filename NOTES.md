# Notes

## Open questions about the spec
- **Where should an arrival appear while a more important item is still rising?** We put it below that item, so that the top settles first, and it then climbs to its row. The alternatives are to show it in its wanted row at once, which can delay the first place by a step for each arrival, or to keep it out until its row is clear, which may be never if the wanted order keeps changing.
- **Should an item that's held before it arrives be held once it appears?** We take it that it should, so a series can block itself. From `b c a` to `a n b c`, with `n` held and both limits 1, it ends blocked at `a b n c`, though it would settle if `n` arrived last. The alternatives are to keep such an item out until nothing has to pass its row, or to have `series` hold only the items that it starts with.
- **Does "held still" mean the same row, or just that nothing passes?** We take it to mean both. So an arrival or a departure above a held item waits until it can be paired with its opposite.
- **Do arrivals and departures share one limit?** We take it that they do, and that each counts as one. So a limit of 1 can't replace an item above a held one.
- **Is an item that's waiting to leave a survivor?** For the limit on movement we count it as one, which is the stricter reading. It has no wanted place, so it only gives way to an item that has to get past something above it.
- **Could an arrival go to the other side of a held item from where it's due, to get a list unblocked?** We take it that it can't. So "blocked" means that no wanted items can be swapped and no change can be made where it's due. From `x h a` to `a n h`, with `h` held, the list stops at `x h a n`, and `n` doesn't replace `x`.

## Rules that must always hold
1. No item moves past more items in one step than I allowed.
2. Two items that are already in the order I want are never reversed.
3. If I hold nothing and both limits are positive, the series ends at exactly the order I want.
4. An item that I hold stays in its row, and nothing passes it.
5. No more items arrive and leave in one step than I allowed. Only wanted items arrive, only unwanted ones leave, and none is ever shown twice.
6. The top of the list is settled first. An arrival doesn't get in the way of an item that I want above it.
7. If the list can't get any closer to the order I want, I'm told so, and told what's in the way.

## Other rules that a user would notice
- Holding an item that isn't in the list has no effect, and doesn't keep it out. If it arrives, it's held from then on.
- An arrival is due at the place that has as many survivors above it as it has in the wanted order. That decides when it arrives, and on which side of each held item. On that side, it appears just below the last item that's wanted above it, or at the top if there's none.
- Where an arrival and a departure are due at the same place, the one that takes the list toward its wanted length goes first, or the arrival if it has that length. Only the part below the last held item is counted, since the rest can't change its length.
- An arrival goes above any neighbors that are waiting to leave. It only goes above a held one by replacing another.
- If a limit of 1 can't cover a replacement above a held item, a lower change may use it, and the held item is what's reported as the obstacle.
- Obstacles are listed with the held items first, from the top down, and then the limits.
