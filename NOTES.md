# Notes

## Open questions about the spec
None.

## Rules that must always hold
1. No item moves past more items in one step than I allowed.
2. Two items that are already in the order I want are never reversed.
3. A series gets as far as it should, so long as the range lets any held newcomers wait. It does if `under` is left out or is at least their number, or if there's only one and the limit on changes is at least 2.
   - If nothing that I hold is in the list at the start, and the limits on moves and changes are positive, it ends at exactly the order I want, unless "no room to replace" is in the way at the start.
   - If I hold one newcomer at most, it ends with just the obstacles that it began with.
4. An item that I hold stays in its row, and nothing passes it.
5. No more items arrive and leave in one step than I allowed. Only wanted items arrive, and none is ever shown twice. Only unwanted ones leave, even if I call a wanted one urgent.
6. The top of the list is settled first, except as rules 9 and 10 need. An arrival doesn't get in the way of an item that I want above it.
7. If the list can't get any closer to the order I want within its range, I'm told so, and told what's in the way. Each obstacle is real. It's only blocked when nothing can move, and never because an arrival is kept back.
8. A step never takes the list's length out of its range, or further out than it was.
9. An urgent item that can leave in a step is never kept waiting by a change that isn't urgent. Holds and the range (rules 4 and 8) win over urgency, however long that keeps an urgent item showing. A board of fixed length isn't left a row short for one.
10. If I hold no newcomer, the same urgent items are gone at the end of a series, whichever limit of 2 or more I put on changes. Arrivals may be kept back for that.

## Other rules that a user would notice
- Holding an item that's neither listed nor wanted has no effect.
- Held means the same row, and that nothing passes. So an arrival or a departure above a held item waits until it can be paired with its opposite.
- Arrivals and departures share one limit and count one each. So a limit of 1 replaces nothing above a held item.
- An item that's waiting to leave counts against the limit on moves. It has no wanted place, so it only gives way to an item that has to get past something above it.
- An arrival that isn't held appears below a more important item that's still rising, and then climbs.
- An arrival never goes to the other side of a held item from where it's due. From `x h a` to `a n h`, with `h` held, the list stops at `x h a n`.
- An arrival is due at the place that has as many survivors above it as it has in the wanted order. That decides when it arrives, and on which side of each held item. On that side, it appears just below the last item that's wanted above it, or at the top if there's none.
- Where an arrival and a departure are due at the same place, the one that takes the list toward its wanted length goes first, or the arrival if it has that length. Only the part below the last held item is counted, since the rest can't change its length. A held newcomer that's waiting counts toward the wanted length of that part if it's due there.
- An arrival goes above any neighbors that are waiting to leave. It only goes above a held one by replacing another. A held newcomer that can't do that keeps waiting, since the other side isn't its wanted row.
- If a limit of 1 can't cover a replacement above a held item, a lower change may use it, and the held item is what's reported as the obstacle.
- The range is of the whole list's length, even if held items keep a part of it from changing. A held newcomer that's waiting counts toward the wanted length, and not toward the list's.
- Below the last held item, a change that would take the length out of its range is paired with the highest opposite change that's still due there. If there's none, or only one change is left, it waits and lower changes go ahead. Swaps don't wait for it.
- A held newcomer that's waiting for its row is nobody's partner, not even an urgent item's. Once its row is ready, or under the exception, it's paired like any other arrival. So an urgent item that has no other partner waits as long as it does.
- An arrival that's due on both sides of a held item is an urgent item's partner before it's any other's. If several are due there, those that arrive still do so in their wanted order.
- An arrival that's due on both sides of a held item is kept back for an urgent item above that, even if it would have made room for one below. So the lower one may leave later.
- A held newcomer whose row is ready waits if urgent items leave too little of the limit for it to arrive in that row. It's no partner for one on the other side of a held item.
- No list is refused for its length. The costs in time and memory that README.md gives are accepted.
- Obstacles are listed with the held items first, from the top down, and then the limits. "No room to replace" is last. With a limit of 0 on changes, it's reported beside "no changes allowed".
