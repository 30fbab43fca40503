# Notes

## Open questions about the spec
None.

## Rules that must always hold
1. No item moves past more items in one step than I allowed.
2. Two items that are already in the order I want are never reversed.
3. A series gets as far as it should, so long as the range lets any held newcomers wait. It does if `under` is left out or is at least their number, or if there's only one and the limit on changes is at least 2.
   - If nothing that I hold is in the list at the start, and the limits on moves and changes are positive, it ends at exactly the order I want, unless "no room to replace" is in the way at the start.
   - If I hold one newcomer at most, it ends with just the obstacles that it began with.
4. An item that I hold stays in its row, and nothing passes it.
5. No more items arrive and leave in one step than I allowed. Only wanted items arrive, and none is ever shown twice. Only unwanted ones leave, even if I call a wanted one urgent.
6. The top of the list is settled first, except as rules 9 and 10 need. An arrival doesn't get in the way of an item that I want above it.
7. If the list can't get any closer to the order I want within its range, I'm told so, and told what's in the way. Each obstacle is real. It's only blocked when nothing can move, and never because an arrival is kept back.
8. A step never takes the list's length out of its range, or further out than it was.
9. An urgent item that can leave in a step is never kept waiting by a change that isn't urgent. Holds and the range (rules 4 and 8) win over urgency, however long that keeps an urgent item showing. A board of fixed length isn't left a row short for one.
10. If I hold no newcomer, the same urgent items are gone at the end of a series, whichever limit of 2 or more I put on changes. Arrivals may be kept back for that.

## Other rules that a user would notice
README.md says what a side, a partner, a held newcomer, "due" and "kept back" mean.

### Swaps and arrivals
- An item that's waiting to leave counts against the limit on moves.
- An arrival that isn't held appears below a more important item that's still rising, and then climbs. With nothing held, it otherwise appears in its wanted row, unless `under` is given and an unwanted item is still above it.
- An arrival goes above any neighbors that are waiting to leave. It only goes above a held one by replacing another.
- Where an arrival and a departure are due at the same place, the one that takes the list toward its wanted length goes first, or the arrival if it has that length. Only the last side is counted, since the others can't change their lengths. The urgent items that leave count as gone. An arrival that's due there counts toward the wanted length even if it's kept back or is a held newcomer that's waiting.
- A change that's kept back, or is waiting for a partner or for its row, uses none of the limit. Swaps and lower changes go ahead.

### Held items
- Holding an item that's neither listed nor wanted has no effect.
- An arrival never goes to another side than the one where it's due. From `x h a` to `a n h`, with `h` held, the list stops at `x h a n`.
- If a limit of 1 can't cover a replacement above a held item, a lower change may use it.
- A held newcomer only arrives on the side of its wanted row. It keeps waiting if it has nothing to replace there, or if urgent items leave too little of the limit for that. So a list can be blocked while one is waiting.
- Once a held newcomer's row is ready, or under the exception, it can be a partner like any other arrival on that side. An urgent item that has no other partner waits until then.

### The range
- The range is of the whole list's length, even if held items keep a part of it from changing. A held newcomer that's waiting counts toward the wanted length, and not toward the list's.
- If a list starts a step outside its range, the range is stretched just far enough, for the whole of that step.
- On the last side, a change's partner is the highest opposite change that's still due there. If there's none, or only one change is left, it waits.

### Urgent items
- Neither the order in which they're named nor a repeat matters.
- One that needs a partner takes the highest arrival that's due on its side. If there's none, or only one change is left, it waits, and lower urgent items go ahead.
- An arrival that's due on both sides of a held item is an urgent item's partner before it's any other's. If several are due there, those that arrive still do so in their wanted order.
- An arrival that's due on both sides of a held item is kept back for an urgent item above that, even if it would have made room for one below. So the lower one may leave later.
