# Reviews

## 2027-01-09, at 6482a91
No bug found.

### What I tried
All of it went through programs that import the package, as a user's would.
- About 770,000 random series of up to 40 items, mixing held items, held newcomers, ranges, urgent items, empty lists, and limits from 0 to the largest Int. Each series matched `next_step` called step by step, and didn't change when urgent names were repeated, reordered, wanted, held or unlisted. Obstacles came in order, and removing them let the list settle.
- For those with nothing held, each step's arrivals and departures matched a plain version that I wrote from the tickets. Arrivals landed where README.md says, and the highest item that was out of place rose at full speed.
- The same series with nothing urgent, and with one more change allowed. The highest urgent item never left later for being urgent. The first and third cases below also turned up this way.
- Single steps on 250,000 and a million items: shuffled, reversed, rotated, all replaced, all held, all urgent and all held newcomers. The time grew about as the length did, to 1.2 s at most with reading and printing. Ids that share their low bits were no slower. A series on 2,000 items took about 2,000 steps and 0.2 s.
- Repeated items, names that aren't ASCII, and a release with nine other types of item, among them tuples, lists, optionals and a record.

### For the owner to decide
README.md or NOTES.md allows each of these, but they could hurt a user. In each, `u` and `v` are urgent, and the limit on moves is 1.

1. **A higher limit on changes can leave an urgent item showing.** From `u v h a` to `m n a`, with `h` held and 2 changes, the series is `m v h a`, `m n h a`, so both are gone in two steps. With 3 changes it stops at `m v h n a`, and `v` stays until `h` is released. The spare change brought in `n`, which `v` needed as its partner. The ticket's rule 3 gives that change to others, but it also says that an urgent item is never kept waiting by a change that isn't urgent. Should an arrival be kept back for an urgent item that will need it? This is the open question in NOTES.md.
2. **On a board of fixed length, holding an urgent item's only replacement keeps the urgent item showing until the rest is sorted.** From `u c b a` to `a b c n`, with 2 changes and `over` and `under` both 0, `u` leaves in the first step. With `n` held, it leaves in the fourth and last. On 1,000 shuffled top-20 boards, that took a median of 14 steps, and up to 22. If another held item is in the way, it stays until one of them is released: `u b a h c` to `a b n c h`, with `n` and `h` held, stops at `u a b h c`. Should a waiting held newcomer be allowed to partner an urgent item?
3. **Calling an item urgent can block a series that would have settled.** From `x a u` to `a n`, with `n` held, 1 change and `under: 0`, it stops at `x a n`, blocked by `n`. With nothing urgent, it settles. `u` used the one spare row that `x` needed. You accepted that a held newcomer with no room may land in the wrong row, but that was before there were urgent items.
4. **A hold or the range can keep an urgent item showing for a long time.** From `u a h b` to `a h b n`, with `h` held, `u` stays until `h` is released, whatever the limit. From `u` alone to 20 new items, with 1 change and `under: 0`, it leaves in step 21. The ticket doesn't mention holds or the range. Should they win over urgency, even for spam?

The other gaps that README.md and NOTES.md name behave as they say, and you've accepted them in earlier tickets.
