# Reviews

## 2027-01-09, at 6482a91
No bug found.

### What I tried
All of it went through programs that import the package, as a user's would.
- About 770,000 random series of up to 40 items, mixing held items, held newcomers, ranges, urgent items, empty lists, and limits from 0 to the largest Int. Each series matched `next_step` called step by step, and didn't change when urgent names were repeated, reordered, wanted, held or unlisted. Obstacles came in order, and removing them let the list settle.
- For those with nothing held, each step's arrivals and departures matched a plain version that I wrote from the tickets. Arrivals landed where README.md says, and the highest item that was out of place rose at full speed.
- The same series with nothing urgent, and with one more change allowed. The highest urgent item never left later for being urgent. The first and third cases below also turned up this way.
- Single steps on 250,000 and a million items: shuffled, reversed, rotated, all replaced, all held, all urgent and all held newcomers. The time grew about as the length did, to 1.2 s at most with reading and printing. Ids that share their low bits were no slower. A series on 2,000 items took about 2,000 steps and 0.2 s.
- Repeated items, names that aren't ASCII, and a release with nine other types of item, among them tuples, lists, optionals and a record.

### Cases that the owner has since decided
The first is fixed. The others stay as they are, and README.md or NOTES.md has their rules. In each, `u` and `v` are urgent, and the limit on moves is 1.

1. **A higher limit on changes can leave an urgent item showing.** From `u v h a` to `m n a`, with `h` held and 2 changes, the series is `m v h a`, `m n h a`, so both are gone in two steps. With 3 changes it stops at `m v h n a`, and `v` stays until `h` is released. The spare change brought in `n`, which `v` needed as its partner. The ticket's rule 3 gives that change to others, but it also says that an urgent item is never kept waiting by a change that isn't urgent. Decided: such an arrival is now kept back.
2. **On a board of fixed length, holding an urgent item's only replacement keeps the urgent item showing until the rest is sorted.** From `u c b a` to `a b c n`, with 2 changes and `over` and `under` both 0, `u` leaves in the first step. With `n` held, it leaves in the fourth and last. On 1,000 shuffled top-20 boards, that took a median of 14 steps, and up to 22. If another held item is in the way, it stays until one of them is released: `u b a h c` to `a b n c h`, with `n` and `h` held, stops at `u a b h c`. Decided: a held newcomer that's waiting is nobody's partner.
3. **Calling an item urgent can block a series that would have settled.** From `x a u` to `a n`, with `n` held, 1 change and `under: 0`, it stops at `x a n`, blocked by `n`. With nothing urgent, it settles. `u` used the one spare row that `x` needed. You accepted that a held newcomer with no room may land in the wrong row, but that was before there were urgent items. Decided: that's a limit of held newcomers.
4. **A hold or the range can keep an urgent item showing for a long time.** From `u a h b` to `a h b n`, with `h` held, `u` stays until `h` is released, whatever the limit. From `u` alone to 20 new items, with 1 change and `under: 0`, it leaves in step 21. The ticket doesn't mention holds or the range. Decided: they win over urgency.

The other gaps that README.md and NOTES.md name behave as they say, and you've accepted them in earlier tickets.

## 2027-01-09, second review, at ec0b9e8
No bug found.

### What I tried
I looked where the review above didn't, again through programs that import the package.
- 200,000 steps with both held and urgent items, against a search of every choice of departures and arrivals that the holds, the limit and the range allow. No choice would have taken off more urgent items, or higher ones.
- 400,000 series against the package as it was before urgent items (b5e6b40). With none urgent, the answers were the same, and the times were about the same on 200 to a million items. Holding an item that's neither listed nor wanted changed nothing, and the largest Int for `over` or `under` was the same as leaving it out.
- A program written for that older package, which passes `next_step` by name, stores it, and has claims about its call. It was released with no change.
- Releases as JavaScript and as WebAssembly. Both matched the native build on 70,000 series, with limits up to the largest Int, and took under a second for a step on 200,000 items.
- 20,000 live top-20 boards, with the wanted order, the limits and the held and urgent items changing over 40 steps. Each kept its 20 rows, and settled once nothing was held.
- A release with 19 types of item, among them a recursive variant, a record with a `where`, a Frozen, a Decimal, a Uuid and a big integer. `stet prove deps` passes in an importer too.

### Cases that the owner has since decided
They all stay as they are, and README.md or NOTES.md has their rules. In the first three, `u`, `v` and `w` are urgent, and the limit on moves is 1.

1. **Held newcomers can trap an urgent item, though nothing listed was held.** From `u v a` to `a m n`, with `m` and `n` held, 2 changes, and `over` and `under` both 0, it stops at `v a m`, blocked by `m`. The package put `m` below `v`, so `v` shows until `m` is released. With nothing held, it's gone in two steps. One newcomer is enough with 1 change: `u a` to `a n`, with `n` held and `under: 0`, stops at `u a n`. You accepted that a held newcomer with no room may land in the wrong row, but here the cost is that spam stays. Decided: that's a limit of held newcomers.
2. **On a board of fixed length, a hold above an urgent item can keep it showing.** From `a h u` to `n a h`, with `h` held, 2 changes, and `over` and `under` both 0, nothing moves, since `u`'s only partner is due on the other side of `h`. I replaced one urgent item on each of 1,000 top-20 boards, with a random item above it held. On 273 it stayed until the hold was released. With `under: 1`, it left in the first step on all of them. Decided: holds and the range win over urgency.
3. **A higher limit on changes can leave an urgent item showing even when no change is left over.** From `u v h w i` to `m n p`, with `n`, `h` and `i` held, 2 changes take off all three urgent items in three steps. With 4 changes it stops at `m p h w i`. Since `n` was still waiting, `v` took `p`, which was `w`'s only partner. The first review's case 1 only shows this for an odd limit, so keeping back an odd change wouldn't cure all of it. It's rare, and I only saw it with a held newcomer. Decided: that's a limit of held newcomers.
4. **Two costs that README.md names grow quickly.** With the largest Int for `moves`, one step took 14 s on 100,000 shuffled items and 131 s on 300,000, though its answer is just the wanted order. And a `series` that lifts the last of 5,000 items to the top, with 1 move, took 1.7 GB for Texts of 36 bytes, against 71 MB for 1,000. Decided: these costs are accepted.
