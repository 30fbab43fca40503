# reorder
Eases a live list from its current order into a new one, a small step at a time, so that its readers don't lose their place. Each step swaps only neighbors that are the wrong way around, settles the top of the list first, and lets only a few items arrive or leave.

Add it to a Stet program with `stet add DIR lists/reorder`, where DIR is this folder. That program's first release proves the package again for its own type of item, which takes about half a minute.

```stet
import lists/reorder { Limits }

fn main() {
  current: List<Text> = ["d", "c", "b", "a", "old"]
  wanted: List<Text> = ["a", "new", "b", "c", "d"]
  all = reorder.series(current, wanted, Limits { moves: 1, changes: 1 })
  for order in all.orders { Console.print(order.join(" ")) }
  if all.ending is :blocked(obstacles) { Console.print("{obstacles.size} things are in the way") }
}
```
```text
d c b a old
c d a new b old
c a d new b
a c new d b
a new c b d
a new b c d
```
demo/main.stet shows a live list that takes one step at a time, with an item held.

## A board of fixed length
With `over: 0` and `under: 0`, a board keeps its length, since each arrival is paired with a departure. That needs `changes` of at least 2.

```stet
import lists/reorder { Limits }

fn main() {
  current: List<Text> = ["a", "b", "x", "y"]
  wanted: List<Text> = ["m", "n", "a", "b"]
  all = reorder.series(current, wanted, Limits { moves: 1, changes: 2 }, over: 0, under: 0)
  for order in all.orders { Console.print(order.join(" ")) }
}
```
```text
a b x y
m a b y
m n a b
```

## Urgent items
An item that has to go at once, such as spam, can be named as `urgent`. If it's listed and unwanted, it leaves ahead of other arrivals and departures, even higher ones.

```stet
import lists/reorder { Limits }

fn main() {
  current: List<Text> = ["a", "b", "c", "spam"]
  wanted: List<Text> = ["m", "n", "a", "b", "c"]
  all = reorder.series(current, wanted, Limits { moves: 1, changes: 1 }, urgent: ["spam"])
  for order in all.orders { Console.print(order.join(" ")) }
}
```
```text
a b c spam
a b c
m a b c
m n a b c
```
Urgency doesn't override a hold or the range. For an item to go as soon as `changes` covers it, leave `under` out, and hold neither it nor anything below it. Unless a newcomer is held, any `changes` of 2 or more takes off the same urgent items in the end.

## Calls
| Call | What it returns |
|-|-|
| `next_step(current, wanted, limits, held = [], over = none, under = none, urgent = [])` | A `Step`, with the `order` to show next and a `status` of `:settled`, `:moving` or `:blocked(obstacles)`. |
| `series(current, wanted, limits, held = [], over = none, under = none, urgent = [])` | A `Series`, with all the `orders`, starting with the current one, and an `ending` of `:settled` or `:blocked(obstacles)`. |

An item is any value that can be a Map's key and doesn't borrow, such as an id or a Text, but not a Str. Both calls fail with `Duplicate` if either order has an item twice. They keep nothing between calls, so the wanted order, the limits and the held and urgent items can all change at any step.

- **`limits.moves`** is how many others any one item may move past in a step. Being passed counts too. Shifting because an item above has arrived or left doesn't.
- **`limits.changes`** is how many items may arrive and leave in a step, counted together. Urgent items go first, and then the highest changes. If nothing is held, an arrival appears just below the last item that's wanted above it. That's its wanted row, unless one of those is still on its way up, or `under` is given and an unwanted item is still above it.
- **An arrival is due** at the place that has as many of the list's wanted items above it as it has in the wanted order. A held newcomer is only due in its wanted row, once the rows above that hold the right items.
- **`over` and `under`** are how many rows longer and shorter than the wanted order the list may be. Each is 0 or more, or is left out for no limit. Together they give a *range* of lengths, and if the list starts a step outside it, it's stretched just far enough for that step. Below the last held item, a change that would take the length out of range is paired with the highest opposite change that's due there, and they count as two. If there's none, or only one change is left, it waits. It then uses none of `changes`, and swaps and lower changes go ahead.
- **A held item** stays in its row. Nothing passes it, and it doesn't leave. Above it, an item can only arrive as another leaves, which needs `changes` of at least 2.
- **A held newcomer** is an item that's held and wanted, but isn't listed yet. It waits until a step starts with just the items that are wanted above it in the rows above its wanted row, in any order. It then arrives like any other item, but only into that row, and is held from then on. While it waits it isn't an obstacle, it uses none of `changes`, and lower changes go ahead. It counts toward the wanted length but not the list's, and is nobody's partner. There's one exception. If a step would otherwise change nothing and there's no obstacle to report, held newcomers arrive as if they weren't held, though still within the range.
- **An urgent item** counts toward `changes` like any departure. If that doesn't cover them all, the highest in the current order go first. What's left goes to the other changes, and for a tie, the urgent items that leave count as gone. One that's above a held item, or that the range has no room for, takes the highest arrival that's due on its side of the held items as a partner, and the pair counts as two. If there's none, or only one change is left, it waits. It then uses none of `changes`, and lower urgent items and other changes go ahead. Naming an item has no effect if it's wanted, held or not listed, and neither the order of the names nor a repeat matters.
- **An arrival is kept back** if an urgent item may need it as a partner in a later step. That only happens when a held item is listed, `changes` is at least 2, and the urgent items that leave and their partners use all of it but one. Each urgent item that's unwanted, isn't held and stays then keeps back all the arrivals that are still due on its side of the held items. One that's below the last held item only does so if the step starts with the list more than `under` rows shorter than the wanted order, since otherwise an arrival makes room for it. An arrival that's kept back waits for that step. It uses none of `changes`, and still counts toward the wanted length for a tie. The last change goes to the highest other change that fits.
- **Blocked** means that the order isn't the wanted one and no step can change it. Until then, whatever can move does. The obstacles are `:held(item)` for each held item that's in the way, `:no_moves_allowed` or `:no_changes_allowed` for a limit of 0 that is, and last of all `:no_room_to_replace`. A held item is in the way if it has to leave or change rows, if another has to get past it, or if one above it has to leave and `changes` is less than 2. There's no room to replace if `over` and `under` are both 0, `changes` is less than 2, a listed item is unwanted and a wanted one isn't listed. A list can be blocked while a held newcomer is still waiting.

Because of that exception, two or more held newcomers above a listed held item can still block a series that had nothing in its way. From `x y a h` to `a n m h`, with `n`, `m` and `h` held and 2 changes, it stops at `y a n h`, blocked by `n`.

A held newcomer waits for the unwanted items above it to leave, and the range may keep them in. So there's only *room for held newcomers* if `under` is left out or is at least their number, or if there's just one and `changes` is at least 2. Otherwise one may land in the wrong row and block the series. From `x a` to `a n`, with `n` held, 1 change, `over: 1` and `under: 0`, it stops at `x a n`, blocked by `n`.

Held newcomers can also keep urgent items showing. In these examples `u`, `v` and `w` are urgent.
- One that has no room can land below an urgent item, which then stays. From `u v a` to `a m n`, with `m` and `n` held, 2 changes, and `over` and `under` both 0, the list stops at `v a m`.
- If there's no room for one, calling an item urgent can block a series that would have settled. From `x a u` to `a n`, with `n` held, 1 change and `under: 0`, it stops at `x a n`.
- While one waits, an urgent item may take a lower one's only partner, so a higher limit can still leave more showing. From `u v h w i` to `m n p`, with `n`, `h` and `i` held, `w` leaves with 2 changes but not with 4.

A step takes time in proportion to the number of items plus the number of swaps. With `moves: 3`, that was 0.15 ms for a thousand shuffled items and 0.23 s for a million. With no real limit on moves it's quadratic, and 100,000 shuffled items took 11 s. `series` keeps every order in memory, so for a long list, call `next_step` as each one is needed.

## What's proved
These hold for `next_step`, and for every step of a `series`.
- No item moves past more others than `limits.moves`.
- A held item keeps its row, even as others arrive and leave. It passes none and is passed by none.
- Two items that are in their wanted order stay in it.
- No more items arrive and leave than `limits.changes`. Only wanted items arrive, no wanted or held item leaves, and no item is listed twice.
- The list's length doesn't leave its range, or go further out than it was. With `over` and `under` both 0, a series that starts at the wanted length keeps it throughout.
- An arrival never appears above an item that's wanted above it, unless that item is held or a held item is between them.
- A held newcomer only arrives once the rows above its wanted row hold the right items, and only into that row, unless the step starts with nothing else that can move and no obstacle.
- Calling a wanted or held item urgent never takes it off the list.

These are about urgent items that are listed, unwanted and not held.
- With nothing held and no `under`, `next_step` takes off the highest ones, as many as `limits.changes` allows.
- With nothing held and any range, `next_step` takes off an item that's the only one named as urgent, if the list has its wanted length and `limits.changes` is at least 2.
- In a step where one stays, nothing leaves from its side of the held items except higher urgent items.
- One that stays had a reason to, in that step. Either the higher urgent items and their partners used up `limits.changes`, or it needed a partner itself, because of the range or a held item below it.
- If it needed a partner and they left it two changes, there's none to spare. Every arrival that was due on its side has arrived, and if nothing below it is held, the list has ended up as short as its range allows. That no other change took its partner from across a held item is only tested.
- In a step where one stays and `limits.changes` is at least 2, no arrival that was due on its side appears below the next held item. If it has a held item above it and none below, and the list starts the step more than `under` rows short, the list doesn't grow.

Nothing more is proved about how long an urgent item waits, or about which ones are gone at the end of a series.

These are about how a call ends.
- Both calls always return.
- If no held item is listed, `moves` and `changes` are positive, and "no room to replace" isn't in the way, `next_step` isn't blocked. From such a start, `series` ends at exactly the wanted order, if there's room for any held newcomers.
- With one held newcomer at most, and room for it, `series` ends with just the obstacles that it began with. So it settles if it began with none.
- `:settled` is reported exactly when the order is the wanted one. Otherwise `next_step` reports `:blocked` exactly when it left the order as it was.
- `:blocked` is only reported when nothing can move, so keeping an arrival back never causes it. If moves are allowed, no two wanted items are the wrong way around, unless one is held or a held item is between them. If a change is allowed, nothing that the range has room for is due to arrive or leave below the last held item. If two are, no item can be replaced by an arrival that's due on the same side of every held item.
- A blocked list has at least one obstacle, and exactly those that Blocked describes above are reported.
- Each obstacle is real. While the limits, the range and the held items stay the same, no series that keeps the first five rules above could get from the blocked order to the wanted one, however its steps were chosen.
- A call fails only if an order repeats an item, and then always does. No call panics, though one can run out of memory.

All of these hold whichever items are urgent. Two things that you might expect among them are only tested.
- A step is proved to do something if it can. But apart from urgent items, nothing is proved about how much it does, or that it settles the top first.
- Where a list ends up is proved for `series`, but not for calling `next_step` again and again.

The claims are in reorder.stet and proved.stet, and src/rules.stet defines their words. Here the first file's are proved for items that are Texts, and the second's for Ints. A program that relies on a claim proves it for its own type. None of them is checked at run time.

## What's only tested
- The top comes first, in swaps and in changes, even with items held or waiting to leave. Only an urgent item and its partner go out of turn, and only a held newcomer that's waiting, an arrival that's kept back or a change that has no room is passed over.
- A step makes as many swaps and changes as it may. A held newcomer that's waiting uses none of the limit, and counts toward the wanted length.
- A change is only paired if it doesn't fit by itself, and then with the highest opposite one. One that has no room uses none of the limit.
- Which arrival is an urgent item's partner, and that no other change takes it when it's due on both sides of a held item.
- If no newcomer is held, the same urgent items are gone at the end of a series, whichever limit of 2 or more is put on changes.
- No arrival is kept back but those described above. One that is uses none of the limit, and counts toward the wanted length.
- For a tie, an urgent item that leaves counts as gone. Naming one that's wanted, held or not listed changes nothing, and nor does the order of the names or a repeat.
- Where held newcomers land under the exception, if there are two or more or there's no room for them.
- An arrival appears no lower than it has to. With nothing held, the highest item that's out of place rises at full speed, whatever arrives.
- An item that's waiting to leave never rises, and is only passed by one that has to get past something above it.
- Once the obstacles are removed, nothing else that is in the list blocks it.
- The obstacles are listed in order, each of them once.
- `series` gives the same orders as calling `next_step` again and again.
- `Duplicate` has the row of the first repeat.
- A program that imports the package can be released, even under `must not panic` (test/import.sh).
- A step on 100,000 items ends within a test's time limit. The times above were measured by hand.

tests/model.tests compares each step with a slow, plain version, on every way to list and hold four items and on random lists of up to 24, with and without a range and urgent items. The other files in tests/ try the rules one at a time, without it. For swaps, each step of five items is compared with every order that the rules allow.
