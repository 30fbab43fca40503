# reorder
A live list that reshuffles all at once makes its readers lose their place. This package eases a list, such as a leaderboard or a feed, from its current order into the one that you want, a small step at a time. Each step swaps only neighbors that are the wrong way around, settles the top first, and lets only a few items arrive or leave.

Add it to a Stet program with `stet add DIR lists/reorder`, where DIR is this folder. Your first release then proves the package again for your own type of item, which takes about half a minute.

## Easing a live list
On each tick, pass `next_step` the order that's showing and the order that you want, and show the order that it returns.

```stet
import lists/reorder { Limits }

fn main() {
  var showing: List<Text> = ["d", "c", "b", "a", "old"]
  wanted: List<Text> = ["a", "new", "b", "c", "d"]
  loop {
    step = reorder.next_step(showing, wanted, Limits { moves: 1, changes: 1 })
    showing = step.order
    Console.print(showing.join(" "))
    match step.status {
      :moving => continue
      :settled => Console.print("settled")
      :blocked(obstacles) => Console.print("{obstacles.size} things are in the way")
    }

    break
  }
}
```
```text
c d a new b old
c a d new b
a c new d b
a new c b d
a new b c d
settled
```

Two limits decide how big a step is.
- **`moves`** is how many others any one item may move past. Being passed counts too, but shifting because an item above has arrived or left doesn't.
- **`changes`** is how many items may arrive and leave, counted together. The highest changes are made first.

The status is `:settled` once the order is the wanted one, and `:moving` while there's more to do. It's `:blocked` if the order isn't the wanted one and no step can change it.

The package keeps nothing between calls, so any argument can change from one step to the next. An item is any value that can be a Map's key and doesn't borrow, such as an id or a Text, but not a Str. A call fails with `Duplicate` if either order has an item twice.

To get all the steps at once, call `series` with the same arguments. It returns all the `orders`, starting with the current one, and an `ending` of `:settled` or `:blocked(obstacles)`.

## Options
Both calls take four more arguments, which you can leave out.

```
next_step(current, wanted, limits, held = [], over = none, under = none, urgent = [])
```

### Holding an item still
An item that you name in `held`, such as the one under the reader's pointer, stays in its row. Nothing passes it, and it doesn't leave. Above it, an item can only arrive as another leaves, which needs `changes` of at least 2. demo/main.stet shows a list with an item held.

The held items cut the list into parts, which this page calls *sides*. Two rows are on the same side if no held item is between them.

An item that's held and wanted, but isn't listed yet, is a *held newcomer*. It waits until it can arrive straight into its wanted row, and is held from then on.

### Limiting the list's length
`over` and `under` are how many rows longer and shorter than the wanted order the list may be. Each is 0 or more, or is left out for no limit. The lengths that they allow are the list's *range*. A list that starts outside its range never goes further out.

If a change would take the length out of range, it's made together with an opposite change, which is its *partner*. The pair counts as two changes. So with both limits at 0 and `changes` of at least 2, a board keeps its length.

```stet
import lists/reorder { Limits }

fn main() {
  current: List<Text> = ["a", "b", "x", "y"]
  wanted: List<Text> = ["m", "n", "a", "b"]
  all = reorder.series(current, wanted, Limits { moves: 1, changes: 2 }, over: 0, under: 0)
  for order in all.orders { Console.print(order.join(" ")) }
}
```
```text
a b x y
m a b y
m n a b
```

### Taking an item off first
Name an item in `urgent` if it has to go at once, as spam does. It then leaves ahead of other arrivals and departures, even higher ones. It still counts toward `changes`, and if that doesn't cover all the urgent items, the highest go first. Naming an item has no effect if it's wanted, held or not listed.

```stet
import lists/reorder { Limits }

fn main() {
  current: List<Text> = ["a", "b", "c", "spam"]
  wanted: List<Text> = ["m", "n", "a", "b", "c"]
  all = reorder.series(current, wanted, Limits { moves: 1, changes: 1 }, urgent: ["spam"])
  for order in all.orders { Console.print(order.join(" ")) }
}
```
```text
a b c spam
a b c
m a b c
m n a b c
```

Urgency doesn't override a hold or the range. If an urgent item is above a held one, or the list can't get shorter, it needs an arrival on its side as a partner, and it stays until there is one. For an item to go as soon as `changes` covers it, leave `under` out, and hold neither it nor anything below it.

## When a list is blocked
Until a list is blocked, whatever can move does. Then it's given these obstacles, in this order.

| Obstacle | When it's reported |
|-|-|
| `:held(item)` | The item has to leave or change rows, another has to get past it, or one above it has to leave and `changes` is less than 2. These are listed from the top down. |
| `:no_moves_allowed` | Some items are out of order, and `moves` is 0. |
| `:no_changes_allowed` | An item has to arrive or leave, and `changes` is 0. |
| `:no_room_to_replace` | One item has to leave and another to arrive, `over` and `under` are both 0, and `changes` is less than 2. |

## What's proved
These hold for `next_step`, and for every step of a `series`, whichever items are urgent.
- No item moves past more others than `moves`.
- A held item keeps its row. It passes none and is passed by none.
- Two items that are in their wanted order stay in it.
- No more items arrive and leave than `changes`. Only wanted items arrive, no wanted or held item leaves, and no item is listed twice.
- The list's length doesn't leave its range, or go further out than it was. With `over` and `under` both 0, a series that starts at the wanted length keeps it.
- An arrival never appears above an item that's wanted above it, unless that item is held or is on another side.

These are about how a call ends.
- Both calls always return, and fail exactly when an order repeats an item. Neither panics, though either can run out of memory.
- If nothing is held, both limits are positive and `:no_room_to_replace` doesn't apply, `series` ends at exactly the wanted order. From such a start `next_step` isn't blocked, even if newcomers are held.
- `:settled` is reported exactly when the order is the wanted one. Otherwise `next_step` reports `:blocked` exactly when it left the order as it was.
- A list is only blocked when nothing can move. The limits, the range and the held items then allow no swap, and let no item leave or arrive in its place, either alone or with a partner. "Where an arrival goes" says which place that is.
- A blocked list has at least one obstacle, and exactly those in the table are reported.
- Each obstacle is real. While the limits, the range and the held items stay the same, no steps that keep the first five rules above could reach the wanted order.

These are about urgent items that are listed, unwanted and not held.
- With nothing held and no `under`, `next_step` takes off the highest ones, as many as `changes` allows.
- With nothing held and any range, `next_step` takes off an item that's the only one named, if the list has its wanted length and `changes` is at least 2.
- In a step where one stays, nothing leaves from its side except higher urgent items. Either the urgent items above it and their partners used up `changes`, or it needed a partner itself.

A few more things are proved about the rare cases, and are given with them below. The claims are in reorder.stet and proved.stet, and src/rules.stet defines their words. Here the first file's are proved for Texts, and the second's for Ints. A program that relies on a claim proves it for its own type. None of them is checked at run time.

## What's only tested
A step is proved to do something if it can. Apart from urgent items, how much it does and what it chooses are only tested.
- The top comes first, in swaps and in changes, and a step makes as many of both as it may. With nothing held, the highest item that's out of place rises at full speed.
- An arrival appears no lower than it has to. An item that's waiting to leave never rises, and is only passed by one that has to get past something above it.
- A change only gets a partner if it doesn't fit by itself, and one that waits uses none of the limit. Partners are chosen and ties are settled as NOTES.md says.
- Unless a newcomer is held, any `changes` of 2 or more takes off the same urgent items by the end of a series. Nothing is proved about how many steps an urgent item waits.
- Naming an item as urgent changes nothing if it's wanted, held or not listed.
- `series` gives the same orders as calling `next_step` again and again. Where a list ends up is only proved for `series`.
- The obstacles are listed in order and once each, and when they're removed, nothing else that's in the list blocks it.
- `Duplicate` has the row of the first repeat.
- A step on 100,000 items ends within a test's time limit.
- A program that imports the package can be released, even under `must not panic`, and the examples on this page print what's shown (test/import.sh).

The tests compare each step with a slow, plain version, on every way to list and hold four items and on random lists of up to 24. They also try the rules without it. reorder.tests says where each subject's tests are.

## Rare cases
Most callers can skip this section. NOTES.md has finer rules still, such as those for ties.

### Where an arrival goes
An arrival is *due* at the place that has as many of the list's wanted items above it as it has in the wanted order. That decides when it arrives, and on which side. There it appears just below the last item that's wanted above it, or at the top if there's none. If a held item is itself waiting to leave, an arrival can be due on both sides of it.

### Held newcomers
A held newcomer is only due in its wanted row, once a step starts with just the right items above that row, in any order. While it waits, lower changes go ahead, and it's neither an obstacle nor anyone's partner. There's one exception. If a step would otherwise change nothing and there's no obstacle to report, held newcomers arrive as if they weren't held, though still within the range.

A newcomer waits for the unwanted items above it to leave, and the range may keep those in. The range *lets newcomers wait* if `under` is left out or is at least their number, or if there's just one and `changes` is at least 2.

It's proved that a held newcomer only arrives when and where it's due, apart from the exception. Two more things are proved if the range lets newcomers wait. A series in which only newcomers are held settles, just as it's proved to with nothing held. And a series with one held newcomer at most ends with just the obstacles that it began with. Otherwise, where they land under the exception is only tested.

### Arrivals that are kept back
Urgent items and their partners may use all of `changes` but one. If an arrival took that last change, an urgent item that stays could lose the partner that it needs in a later step. So when a held item is listed and `changes` is at least 2, such an item *keeps back* all the arrivals that are due on its side, and the last change goes to the highest other change that fits. An item below the last held one only does that if the list starts the step more than `under` rows too short, since otherwise an arrival makes room for it.

These are proved of a step in which an urgent item stays.
- If `changes` is at least 2, no arrival that was due on its side appears below the next held item. If it has a held item above it and none below, and the list starts more than `under` rows too short, the list doesn't grow.
- If the higher urgent items left it two changes, every arrival that was due on its side has arrived. If nothing below it is held, the list has also ended up as short as its range allows.

It's only tested that nothing else is kept back, and that no change on a higher side takes its partner.

## Accepted limits
Held newcomers can block a series or keep an urgent item showing. In these examples `u`, `v` and `w` are urgent.
- Under the exception, two or more above a listed held item can block each other. From `x y a h` to `a n m h`, with `n`, `m` and `h` held and 2 changes, the list stops at `y a n h`.
- If the range doesn't let one wait, it may land in the wrong row. From `x a` to `a n`, with `n` held, 1 change, `over: 1` and `under: 0`, the list stops at `x a n`.
- It may then land below an urgent item, which stays. From `u v a` to `a m n`, with `m` and `n` held, 2 changes, and `over` and `under` both 0, the list stops at `v a m`.
- In such a range, calling an item urgent can block a series that would have settled. From `x a u` to `a n`, with `n` held, 1 change and `under: 0`, the list stops at `x a n`.
- While one waits, an urgent item may take a lower one's only partner, so a higher limit can leave more showing. From `u v h w i` to `m n p`, with `n`, `h` and `i` held, `w` leaves with 2 changes but not with 4.

No list is refused for its length. A step takes time in proportion to the number of items plus the number of swaps. With `moves: 3`, that was measured at 0.15 ms for a thousand shuffled items and 0.23 s for a million. With no real limit on moves it's quadratic, and 100,000 shuffled items took 11 s. `series` keeps every order in memory, so for a long list, call `next_step` as each one is needed.
