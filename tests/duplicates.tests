// An order that lists an item twice is refused.

import reorder { Limits, next_step, series }
import ./letters { eased, step }

test "an order that repeats an item is refused" {
  expect step("aba", "ab", 1, 1) fails :in_current(2)
  expect step("ab", "bb", 1, 1) fails :in_wanted(1)
}

test "a series refuses an order that repeats an item" {
  expect eased("xax", "ab", 1, 1) fails :in_current(2)
  expect eased("ab", "aba", 1, 1) fails :in_wanted(2)
}

type Few = Int where 0 <= it < 8

test "the first repeat is reported, and the wanted order's comes first" (
  current: List<Few>,
  wanted: List<Few>,
) {
  limits = Limits { moves: 1, changes: 1 }
  if first_repeat(wanted) is some(row) {
    expect next_step(current, wanted, limits) fails :in_wanted(found) and found == row
    expect series(current, wanted, limits) fails :in_wanted(found) and found == row
  }

  if first_repeat(current) is some(row) {
    expect next_step(current, Set.of(wanted).keys(), limits) fails :in_current(found)
      and found == row
    expect series(current, Set.of(wanted).keys(), limits) fails :in_current(found) and found == row
  }
}

fn first_repeat(order: [Few]) -> Int? {
  List.filled_by(order.size, row => row).first_where(row => order[..row].has(order[row]))
}
