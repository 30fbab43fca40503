// The words that the claims are written in. None of this is compiled, and none of it calls the
// code.

import ./limits { Limits }
import ./obstacles { Obstacle }
import ./range { Range }

pub spec fn has_no_repeats<T: Exact + Equal>(order: [T]) -> Bool {
  every i in 0..order.size {
    every j in 0..i { order[i] != order[j] }
  }
}

// It's -1 for an item that isn't listed.
pub spec fn row_of<T: Exact + Equal>(order: [T], item: T) -> Int { order.find(item) else -1 }

// Whether both are listed, and `a` comes first.
pub spec fn is_above<T: Exact + Equal>(order: [T], a: T, b: T) -> Bool {
  0 <= row_of(order, a) < row_of(order, b)
}

pub spec fn have_crossed<T: Exact + Equal>(before: [T], after: [T], a: T, b: T) -> Bool {
  (is_above(before, a, b) and is_above(after, b, a))
    or (is_above(before, b, a) and is_above(after, a, b))
}

// How many others an item moved past, in either direction.
pub spec fn passes<T: Exact + Equal>(before: [T], after: [T], item: T) -> Int {
  before.count(other => have_crossed(before, after, item, other))
}

// Whether `part` is `whole` with some items left out.
pub spec fn is_part_of<T: Exact + Equal>(part: [T], whole: [T]) -> Bool {
  (every a in part { whole.has(a) }) and every a in part {
    every b in part { is_above(part, a, b) == is_above(whole, a, b) }
  }
}

// How many items arrived or left.
pub spec fn turnover<T: Exact + Equal>(before: [T], after: [T]) -> Int {
  before.count(item => not after.has(item)) + after.count(item => not before.has(item))
}

// Rules 1 and 4 in NOTES.md: no item passes more than the limit, and a held one passes none.
pub spec fn limits_moves<T: Exact + Equal>(before: [T], after: [T], held: [T], limit: Int) -> Bool {
  every item in before {
    passes(before, after, item) <= if held.has(item) { 0 } else { limit }
  }
}

// Rule 4: a held item stays in its row.
pub spec fn keeps_held_rows<T: Exact + Equal>(before: [T], after: [T], held: [T]) -> Bool {
  every row, item in before {
    if held.has(item) { row < after.size and after[row] == item }
  }
}

// Rule 2: a pair that's in its wanted order stays in it.
pub spec fn keeps_right_pairs<T: Exact + Equal>(before: [T], after: [T], wanted: [T]) -> Bool {
  every a in before {
    every b in before {
      if is_above(before, a, b) and is_above(wanted, a, b) { is_above(after, a, b) }
    }
  }
}

// Rule 5: only wanted items arrive, only those that aren't wanted or held leave, and within the
// limit.
pub spec fn limits_changes<T: Exact + Equal>(
  before: [T],
  after: [T],
  wanted: [T],
  held: [T],
  limit: Int,
) -> Bool {
  has_no_repeats(after)
    and (every item in after { before.has(item) or wanted.has(item) })
    and (every item in before { after.has(item) or not (wanted.has(item) or held.has(item)) })
    and turnover(before, after) <= limit
}

// Rule 8: a step that starts at the length `start` ends within the range, once that's stretched to
// include `start`.
pub spec fn is_in_range(length: Int, start: Int, wanted_size: Int, range: Range) -> Bool {
  (if range.over is some(over) { length <= max(wanted_size + over, start) })
    and if range.under is some(under) { length >= min(wanted_size - under, start) }
}

// How many rows too short this length is, for a step that starts at the length `start`.
pub spec fn rows_short(length: Int, start: Int, wanted_size: Int, range: Range) -> Int {
  if range.under is some(under) { max(min(wanted_size - under, start) - length, 0) } else { 0 }
}

pub spec fn keeps_range<T: Exact>(orders: [List<T>], wanted: [T], range: Range) -> Bool {
  every at in 1..orders.size {
    is_in_range(orders[at].size, orders[at - 1].size, wanted.size, range)
  }
}

// Whether no item is held from one row up to another, which isn't included.
pub spec fn is_clear<T: Exact + Equal>(order: [T], held: [T], from: Int, to: Int) -> Bool {
  every row, item in order {
    if from <= row < to { not held.has(item) }
  }
}

// Rule 6: an arrival doesn't get in the way of an item that's wanted above it, unless a held item
// is already in the way.
pub spec fn arrives_out_of_the_way<T: Exact + Equal>(
  before: [T],
  after: [T],
  wanted: [T],
  held: [T],
) -> Bool {
  every lower in 0..after.size {
    every upper in 0..lower {
      if not before.has(after[upper]) and is_above(wanted, after[lower], after[upper]) {
        any row in upper + 1..=lower { held.has(after[row]) and before.has(after[row]) }
      }
    }
  }
}

pub spec fn is_held_newcomer<T: Exact + Equal>(
  order: [T],
  wanted: [T],
  held: [T],
  item: T,
) -> Bool {
  held.has(item) and wanted.has(item) and not order.has(item)
}

pub spec fn has_one_newcomer_at_most<T: Exact + Equal>(order: [T], wanted: [T], held: [T]) -> Bool {
  every a in wanted {
    every b in wanted {
      if is_held_newcomer(order, wanted, held, a) and is_held_newcomer(order, wanted, held, b) {
        a == b
      }
    }
  }
}

// What rule 3 needs, since the range may keep in the items that a held newcomer waits for.
pub spec fn lets_newcomers_wait<T: Exact + Equal>(
  order: [T],
  wanted: [T],
  limits: Limits,
  held: [T],
  range: Range,
) -> Bool {
  newcomers = wanted.count(item => is_held_newcomer(order, wanted, held, item))
  (if range.under is some(under) { under >= newcomers })
    or (has_one_newcomer_at_most(order, wanted, held) and limits.changes >= 2)
}

// Whether the rows above this one hold just the items that are wanted above it, in any order.
pub spec fn is_row_ready<T: Exact + Equal>(order: [T], wanted: [T], row: Int) -> Bool {
  0 <= row <= min(order.size, wanted.size)
    and every item in order[..row] { wanted[..row].has(item) }
}

// A held newcomer only arrives once its wanted row is ready, and only in that row. The exception is
// a step that starts with nothing else that can move, and no obstacle.
pub spec fn seats_newcomers<T: Equal + Owned>(
  before: [T],
  after: [T],
  wanted: [T],
  limits: Limits,
  held: [T],
  range: Range,
) -> Bool {
  (every row, item in after {
    if is_held_newcomer(before, wanted, held, item) {
      row == row_of(wanted, item) and is_row_ready(before, wanted, row)
    }
  })
    or (nothing_can_move(before, wanted, limits, held, range)
      and are_the_obstacles([], before, wanted, limits, held, range))
}

// Whether a missing item belongs just above this row, which may be the one after the last. It does
// if that would give it as many survivors above it as it has in the wanted order. A held one is
// only due in its wanted row, once that's ready.
pub spec fn is_arrival_due<T: Exact + Equal>(order: [T], wanted: [T], held: [T], row: Int) -> Bool {
  any item in wanted { is_due_at(order, wanted, held, item, row) }
}

pub spec fn is_due_at<T: Exact + Equal>(
  order: [T],
  wanted: [T],
  held: [T],
  item: T,
  row: Int,
) -> Bool {
  0 <= row <= order.size
    and not order.has(item)
    and order[..row].count(other => wanted.has(other))
      == order.count(other => is_above(wanted, other, item))
    and (not held.has(item) or (row == row_of(wanted, item) and is_row_ready(order, wanted, row)))
}

// Rule 9: an urgent item that's unwanted and isn't held only stays if it has to.
pub spec fn hurries_urgent<T: Exact + Equal>(
  before: [T],
  after: [T],
  wanted: [T],
  limits: Limits,
  held: [T],
  range: Range,
  urgent: [T],
) -> Bool {
  opaque
  every row, item in before {
    if urgent.has(item) and not wanted.has(item) and not held.has(item) and after.has(item) {
      keeps_its_turn(before, after, held, urgent, row)
        and has_to_stay(before, after, wanted, limits, held, range, urgent, row)
    }
  }
}

// Whether all that left were urgent and above this row, unless a held item is between them and it.
pub spec fn keeps_its_turn<T: Exact + Equal>(
  before: [T],
  after: [T],
  held: [T],
  urgent: [T],
  row: Int,
) -> Bool {
  every at, item in before {
    if not after.has(item) and is_clear(before, held, min(at, row), max(at, row)) {
      at < row and urgent.has(item)
    }
  }
}

// Whether the item in this row has no way to leave. `spare` is the limit less the urgent items that
// left from above it and the partners that they needed, so no other change is an excuse. With one
// to spare, it can't have had room to go by itself. With two, it can't have had a partner either.
pub spec fn has_to_stay<T: Exact + Equal>(
  before: [T],
  after: [T],
  wanted: [T],
  limits: Limits,
  held: [T],
  range: Range,
  urgent: [T],
  row: Int,
) -> Bool {
  replaced = urgent_gone(before, after, held, urgent, row, above_held: true)
  below = urgent_gone(before, after, held, urgent, row, above_held: false)
  partners = replaced + rows_short(before.size - below, before.size, wanted.size, range)
  spare = limits.changes - replaced - below - partners
  is_last = is_clear(before, held, row, before.size)
  (if spare >= 1 and is_last {
    not is_in_range(before.size - below - 1, before.size, wanted.size, range)
  })
    and if spare >= 2 {
      brings_in_all_due(before, after, wanted, held, row)
        and not (is_last and is_in_range(after.size - 1, before.size, wanted.size, range))
    }
}

// How many urgent items left from above this row, of those that are above a held item or aren't.
pub spec fn urgent_gone<T: Exact + Equal>(
  before: [T],
  after: [T],
  held: [T],
  urgent: [T],
  row: Int,
  above_held: Bool,
) -> Int {
  before[..row.clamp(0, before.size)].count(item => {
    urgent.has(item)
      and not after.has(item)
      and is_clear(before, held, row_of(before, item), before.size) != above_held
  })
}

// Whether every item has arrived that was due with no held item between its place and this row.
pub spec fn brings_in_all_due<T: Exact + Equal>(
  before: [T],
  after: [T],
  wanted: [T],
  held: [T],
  row: Int,
) -> Bool {
  every place in 0..=before.size {
    every item in wanted {
      if is_clear(before, held, min(place, row), max(place, row))
          and is_due_at(before, wanted, held, item, place) {
        after.has(item)
      }
    }
  }
}

// What rule 10 needs of a step: an urgent item that stays loses no partner to a spare change. No
// arrival that was due on its side goes below the next held item. If it's below them all in a list
// that's too short, the list doesn't grow, since it could never give that row back.
pub spec fn saves_partners<T: Exact + Equal>(
  before: [T],
  after: [T],
  wanted: [T],
  limits: Limits,
  held: [T],
  range: Range,
  urgent: [T],
) -> Bool {
  opaque
  limits.changes < 2 or every row, item in before {
    if urgent.has(item) and not wanted.has(item) and not held.has(item) and after.has(item) {
      lands_no_lower(before, after, wanted, held, row)
        and if is_clear(before, held, row, before.size) and not is_clear(before, held, 0, row) {
          after.size <= before.size or not is_too_short(before.size, wanted.size, range)
        }
    }
  }
}

// Whether each arrival that was due on this row's side of the held items is on that side or above
// it.
pub spec fn lands_no_lower<T: Exact + Equal>(
  before: [T],
  after: [T],
  wanted: [T],
  held: [T],
  row: Int,
) -> Bool {
  every place in 0..=before.size {
    every at, item in after {
      if is_clear(before, held, min(place, row), max(place, row))
          and is_due_at(before, wanted, held, item, place) {
        is_clear(before, held, row, at)
      }
    }
  }
}

pub spec fn is_too_short(length: Int, wanted_size: Int, range: Range) -> Bool {
  range.under is some(under) and length < wanted_size - under
}

// Whether two items are the wrong way around, with neither of them held and no held item between.
pub spec fn can_swap<T: Exact + Equal>(order: [T], wanted: [T], held: [T]) -> Bool {
  any lower in 0..order.size {
    any upper in 0..lower {
      is_above(wanted, order[lower], order[upper]) and is_clear(order, held, upper, lower + 1)
    }
  }
}

// Whether an item could arrive or leave by itself, which it can below the last held item if the
// length stays in range.
pub spec fn can_change<T: Exact + Equal>(order: [T], wanted: [T], held: [T], range: Range) -> Bool {
  can_grow = is_in_range(order.size + 1, order.size, wanted.size, range)
  can_shrink = is_in_range(order.size - 1, order.size, wanted.size, range)
  any row in 0..=order.size {
    is_clear(order, held, row, order.size)
      and ((can_grow and is_arrival_due(order, wanted, held, row))
        or (can_shrink and row < order.size and not wanted.has(order[row])))
  }
}

// Whether one item could leave as another arrives, with no held item between their places.
pub spec fn can_replace<T: Exact + Equal>(order: [T], wanted: [T], held: [T]) -> Bool {
  any row, item in order {
    any place in 0..=order.size {
      not wanted.has(item)
        and not held.has(item)
        and is_arrival_due(order, wanted, held, place)
        and is_clear(order, held, min(row, place), max(row, place))
    }
  }
}

// The first half of rule 7: the limits, the range and the held items leave nothing to do.
pub spec fn nothing_can_move<T: Exact + Equal>(
  order: [T],
  wanted: [T],
  limits: Limits,
  held: [T],
  range: Range,
) -> Bool {
  not (limits.moves >= 1 and can_swap(order, wanted, held))
    and not (limits.changes >= 1 and can_change(order, wanted, held, range))
    and not (limits.changes >= 2 and can_replace(order, wanted, held))
}

// Whether holding this item keeps the list from its wanted order. It does if the item has to change
// rows or leave, if another has to get past it, or if one above it has to be replaced and the limit
// doesn't allow both changes in one step.
pub spec fn is_in_the_way<T: Exact + Equal>(
  order: [T],
  wanted: [T],
  item: T,
  changes: Int,
) -> Bool {
  row_of(order, item) != row_of(wanted, item) or any other in order {
    have_crossed(order, wanted, item, other)
      or (changes < 2 and is_above(order, other, item) and not wanted.has(other))
  }
}

pub spec fn needs_moves<T: Exact + Equal>(order: [T], wanted: [T]) -> Bool {
  any lower in 0..order.size {
    any upper in 0..lower { is_above(wanted, order[lower], order[upper]) }
  }
}

pub spec fn needs_changes<T: Exact + Equal>(order: [T], wanted: [T]) -> Bool {
  (any item in order { not wanted.has(item) }) or any item in wanted { not order.has(item) }
}

// Whether an item has to be replaced in a list of fixed length, and the limit doesn't allow both
// changes in one step.
pub spec fn lacks_room_to_replace<T: Exact + Equal>(
  order: [T],
  wanted: [T],
  limits: Limits,
  range: Range,
) -> Bool {
  range.over == 0
    and range.under == 0
    and limits.changes < 2
    and (any item in order { not wanted.has(item) })
    and any item in wanted { not order.has(item) }
}

pub spec fn is_obstacle<T: Equal + Owned>(
  obstacle: Obstacle<T>,
  order: [T],
  wanted: [T],
  limits: Limits,
  held: [T],
  range: Range,
) -> Bool {
  match obstacle {
    :held(item) =>
      held.has(item) and order.has(item) and is_in_the_way(order, wanted, item, limits.changes)
    :no_moves_allowed => limits.moves == 0 and needs_moves(order, wanted)
    :no_changes_allowed => limits.changes == 0 and needs_changes(order, wanted)
    :no_room_to_replace => lacks_room_to_replace(order, wanted, limits, range)
  }
}

pub spec fn names<T: Equal + Owned>(obstacles: [Obstacle<T>], item: T) -> Bool {
  any obstacle in obstacles { obstacle is :held(named) and named == item }
}

// The second half of rule 7: all that's reported is in the way, and all that's in the way is
// reported.
pub spec fn are_the_obstacles<T: Equal + Owned>(
  obstacles: [Obstacle<T>],
  order: [T],
  wanted: [T],
  limits: Limits,
  held: [T],
  range: Range,
) -> Bool {
  (every obstacle in obstacles { is_obstacle(obstacle, order, wanted, limits, held, range) })
    and (every item in order {
      if held.has(item) and is_in_the_way(order, wanted, item, limits.changes) {
        names(obstacles, item)
      }
    })
    and (if limits.moves == 0 and needs_moves(order, wanted) {
      any obstacle in obstacles { obstacle is :no_moves_allowed }
    })
    and (if limits.changes == 0 and needs_changes(order, wanted) {
      any obstacle in obstacles { obstacle is :no_changes_allowed }
    })
    and if lacks_room_to_replace(order, wanted, limits, range) {
      any obstacle in obstacles { obstacle is :no_room_to_replace }
    }
}
