// Laws that go beyond one call. A release proves them, and nothing imports this file.

import ./reorder { Limit, Limits, Obstacle, is_gentle_series, is_gentle_step, next_step, series }
import ./src/range { Range }
import ./src/rules {
  are_the_obstacles, brings_in_all_due, has_no_repeats, has_one_newcomer_at_most, has_to_stay,
  have_crossed, is_above, is_in_range, is_in_the_way, is_obstacle, keeps_its_turn, keeps_range,
  lacks_room_to_replace, lets_newcomers_wait, needs_moves, passes, row_of, urgent_gone,
}

// Once there's an obstacle, no series of steps that keeps the rules gets to the wanted order,
// however its steps are chosen. That doesn't say that the obstacle couldn't have been avoided.
// Only "no room to replace" depends on the range, so the others stop a series that ignores it too.
pub proof fn obstacles_are_real<T: Equal + Owned>(
  obstacle: Obstacle<T>,
  start: [T],
  orders: [List<T>],
  wanted: [T],
  limits: Limits,
  held: [T],
  range: Range,
) {
  require has_no_repeats(start), has_no_repeats(wanted)
  require is_obstacle(obstacle, start, wanted, limits, held, range)
  require is_gentle_series(start, orders, wanted, limits, held)
  require if obstacle is :no_room_to_replace { keeps_range(orders, wanted, range) }
  claim every order in orders { order != wanted }

  prove every at in 0..orders.size { orders[at] != wanted } by {
    obstacle_lasts(obstacle, start, orders, wanted, limits, held, range, at)
  }
}

// With one held newcomer at most, and a range that lets it wait, a series ends with just the
// obstacles that it began with. So it settles exactly when it began with none.
pub proof fn ends_with_its_first_obstacles<T: Key + Copy + Owned>(
  current: [T],
  wanted: [T],
  limits: Limits,
  held: [T],
  range: Range,
  urgent: [T],
) {
  require has_no_repeats(current),
    has_no_repeats(wanted),
    has_one_newcomer_at_most(current, wanted, held),
    lets_newcomers_wait(current, wanted, limits, held, range)
  claim match series(current, wanted, limits, held, range.over, range.under, urgent).ending {
    :settled => are_the_obstacles([], current, wanted, limits, held, range)
    :blocked(found) => are_the_obstacles(found, current, wanted, limits, held, range)
  }

  spec orders = series(current, wanted, limits, held, range.over, range.under, urgent).orders
  prove every obstacle: Obstacle<T> {
    if is_obstacle(obstacle, current, wanted, limits, held, range) {
      is_obstacle(obstacle, orders[orders.size - 1], wanted, limits, held, range)
    }
  } by {
    obstacle_lasts(obstacle, current, orders, wanted, limits, held, range, orders.size - 1)
  }

  prove every item in current {
    if held.has(item) and is_in_the_way(current, wanted, item, limits.changes) {
      is_obstacle(:held(item), orders[orders.size - 1], wanted, limits, held, range)
    }
  }

  prove if limits.moves == 0 and needs_moves(current, wanted) {
    is_obstacle(:no_moves_allowed, orders[orders.size - 1], wanted, limits, held, range)
  }

  prove if is_obstacle(:no_changes_allowed, current, wanted, limits, held, range) {
    is_obstacle(:no_changes_allowed, orders[orders.size - 1], wanted, limits, held, range)
  }

  prove if is_obstacle(:no_room_to_replace, current, wanted, limits, held, range) {
    is_obstacle(:no_room_to_replace, orders[orders.size - 1], wanted, limits, held, range)
  }
}

// With nothing held and no limit on how short the list may be, the urgent items that leave are just
// the highest that the limit covers, whatever else is due.
pub proof fn highest_urgent_items_leave<T: Key + Copy + Owned>(
  current: [T],
  wanted: [T],
  limits: Limits,
  over: Limit?,
  urgent: [T],
  row: Int,
) {
  require has_no_repeats(current), has_no_repeats(wanted), 0 <= row < current.size
  require urgent.has(current[row]), not wanted.has(current[row])

  spec after = next_step(current, wanted, limits, [], over, none, urgent).order
  spec ahead = current[..row].count(item => urgent.has(item) and not wanted.has(item))
  claim after.has(current[row]) == (ahead >= limits.changes)

  if after.has(current[row]) {
    prove has_to_stay(current, after, wanted, limits, [], Range { over }, urgent, row)
    prove urgent_gone(current, after, [], urgent, row, true) == 0
  } else {
    prove every at in 0..row {
      if urgent.has(current[at]) and not wanted.has(current[at]) { not after.has(current[at]) }
    } by {
      prove not keeps_its_turn(current, after, [], urgent, at)
    }

    prove current[..row].count(item => not after.has(item)) >= ahead
    prove current.count(item => not after.has(item)) > ahead
  }
}

// A withdrawn item isn't left showing on a full board, whatever its range and whatever else is due.
pub proof fn withdrawn_item_leaves_full_board<T: Key + Copy + Owned>(
  current: [T],
  wanted: [T],
  limits: Limits,
  range: Range,
  item: T,
) {
  require has_no_repeats(current), has_no_repeats(wanted), current.size == wanted.size
  require limits.changes >= 2, not wanted.has(item)

  spec after = next_step(current, wanted, limits, [], range.over, range.under, [item]).order
  claim not after.has(item)

  if after.has(item) {
    spec row = row_of(current, item)
    prove keeps_its_turn(current, after, [], [item], row)
      and has_to_stay(current, after, wanted, limits, [], range, [item], row)
    prove every other in current { after.has(other) }
    prove urgent_gone(current, after, [], [item], row, true) == 0
      and urgent_gone(current, after, [], [item], row, false) == 0

    // An item is missing, so it was due somewhere. It can't have arrived with nothing leaving.
    if wanted.find_where(other => not current.has(other)) is some(place) {
      missing_item_arrives(current, after, wanted, row, wanted[place])
      is_shorter(current, after, wanted[place])
    } else {
      is_shorter(wanted, current, item)
    }
  }
}

proof fn missing_item_arrives<T: Exact + Equal>(
  before: [T],
  after: [T],
  wanted: [T],
  row: Int,
  missing: T,
) {
  require brings_in_all_due(before, after, wanted, [], row),
    wanted.has(missing),
    not before.has(missing)
  claim after.has(missing)

  some_row_has_gap(
    before,
    wanted,
    before.count(other => is_above(wanted, other, missing)),
    before.size,
  )
}

proof fn some_row_has_gap<T: Exact + Equal>(order: [T], wanted: [T], gap: Int, end: Int) {
  require 0 <= end <= order.size, 0 <= gap <= order[..end].count(item => wanted.has(item))
  decreases end
  claim any row in 0..=end { order[..row].count(item => wanted.has(item)) == gap }

  if gap < order[..end].count(item => wanted.has(item)) {
    some_row_has_gap(order, wanted, gap, end - 1)
  }
}

proof fn obstacle_lasts<T: Equal + Owned>(
  obstacle: Obstacle<T>,
  start: [T],
  orders: [List<T>],
  wanted: [T],
  limits: Limits,
  held: [T],
  range: Range,
  at: Int,
) {
  require has_no_repeats(start), is_obstacle(obstacle, start, wanted, limits, held, range)
  require is_gentle_series(start, orders, wanted, limits, held), 0 <= at < orders.size
  require if obstacle is :no_room_to_replace {
    has_no_repeats(wanted) and keeps_range(orders, wanted, range)
  }

  decreases at
  claim has_no_repeats(orders[at])
    and is_obstacle(obstacle, orders[at], wanted, limits, held, range)

  if at > 0 {
    obstacle_lasts(obstacle, start, orders, wanted, limits, held, range, at - 1)
    spec before = orders[at - 1]
    spec after = orders[at]
    prove is_gentle_step(before, after, wanted, limits, held)
    match obstacle {
      :held(item) => stays_in_the_way(item, before, after, wanted, limits, held)
      :no_moves_allowed => still_needs_moves(before, after, wanted, limits, held)
      :no_changes_allowed => {
        prove (every item in before { after.has(item) })
          and every item in after { before.has(item) }
      }
      :no_room_to_replace => still_lacks_room(before, after, wanted, limits, held, range)
    }
  }
}

proof fn still_needs_moves<T: Exact + Equal>(
  before: [T],
  after: [T],
  wanted: [T],
  limits: Limits,
  held: [T],
) {
  require has_no_repeats(before), is_gentle_step(before, after, wanted, limits, held)
  require limits.moves == 0, needs_moves(before, wanted)
  claim needs_moves(after, wanted)

  prove every lower in 0..before.size {
    every upper in 0..lower {
      if is_above(wanted, before[lower], before[upper]) {
        is_above(after, before[upper], before[lower])
      }
    }
  } by {
    prove passes(before, after, before[upper]) == 0
      and not have_crossed(before, after, before[upper], before[lower])
  }
}

// With one change, the last unwanted item could only go by leaving the list too short, and the last
// missing one could only come by making it too long.
proof fn still_lacks_room<T: Exact + Equal>(
  before: [T],
  after: [T],
  wanted: [T],
  limits: Limits,
  held: [T],
  range: Range,
) {
  require has_no_repeats(before),
    has_no_repeats(wanted),
    lacks_room_to_replace(before, wanted, limits, range)
  require is_gentle_step(before, after, wanted, limits, held)
  require is_in_range(after.size, before.size, wanted.size, range)
  claim lacks_room_to_replace(after, wanted, limits, range)

  if before.find_where(item => not wanted.has(item)) is some(row)
      and wanted.find_where(item => not before.has(item)) is some(place) {
    spec unwanted = before[row]
    spec missing = wanted[place]
    if every item in after { wanted.has(item) } {
      prove before.count(item => not after.has(item)) > 0
      prove every item in after { before.has(item) }
      is_shorter(after, before, unwanted)
      is_shorter(after, wanted, missing)
    } else if every item in wanted { after.has(item) } {
      prove after.count(item => not before.has(item)) > 0
      prove before.count(item => not after.has(item)) == 0  // The arrival used the only change.
      prove every item in before { after.has(item) }
      is_shorter(before, after, missing)
      is_shorter(wanted, after, unwanted)
    }
  }
}

proof fn is_shorter<T: Exact + Equal>(part: [T], whole: [T], extra: T) {
  require has_no_repeats(part), every item in part { whole.has(item) }
  require whole.has(extra), not part.has(extra)
  claim part.size < whole.size

  pigeonhole(part + [extra], item => item, whole)
}

proof fn stays_in_the_way<T: Exact + Equal>(
  item: T,
  before: [T],
  after: [T],
  wanted: [T],
  limits: Limits,
  held: [T],
) {
  require has_no_repeats(before), is_gentle_step(before, after, wanted, limits, held)
  require held.has(item), before.has(item), is_in_the_way(before, wanted, item, limits.changes)
  claim after.has(item) and is_in_the_way(after, wanted, item, limits.changes)

  spec row = row_of(before, item)
  prove row_of(after, item) == row
  prove every other in before { not have_crossed(before, after, item, other) }

  // If an item left from above it, another had to arrive there, and that makes two changes.
  if limits.changes < 2 and any other in before[..row] { not after.has(other) } {
    prove before.count(other => not after.has(other)) > 0
    prove every other in after { before.has(other) }
    prove every other in after[..row] { before[..row].has(other) }
    pigeonhole(after[..row], other => other, before[..row])
  }
}
