// Eases a list from its current order into a new one, a small step at a time, so that its readers
// don't lose their place.

pub module

// A live list would go down with the call, so every index and sum in the package is proved.
must not panic

import ./src/limits
import ./src/numbering { number, stands_for }
import ./src/obstacles { find_obstacles }
import ./src/proofs/items {
  Call, blocked_carries_over, newcomers_carry_over, old_obstacles_carry_over, step_carries_over,
}
import ./src/proofs/newcomers {
  clear_way_is_not_stuck, has_clear_way, newcomers_only_arrive, way_stays_clear,
}
import ./src/proofs/no_new_obstacle { makes_no_obstacle }
import ./src/range { Range }
import ./src/roster { Roster }
import ./src/rules {
  are_the_obstacles, arrives_out_of_the_way, has_no_repeats, has_one_newcomer_at_most,
  hurries_urgent, is_in_range, is_obstacle, keeps_held_rows, keeps_range, keeps_right_pairs,
  lacks_room_to_replace, lets_newcomers_wait, limits_changes, limits_moves, nothing_can_move,
  saves_partners, seats_newcomers,
}
import ./src/stepping { advance, changes_due, is_settled }
import ./src/swaps { disorder }

pub type Limit = limits.Limit
pub type Limits = limits.Limits
pub type Duplicate = numbering.Duplicate
pub type Obstacle<T: Owned> = obstacles.Obstacle<T>

pub type Status<T: Owned> =
  | settled                     // The order is the wanted one.
  | moving                      // The order has changed, but isn't the wanted one yet.
  | blocked(List<Obstacle<T>>)  // The order isn't the wanted one, and nothing could change.

pub data Step<T: Owned> { order: List<T>, status: Status<T> }

pub type Ending<T: Owned> = settled | blocked(List<Obstacle<T>>)

// `orders` starts with the current order, and each of the others is one step on from the one
// before.
pub data Series<T: Owned> { orders: List<List<T>>, ending: Ending<T> }

// Returns the order to show next. It keeps nothing between calls, so any of the arguments can
// change from one step to the next. A held item that's wanted but isn't in `current` waits until it
// can arrive in its wanted row, as README.md describes. `over` and `under` are how many rows longer
// and shorter than `wanted` the list may be. They aren't in Limits, since a new field there would
// break its callers' patterns and claims. An `urgent` item that's listed and unwanted leaves ahead
// of other arrivals and departures, if the held items and the range let it.
pub fn next_step<T: Key + Copy + Owned>(
  current: [T],
  wanted: [T],
  limits: Limits,
  held: [T] = [],
  over: Limit? = none,
  under: Limit? = none,
  urgent: [T] = [],
) -> Step<T> fails Duplicate {
  spec range = Range { over, under }

  claim succeeds == (has_no_repeats(current) and has_no_repeats(wanted))
  claim if succeeds { is_gentle_step(current, result.order, wanted, limits, held) }
  claim if succeeds {
    is_in_range(result.order.size, current.size, wanted.size, range)
  }

  claim if succeeds { arrives_out_of_the_way(current, result.order, wanted, held) }
  claim if succeeds {
    seats_newcomers(current, result.order, wanted, limits, held, range)
  }

  claim if succeeds {
    hurries_urgent(current, result.order, wanted, limits, held, range, urgent)
      and saves_partners(current, result.order, wanted, limits, held, range, urgent)
  }

  claim if succeeds {
    match result.status {
      :settled => result.order == wanted
      :moving => result.order != wanted and result.order != current
      :blocked(found) => result.order == current
        and is_blocked_in_range(current, found, wanted, limits, held, over, under)
        and (not is_free(limits, held_in(current, held))
          or lacks_room_to_replace(current, wanted, limits, range))
    }
  }

  claim terminates

  numbered = number(current, wanted)
  roster = Roster.of(numbered.items, wanted.size, held, Range { over, under }, urgent)
  spec call = Call { wanted, held, urgent, limits, items: numbered.items, roster }
  next = advance(numbered.current, roster, limits)
  status: Status<T> = if is_settled(next, roster) {
    :settled
  } else if next == numbered.current {
    found = find_obstacles(next, numbered, roster, limits)
    proof blocked_carries_over(call, found, next, current)
    :blocked(found)
  } else {
    :moving
  }

  order = numbered.items_of(next)
  proof step_carries_over(call, numbered.current, next, current, order)
  Step { order, status }
}

// Returns all the orders that `next_step` would lead through, until the list is settled or blocked.
// They're all kept in memory, so for a long list, call `next_step` as each one is needed.
pub fn series<T: Key + Copy + Owned>(
  current: [T],
  wanted: [T],
  limits: Limits,
  held: [T] = [],
  over: Limit? = none,
  under: Limit? = none,
  urgent: [T] = [],
) -> Series<T> fails Duplicate {
  spec range = Range { over, under }

  claim succeeds == (has_no_repeats(current) and has_no_repeats(wanted))
  claim if succeeds {
    is_gentle_series(current, result.orders, wanted, limits, held)
  }

  claim if succeeds { keeps_range(result.orders, wanted, range) }

  // A board of fixed length never spills out of its panel, and never makes the page jump.
  claim if succeeds and over == 0 and under == 0 and current.size == wanted.size {
    every order in result.orders { order.size == wanted.size }
  }

  claim if succeeds {
    every at in 1..result.orders.size {
      arrives_out_of_the_way(result.orders[at - 1], result.orders[at], wanted, held)
        and seats_newcomers(result.orders[at - 1], result.orders[at], wanted, limits, held, range)
    }
  }

  claim if succeeds {
    every at in 1..result.orders.size {
      hurries_urgent(result.orders[at - 1], result.orders[at], wanted, limits, held, range, urgent)
    }
  }

  claim if succeeds {
    every at in 1..result.orders.size {
      saves_partners(result.orders[at - 1], result.orders[at], wanted, limits, held, range, urgent)
    }
  }

  claim if succeeds {
    (result.ending is :settled) == (result.orders[result.orders.size - 1] == wanted)
  }

  claim if succeeds and result.ending is :blocked(found) {
    is_blocked_in_range(
      result.orders[result.orders.size - 1],
      found,
      wanted,
      limits,
      held,
      over,
      under,
    )
  }

  spec is_unhindered = is_free(limits, held_in(current, held))
    and not lacks_room_to_replace(current, wanted, limits, range)
  spec newcomers_can_wait = lets_newcomers_wait(current, wanted, limits, held, range)
  claim if succeeds and is_unhindered and newcomers_can_wait { result.ending is :settled }
  claim if succeeds
      and result.ending is :blocked(found)
      and has_one_newcomer_at_most(current, wanted, held)
      and newcomers_can_wait {
    every obstacle in found { is_obstacle(obstacle, current, wanted, limits, held, range) }
  }

  claim terminates

  numbered = number(current, wanted)
  roster = Roster.of(numbered.items, wanted.size, held, Range { over, under }, urgent)
  spec call = Call { wanted, held, urgent, limits, items: numbered.items, roster }
  proof newcomers_carry_over(call, numbered.current, current)
  var order = copy numbered.current, orders: List<List<T>> = [copy current]
  while not is_settled(order, roster) {
    // `order` is always the last of `orders`, written as ids.
    invariant roster.can_list(order) and stands_for(order, orders[orders.size - 1], numbered.items)
    invariant if is_unhindered and roster.spares_newcomers(numbered.current) {
      has_clear_way(order, roster, limits)
    }

    invariant if roster.suits_lone_newcomer(numbered.current, limits.changes) {
      roster.suits_lone_newcomer(order, limits.changes)
        and makes_no_obstacle(numbered.current, order, roster, limits)
    }

    decreases (changes_due(order, roster.wanted_size), disorder(order))

    spec last = orders[orders.size - 1]
    next = advance(order, roster, limits)
    proof clear_way_is_not_stuck(order, roster, limits)
    proof newcomers_only_arrive(order, next, roster, roster.wanted_size)
    proof way_stays_clear(order, next, roster, limits)
    if next == order {
      found = find_obstacles(order, numbered, roster, limits)
      proof blocked_carries_over(call, found, order, last)
      proof old_obstacles_carry_over(call, found, order, numbered.current, current)

      // An unhindered list had no obstacle at the start. Without this step, an importer's search is
      // long.
      prove if is_unhindered {
        not is_obstacle(found[0], current, wanted, limits, held, range)
      }

      return Series { orders, ending: :blocked(found) }
    }

    shown = numbered.items_of(next)
    proof step_carries_over(call, order, next, last, shown)
    orders.push(shown)
    order = next
  }

  Series { orders, ending: :settled }
}

// The rules that every step keeps.
pub spec fn is_gentle_step<T: Exact + Equal>(
  before: [T],
  after: [T],
  wanted: [T],
  limits: Limits,
  held: [T],
) -> Bool {
  limits_moves(before, after, held, limits.moves)
    and keeps_held_rows(before, after, held)
    and keeps_right_pairs(before, after, wanted)
    and limits_changes(before, after, wanted, held, limits.changes)
}

pub spec fn is_gentle_series<T: Exact + Equal>(
  start: [T],
  orders: [List<T>],
  wanted: [T],
  limits: Limits,
  held: [T],
) -> Bool {
  orders.size > 0 and orders[0] == start and every at in 1..orders.size {
    is_gentle_step(orders[at - 1], orders[at], wanted, limits, held)
  }
}

// What `:blocked(obstacles)` means for a call without `over` or `under`.
pub spec fn is_blocked<T: Equal + Owned>(
  order: [T],
  found: [Obstacle<T>],
  wanted: [T],
  limits: Limits,
  held: [T],
) -> Bool {
  is_blocked_in_range(order, found, wanted, limits, held, none, none)
}

pub spec fn is_blocked_in_range<T: Equal + Owned>(
  order: [T],
  found: [Obstacle<T>],
  wanted: [T],
  limits: Limits,
  held: [T],
  over: Limit?,
  under: Limit?,
) -> Bool {
  range = Range { over, under }
  order != wanted
    and nothing_can_move(order, wanted, limits, held, range)
    and found.size > 0
    and are_the_obstacles(found, order, wanted, limits, held, range)
}

// Whether nothing is held, and both limits are positive.
pub spec fn is_free<T: Exact>(limits: Limits, held: [T]) -> Bool {
  held.size == 0 and limits.moves > 0 and limits.changes > 0
}

// The held items that are in the list.
pub spec fn held_in<T: Exact + Equal>(order: [T], held: [T]) -> [T] {
  order.filter(item => held.has(item))
}
