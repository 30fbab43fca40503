// Why a step puts nothing in the way that wasn't there before.

import ../limits { Limits }
import ../numbering { Id }
import ../obstacles {
  complete_is_wanted, counts_listed_below, gaps_agree, has_no_obstacle, has_no_room_to_replace,
  is_held_in_the_way, leaves_above_held, newcomers_leave_room, only_newcomers_are_left,
}
import ../roster { Roster, is_allowed_step, is_stuck, wanted_gap }
import ../rules { have_crossed, is_above, row_of }
import ./places { ready_has_all_above }

pub spec fn makes_no_obstacle(before: [Id], after: [Id], roster: Roster, limits: Limits) -> Bool {
  (every row, id in after {
    if is_held_in_the_way(after, row, roster, limits) {
      is_held_in_the_way(before, row, roster, limits) and before[row] == id
    }
  })
    and (if roster.has_wanted_in_order(before) { roster.has_wanted_in_order(after) })
    and (if roster.has_just_wanted(before) { roster.has_just_wanted(after) })
    and if has_no_room_to_replace(after, roster, limits) {
      has_no_room_to_replace(before, roster, limits)
    }
}

spec fn is_tidy_step(before: [Id], after: [Id], roster: Roster, limits: Limits) -> Bool {
  roster.can_list(after)
    and is_allowed_step(before, after, roster, limits)
    and roster.arrives_out_of_the_way(before, after)
    and roster.arrives_no_lower(before, after)
    and roster.arrives_where_due(before, after)
}

pub proof fn step_makes_no_obstacle(before: [Id], after: [Id], roster: Roster, limits: Limits) {
  require is_tidy_step(before, after, roster, limits), roster.seats_newcomers(before, after)
  claim makes_no_obstacle(before, after, roster, limits)

  prove every row, id in after {
    if is_held_in_the_way(after, row, roster, limits) {
      is_held_in_the_way(before, row, roster, limits) and before[row] == id
    }
  } by {
    if before.has(id) {
      held_item_stays_harmless(before, after, roster, limits, row)
    } else {
      ready_has_all_above(after, id)
    }
  }

  if roster.has_wanted_in_order(before) {
    stays_in_order(before, after, roster, limits, after.size)
  }
}

// Nothing passes a held item, and if it isn't in the way, each arrival is due on its right side.
proof fn held_item_stays_harmless(
  before: [Id],
  after: [Id],
  roster: Roster,
  limits: Limits,
  row: Int,
) {
  require roster.can_list(after),
    is_allowed_step(before, after, roster, limits),
    roster.arrives_where_due(before, after)
  require 0 <= row < before.size, roster.holds(before[row])
  claim is_held_in_the_way(before, row, roster, limits)
    or not is_held_in_the_way(after, row, roster, limits)

  if not is_held_in_the_way(before, row, roster, limits) {
    keeps_its_sides(before, after, roster, limits, row)
    prove every at, id in after {
      if not before.has(id) { (at < row) == (id < row) }
    } by {
      gaps_agree(before, roster, row, row)
      gaps_rise(before, min(id, row), max(id, row))
    }
  }
}

proof fn gaps_rise(order: [Id], a: Int, b: Int) {
  require a <= b
  claim wanted_gap(order, a) <= wanted_gap(order, b)
}

proof fn keeps_its_sides(before: [Id], after: [Id], roster: Roster, limits: Limits, row: Int) {
  require roster.can_list(after), is_allowed_step(before, after, roster, limits)
  require 0 <= row < before.size, roster.holds(before[row])
  claim every at, id in after {
    if before.has(id) { (at < row) == (row_of(before, id) < row) }
  }

  prove every id in before { not have_crossed(before, after, before[row], id) }
}

// Whether the wanted items above the row `end` are in order.
spec fn is_in_order_above(end: Int, order: [Id], roster: Roster) -> Bool {
  every lower in 0..min(end, order.size) {
    every upper in 0..lower { not (order[lower] < order[upper] < roster.wanted_size) }
  }
}

proof fn stays_in_order(before: [Id], after: [Id], roster: Roster, limits: Limits, end: Int) {
  require is_tidy_step(before, after, roster, limits),
    roster.has_wanted_in_order(before),
    0 <= end <= after.size
  decreases end
  claim is_in_order_above(end, after, roster)

  if end > 0 {
    spec lower = end - 1
    stays_in_order(before, after, roster, limits, lower)
    prove every upper in 0..lower { not (after[lower] < after[upper] < roster.wanted_size) } by {
      pair_is_in_order(before, after, roster, limits, upper, lower)
    }
  }
}

proof fn pair_is_in_order(
  before: [Id],
  after: [Id],
  roster: Roster,
  limits: Limits,
  upper: Int,
  lower: Int,
) {
  require is_tidy_step(before, after, roster, limits), roster.has_wanted_in_order(before)
  require 0 <= upper < lower < after.size, is_in_order_above(lower, after, roster)
  claim not (after[lower] < after[upper] < roster.wanted_size)

  spec high = after[upper]
  spec low = after[lower]
  if low < high < roster.wanted_size {
    if before.has(high) and before.has(low) {
      prove is_above(before, low, high)
    } else if before.has(low) {
      // The arrival is above a held item, but is due below an item that's no higher than that.
      prove every row in upper + 1..=lower {
        not (roster.holds(after[row]) and before.has(after[row]))
      } by {
        if roster.holds(after[row]) and before.has(after[row]) {
          keeps_its_sides(before, after, roster, limits, row)
          prove roster.is_due_beside(before, high, row, true)
          is_due_below(before, roster, high, row_of(before, low))
        }
      }
    } else if before.has(high) {
      // The arrival is just below a held item, but is due above an item that's no lower than that.
      spec row = lower - 1
      keeps_its_sides(before, after, roster, limits, row)
      prove roster.is_due_beside(before, low, row, false)
      is_due_above(before, roster, low, row_of(before, high))
    }
  }
}

proof fn is_due_below(order: [Id], roster: Roster, id: Id, row: Int) {
  require roster.has_wanted_in_order(order),
    0 <= row < order.size,
    order[row] < id < roster.wanted_size
  claim wanted_gap(order, id) > roster.gap_at(order, row)
}

proof fn is_due_above(order: [Id], roster: Roster, id: Id, row: Int) {
  require roster.has_wanted_in_order(order),
    0 <= row < order.size,
    id < order[row] < roster.wanted_size
  claim wanted_gap(order, id) <= roster.gap_at(order, row)
}

// Whether a step that adds a row, and has a change to spare, lets an item leave if one can.
pub spec fn lets_one_leave(before: [Id], after: [Id], roster: Roster, limits: Limits) -> Bool {
  if before.size < after.size < before.size + limits.changes {
    leaves_above_held(before, roster) or any id in before { not after.has(id) }
  }
}

// If the range kept an item in, that was the only unwanted one, and it leaves as the newcomer
// comes.
proof fn newcomer_replaces(
  before: [Id],
  after: [Id],
  roster: Roster,
  limits: Limits,
  newcomer: Id,
) {
  require roster.can_list(after), is_allowed_step(before, after, roster, limits)
  require lets_one_leave(before, after, roster, limits), limits.changes >= 2
  require not leaves_above_held(before, roster), before.size <= roster.wanted_size
  require after.has(newcomer), not before.has(newcomer)
  require every id in 0..roster.wanted_size { before.has(id) or id == newcomer }
  claim every id in after { id < roster.wanted_size }

  spec size = roster.wanted_size
  spec both = before + [newcomer]
  prove after.size <= size by {
    if before.find_where(id => not after.has(id)) is some(row) {
      pigeonhole(after + [before[row]], id => id, both)
    } else {
      pigeonhole(after, id => id, both)
    }
  }

  counts_listed_below(after, size)
  prove after.count(id => id < size) == after.size
}

// A lone newcomer that stops waiting was all that was missing, so the list is then settled.
pub proof fn exception_makes_no_obstacle(
  before: [Id],
  after: [Id],
  roster: Roster,
  released: Roster,
  limits: Limits,
) {
  require roster.can_list(before),
    is_stuck(before, roster, limits),
    has_no_obstacle(before, roster, limits)
  require released.is_cut_down_from(roster, before), released.can_list(after)
  require is_allowed_step(before, after, released, limits),
    makes_no_obstacle(before, after, released, limits)
  require lets_one_leave(before, after, released, limits)
  claim if roster.suits_lone_newcomer(before, limits.changes) {
    makes_no_obstacle(before, after, roster, limits)
  }

  if roster.suits_lone_newcomer(before, limits.changes)
      and after.find_where(id => roster.holds(id) and not before.has(id)) is some(place) {
    only_newcomers_are_left(before, roster, limits)
    newcomers_leave_room(before, roster)
    if not leaves_above_held(before, roster) {
      newcomer_replaces(before, after, released, limits, after[place])
    }

    prove every row, id in before {
      if roster.holds(id) {
        every at, other in after {
          if before.has(other) { (at < row) == (row_of(before, other) < row) }
        }
      }
    } by {
      keeps_its_sides(before, after, released, limits, row)
    }

    prove leaves_above_held(after, released)
    complete_is_wanted(after, released, limits)
  }
}
