// Why a held newcomer doesn't block the list.

import ../limits { Limits }
import ../numbering { Id }
import ../obstacles {
  has_no_obstacle, has_no_room_to_replace, is_held_in_the_way, newcomers_leave_room,
  only_newcomers_are_left,
}
import ../roster { Roster, is_allowed_step, is_ready, is_stuck, is_wanted_order }
import ../rules { have_crossed, is_above }
import ./places { ready_has_all_above, same_stretch_is_clear }

// Whether both limits are positive, the range is no obstacle, and each held item is in its wanted
// row with the right items above it.
pub spec fn has_clear_way(order: [Id], roster: Roster, limits: Limits) -> Bool {
  limits.moves > 0
    and limits.changes > 0
    and roster.spares_newcomers(order)
    and not has_no_room_to_replace(order, roster, limits)
    and every row, id in order {
      if roster.holds(id) {
        id == row and id < roster.wanted_size and is_ready(order, id)
      }
    }
}

pub proof fn newcomers_only_arrive(before: [Id], after: [Id], roster: Roster, end: Size) {
  require every id in before { after.has(id) or not roster.holds(id) }
  decreases end
  claim roster.newcomers_below(after, end) <= roster.newcomers_below(before, end)

  if end > 0 { newcomers_only_arrive(before, after, roster, end - 1) }
}

// Nothing passes a held item, so it keeps the same items above it.
pub proof fn way_stays_clear(before: [Id], after: [Id], roster: Roster, limits: Limits) {
  require roster.can_list(after), is_allowed_step(before, after, roster, limits)
  claim if has_clear_way(before, roster, limits) and roster.seats_newcomers(before, after) {
    has_clear_way(after, roster, limits)
  }

  prove every row, id in before {
    if roster.holds(id) and id == row and id < roster.wanted_size and is_ready(before, id) {
      is_ready(after, id)
    }
  } by {
    prove every other in before { not have_crossed(before, after, id, other) }
    prove every other in before[..id] { after[..id].has(other) }
    pigeonhole(before[..id], other => other, after[..id])
  }
}

// The first missing item is below every held one, so once the rest are sorted its row is ready.
pub proof fn clear_way_is_not_stuck(order: [Id], roster: Roster, limits: Limits) {
  require roster.can_list(order)
  claim if has_clear_way(order, roster, limits) {
    has_no_obstacle(order, roster, limits)
      and (not is_stuck(order, roster, limits) or is_wanted_order(order, roster.wanted_size))
  }

  if has_clear_way(order, roster, limits) {
    prove every row in 0..order.size { not is_held_in_the_way(order, row, roster, limits) } by {
      ready_has_all_above(order, row)
    }

    if is_stuck(order, roster, limits) {
      only_newcomers_are_left(order, roster, limits)
      newcomers_leave_room(order, roster)
      rows_are_right(order, roster, limits, roster.wanted_size)
    }
  }
}

proof fn rows_are_right(order: [Id], roster: Roster, limits: Limits, end: Int) {
  require roster.can_list(order),
    has_clear_way(order, roster, limits),
    0 <= end <= roster.wanted_size
  require roster.has_wanted_in_order(order), every id in order { id < roster.wanted_size }
  require roster.has_nothing_to_change(order, limits.changes)
  decreases end
  claim end <= order.size and every row in 0..end { order[row] == row }

  if end > 0 {
    spec id = end - 1
    rows_are_right(order, roster, limits, id)
    ready_has_all_above(order, id)
    if not order.has(id) {
      prove every row in id..order.size { not roster.holds(order[row]) } by {
        ready_has_all_above(order, row)
      }

      same_stretch_is_clear(order, roster, id, order.size)
      prove roster.gap_at(order, id) == id
      pigeonhole_in_range(order + [id], other => other, 0, roster.wanted_size)
    }
  }
}

// A newcomer that arrives in the stretch of its wanted row lands in that row.
pub proof fn newcomer_is_seated(
  before: [Id],
  after: [Id],
  roster: Roster,
  limits: Limits,
  row: Int,
) {
  require roster.can_list(after), is_allowed_step(before, after, roster, limits)
  require roster.arrives_out_of_the_way(before, after), roster.arrives_no_lower(before, after)
  require sinks_no_better(before, after)
  require 0 <= row < after.size, not before.has(after[row]), is_ready(before, after[row])
  require roster.stretch_at(before, row) == roster.stretch_at(before, after[row])
  claim row == after[row] and is_ready(after, row)

  spec id = after[row]
  ready_has_all_above(before, id)
  same_stretch_is_clear(
    before,
    roster,
    min(id, min(row, before.size)),
    max(id, min(row, before.size)),
  )
  prove every at, other in before {
    if roster.holds(other) { (at < row) == (at < id) and after[at] == other }
  }

  // All that are wanted above it are above it.
  prove every other in before[..id] { after[..row].has(other) } by {
    prove after.has(other)
    prove every at, each in before {
      if roster.holds(each) and at > row { is_above(after, other, each) }
    } by {
      prove not have_crossed(before, after, each, other)
    }
  }

  pigeonhole(before[..id], other => other, after[..row])

  // The item just above it is one of those, and no other has got past that.
  prove row == 0 or after[row - 1] < id
  prove every at in 0..row { after[at] < id } by {
    prove before[..id].has(after[row - 1])
    prove if before.has(after[at]) and after[at] >= id {
      is_above(before, after[row - 1], after[at])
    }
  }

  pigeonhole_in_range(after[..row], other => other, 0, id)
}

// Whether no item has been passed by one with a greater id, even one that's waiting to leave.
pub spec fn sinks_no_better(before: [Id], after: [Id]) -> Bool {
  every a in before {
    every b in before {
      if a < b and is_above(before, a, b) { not is_above(after, b, a) }
    }
  }
}
