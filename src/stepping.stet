// Takes one step toward the wanted order.

part proofs/stepping

import ./changes { Changes, choose_changes, holds_above }
import ./limits { Limits }
import ./numbering { Id }
import ./obstacles { has_no_obstacle, has_obstacle, stuck_has_obstacle }
import ./proofs/urgency_in_whole_step {
  exception_hurries_urgent, exception_saves_partners, same_items_hurry_urgent,
}
import ./proofs/lists {
  count_members, filter_gives_part, filter_keeps_count, same_items_same_count,
}
import ./proofs/newcomers { newcomer_is_seated, sinks_no_better }
import ./proofs/no_new_obstacle {
  exception_makes_no_obstacle, lets_one_leave, makes_no_obstacle, step_makes_no_obstacle,
}
import ./roster { Roster, is_allowed_step, is_ready, is_stuck, is_wanted_order }
import ./rules { has_no_repeats, have_crossed, is_above, is_part_of, passes, row_of, turnover }
import ./swaps { disorder, keeps_sorted_pairs, swap_neighbors }

// Held newcomers wait for their rows. But if that would stop the list with no obstacle to report,
// they arrive as if they weren't held.
pub fn advance(order: [Id], roster: Roster, limits: Limits) -> List<Id> {
  proved require roster.can_list(order)
  claim roster.can_list(result) and is_allowed_step(order, result, roster, limits)
  claim roster.arrives_out_of_the_way(order, result)
  claim roster.can_gain(order, result.size - order.size)
  claim roster.hurries_urgent(order, result, limits.changes)
  claim roster.saves_partners(order, result, limits.changes)
  claim result == order or is_closer(result, order, roster)
  claim if result == order { is_stuck(order, roster, limits) }
  claim roster.seats_newcomers(order, result)
    or (is_stuck(order, roster, limits) and has_no_obstacle(order, roster, limits))
  claim if roster.suits_lone_newcomer(order, limits.changes) {
    makes_no_obstacle(order, result, roster, limits)
  }

  claim if result == order and has_no_obstacle(order, roster, limits) {
    is_wanted_order(order, roster.wanted_size)
  }

  next = take_step(order, roster, limits)
  if next != order { return next }

  released = roster.holding_only(order)
  proof stuck_has_obstacle(order, released, limits)
  if released == roster or has_obstacle(order, roster, limits) { return next }
  forced = take_step(order, released, limits)
  proof exception_makes_no_obstacle(order, forced, roster, released, limits)
  proof exception_hurries_urgent(order, forced, roster, released, limits.changes)
  proof exception_saves_partners(order, forced, roster, released, limits.changes)
  forced
}

// Departures come before the swaps and arrivals after them, so that no moves are spent on passing
// an item that the reader will only see on one side of the step.
fn take_step(order: [Id], roster: Roster, limits: Limits) -> List<Id> {
  proved require roster.can_list(order)
  claim roster.can_list(result) and is_allowed_step(order, result, roster, limits)
  claim roster.arrives_out_of_the_way(order, result)
  claim roster.can_gain(order, result.size - order.size)
  claim roster.hurries_urgent(order, result, limits.changes)
  claim roster.saves_partners(order, result, limits.changes)
  claim result == order or is_closer(result, order, roster)
  claim if result == order { is_stuck(order, roster, limits) }
  claim roster.seats_newcomers(order, result) and makes_no_obstacle(order, result, roster, limits)
  claim lets_one_leave(order, result, roster, limits)

  changes = choose_changes(order, roster, limits.changes)
  remaining = changes.remove_departures(order)
  swapped = swap_neighbors(remaining, roster, limits.moves)
  proof held_items_stay(order, remaining, swapped, changes, roster)
  next = changes.insert_arrivals(swapped, roster)
  proof phases_add_up(order, remaining, swapped, next, changes, roster)
  proof changes_are_made(order, remaining, swapped, next, changes, roster)
  proof sorted_pairs_stay(order, remaining, swapped, next, roster)
  prove every id in order {
    passes(order, next, id) <= if remaining.has(id) { passes(remaining, swapped, id) } else { 0 }
  } by {
    only_swaps_pass(order, remaining, swapped, next, changes, id)
  }

  prove every row, id in order {
    if roster.holds(id) { row < next.size and next[row] == id }
  } by {
    held_row_is_kept(order, remaining, swapped, next, changes, roster, row)
  }

  proof none_is_passed_by_worse(order, remaining, swapped, next)
  proof arrivals_land(order, swapped, next, changes, roster, limits)
  proof same_items_hurry_urgent(order, changes.outcome(order), next, roster, limits.changes)
  proof step_saves_partners(order, swapped, next, changes, roster, limits.changes)
  proof step_makes_no_obstacle(order, next, roster, limits)
  next
}

pub fn is_settled(order: [Id], roster: Roster) -> Bool {
  claim result == is_wanted_order(order, roster.wanted_size)

  order.size == roster.wanted_size and order == List<Id>.filled_by(order.size, id => id)
}

// How many items have yet to arrive or leave.
pub spec fn changes_due(order: [Id], wanted_size: Int) -> Int {
  order.count(id => id >= wanted_size) + wanted_size - order.count(id => id < wanted_size)
}

// Either fewer changes are due, or as many are and the order is nearer to sorted.
pub spec fn is_closer(after: [Id], before: [Id], roster: Roster) -> Bool {
  due_after = changes_due(after, roster.wanted_size)
  due_before = changes_due(before, roster.wanted_size)
  0 <= due_after <= due_before and (due_after < due_before or disorder(after) < disorder(before))
}
