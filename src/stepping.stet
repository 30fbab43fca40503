// Takes one step toward the wanted order.

part proofs/stepping

import ./changes { Changes, choose_changes }
import ./numbering { Id }
import ./proofs/lists { filter_gives_part }
import ./roster { Roster }
import ./rules { has_no_repeats, have_crossed, is_above, is_part_of, passes, turnover }
import ./swaps { keeps_sorted_pairs, swap_neighbors }

pub type Limit = Int where it >= 0

// How much may happen in one step. A limit of 0 stops that kind of progress.
pub data Limits {
  moves: Limit,    // How many others any one item may move past, up or down.
  changes: Limit,  // How many items may arrive and leave, counted together.
}

// Departures come before the swaps and arrivals after them, so that no moves are spent on passing
// an item that the reader will only see on one side of the step.
pub fn advance(order: [Id], roster: Roster, limits: Limits) -> List<Id> {
  proved require roster.can_list(order)
  claim roster.can_list(result) and is_allowed_step(order, result, roster, limits)

  changes = choose_changes(order, roster, limits.changes)
  remaining = changes.remove_departures(order)
  swapped = swap_neighbors(remaining, roster, limits.moves)
  proof arrivals_are_new(order, swapped, changes, roster)
  next = changes.insert_arrivals(swapped, roster)
  proof phases_add_up(order, remaining, swapped, next, changes, roster)
  prove every id in order {
    passes(order, next, id) <= if remaining.has(id) { passes(remaining, swapped, id) } else { 0 }
  } by {
    only_swaps_pass(order, remaining, swapped, next, changes, id)
  }

  next
}

pub fn is_settled(order: [Id], roster: Roster) -> Bool {
  order.size == roster.wanted_size and order == List<Id>.filled_by(order.size, id => id)
}

pub spec fn is_allowed_step(before: [Id], after: [Id], roster: Roster, limits: Limits) -> Bool {
  roster.can_list(before)
    and (every id in before {
      passes(before, after, id) <= if roster.is_held[id] { 0 } else { limits.moves }
    })
    and (every a in before {
      every b in before {
        if a < b < roster.wanted_size and is_above(before, a, b) { is_above(after, a, b) }
      }
    })
    and (every id in before { after.has(id) or roster.may_leave(before, id) })
    and (every id in after { before.has(id) or id < roster.wanted_size })
    and turnover(before, after) <= limits.changes
}
