// Takes one step toward the wanted order.

import ./changes { choose_changes }
import ./numbering { Id }
import ./roster { Roster }
import ./swaps { swap_neighbors }

pub type Limit = Int where it >= 0

// How much may happen in one step. A limit of 0 stops that kind of progress.
pub data Limits {
  moves: Limit,    // How many others any one item may move past, up or down.
  changes: Limit,  // How many items may arrive and leave, counted together.
}

// Departures come before the swaps and arrivals after them, so that no moves are spent on passing
// an item that the reader will only see on one side of the step.
pub fn advance(order: [Id], roster: Roster, limits: Limits) -> List<Id> {
  changes = choose_changes(order, roster, limits.changes)
  remaining = changes.remove_departures(order)
  swapped = swap_neighbors(remaining, roster, limits.moves)
  changes.insert_arrivals(swapped, roster)
}

pub fn is_settled(order: [Id], roster: Roster) -> Bool {
  order.size == roster.wanted_size and order == List<Id>.filled_by(order.size, id => id)
}
