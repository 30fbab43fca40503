// Moves the items of a list toward their wanted order, by swapping neighbors.

import ./numbering { Id }
import ./roster { Roster }

// Each wanted item in turn, starting with the one that belongs at the top, rises as far as it can.
// A swap uses one move of the item that rises and one of the item that sinks, so the items that
// matter most get the first use of everyone's moves.
pub fn swap_neighbors(order: [Id], roster: Roster, limit: Int) -> List<Id> {
  ranks = ranks_to_beat(order, roster)
  var result = copy order, rows = roster.rows_in(order)
  var moves_left = roster.is_held.map(is_held => if is_held { 0 } else { limit })
  for id in 0..roster.wanted_size {
    while rows[id] is some(row) and row > 0 {
      above = result[row - 1]
      if ranks[above] <= id or moves_left[id] <= 0 or moves_left[above] <= 0 { break }
      result.swap(row - 1, row)
      rows[id] = row - 1
      rows[above] = row
      moves_left[id] -= 1
      moves_left[above] -= 1
    }
  }

  result
}

// An item may pass the one above it if its id is less than that one's rank. A wanted item's rank is
// its id. One that's waiting to leave takes the worst rank above it, back to the nearest held item,
// so it isn't disturbed except by an item that has to get past something further up.
fn ranks_to_beat(order: [Id], roster: Roster) -> List<Id> {
  var ranks = List<Id>.filled(roster.size(), 0), worst: Id = 0
  for id in order {
    ranks[id] = if roster.is_wanted(id) { id } else { worst }
    worst = if roster.is_held[id] { 0 } else { max(worst, ranks[id]) }
  }

  ranks
}
