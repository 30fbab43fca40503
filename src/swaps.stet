// Moves the items of a list toward their wanted order, by swapping neighbors.

part proofs/swaps

import ./numbering { Id }
import ./roster { Roster, are_rows_in }
import ./rules { has_no_repeats, have_crossed, is_above, passes }

// Each wanted item in turn, starting with the one that belongs at the top, rises as far as it can.
// A swap uses one move of the item that rises and one of the item that sinks, so the items that
// matter most get the first use of everyone's moves.
pub fn swap_neighbors(order: [Id], roster: Roster, limit: Int) -> List<Id> {
  proved require roster.can_list(order), limit >= 0
  claim is_permutation(result, order) and roster.can_list(result)
  claim every id in order {
    passes(order, result, id) <= if roster.is_held[id] { 0 } else { limit }
  }

  claim keeps_sorted_pairs(order, result)
  claim result == order or disorder(result) < disorder(order)
  claim if limit > 0 and result == order { roster.has_nothing_to_swap(order) }

  ranks = ranks_to_beat(order, roster)
  var next = copy order, rows = roster.rows_in(order)
  var moves_left = roster.is_held.map(is_held => if is_held { 0 } else { limit })
  spec allowed = moves_left
  for id in 0..roster.wanted_size {
    invariant rows.size == roster.size() and are_rows_in(rows, next)
    invariant accounts_for_moves(order, next, allowed, moves_left)

    while rows[id] is some(row) and row > 0 {
      invariant is_permutation(next, order) and roster.can_list(next)

      // Each swap lessens the disorder, so if the order ends up the same, no move was spent.
      invariant disorder(next) < disorder(order) or (next == order and moves_left == allowed)
      invariant if limit > 0 and next == order { needs_no_swap_below(order, id, ranks, roster) }
      decreases moves_left[id]

      above = next[row - 1]
      if ranks[above] <= id or moves_left[id] <= 0 or moves_left[above] <= 0 { break }
      spec before = next
      proof swap_keeps_sorted_pairs(order, next, row)
      proof swap_lessens_disorder(next, row)
      next.swap(row - 1, row)
      prove every other in order {
        passes(order, next, other)
          <= passes(order, before, other) + Int(other == id or other == above)
      } by {
        swap_adds_one_pass(order, before, row, other)
      }

      rows[id] = row - 1
      rows[above] = row
      moves_left[id] -= 1
      moves_left[above] -= 1
    }
  }

  prove if limit > 0 and next == order { roster.has_nothing_to_swap(order) } by {
    stretches_are_sorted(order, ranks, roster, order.size)
  }

  next
}

// An item may pass the one above it if its id is less than that one's rank. A wanted item's rank is
// its id. One that's waiting to leave takes the worst rank above it, back to the nearest held item,
// so it isn't disturbed except by an item that has to get past something further up.
fn ranks_to_beat(order: [Id], roster: Roster) -> List<Id> {
  proved require roster.can_list(order)
  claim result.size == roster.size() and are_ranks_of(result, order, order.size, roster)

  var ranks = List<Id>.filled(roster.size(), 0), worst: Id = 0
  for row, id in order {
    // `worst` covers every wanted item back to the last hold, and not just the nearest.
    invariant is_worst_above(worst, order, row, roster)

    ranks[id] = if roster.is_wanted(id) { id } else { worst }
    worst = if roster.is_held[id] { 0 } else { max(worst, ranks[id]) }
  }

  ranks
}

pub spec fn keeps_sorted_pairs(before: [Id], after: [Id]) -> Bool {
  every a in before {
    every b in before {
      if a < b and is_above(before, a, b) { is_above(after, a, b) }
    }
  }
}

// Each id counts once for its own row and once for each row below it, so this falls whenever a
// lesser id passes a greater one. That's why a series ends.
pub spec fn disorder(order: [Id]) -> Int {
  claim result >= 0

  if order.size == 0 { 0 } else { disorder(order[..order.size - 1]) + order.sum() }
}
