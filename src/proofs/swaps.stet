part of swaps

spec fn swapped_at(order: [Id], row: Int) -> [Id] {
  require 0 < row < order.size

  order.with_item_at(row - 1, order[row]).with_item_at(row, order[row - 1])
}

proof fn swap_adds_one_pass(start: [Id], order: [Id], row: Int, id: Id) {
  require has_no_repeats(start), has_no_repeats(order), 0 < row < order.size

  spec next = swapped_at(order, row)
  spec is_in_pair = id == order[row] or id == order[row - 1]
  claim passes(start, next, id) <= passes(start, order, id) + Int(is_in_pair)

  spec partner = if id == order[row] { order[row - 1] } else { order[row] }
  prove every other in start {
    if not is_in_pair or other != partner {
      have_crossed(start, next, id, other) == have_crossed(start, order, id, other)
    }
  }
}

proof fn swap_keeps_sorted_pairs(start: [Id], order: [Id], row: Int) {
  require has_no_repeats(order), 0 < row < order.size, order[row] < order[row - 1]
  require keeps_sorted_pairs(start, order)

  spec next = swapped_at(order, row)
  claim keeps_sorted_pairs(start, next)
}

// Whether each item has spent a move for every item that it has passed since the start.
spec fn accounts_for_moves(start: [Id], order: [Id], allowed: [Int], left: [Int]) -> Bool {
  left.size == allowed.size and (every moves in left { moves >= 0 }) and every id in start {
    id < left.size and passes(start, order, id) + left[id] <= allowed[id]
  }
}

proof fn swap_lessens_disorder(order: [Id], row: Int) {
  require 0 < row < order.size
  decreases order.size
  claim disorder(swapped_at(order, row)) == disorder(order) - order[row - 1] + order[row]

  spec last = order.size - 1
  if row < last { swap_lessens_disorder(order[..last], row) }
}

// Whether `rank` is at least the id of each wanted item above the row, back to the nearest held
// one.
spec fn is_worst_above(rank: Int, order: [Id], row: Int, roster: Roster) -> Bool {
  every upper, id in order {
    if upper < row and id < roster.wanted_size and roster.is_clear(order, upper, row) { id <= rank }
  }
}

// Whether the items above the row `end` have their ranks.
spec fn are_ranks_of(ranks: [Id], order: [Id], end: Int, roster: Roster) -> Bool {
  every row, id in order {
    if row < end {
      id < ranks.size
        and if id < roster.wanted_size {
          ranks[id] == id
        } else {
          is_worst_above(ranks[id], order, row, roster)
        }
    }
  }
}

// Whether each id that's less than `bound` has no reason to pass the one above it, or isn't free
// to.
spec fn needs_no_swap_below(order: [Id], bound: Int, ranks: [Id], roster: Roster) -> Bool {
  every row in 1..order.size {
    if order[row] < bound and not roster.holds(order[row]) and not roster.holds(order[row - 1]) {
      order[row - 1] < ranks.size and ranks[order[row - 1]] <= order[row]
    }
  }
}

proof fn stretches_are_sorted(order: [Id], ranks: [Id], roster: Roster, end: Int) {
  require 0 <= end <= order.size, are_ranks_of(ranks, order, order.size, roster)
  require needs_no_swap_below(order, roster.wanted_size, ranks, roster)
  decreases end
  claim every lower in 0..end {
    every upper in 0..lower {
      if order[lower] < order[upper] < roster.wanted_size {
        not roster.is_clear(order, upper, lower + 1)
      }
    }
  }

  if end > 1 { stretches_are_sorted(order, ranks, roster, end - 1) }
}
