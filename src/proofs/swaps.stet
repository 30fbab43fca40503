part of swaps

spec fn swapped_at(order: [Id], row: Int) -> [Id] {
  require 0 < row < order.size

  order.with_item_at(row - 1, order[row]).with_item_at(row, order[row - 1])
}

proof fn swap_moves_two_rows(order: [Id], row: Int, id: Id) {
  require has_no_repeats(order), 0 < row < order.size

  spec next = swapped_at(order, row)
  claim has_no_repeats(next)
  claim row_of(order, order[row]) == row and row_of(order, order[row - 1]) == row - 1
  claim row_of(next, id)
    == if id == order[row] {
      row - 1
    } else if id == order[row - 1] {
      row
    } else {
      row_of(order, id)
    }
}

proof fn swap_adds_one_pass(start: [Id], order: [Id], row: Int, id: Id) {
  require has_no_repeats(start), has_no_repeats(order), 0 < row < order.size

  spec next = swapped_at(order, row)
  spec is_in_pair = id == order[row] or id == order[row - 1]
  claim passes(start, next, id) <= passes(start, order, id) + Int(is_in_pair)

  spec partner = if id == order[row] { order[row - 1] } else { order[row] }
  swap_moves_two_rows(order, row, id)
  prove every other in start {
    if not is_in_pair or other != partner {
      have_crossed(start, next, id, other) == have_crossed(start, order, id, other)
    }
  } by {
    swap_moves_two_rows(order, row, other)
  }

  if is_in_pair and start.find(partner) is some(at) {
    count_differs_at(
      start,
      at,
      other => have_crossed(start, next, id, other),
      other => have_crossed(start, order, id, other),
    )
  } else {
    count_same(
      start,
      other => have_crossed(start, next, id, other),
      other => have_crossed(start, order, id, other),
    )
  }
}

proof fn swap_keeps_sorted_pairs(start: [Id], order: [Id], row: Int) {
  require has_no_repeats(order), 0 < row < order.size, order[row] < order[row - 1]
  require keeps_sorted_pairs(start, order)

  spec next = swapped_at(order, row)
  claim keeps_sorted_pairs(start, next)

  prove every a in start {
    every b in start {
      if a < b and is_above(start, a, b) { is_above(next, a, b) }
    }
  } by {
    swap_moves_two_rows(order, row, a)
    swap_moves_two_rows(order, row, b)
  }
}

spec fn accounts_for_moves(start: [Id], order: [Id], allowed: [Int], left: [Int]) -> Bool {
  left.size == allowed.size and (every moves in left { moves >= 0 }) and every id in start {
    id < left.size and passes(start, order, id) + left[id] <= allowed[id]
  }
}

proof fn swap_lessens_disorder(order: [Id], row: Int) {
  require 0 < row < order.size
  decreases order.size
  claim disorder(swapped_at(order, row)) == disorder(order) - order[row - 1] + order[row]

  spec next = swapped_at(order, row)
  spec last = order.size - 1
  prove next.sum() == order.sum()
  if row < last {
    swap_lessens_disorder(order[..last], row)
    prove next[..last] == swapped_at(order[..last], row)
  } else {
    prove next[..last][..last - 1] == order[..last][..last - 1]
    prove next[..last].sum() == order[..last].sum() - order[row - 1] + order[row]
    prove disorder(next[..last]) == disorder(order[..last]) - order[row - 1] + order[row]
  }
}

// Whether each id that's less than `bound` has a lesser one directly above it, or is at the top.
spec fn needs_no_swap_below(order: [Id], bound: Int) -> Bool {
  every row in 1..order.size {
    if order[row] < bound { order[row - 1] < order[row] }
  }
}
