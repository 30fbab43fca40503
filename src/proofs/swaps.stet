part of swaps

spec fn swapped_at(order: [Id], row: Int) -> [Id] {
  require 0 < row < order.size

  order.with_item_at(row - 1, order[row]).with_item_at(row, order[row - 1])
}

proof fn swap_adds_one_pass(start: [Id], order: [Id], row: Int, id: Id) {
  require has_no_repeats(start), has_no_repeats(order), 0 < row < order.size

  spec next = swapped_at(order, row)
  spec is_in_pair = id == order[row] or id == order[row - 1]
  claim passes(start, next, id) <= passes(start, order, id) + Int(is_in_pair)

  spec partner = if id == order[row] { order[row - 1] } else { order[row] }
  prove every other in start {
    if not is_in_pair or other != partner {
      have_crossed(start, next, id, other) == have_crossed(start, order, id, other)
    }
  }
}

proof fn swap_keeps_sorted_pairs(start: [Id], order: [Id], row: Int) {
  require has_no_repeats(order), 0 < row < order.size, order[row] < order[row - 1]
  require keeps_sorted_pairs(start, order)

  spec next = swapped_at(order, row)
  claim keeps_sorted_pairs(start, next)
}

// Whether each item has spent a move for every item that it has passed since the start.
spec fn accounts_for_moves(start: [Id], order: [Id], allowed: [Int], left: [Int]) -> Bool {
  left.size == allowed.size and (every moves in left { moves >= 0 }) and every id in start {
    id < left.size and passes(start, order, id) + left[id] <= allowed[id]
  }
}

proof fn swap_lessens_disorder(order: [Id], row: Int) {
  require 0 < row < order.size
  decreases order.size
  claim disorder(swapped_at(order, row)) == disorder(order) - order[row - 1] + order[row]

  spec last = order.size - 1
  if row < last { swap_lessens_disorder(order[..last], row) }
}

// Whether each id that's less than `bound` has a lesser one directly above it, or is at the top.
spec fn needs_no_swap_below(order: [Id], bound: Int) -> Bool {
  every row in 1..order.size {
    if order[row] < bound { order[row - 1] < order[row] }
  }
}
