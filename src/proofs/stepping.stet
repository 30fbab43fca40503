part of stepping

// Says who is in the list after the three phases of a step.
proof fn phases_add_up(
  order: [Id],
  remaining: [Id],
  swapped: [Id],
  next: [Id],
  changes: Changes,
  roster: Roster,
) {
  require has_no_repeats(order), changes.suits(order, roster)
  require remaining == order.filter(id => not changes.departures.has(id))
  require is_permutation(swapped, remaining), is_permutation(next, swapped + changes.arriving())
  claim every id in order {
    next.has(id) == remaining.has(id) and next.has(id) != changes.departures.has(id)
  }

  claim every id in next { order.has(id) or id < roster.wanted_size }
  claim turnover(order, next) <= changes.departures.size + changes.arrivals.size
  claim next.size == order.size + changes.gain()
  claim if every id in order { next.has(id) } { changes.departures.size == 0 }

  prove every id in order { next.has(id) != changes.departures.has(id) }
  prove order.count(id => not next.has(id)) <= changes.departures.size by {
    pigeonhole(order.filter(id => not next.has(id)), id => id, changes.departures.keys())
  }

  prove swapped.count(id => not order.has(id)) == 0
  prove order.count(id => changes.departures.has(id)) == changes.departures.size by {
    count_members(order, changes.departures.keys())
  }
}

// Removing and inserting items doesn't make any of the others cross.
proof fn only_swaps_pass(
  order: [Id],
  remaining: [Id],
  swapped: [Id],
  next: [Id],
  changes: Changes,
  id: Id,
) {
  require remaining == order.filter(each => not changes.departures.has(each))
  require is_part_of(remaining, order),
    is_permutation(swapped, remaining),
    is_part_of(swapped, next)
  require every each in order { next.has(each) == remaining.has(each) }
  claim passes(order, next, id)
    <= if remaining.has(id) { passes(remaining, swapped, id) } else { 0 }

  permutation_has_same_items(swapped, remaining)
  prove every other in order {
    have_crossed(order, next, id, other)
      == (not changes.departures.has(other) and have_crossed(remaining, swapped, id, other))
  }
}

proof fn sorted_pairs_stay(
  order: [Id],
  remaining: [Id],
  swapped: [Id],
  next: [Id],
  roster: Roster,
) {
  require is_part_of(remaining, order),
    keeps_sorted_pairs(remaining, swapped),
    is_part_of(swapped, next)
  require every id in order { id >= roster.wanted_size or remaining.has(id) }
  claim every a in order {
    every b in order {
      if a < b < roster.wanted_size and is_above(order, a, b) { is_above(next, a, b) }
    }
  }
}

// The departures raise a held item, the swaps leave the same items above it, and the arrivals put
// it back in its row.
proof fn held_row_is_kept(
  order: [Id],
  remaining: [Id],
  swapped: [Id],
  next: [Id],
  changes: Changes,
  roster: Roster,
  row: Int,
) {
  require roster.can_list(order), changes.suits(order, roster)
  require 0 <= row < order.size,
    roster.holds(order[row]),
    changes.is_balanced_above(row, order, roster)
  require remaining == order.filter(id => not changes.departures.has(id))
  require has_no_repeats(remaining), has_no_repeats(swapped), is_permutation(swapped, remaining)
  require passes(remaining, swapped, order[row]) <= 0
  require every at in 0..swapped.size { changes.is_shifted(at, swapped, next, roster) }
  claim row < next.size and next[row] == order[row]

  spec id = order[row]
  spec above = order[..row].filter(each => not changes.departures.has(each))
  prove remaining
      == above + [id] + order[row + 1..].filter(each => not changes.departures.has(each)) by {
    prove order == order[..row] + [id] + order[row + 1..]
  }

  prove remaining[above.size] == id and remaining[..above.size] == above
  prove above.size + order[..row].count(each => changes.departures.has(each)) == row
  departures_keep_place(order, remaining, changes, roster, row, above.size)
  swaps_keep_place(remaining, swapped, roster, above.size)
  prove changes.is_shifted(above.size, swapped, next, roster)
}

// No item that leaves is held, so the others stay in their stretches.
proof fn departures_keep_place(
  order: [Id],
  remaining: [Id],
  changes: Changes,
  roster: Roster,
  row: Int,
  new_row: Int,
) {
  require 0 <= row <= order.size, 0 <= new_row <= remaining.size, changes.suits(order, roster)
  require remaining[..new_row] == order[..row].filter(id => not changes.departures.has(id))
  claim roster.stretch_at(remaining, new_row) == roster.stretch_at(order, row)

  // Without this the search is too long for an importer, who doesn't get proofs/found/.
  filter_keeps_count(order[..row], id => not changes.departures.has(id), id => roster.holds(id))
}

// An item that passes no other keeps its row and its stretch.
proof fn swaps_keep_place(before: [Id], after: [Id], roster: Roster, row: Int) {
  require has_no_repeats(before), has_no_repeats(after), is_permutation(after, before)
  require 0 <= row < before.size, passes(before, after, before[row]) <= 0
  claim row < after.size and after[row] == before[row]
  claim roster.stretch_at(after, row) == roster.stretch_at(before, row)

  spec id = before[row]
  spec new_row = row_of(after, id)
  prove every other in before { not have_crossed(before, after, id, other) }
  same_items_same_count(before[..row], after[..new_row], each => roster.holds(each))
}

// Any arrival or departure leaves fewer to make.
proof fn changes_are_made(
  order: [Id],
  remaining: [Id],
  swapped: [Id],
  next: [Id],
  changes: Changes,
  roster: Roster,
) {
  require has_no_repeats(next), changes.suits(order, roster)
  require remaining == order.filter(id => not changes.departures.has(id))
  require is_permutation(swapped, remaining), is_permutation(next, swapped + changes.arriving())

  spec size = roster.wanted_size
  claim 0 <= changes_due(next, size) <= changes_due(order, size)
  claim if changes.departures.size + changes.arrivals.size > 0 {
    changes_due(next, size) < changes_due(order, size)
  }

  spec arriving = changes.arriving()
  prove every id in arriving { id < size }
  prove next.count(id => id < size) == swapped.count(id => id < size) + arriving.size
  prove next.count(id => id >= size) == swapped.count(id => id >= size)
  prove remaining.count(id => id < size) == order.count(id => id < size)
  prove remaining.count(id => id >= size) + order.count(id => changes.departures.has(id))
    == order.count(id => id >= size)
  prove if changes.departures.size > 0 { order.count(id => changes.departures.has(id)) > 0 } by {
    prove changes.departures.has(changes.departures.keys()[0])
  }

  filter_gives_part(next, id => id < size)
  pigeonhole_in_range(next.filter(id => id < size), id => id, 0, size)
}

proof fn held_items_stay(
  order: [Id],
  remaining: [Id],
  swapped: [Id],
  changes: Changes,
  roster: Roster,
) {
  require changes.suits(order, roster), is_permutation(swapped, remaining)
  require remaining == order.filter(id => not changes.departures.has(id))
  claim roster.stretch_at(swapped, swapped.size) == roster.stretch_at(order, order.size)
  claim every id in swapped { order.has(id) }
  claim every id in order { swapped.has(id) != changes.departures.has(id) }

  filter_keeps_count(order, id => not changes.departures.has(id), id => roster.holds(id))
}

proof fn none_is_passed_by_worse(order: [Id], remaining: [Id], swapped: [Id], next: [Id]) {
  require is_part_of(remaining, order),
    keeps_sorted_pairs(remaining, swapped),
    is_part_of(swapped, next)
  require every id in order { next.has(id) == remaining.has(id) }
  claim sinks_no_better(order, next)
}

// Says where the arrivals are, in terms of the order that the step started from.
proof fn arrivals_land(
  order: [Id],
  swapped: [Id],
  next: [Id],
  changes: Changes,
  roster: Roster,
  limits: Limits,
) {
  require roster.can_list(next),
    is_allowed_step(order, next, roster, limits),
    sinks_no_better(order, next)
  require every id in next { swapped.has(id) == order.has(id) }
  require changes.are_placed(swapped, next, roster), changes.seats_newcomers(order, roster)
  require roster.arrives_out_of_the_way(order, next)
  require changes.are_due(order, roster)
  claim roster.seats_newcomers(order, next)
  claim roster.arrives_no_lower(order, next) and roster.arrives_where_due(order, next)

  prove every row in 0..next.size {
    holds_above(next, row, swapped, roster) == roster.stretch_at(order, row)
  } by {
    stretches_keep_rows(order, swapped, next, roster, row)
  }

  prove every row, id in next {
    if roster.holds(id) and not order.has(id) {
      row == id and is_ready(order, id) and is_ready(next, id)
    }
  } by {
    newcomer_is_seated(order, next, roster, limits, row)
  }

  prove every row, id in next {
    every at, other in order {
      if not order.has(id) and roster.holds(other) {
        (row < at) == (roster.stretch_at(order, row) <= roster.stretch_at(order, at))
      }
    }
  }
}

proof fn step_saves_partners(
  order: [Id],
  swapped: [Id],
  next: [Id],
  changes: Changes,
  roster: Roster,
  limit: Int,
) {
  require has_no_repeats(next), every id in next { swapped.has(id) == order.has(id) }
  require every row, id in order {
    if roster.holds(id) { row < next.size and next[row] == id }
  }

  require every id in order { next.has(id) != changes.departures.has(id) }
  require next.size == order.size + changes.gain()
  require changes.are_placed(swapped, next, roster), changes.saves_partners(order, roster, limit)
  claim roster.saves_partners(order, next, limit)

  prove every row, id in next {
    order.has(id) or any arrival in changes.arrivals {
      arrival.id == id and arrival.stretch == roster.stretch_at(order, row)
    }
  } by {
    stretches_keep_rows(order, swapped, next, roster, row)
  }
}

proof fn stretches_keep_rows(order: [Id], swapped: [Id], next: [Id], roster: Roster, end: Int) {
  require has_no_repeats(next), 0 <= end <= next.size
  require every id in next { swapped.has(id) == order.has(id) }
  require every row, id in order {
    if roster.holds(id) { row < next.size and next[row] == id }
  }

  decreases end
  claim holds_above(next, end, swapped, roster) == roster.stretch_at(order, end)

  if end > 0 { stretches_keep_rows(order, swapped, next, roster, end - 1) }
}
