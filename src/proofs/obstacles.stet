part of obstacles

// The wanted items that are listed show whether any moves or changes are needed.
proof fn staying_shows_needs(order: [Id], roster: Roster) {
  require has_no_repeats(order)

  spec staying = order.filter(id => id < roster.wanted_size)
  claim (every i in 1..staying.size { staying[i - 1] <= staying[i] })
    == roster.has_wanted_in_order(order)
  claim (staying.size >= order.size and staying.size >= roster.wanted_size)
    == roster.has_just_wanted(order)

  counts_listed_below(order, roster.wanted_size)
}

proof fn counts_listed_below(order: [Id], end: Size) {
  require has_no_repeats(order)
  decreases end
  claim wanted_gap(order, end) <= end
  claim (wanted_gap(order, end) == end) == every id in 0..end { order.has(id) }

  if end > 0 {
    counts_listed_below(order, end - 1)
    gap_grows(order, end - 1)
  }
}

// If nothing above an item belongs below it, its place among the sorted items shows whether
// anything below it belongs above.
proof fn rank_shows_passing(order: [Id], sorted: [Id], row: Int, roster: Roster) {
  require has_no_repeats(order), 0 <= row < order.size, order[row] < roster.wanted_size
  require is_permutation(sorted, order.filter(id => id < roster.wanted_size))
  require every i in 0..sorted.size {
    every j in 0..i { sorted[j] <= sorted[i] }
  }

  spec id = order[row]
  spec rank = roster.gap_at(order, row)
  claim if every at in 0..row { not (id < order[at] < roster.wanted_size) } {
    rank < sorted.size and (sorted[rank] != id) == any at in row + 1..order.size { order[at] < id }
  }

  claim (rank < row) == any at in 0..row { order[at] >= roster.wanted_size }

  spec place = row_of(sorted, id)
  prove sorted[..place].count(each => each < id) == place
    and sorted[place..].count(each => each < id) == 0
  prove order.count(each => each < id) == place
  if every at in 0..row { not (id < order[at] < roster.wanted_size) } {
    prove place == rank + order[row..].count(each => each < id)
  }
}

spec fn has_no_obstacle(order: [Id], roster: Roster, limits: Limits) -> Bool {
  (every row in 0..order.size { not is_held_in_the_way(order, row, roster, limits) })
    and (limits.moves > 0 or roster.has_wanted_in_order(order))
    and (limits.changes > 0 or roster.has_just_wanted(order))
}

// If nothing can move and nothing is in the way, each row in turn must have its wanted item.
proof fn stuck_has_obstacle(order: [Id], roster: Roster, limits: Limits) {
  require roster.can_list(order)
  claim if is_stuck(order, roster, limits) and has_no_obstacle(order, roster, limits) {
    is_wanted_order(order, roster.wanted_size)
  }

  if is_stuck(order, roster, limits) and has_no_obstacle(order, roster, limits) {
    rows_are_right(order, roster, limits, max(order.size, roster.wanted_size))
  }
}

proof fn rows_are_right(order: [Id], roster: Roster, limits: Limits, end: Int) {
  require roster.can_list(order), roster.has_wanted_in_order(order)
  require roster.has_nothing_to_change(order, limits.changes),
    has_no_obstacle(order, roster, limits)
  require 0 <= end <= max(order.size, roster.wanted_size)
  decreases end
  claim end <= order.size
    and end <= roster.wanted_size
    and every row in 0..end { order[row] == row }

  if end > 0 {
    spec row = end - 1
    rows_are_right(order, roster, limits, row)
    if limits.changes > 0 { needs_no_change_at(order, roster, limits, row) }
  }
}

// The first row that's wrong can't be waiting for a change. Below the last held item, that change
// could be made. Above a held item that's in its wanted row, as many have to arrive as to leave, so
// a pair of them could be.
proof fn needs_no_change_at(order: [Id], roster: Roster, limits: Limits, row: Int) {
  require roster.can_list(order), roster.has_wanted_in_order(order), limits.changes > 0
  require roster.has_nothing_to_change(order, limits.changes),
    has_no_obstacle(order, roster, limits)
  require 0 <= row <= order.size, row <= roster.wanted_size, every at in 0..row { order[at] == at }
  claim row == order.size or order[row] < roster.wanted_size
  claim row == roster.wanted_size or order.has(row)

  if order[row..].find_where(id => roster.holds(id)) is some(distance) {
    spec end = row + distance
    prove order[end] == end and end < roster.wanted_size and roster.is_clear(order, row, end)
    prove every at in row..=end {
      roster.stretch_at(order, at) == roster.stretch_at(order, row)
    }

    gaps_agree(order, roster, end, end)
    counts_listed_below(order, end)
    prove every id in row..end {
      if not order.has(id) {
        any place in row..=end { roster.is_arrival_due(order, place) }
      }
    } by {
      arrival_has_place(order, roster, id, row, end)
    }

    // An unwanted item here would mean a missing one too, and the two could have been paired.
    prove every at in 0..end { order[at] < roster.wanted_size }
  } else {
    prove every at in row..=order.size {
      roster.stretch_at(order, at) == roster.stretch_at(order, order.size)
    }

    if row < roster.wanted_size and not order.has(row) {
      arrival_has_place(order, roster, row, row, order.size)
    }
  }
}

// A missing item belongs just above the first one that's wanted below it.
proof fn arrival_has_place(order: [Id], roster: Roster, id: Int, from: Int, to: Int) {
  require roster.has_wanted_in_order(order), 0 <= id < roster.wanted_size, not order.has(id)
  require 0 <= from <= to <= order.size, every at in 0..from { order[at] < id }
  require to == order.size or id < order[to] < roster.wanted_size
  claim any place in from..=to { roster.is_arrival_due(order, place) }

  spec place = order.find_where(other => id < other < roster.wanted_size) else order.size
  gaps_agree(order, roster, id, place)
}

proof fn gaps_agree(order: [Id], roster: Roster, id: Int, row: Int) {
  require 0 <= row <= order.size, id <= roster.wanted_size
  require every at in 0..row { not (id <= order[at] < roster.wanted_size) }
  require every at in row..order.size { order[at] >= id }
  claim wanted_gap(order, id) == roster.gap_at(order, row)
}
