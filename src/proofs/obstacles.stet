part of obstacles

// The wanted items that are listed show whether any moves or changes are needed.
proof fn staying_shows_needs(order: [Id], roster: Roster) {
  require has_no_repeats(order)

  spec staying = order.filter(id => id < roster.wanted_size)
  claim (every i in 1..staying.size { staying[i - 1] <= staying[i] })
    == roster.has_wanted_in_order(order)
  claim (staying.size >= order.size and staying.size >= roster.wanted_size)
    == roster.has_just_wanted(order)
  claim (staying.size < order.size) == any id in order { id >= roster.wanted_size }
  claim (staying.size < roster.wanted_size) == any id in 0..roster.wanted_size { not order.has(id) }

  counts_listed_below(order, roster.wanted_size)
}

pub proof fn counts_listed_below(order: [Id], end: Size) {
  require has_no_repeats(order)
  decreases end
  claim wanted_gap(order, end) <= end
  claim (wanted_gap(order, end) == end) == every id in 0..end { order.has(id) }

  if end > 0 {
    counts_listed_below(order, end - 1)
    gap_grows(order, end - 1)
  }
}

// If nothing above an item belongs below it, its place among the sorted items shows whether
// anything below it belongs above.
proof fn rank_shows_passing(order: [Id], sorted: [Id], row: Int, roster: Roster) {
  require has_no_repeats(order), 0 <= row < order.size, order[row] < roster.wanted_size
  require is_permutation(sorted, order.filter(id => id < roster.wanted_size))
  require every i in 0..sorted.size {
    every j in 0..i { sorted[j] <= sorted[i] }
  }

  spec id = order[row]
  spec rank = roster.gap_at(order, row)
  claim if every at in 0..row { not (id < order[at] < roster.wanted_size) } {
    rank < sorted.size and (sorted[rank] != id) == any at in row + 1..order.size { order[at] < id }
  }

  claim (rank < row) == any at in 0..row { order[at] >= roster.wanted_size }

  spec place = row_of(sorted, id)
  prove sorted[..place].count(each => each < id) == place
    and sorted[place..].count(each => each < id) == 0
  prove order.count(each => each < id) == place
  if every at in 0..row { not (id < order[at] < roster.wanted_size) } {
    prove place == rank + order[row..].count(each => each < id)
  }
}

// If nothing can move and nothing is in the way, only a held newcomer can be keeping the list from
// its wanted order.
pub proof fn stuck_has_obstacle(order: [Id], roster: Roster, limits: Limits) {
  require roster.can_list(order)
  claim if is_stuck(order, roster, limits) and has_no_obstacle(order, roster, limits) {
    is_wanted_order(order, roster.wanted_size)
      or any id in 0..roster.wanted_size { roster.holds(id) and not order.has(id) }
  }

  if is_stuck(order, roster, limits) and has_no_obstacle(order, roster, limits) {
    only_newcomers_are_left(order, roster, limits)
    if every id in 0..roster.wanted_size { order.has(id) } {
      counts_listed_below(order, roster.wanted_size)
      complete_is_wanted(order, roster, limits)
    }
  }
}

// Whether each item that's waiting to leave has a held item below it.
pub spec fn leaves_above_held(order: [Id], roster: Roster) -> Bool {
  every row, id in order {
    id < roster.wanted_size or not roster.is_clear(order, row, order.size)
  }
}

pub proof fn only_newcomers_are_left(order: [Id], roster: Roster, limits: Limits) {
  require roster.can_list(order),
    is_stuck(order, roster, limits),
    has_no_obstacle(order, roster, limits)
  claim roster.has_wanted_in_order(order)
  claim leaves_above_held(order, roster) or not roster.can_gain(order, -1)
  claim every id in 0..roster.wanted_size { order.has(id) or roster.holds(id) }

  prove every id in 0..roster.wanted_size {
    if not order.has(id) { roster.holds(id) }
  } by {
    missing_is_held(order, roster, limits, id)
  }
}

// If only held newcomers are missing, the list is short by their number, less the unwanted items.
pub proof fn newcomers_leave_room(order: [Id], roster: Roster) {
  require has_no_repeats(order)
  require every id in 0..roster.wanted_size { order.has(id) or roster.holds(id) }
  claim if roster.spares_newcomers(order) and any id in order { id >= roster.wanted_size } {
    roster.can_gain(order, -1)
  }

  counts_newcomers(order, roster, roster.wanted_size)
}

proof fn counts_newcomers(order: [Id], roster: Roster, end: Size) {
  require has_no_repeats(order), every id in 0..end { order.has(id) or roster.holds(id) }
  decreases end
  claim wanted_gap(order, end) + roster.newcomers_below(order, end) == end

  if end > 0 { counts_newcomers(order, roster, end - 1) }
}

// Any other missing item could arrive. Between held items that are in their wanted rows, as many
// have to leave as to arrive, so it has a partner. Below the last one, it either has room or has a
// partner, since the list is no shorter than it's wanted to be.
proof fn missing_is_held(order: [Id], roster: Roster, limits: Limits, id: Id) {
  require roster.can_list(order), roster.has_wanted_in_order(order)
  require roster.has_nothing_to_change(order, limits.changes),
    has_no_obstacle(order, roster, limits)
  require id < roster.wanted_size, not order.has(id)
  claim roster.holds(id)

  if not roster.holds(id) {
    spec place = order.find_where(other => id < other < roster.wanted_size) else order.size
    gaps_agree(order, roster, id, place)
    prove roster.is_arrival_due(order, place)
    spec top = if order[..place].find_last_where(other => roster.holds(other)) is some(row) {
      row + 1
    } else {
      0
    }

    prove top == 0
      or (roster.holds(order[top - 1]) and not is_held_in_the_way(order, top - 1, roster, limits))
    if order[place..].find_where(other => roster.holds(other)) is some(distance) {
      spec end = place + distance
      prove roster.holds(order[end]) and not is_held_in_the_way(order, end, roster, limits)
      prove order[end] == end and top <= id < end and roster.is_clear(order, top, end)
      prove every row in top..=end {
        roster.stretch_at(order, row) == roster.stretch_at(order, top)
      }

      // With no partner, the other ids from `top` to `end` would have to fill all those rows.
      prove every row in top..end { top <= order[row] < end }
      pigeonhole_in_range(order[top..end], other => other, top, end)
    } else {
      prove every row in top..=order.size {
        roster.stretch_at(order, row) == roster.stretch_at(order, order.size)
      } by {
        same_stretch_is_clear(order, roster, row, order.size)
      }

      // With no room and no partner, the other ids from `top` on would have to fill as many rows.
      prove every row in top..order.size { top <= order[row] < roster.wanted_size }
      pigeonhole_in_range(order[top..] + [id], other => other, top, roster.wanted_size)
    }
  }
}

// Once nothing is missing, no row above a held item is left for one that's waiting to leave.
pub proof fn complete_is_wanted(order: [Id], roster: Roster, limits: Limits) {
  require roster.can_list(order),
    roster.has_wanted_in_order(order),
    leaves_above_held(order, roster)
  require every row in 0..order.size { not is_held_in_the_way(order, row, roster, limits) }
  require every id in 0..roster.wanted_size { order.has(id) }
  claim is_wanted_order(order, roster.wanted_size)

  prove every row, id in order {
    if roster.holds(id) {
      every at in 0..=row { order[at] < roster.wanted_size }
    }
  } by {
    counts_listed_below(order, row)
    gaps_agree(order, roster, row, row)
  }

  prove every row, id in order { id == row } by {
    counts_listed_below(order, id)
    gaps_agree(order, roster, id, row)
  }
}

pub proof fn gaps_agree(order: [Id], roster: Roster, id: Int, row: Int) {
  require 0 <= row <= order.size, id <= roster.wanted_size
  require every at in 0..row { not (id <= order[at] < roster.wanted_size) }
  require every at in row..order.size { order[at] >= id }
  claim wanted_gap(order, id) == roster.gap_at(order, row)
}
