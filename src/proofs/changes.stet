part of changes

// Whether these are different items, which may all leave from this stretch.
spec fn are_unwanted_in(items: [Candidate], stretch: Int, order: [Id], roster: Roster) -> Bool {
  (every item in items {
    roster.may_leave(order, item.id) and roster.stretch_at(order, row_of(order, item.id)) == stretch
  })
    and every i in 0..items.size {
      every j in 0..i { items[i].id != items[j].id }
    }
}

spec fn are_in_order(stretches: [Stretch]) -> Bool {
  every i in 0..stretches.size {
    every j in 0..i {
      stretches[j].first_gap
        <= stretches[j].last_gap
        <= stretches[i].first_gap
        <= stretches[i].last_gap
    }
  }
}

// Whether all the changes are in stretches above this one.
spec fn Changes.ends_above(self, stretch: Int, order: [Id], roster: Roster) -> Bool {
  (every arrival in @arrivals { arrival.stretch < stretch })
    and every id in @departures { roster.stretch_at(order, row_of(order, id)) < stretch }
}

// Whether these are different items, and none of them is leaving yet.
spec fn Changes.are_new(self, leaving: [Candidate]) -> Bool {
  every i, item in leaving {
    not @departures.has(item.id) and every j in 0..i { leaving[j].id != item.id }
  }
}

spec fn Changes.extends(
  self,
  before: Changes,
  leaving: [Candidate],
  arriving: [Candidate],
  stretch: Size,
) -> Bool {
  (every id: Id {
    @departures.has(id) == (before.departures.has(id) or leaving.any(item => item.id == id))
  }) and @arrivals == before.arrivals + arriving.map(item => Arrival { id: item.id, stretch })
}

proof fn adding_suits(
  before: Changes,
  after: Changes,
  stretch: Stretch,
  leaving: Int,
  missing: [Candidate],
  next: Int,
  arriving: Int,
  index: Size,
  order: [Id],
  roster: Roster,
  limit: Int,
) {
  require 0 <= leaving <= stretch.unwanted.size, 0 <= next <= next + arriving <= missing.size
  require after.extends(before, stretch.unwanted[..leaving], missing[next..next + arriving], index)
  require are_unwanted_in(stretch.unwanted, index, order, roster),
    may_arrive(missing, order, roster, limit)
  require before.suits(order, roster)
  require every arrival in before.arrivals {
    every i in next..missing.size { arrival.id < missing[i].id }
  }

  claim after.suits(order, roster)
}

proof fn adding_keeps_held_rows(
  before: Changes,
  after: Changes,
  leaving: [Candidate],
  arriving: [Candidate],
  stretch: Size,
  order: [Id],
  roster: Roster,
) {
  require has_no_repeats(order), after.extends(before, leaving, arriving, stretch)
  require before.keeps_held_rows(order, roster), before.ends_above(stretch, order, roster)
  require are_unwanted_in(leaving, stretch, order, roster)
  require every row, id in order {
    if roster.holds(id) and roster.stretch_at(order, row) >= stretch {
      leaving.size == arriving.size
    }
  }

  claim after.keeps_held_rows(order, roster) and after.ends_above(stretch + 1, order, roster)

  prove every row, id in order {
    if roster.holds(id) { after.is_balanced_above(row, order, roster) }
  } by {
    adding_keeps_balance(before, after, leaving, arriving, stretch, order, roster, row)
  }
}

proof fn adding_keeps_balance(
  before: Changes,
  after: Changes,
  leaving: [Candidate],
  arriving: [Candidate],
  stretch: Size,
  order: [Id],
  roster: Roster,
  row: Int,
) {
  require has_no_repeats(order), after.extends(before, leaving, arriving, stretch)
  require 0 <= row < order.size, roster.holds(order[row])
  require before.is_balanced_above(row, order, roster), before.ends_above(stretch, order, roster)
  require are_unwanted_in(leaving, stretch, order, roster)

  spec is_below = roster.stretch_at(order, row) >= stretch

  require if is_below { leaving.size == arriving.size }

  claim after.is_balanced_above(row, order, roster)

  spec ids = leaving.map(item => item.id)
  prove every id in ids { order[..row].has(id) == is_below }

  prove every id in order {
    after.departures.has(id) == (before.departures.has(id) or ids.has(id))
  }

  prove order[..row].count(id => after.departures.has(id))
    == order[..row].count(id => before.departures.has(id)) + order[..row].count(id => ids.has(id))
  if is_below { count_members(order[..row], ids) }
  prove order[..row].count(id => ids.has(id)) == if is_below { leaving.size } else { 0 }
}

// Whether the stretches on each side of a held item end and start at its gaps, above the row `end`.
spec fn end_at_held(stretches: [Stretch], order: [Id], end: Int, roster: Roster) -> Bool {
  every row, id in order {
    if row < end and roster.holds(id) {
      index = roster.stretch_at(order, row)
      index + 1 < stretches.size
        and stretches[index].last_gap == roster.gap_at(order, row)
        and stretches[index + 1].first_gap == roster.gap_at(order, row + 1)
    }
  }
}

spec fn is_due_in(arrival: Arrival, stretches: [Stretch], order: [Id]) -> Bool {
  index = arrival.stretch
  index < stretches.size
    and stretches[index].first_gap <= wanted_gap(order, arrival.id)
    and (index == stretches.size - 1 or wanted_gap(order, arrival.id) <= stretches[index].last_gap)
}

proof fn arrivals_are_due(changes: Changes, stretches: [Stretch], order: [Id], roster: Roster) {
  require are_in_order(stretches), end_at_held(stretches, order, order.size, roster)
  require every arrival in changes.arrivals { is_due_in(arrival, stretches, order) }
  claim changes.are_due(order, roster)
}

spec fn starts_with_newcomer(missing: [Candidate], roster: Roster) -> Bool {
  missing.size > 0 and roster.holds(missing[0].id)
}

// A held newcomer that needn't wait is due in the stretch of its wanted row and in none above, and
// can arrive there.
proof fn newcomer_has_stretch(
  missing: [Candidate],
  stretches: [Stretch],
  order: [Id],
  roster: Roster,
  limit: Int,
) {
  require roster.can_list(order), stretches.size == roster.stretch_at(order, order.size) + 1
  require are_in_order(stretches), end_at_held(stretches, order, order.size, roster)
  require every row in 0..=order.size { any_covers(stretches, row, order, roster) }
  require if starts_with_newcomer(missing, roster) {
    missing[0].id < roster.wanted_size
      and missing[0].gap == wanted_gap(order, missing[0].id)
      and can_go_straight_in(missing[0].id, order, roster, limit)
  }

  claim if starts_with_newcomer(missing, roster) {
    home = roster.stretch_at(order, missing[0].id)
    home < stretches.size
      and (every index in 0..home {
        stretches[index].first_gap <= stretches[index].last_gap < missing[0].gap
      })
      and stretches[home].first_gap <= missing[0].gap <= stretches[home].last_gap
      and (home == stretches.size - 1 or (limit >= 2 and stretches[home].unwanted.size > 0))
  }

  if starts_with_newcomer(missing, roster) {
    spec id = missing[0].id
    ready_has_all_above(order, id)
    prove roster.gap_at(order, id) == id and any_covers(stretches, id, order, roster)
    prove every row in id..=order.size {
      if roster.is_clear(order, id, row) {
        roster.stretch_at(order, row) == roster.stretch_at(order, id)
      }
    }

    if order[..id].find_last_where(other => roster.holds(other)) is some(row) {
      same_stretch_is_clear(order, roster, row + 1, id)
      prove roster.stretch_at(order, id) == roster.stretch_at(order, row) + 1
      prove stretches[roster.stretch_at(order, row)].last_gap < id
    }
  }
}

// Whether the stretch has this row's gap, and has something to lose if this row's item may leave.
spec fn Stretch.covers(self, row: Int, order: [Id], roster: Roster) -> Bool {
  @first_gap <= roster.gap_at(order, row) <= @last_gap
    and if 0 <= row < order.size and roster.may_leave(order, order[row]) { @unwanted.size > 0 }
}

spec fn any_covers(stretches: [Stretch], row: Int, order: [Id], roster: Roster) -> Bool {
  index = roster.stretch_at(order, row)
  index < stretches.size and stretches[index].covers(row, order, roster)
}

// Whether this id could go straight into its wanted row, by itself or in place of another.
spec fn can_go_straight_in(id: Int, order: [Id], roster: Roster, limit: Int) -> Bool {
  is_ready(order, id)
    and (roster.is_clear(order, id, order.size) or any row, other in order {
      limit >= 2
        and id <= row
        and other >= roster.wanted_size
        and roster.is_clear(order, id, row + 1)
    })
}

// Whether these are missing items that needn't wait, in their wanted order and with their gaps.
spec fn may_arrive(missing: [Candidate], order: [Id], roster: Roster, limit: Int) -> Bool {
  every i, item in missing {
    item.id < roster.wanted_size
      and not order.has(item.id)
      and 0 <= item.gap == wanted_gap(order, item.id)
      and (every j in 0..i { missing[j].id < item.id and missing[j].gap <= item.gap })
      and if roster.holds(item.id) { i == 0 and can_go_straight_in(item.id, order, roster, limit) }
  }
}

// Whether each id below `end` is in the order, has to wait, or is in `missing` with its gap.
spec fn has_all_missing(
  missing: [Candidate],
  end: Int,
  order: [Id],
  roster: Roster,
  limit: Int,
) -> Bool {
  every id in 0..end {
    order.has(id)
      or (roster.holds(id) and not can_go_straight_in(id, order, roster, limit))
      or any item in missing { item.id == id and item.gap == wanted_gap(order, id) }
  }
}

// Whether the limit and the range allow no change in any stretch above the one at `end`.
spec fn are_quiet(
  stretches: [Stretch],
  end: Int,
  missing: [Candidate],
  limit: Int,
  order: [Id],
  roster: Roster,
) -> Bool {
  every index, stretch in stretches {
    (if index < end and index == stretches.size - 1 and limit >= 1 {
      not (roster.can_gain(order, -1) and stretch.unwanted.size > 0)
        and not (roster.can_gain(order, 1) and stretch.has_arrivals(missing))
    })
      and if index < end and limit >= 2 {
        stretch.unwanted.size == 0 or not stretch.has_arrivals(missing)
      }
  }
}

spec fn Stretch.has_arrivals(self, missing: [Candidate]) -> Bool {
  any item in missing { @first_gap <= item.gap <= @last_gap }
}

// Whether this row is below the last held item, or in a stretch where something could be replaced.
spec fn allows_arrival(row: Int, order: [Id], roster: Roster, limit: Int) -> Bool {
  stretch = roster.stretch_at(order, row)
  stretch == roster.stretch_at(order, order.size) or any at, id in order {
    limit >= 2 and roster.may_leave(order, id) and roster.stretch_at(order, at) == stretch
  }
}

proof fn ready_goes_straight_in(row: Int, order: [Id], roster: Roster, limit: Int) {
  require 0 <= row <= order.size, allows_arrival(row, order, roster, limit)
  claim if is_ready(order, row) and row < roster.wanted_size {
    can_go_straight_in(row, order, roster, limit)
  }
}

proof fn nothing_is_due(
  stretches: [Stretch],
  missing: [Candidate],
  limit: Int,
  order: [Id],
  roster: Roster,
) {
  require roster.can_list(order), has_all_missing(missing, roster.wanted_size, order, roster, limit)
  require stretches.size == roster.stretch_at(order, order.size) + 1
  require every row in 0..=order.size { any_covers(stretches, row, order, roster) }
  require are_quiet(stretches, stretches.size, missing, limit, order, roster)
  claim roster.has_nothing_to_change(order, limit)

  prove every row in 0..=order.size {
    if roster.is_arrival_due(order, row) and allows_arrival(row, order, roster, limit) {
      stretches[roster.stretch_at(order, row)].has_arrivals(missing)
    }
  } by {
    ready_goes_straight_in(row, order, roster, limit)
  }
}

proof fn none_leaves_below_held(stretches: [Stretch], order: [Id], roster: Roster) {
  require roster.can_list(order), stretches.size == roster.stretch_at(order, order.size) + 1
  require every row in 0..=order.size { any_covers(stretches, row, order, roster) }
  claim if stretches[stretches.size - 1].unwanted.size == 0 { leaves_above_held(order, roster) }

  prove every row, id in order {
    if id >= roster.wanted_size and roster.is_clear(order, row, order.size) {
      stretches[stretches.size - 1].unwanted.size > 0
    }
  }
}
