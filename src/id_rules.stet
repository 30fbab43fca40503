// The rules of rules.stet again, in terms of ids. The code that works on ids is proved to keep
// these, and proofs/items.stet carries that over to the caller's items. None of this is compiled.

part of roster

// Rules 1, 2, 4 and 5, which every step keeps.
pub spec fn is_allowed_step(before: [Id], after: [Id], roster: Roster, limits: Limits) -> Bool {
  roster.can_list(before)
    and (every id in before {
      passes(before, after, id) <= if roster.is_held[id] { 0 } else { limits.moves }
    })
    and (every row, id in before {
      if roster.holds(id) { row < after.size and after[row] == id }
    })
    and (every a in before {
      every b in before {
        if a < b < roster.wanted_size and is_above(before, a, b) { is_above(after, a, b) }
      }
    })
    and (every id in before { after.has(id) or roster.may_leave(before, id) })
    and (every id in after { before.has(id) or id < roster.wanted_size })
    and turnover(before, after) <= limits.changes
}

// Whether the limits, the range and the held items leave nothing to do.
pub spec fn is_stuck(order: [Id], roster: Roster, limits: Limits) -> Bool {
  (limits.moves == 0 or roster.has_nothing_to_swap(order))
    and roster.has_nothing_to_change(order, limits.changes)
}

pub spec fn is_wanted_order(order: [Id], wanted_size: Int) -> Bool {
  order.size == wanted_size and every row, id in order { id == row }
}

// Whether a step from this order may add so many rows, or remove them if the number is negative.
pub spec fn Roster.can_gain(self, order: [Id], rows: Int) -> Bool {
  is_in_range(order.size + rows, order.size, @wanted_size, @range)
}

// How many held items are above this row.
pub spec fn Roster.stretch_at(self, order: [Id], row: Int) -> Int {
  order[..row.clamp(0, order.size)].count(id => @holds(id))
}

// How many wanted items are above this row.
pub spec fn Roster.gap_at(self, order: [Id], row: Int) -> Int {
  order[..row.clamp(0, order.size)].count(id => id < @wanted_size)
}

// Whether no item is held from one row up to another, which isn't included.
pub spec fn Roster.is_clear(self, order: [Id], from: Int, to: Int) -> Bool {
  every row, id in order {
    if from <= row < to { not @holds(id) }
  }
}

// Whether two wanted items are only the wrong way around if a held item keeps them so.
pub spec fn Roster.has_nothing_to_swap(self, order: [Id]) -> Bool {
  every lower in 0..order.size {
    every upper in 0..lower {
      if order[lower] < order[upper] < @wanted_size { not @is_clear(order, upper, lower + 1) }
    }
  }
}

// Whether an arrival is only above an item that's wanted above it if a held item keeps them so.
pub spec fn Roster.arrives_out_of_the_way(self, before: [Id], after: [Id]) -> Bool {
  every lower in 0..after.size {
    every upper in 0..lower {
      if not before.has(after[upper]) and after[lower] < after[upper] {
        any row in upper + 1..=lower { @holds(after[row]) and before.has(after[row]) }
      }
    }
  }
}

// Whether the arrivals are in their wanted order, and each is at the top of its stretch or just
// below an item that's wanted above it.
pub spec fn Roster.arrives_no_lower(self, before: [Id], after: [Id]) -> Bool {
  every row, id in after {
    if not before.has(id) {
      @may_follow(id, row, before, after)
        and every upper in 0..row { before.has(after[upper]) or after[upper] < id }
    }
  }
}

pub spec fn Roster.may_follow(self, id: Id, row: Int, before: [Id], after: [Id]) -> Bool {
  row == 0
    or (0 < row <= after.size
      and (after[row - 1] < id or (@holds(after[row - 1]) and before.has(after[row - 1]))))
}

// Whether each arrival is on the side of every held item where it was due.
pub spec fn Roster.arrives_where_due(self, before: [Id], after: [Id]) -> Bool {
  every row, id in after {
    every at, other in before {
      if not before.has(id) and @holds(other) { @is_due_beside(before, id, at, row < at) }
    }
  }
}

// Whether this missing item could go above the item in this row, or below it, as `goes_above` says.
pub spec fn Roster.is_due_beside(self, order: [Id], id: Id, row: Int, goes_above: Bool) -> Bool {
  if goes_above {
    wanted_gap(order, id) <= @gap_at(order, row)
  } else {
    wanted_gap(order, id) >= @gap_at(order, row + 1)
  }
}

pub spec fn Roster.has_one_newcomer_at_most(self, order: [Id]) -> Bool {
  every a in 0..@wanted_size {
    every b in 0..a {
      not (@holds(a) and @holds(b)) or order.has(a) or order.has(b)
    }
  }
}

// How many of the ids below `end` are held, but aren't listed.
pub spec fn Roster.newcomers_below(self, order: [Id], end: Size) -> Int {
  claim result >= 0
  decreases end

  if end == 0 { return 0 }
  @newcomers_below(order, end - 1) + Int(@holds(end - 1) and not order.has(end - 1))
}

// Whether the list may be short by a row for each held newcomer.
pub spec fn Roster.spares_newcomers(self, order: [Id]) -> Bool {
  if @range.under is some(under) { under >= @newcomers_below(order, @wanted_size) }
}

// Whether one newcomer at most is held, and it can wait for a departure or be paired with it.
pub spec fn Roster.suits_lone_newcomer(self, order: [Id], limit: Int) -> Bool {
  @has_one_newcomer_at_most(order) and (@spares_newcomers(order) or limit >= 2)
}

// Whether each held newcomer that arrived had its row ready, and went into it.
pub spec fn Roster.seats_newcomers(self, before: [Id], after: [Id]) -> Bool {
  every row, id in after {
    if @holds(id) and not before.has(id) {
      row == id and is_ready(before, id) and is_ready(after, id)
    }
  }
}

// Whether a missing item belongs just above this row, which may be the one after the last.
pub spec fn Roster.is_arrival_due(self, order: [Id], row: Int) -> Bool {
  any id in 0..@wanted_size { @is_due_at(order, id, row) }
}

pub spec fn Roster.is_due_at(self, order: [Id], id: Id, row: Int) -> Bool {
  not order.has(id)
    and wanted_gap(order, id) == @gap_at(order, row)
    and (not @holds(id) or (row == id and is_ready(order, id)))
}

// Whether the rows above this id's wanted row hold just the items that are wanted above it.
pub spec fn is_ready(order: [Id], id: Int) -> Bool {
  0 <= id <= order.size and every row in 0..id { order[row] < id }
}

// How many of the listed items are wanted above this one.
pub spec fn wanted_gap(order: [Id], id: Int) -> Int { order.count(other => other < id) }

// Whether no change that's due below the last held item has room, and no departure can be paired
// with an arrival. The first takes a limit of 1, and the second a limit of 2.
pub spec fn Roster.has_nothing_to_change(self, order: [Id], limit: Int) -> Bool {
  (every row in 0..=order.size {
    if limit >= 1 and @stretch_at(order, row) == @stretch_at(order, order.size) {
      not (@can_gain(order, 1) and @is_arrival_due(order, row))
        and not (@can_gain(order, -1) and row < order.size and order[row] >= @wanted_size)
    }
  })
    and every row, id in order {
      every place in 0..=order.size {
        if limit >= 2
            and @may_leave(order, id)
            and @stretch_at(order, place) == @stretch_at(order, row) {
          not @is_arrival_due(order, place)
        }
      }
    }
}

pub spec fn Roster.may_leave(self, order: [Id], id: Id) -> Bool {
  order.has(id) and @wanted_size <= id < @is_held.size and not @is_held[id]
}

// Rule 9: an urgent item that's free to leave only stays if it has to.
pub spec fn Roster.hurries_urgent(self, before: [Id], after: [Id], limit: Int) -> Bool {
  opaque
  every row, id in before {
    if @hurries(id) and @may_leave(before, id) and after.has(id) {
      @keeps_its_turn(before, after, row) and @has_to_stay(before, after, row, limit)
    }
  }
}

// Whether all that left from this row's stretch were urgent, and above it.
pub spec fn Roster.keeps_its_turn(self, before: [Id], after: [Id], row: Int) -> Bool {
  every at, id in before {
    if not after.has(id) and @stretch_at(before, at) == @stretch_at(before, row) {
      at < row and @hurries(id)
    }
  }
}

// Whether the urgent items above this row leave its item no way to go, by itself or with a partner.
pub spec fn Roster.has_to_stay(self, before: [Id], after: [Id], row: Int, limit: Int) -> Bool {
  last = @stretch_at(before, before.size)
  replaced = @urgent_gone(before, after, row, 0, last)
  below = @urgent_gone(before, after, row, last, last + 1)
  partners = replaced + rows_short(before.size - below, before.size, @wanted_size, @range)
  spare = limit - replaced - below - partners
  is_last = @stretch_at(before, row) == last
  (if spare >= 1 and is_last { not @can_gain(before, -below - 1) })
    and if spare >= 2 {
      @brings_in_all_due(before, after, row)
        and not (is_last and @can_gain(before, after.size - before.size - 1))
    }
}

// How many urgent items left from above this row, in the stretches from one up to another.
pub spec fn Roster.urgent_gone(
  self,
  before: [Id],
  after: [Id],
  row: Int,
  from: Int,
  to: Int,
) -> Int {
  before[..row.clamp(0, before.size)].count(id => {
    @hurries(id) and not after.has(id) and from <= @stretch_at(before, row_of(before, id)) < to
  })
}

// Whether every item that was due to arrive in this row's stretch has arrived.
pub spec fn Roster.brings_in_all_due(self, before: [Id], after: [Id], row: Int) -> Bool {
  every place in 0..=before.size {
    every id in 0..@wanted_size {
      if @stretch_at(before, place) == @stretch_at(before, row) and @is_due_at(before, id, place) {
        after.has(id)
      }
    }
  }
}

// What rule 10 needs of a step, as `saves_partners` in rules.stet explains.
pub spec fn Roster.saves_partners(self, before: [Id], after: [Id], limit: Int) -> Bool {
  opaque
  limit < 2 or every row, id in before {
    if @hurries(id) and @may_leave(before, id) and after.has(id) {
      (every at, other in after {
        before.has(other) or @may_land(before, other, @stretch_at(before, at), row)
      }) and if @may_not_grow(before, row) { after.size <= before.size }
    }
  }
}

// Whether an arrival in this stretch is no lower than this row's, or wasn't due in it.
pub spec fn Roster.may_land(self, order: [Id], id: Id, stretch: Int, row: Int) -> Bool {
  opaque
  stretch <= @stretch_at(order, row) or every place in 0..=order.size {
    if @stretch_at(order, place) == @stretch_at(order, row) {
      wanted_gap(order, id) != @gap_at(order, place)
    }
  }
}

// Whether this row is below the last held item, in a list that's too short.
pub spec fn Roster.may_not_grow(self, order: [Id], row: Int) -> Bool {
  0 < @stretch_at(order, row) == @stretch_at(order, order.size)
    and is_too_short(order.size, @wanted_size, @range)
}

// Whether nothing has to be swapped.
pub spec fn Roster.has_wanted_in_order(self, order: [Id]) -> Bool {
  every lower in 0..order.size {
    every upper in 0..lower { not (order[lower] < order[upper] < @wanted_size) }
  }
}

// Whether nothing has to arrive or leave.
pub spec fn Roster.has_just_wanted(self, order: [Id]) -> Bool {
  (every id in order { id < @wanted_size }) and every id in 0..@wanted_size { order.has(id) }
}
