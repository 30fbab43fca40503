// What a step needs to know about each item, by its id, and about how many may be listed.

import ./numbering { Id }
import ./range { Range }
import ./rules { has_no_repeats, is_in_range, is_too_short, row_of, rows_short }

// `is_held` has an entry for every id, whether or not that item is in the list at present. So does
// `is_urgent`, but it's empty if no item was named, so that such a call doesn't pay for it.
pub data Roster {
  wanted_size: Size,
  is_held: List<Bool>,
  range: Range = Range {},
  is_urgent: List<Bool> = [],
} where wanted_size <= is_held.size

pub fn Roster.of<T: Key + Copy>(
  items: [T],
  wanted_size: Size,
  held: [T],
  range: Range,
  urgent: [T],
) -> Roster {
  require wanted_size <= items.size
  claim result.wanted_size == wanted_size
    and result.range == range
    and result.describes(items, held)
  claim result.marks_urgent(items, urgent)

  is_urgent: List<Bool> = if urgent.is_empty() { [] } else { which_are_in(items, urgent) }
  Roster { wanted_size, is_held: which_are_in(items, held), range, is_urgent }
}

fn which_are_in<T: Key + Copy>(items: [T], named: [T]) -> List<Bool> {
  members = Set.of(named)
  items.map(item => members.has(item))
}

pub fn Roster.size(self) -> Size { @is_held.size }

pub fn Roster.is_wanted(self, id: Id) -> Bool { id < @wanted_size }

pub spec fn Roster.can_list(self, order: [Id]) -> Bool {
  has_no_repeats(order) and every id in order { id < @is_held.size }
}

// The row of each id in `order`, or none if it isn't there.
pub fn Roster.rows_in(self, order: [Id]) -> List<Size?> {
  proved require @can_list(order)
  claim result.size == @size() and are_rows_in(result, order)

  var rows = List<Size?>.filled(@size(), none)
  for row, id in order { rows[id] = row }

  rows
}

// The same roster, but with no item held unless it's in `order`.
pub fn Roster.holding_only(self, order: [Id]) -> Roster {
  proved require @can_list(order)
  claim result.is_cut_down_from(self, order)

  var is_held = List.filled(@size(), false)
  for id in order {
    if @is_held[id] { is_held[id] = true }
  }

  Roster { ..self, is_held }
}

pub spec fn Roster.is_cut_down_from(self, full: Roster, order: [Id]) -> Bool {
  @wanted_size == full.wanted_size
    and @range == full.range
    and @is_urgent == full.is_urgent
    and @is_held.size == full.is_held.size
    and every id in 0..@is_held.size { @is_held[id] == (full.is_held[id] and order.has(id)) }
}

pub spec fn are_rows_in(rows: [Size?], order: [Id]) -> Bool {
  (every row, id in order { id < rows.size and rows[id] is some(found) and found == row })
    and every id, entry in rows {
      if entry is some(row) { row < order.size and order[row] == id }
    }
}

pub spec fn Roster.holds(self, id: Id) -> Bool { id < @is_held.size and @is_held[id] }

pub spec fn Roster.hurries(self, id: Id) -> Bool { id < @is_urgent.size and @is_urgent[id] }

// Whether a step from this order may add so many rows, or remove them if the number is negative.
pub spec fn Roster.can_gain(self, order: [Id], rows: Int) -> Bool {
  is_in_range(order.size + rows, order.size, @wanted_size, @range)
}

// How many held items are above this row.
pub spec fn Roster.stretch_at(self, order: [Id], row: Int) -> Int {
  order[..row.clamp(0, order.size)].count(id => @holds(id))
}

// How many wanted items are above this row.
pub spec fn Roster.gap_at(self, order: [Id], row: Int) -> Int {
  order[..row.clamp(0, order.size)].count(id => id < @wanted_size)
}

// Whether no item is held from one row up to another, which isn't included.
pub spec fn Roster.is_clear(self, order: [Id], from: Int, to: Int) -> Bool {
  every row, id in order {
    if from <= row < to { not @holds(id) }
  }
}

// Whether two wanted items are only the wrong way around if a held item keeps them so.
pub spec fn Roster.has_nothing_to_swap(self, order: [Id]) -> Bool {
  every lower in 0..order.size {
    every upper in 0..lower {
      if order[lower] < order[upper] < @wanted_size { not @is_clear(order, upper, lower + 1) }
    }
  }
}

// Whether an arrival is only above an item that's wanted above it if a held item keeps them so.
pub spec fn Roster.arrives_out_of_the_way(self, before: [Id], after: [Id]) -> Bool {
  every lower in 0..after.size {
    every upper in 0..lower {
      if not before.has(after[upper]) and after[lower] < after[upper] {
        any row in upper + 1..=lower { @holds(after[row]) and before.has(after[row]) }
      }
    }
  }
}

// Whether the arrivals are in their wanted order, and each is at the top of its stretch or just
// below an item that's wanted above it.
pub spec fn Roster.arrives_no_lower(self, before: [Id], after: [Id]) -> Bool {
  every row, id in after {
    if not before.has(id) {
      @may_follow(id, row, before, after)
        and every upper in 0..row { before.has(after[upper]) or after[upper] < id }
    }
  }
}

pub spec fn Roster.may_follow(self, id: Id, row: Int, before: [Id], after: [Id]) -> Bool {
  row == 0
    or (0 < row <= after.size
      and (after[row - 1] < id or (@holds(after[row - 1]) and before.has(after[row - 1]))))
}

// Whether each arrival is on the side of every held item where it was due.
pub spec fn Roster.arrives_where_due(self, before: [Id], after: [Id]) -> Bool {
  every row, id in after {
    every at, other in before {
      if not before.has(id) and @holds(other) { @is_due_beside(before, id, at, row < at) }
    }
  }
}

// Whether this missing item could go above the item in this row, or below it, as `goes_above` says.
pub spec fn Roster.is_due_beside(self, order: [Id], id: Id, row: Int, goes_above: Bool) -> Bool {
  if goes_above {
    wanted_gap(order, id) <= @gap_at(order, row)
  } else {
    wanted_gap(order, id) >= @gap_at(order, row + 1)
  }
}

pub spec fn Roster.has_one_newcomer_at_most(self, order: [Id]) -> Bool {
  every a in 0..@wanted_size {
    every b in 0..a {
      not (@holds(a) and @holds(b)) or order.has(a) or order.has(b)
    }
  }
}

// How many of the ids below `end` are held, but aren't listed.
pub spec fn Roster.newcomers_below(self, order: [Id], end: Size) -> Int {
  claim result >= 0
  decreases end

  if end == 0 { return 0 }
  @newcomers_below(order, end - 1) + Int(@holds(end - 1) and not order.has(end - 1))
}

// Whether the list may be short by a row for each held newcomer.
pub spec fn Roster.spares_newcomers(self, order: [Id]) -> Bool {
  if @range.under is some(under) { under >= @newcomers_below(order, @wanted_size) }
}

// Whether one newcomer at most is held, and it can wait for a departure or be paired with it.
pub spec fn Roster.suits_lone_newcomer(self, order: [Id], limit: Int) -> Bool {
  @has_one_newcomer_at_most(order) and (@spares_newcomers(order) or limit >= 2)
}

// Whether each held newcomer that arrived had its row ready, and went into it.
pub spec fn Roster.seats_newcomers(self, before: [Id], after: [Id]) -> Bool {
  every row, id in after {
    if @holds(id) and not before.has(id) {
      row == id and is_ready(before, id) and is_ready(after, id)
    }
  }
}

// Whether a missing item belongs just above this row, which may be the one after the last.
pub spec fn Roster.is_arrival_due(self, order: [Id], row: Int) -> Bool {
  any id in 0..@wanted_size { @is_due_at(order, id, row) }
}

pub spec fn Roster.is_due_at(self, order: [Id], id: Id, row: Int) -> Bool {
  not order.has(id)
    and wanted_gap(order, id) == @gap_at(order, row)
    and (not @holds(id) or (row == id and is_ready(order, id)))
}

// Whether the rows above this id's wanted row hold just the items that are wanted above it.
pub spec fn is_ready(order: [Id], id: Int) -> Bool {
  0 <= id <= order.size and every row in 0..id { order[row] < id }
}

// How many of the listed items are wanted above this one.
pub spec fn wanted_gap(order: [Id], id: Int) -> Int { order.count(other => other < id) }

// Whether no change that's due below the last held item has room, and no departure can be paired
// with an arrival. The first takes a limit of 1, and the second a limit of 2.
pub spec fn Roster.has_nothing_to_change(self, order: [Id], limit: Int) -> Bool {
  (every row in 0..=order.size {
    if limit >= 1 and @stretch_at(order, row) == @stretch_at(order, order.size) {
      not (@can_gain(order, 1) and @is_arrival_due(order, row))
        and not (@can_gain(order, -1) and row < order.size and order[row] >= @wanted_size)
    }
  })
    and every row, id in order {
      every place in 0..=order.size {
        if limit >= 2
            and @may_leave(order, id)
            and @stretch_at(order, place) == @stretch_at(order, row) {
          not @is_arrival_due(order, place)
        }
      }
    }
}

pub spec fn Roster.may_leave(self, order: [Id], id: Id) -> Bool {
  order.has(id) and @wanted_size <= id < @is_held.size and not @is_held[id]
}

// Rule 9, in terms of ids.
pub spec fn Roster.hurries_urgent(self, before: [Id], after: [Id], limit: Int) -> Bool {
  opaque
  every row, id in before {
    if @hurries(id) and @may_leave(before, id) and after.has(id) {
      @keeps_its_turn(before, after, row) and @has_to_stay(before, after, row, limit)
    }
  }
}

// Whether all that left from this row's stretch were urgent, and above it.
pub spec fn Roster.keeps_its_turn(self, before: [Id], after: [Id], row: Int) -> Bool {
  every at, id in before {
    if not after.has(id) and @stretch_at(before, at) == @stretch_at(before, row) {
      at < row and @hurries(id)
    }
  }
}

// Whether the urgent items above this row leave its item no way to go, by itself or with a partner.
pub spec fn Roster.has_to_stay(self, before: [Id], after: [Id], row: Int, limit: Int) -> Bool {
  last = @stretch_at(before, before.size)
  replaced = @urgent_gone(before, after, row, 0, last)
  below = @urgent_gone(before, after, row, last, last + 1)
  partners = replaced + rows_short(before.size - below, before.size, @wanted_size, @range)
  spare = limit - replaced - below - partners
  is_last = @stretch_at(before, row) == last
  (if spare >= 1 and is_last { not @can_gain(before, -below - 1) })
    and if spare >= 2 {
      @brings_in_all_due(before, after, row)
        and not (is_last and @can_gain(before, after.size - before.size - 1))
    }
}

// How many urgent items left from above this row, in the stretches from one up to another.
pub spec fn Roster.urgent_gone(
  self,
  before: [Id],
  after: [Id],
  row: Int,
  from: Int,
  to: Int,
) -> Int {
  before[..row.clamp(0, before.size)].count(id => {
    @hurries(id) and not after.has(id) and from <= @stretch_at(before, row_of(before, id)) < to
  })
}

// Whether every item that was due to arrive in this row's stretch has arrived.
pub spec fn Roster.brings_in_all_due(self, before: [Id], after: [Id], row: Int) -> Bool {
  every place in 0..=before.size {
    every id in 0..@wanted_size {
      if @stretch_at(before, place) == @stretch_at(before, row) and @is_due_at(before, id, place) {
        after.has(id)
      }
    }
  }
}

// The rule that `saves_partners` states in rules.stet, in terms of ids.
pub spec fn Roster.saves_partners(self, before: [Id], after: [Id], limit: Int) -> Bool {
  opaque
  limit < 2 or every row, id in before {
    if @hurries(id) and @may_leave(before, id) and after.has(id) {
      (every at, other in after {
        before.has(other) or @may_land(before, other, @stretch_at(before, at), row)
      }) and if @may_not_grow(before, row) { after.size <= before.size }
    }
  }
}

// Whether an arrival in this stretch is no lower than this row's, or wasn't due in it.
pub spec fn Roster.may_land(self, order: [Id], id: Id, stretch: Int, row: Int) -> Bool {
  opaque
  stretch <= @stretch_at(order, row) or every place in 0..=order.size {
    if @stretch_at(order, place) == @stretch_at(order, row) {
      wanted_gap(order, id) != @gap_at(order, place)
    }
  }
}

// Whether this row is below the last held item, in a list that's too short.
pub spec fn Roster.may_not_grow(self, order: [Id], row: Int) -> Bool {
  0 < @stretch_at(order, row) == @stretch_at(order, order.size)
    and is_too_short(order.size, @wanted_size, @range)
}

// Whether nothing has to be swapped.
pub spec fn Roster.has_wanted_in_order(self, order: [Id]) -> Bool {
  every lower in 0..order.size {
    every upper in 0..lower { not (order[lower] < order[upper] < @wanted_size) }
  }
}

// Whether nothing has to arrive or leave.
pub spec fn Roster.has_just_wanted(self, order: [Id]) -> Bool {
  (every id in order { id < @wanted_size }) and every id in 0..@wanted_size { order.has(id) }
}

pub spec fn Roster.describes<T: Exact + Equal>(self, items: [T], held: [T]) -> Bool {
  @is_held.size == items.size and every id, item in items { @is_held[id] == held.has(item) }
}

pub spec fn Roster.marks_urgent<T: Exact + Equal>(self, items: [T], urgent: [T]) -> Bool {
  every id, item in items {
    (id < @is_urgent.size and @is_urgent[id]) == urgent.has(item)
  }
}
