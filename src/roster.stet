// What a step needs to know about each item, by its id, and about how many may be listed.

part id_rules

import ./limits { Limits }
import ./numbering { Id }
import ./range { Range }
import ./rules {
  has_no_repeats, is_above, is_in_range, is_too_short, passes, row_of, rows_short, turnover,
}

// Each list has an entry for every id, whether or not that item is in the list at present.
pub data Roster {
  wanted_size: Size,
  is_held: List<Bool>,
  range: Range = Range {},
  // It's none if no item was named, so such a call doesn't pay for it.
  urgency: List<Bool>? = none,
} where wanted_size <= is_held.size and if urgency is some(marks) { marks.size == is_held.size }

pub fn Roster.of<T: Key + Copy>(
  items: [T],
  wanted_size: Size,
  held: [T],
  range: Range,
  urgent: [T],
) -> Roster {
  require wanted_size <= items.size
  claim result.wanted_size == wanted_size
    and result.range == range
    and result.describes(items, held)
  claim result.marks_urgent(items, urgent)

  urgency: List<Bool>? = if urgent.is_empty() { none } else { which_are_in(items, urgent) }
  Roster { wanted_size, is_held: which_are_in(items, held), range, urgency }
}

fn which_are_in<T: Key + Copy>(items: [T], named: [T]) -> List<Bool> {
  members = Set.of(named)
  items.map(item => members.has(item))
}

pub fn Roster.size(self) -> Size { @is_held.size }

pub fn Roster.is_wanted(self, id: Id) -> Bool { id < @wanted_size }

pub fn Roster.is_urgent(self, id: Id) -> Bool {
  proved require id < @is_held.size
  claim result == @hurries(id)

  @urgency is some(marks) and marks[id]
}

pub spec fn Roster.can_list(self, order: [Id]) -> Bool {
  has_no_repeats(order) and every id in order { id < @is_held.size }
}

// The row of each id in `order`, or none if it isn't there.
pub fn Roster.rows_in(self, order: [Id]) -> List<Size?> {
  proved require @can_list(order)
  claim result.size == @size() and are_rows_in(result, order)

  var rows = List<Size?>.filled(@size(), none)
  for row, id in order { rows[id] = row }

  rows
}

// Whether each id is in `order`.
pub fn Roster.which_are_listed(self, order: [Id]) -> List<Bool> {
  proved require @can_list(order)
  claim result.size == @is_held.size and every id in 0..result.size { result[id] == order.has(id) }

  var is_listed = List.filled(@size(), false)
  for id in order { is_listed[id] = true }

  is_listed
}

// The same roster, but with no item held unless it's in `order`.
pub fn Roster.holding_only(self, order: [Id]) -> Roster {
  proved require @can_list(order)
  claim result.is_cut_down_from(self, order)

  var is_held = List.filled(@size(), false)
  for id in order {
    if @is_held[id] { is_held[id] = true }
  }

  Roster { ..self, is_held }
}

pub spec fn Roster.is_cut_down_from(self, full: Roster, order: [Id]) -> Bool {
  @wanted_size == full.wanted_size
    and @range == full.range
    and @urgency == full.urgency
    and @is_held.size == full.is_held.size
    and every id in 0..@is_held.size { @is_held[id] == (full.is_held[id] and order.has(id)) }
}

pub spec fn are_rows_in(rows: [Size?], order: [Id]) -> Bool {
  (every row, id in order { id < rows.size and rows[id] is some(found) and found == row })
    and every id, entry in rows {
      if entry is some(row) { row < order.size and order[row] == id }
    }
}

pub spec fn Roster.holds(self, id: Id) -> Bool { id < @is_held.size and @is_held[id] }

pub spec fn Roster.hurries(self, id: Id) -> Bool {
  @urgency is some(marks) and id < marks.size and marks[id]
}

pub spec fn Roster.describes<T: Exact + Equal>(self, items: [T], held: [T]) -> Bool {
  @is_held.size == items.size and every id, item in items { @is_held[id] == held.has(item) }
}

pub spec fn Roster.marks_urgent<T: Exact + Equal>(self, items: [T], urgent: [T]) -> Bool {
  every id, item in items { @hurries(id) == urgent.has(item) }
}
