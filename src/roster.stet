// What a step needs to know about each item, by its id.

import ./numbering { Id }

// `is_held` has an entry for every id, whether or not that item is in the list at present.
pub data Roster { wanted_size: Size, is_held: List<Bool> } where wanted_size <= is_held.size

pub fn Roster.of<T: Key + Copy>(items: [T], wanted_size: Size, held: [T]) -> Roster {
  held_items = Set.of(held)
  Roster { wanted_size, is_held: items.map(item => held_items.has(item)) }
}

pub fn Roster.size(self) -> Size { @is_held.size }

pub fn Roster.is_wanted(self, id: Id) -> Bool { id < @wanted_size }

// The row of each id in `order`, or none if it isn't there.
pub fn Roster.rows_in(self, order: [Id]) -> List<Size?> {
  var rows = List<Size?>.filled(@size(), none)
  for row, id in order { rows[id] = row }
  rows
}
