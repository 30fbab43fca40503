// Gives each item a number, so that the rest of the package compares numbers and not items.

// A wanted item's id is its row in the wanted order, so the wanted order is 0, 1, 2 and so on. The
// items that have to leave get the ids after those.
pub type Id = Size

// An order lists the same item twice, so there's no telling which of the two should go where. The
// number is the row of the second one, counting from 0.
pub type Duplicate = in_current(Int) | in_wanted(Int)

pub Duplicate is Shown {
  fn text(self) -> Text {
    match self {
      :in_current(row) => "row {row} of the current order repeats an earlier item"
      :in_wanted(row) => "row {row} of the wanted order repeats an earlier item"
    }
  }
}

pub data Numbering<T: Key + Copy + Owned> {
  items: List<T>,  // The item that each id stands for.
  current: List<Id>,
}

pub fn number<T: Key + Copy + Owned>(current: [T], wanted: [T]) -> Numbering<T> fails Duplicate {
  var ids = Map<T, Id>(), items = List<T>()
  for row, item in wanted {
    if ids.has(item) { fail :in_wanted(row) }
    ids[item] = items.size
    items.push(item)
  }

  var order = List<Id>(), is_listed = List.filled(wanted.size, false)
  for row, item in current {
    if ids.get(item) is some(id) {
      if is_listed[id] { fail :in_current(row) }
      is_listed[id] = true
      order.push(id)
    } else {
      ids[item] = items.size
      order.push(items.size)
      items.push(item)
      is_listed.push(true)
    }
  }

  Numbering { items, current: order }
}

pub fn Numbering.items_of(self, order: [Id]) -> List<T> { order.map(id => @items[id]) }
