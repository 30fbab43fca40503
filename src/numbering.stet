// Gives each item a number, so that the rest of the package compares numbers and not items.

import ./rules { has_no_repeats }

// A wanted item's id is its row in the wanted order, so the wanted order is 0, 1, 2 and so on. The
// items that have to leave get the ids after those.
pub type Id = Size

// An order lists the same item twice, so there's no telling which of the two should go where. The
// number is the row of the second one, counting from 0.
pub type Duplicate = in_current(Int) | in_wanted(Int)

pub Duplicate is Shown {
  fn text(self) -> Text {
    match self {
      :in_current(row) => "row {row} of the current order repeats an earlier item"
      :in_wanted(row) => "row {row} of the wanted order repeats an earlier item"
    }
  }
}

pub data Numbering<T: Key + Copy + Owned> {
  items: List<T>,  // The item that each id stands for.
  current: List<Id>,
}

pub fn number<T: Key + Copy + Owned>(current: [T], wanted: [T]) -> Numbering<T> fails Duplicate {
  claim succeeds == (has_no_repeats(current) and has_no_repeats(wanted))
  claim if succeeds {
    has_no_repeats(result.items)
      and wanted.is_prefix_of(result.items)
      and has_no_repeats(result.current)
      and stands_for(result.current, current, result.items)
  }

  var ids = Map<T, Id>(), items = List<T>()
  for row, item in wanted {
    invariant items == wanted[..row] and has_no_repeats(items) and is_index_of(ids, items)

    if ids.has(item) { fail :in_wanted(row) }
    ids[item] = items.size
    items.push(item)
  }

  var order = List<Id>(), is_listed = List.filled(wanted.size, false)
  for row, item in current {
    invariant wanted.is_prefix_of(items) and has_no_repeats(items) and is_index_of(ids, items)
    invariant has_no_repeats(order) and stands_for(order, current[..row], items)
    invariant is_listed.size == items.size
    invariant every id in 0..items.size { is_listed[id] == order.has(id) }

    if ids.get(item) is some(id) {
      if is_listed[id] { fail :in_current(row) }
      is_listed[id] = true
      order.push(id)
    } else {
      ids[item] = items.size
      order.push(items.size)
      items.push(item)
      is_listed.push(true)
    }
  }

  Numbering { items, current: order }
}

pub fn Numbering.items_of(self, order: [Id]) -> List<T> {
  proved require every id in order { id < @items.size }
  claim stands_for(order, result, @items)

  order.map(id => @items[id])
}

// Whether `order` is `listed` with each item replaced by its id.
pub spec fn stands_for<T: Exact + Equal>(order: [Id], listed: [T], items: [T]) -> Bool {
  order.size == listed.size
    and every row, id in order { id < items.size and items[id] == listed[row] }
}

spec fn is_index_of<T: Key>(ids: Map<T, Id>, items: [T]) -> Bool {
  (every id, item in items { ids.get(item) is some(found) and found == id })
    and every item, id in ids { id < items.size and items[id] == item }
}
