// Eases a list from its current order into a new one, a small step at a time, so that its readers
// don't lose their place.

pub module

import ./src/numbering { number }
import ./src/obstacles { find_obstacles }
import ./src/roster { Roster }
import ./src/stepping { advance, is_settled }

pub type Limit = stepping.Limit
pub type Limits = stepping.Limits
pub type Duplicate = numbering.Duplicate
pub type Obstacle<T: Owned> = obstacles.Obstacle<T>

pub type Status<T: Owned> =
  | settled                     // The order is the wanted one.
  | moving                      // The order has changed, but isn't the wanted one yet.
  | blocked(List<Obstacle<T>>)  // The order isn't the wanted one, and nothing could change.

pub data Step<T: Owned> { order: List<T>, status: Status<T> }

pub type Ending<T: Owned> = settled | blocked(List<Obstacle<T>>)

// `orders` starts with the current order, and each of the others is one step on from the one
// before.
pub data Series<T: Owned> { orders: List<List<T>>, ending: Ending<T> }

// Returns the order to show next. It keeps nothing between calls, so any of the arguments can
// change from one step to the next. A held item that isn't in `current` has no effect.
pub fn next_step<T: Key + Copy + Owned>(
  current: [T],
  wanted: [T],
  limits: Limits,
  held: [T] = [],
) -> Step<T> fails Duplicate {
  numbered = number(current, wanted)
  roster = Roster.of(numbered.items, wanted.size, held)
  next = advance(numbered.current, roster, limits)
  status: Status<T> = if is_settled(next, roster) {
    :settled
  } else if next == numbered.current {
    :blocked(find_obstacles(next, numbered, roster, limits))
  } else {
    :moving
  }

  Step { order: numbered.items_of(next), status }
}

// Returns all the orders that `next_step` would lead through, until the list is settled or blocked.
// They're all kept in memory, so for a long list, call `next_step` as each one is needed.
pub fn series<T: Key + Copy + Owned>(
  current: [T],
  wanted: [T],
  limits: Limits,
  held: [T] = [],
) -> Series<T> fails Duplicate {
  numbered = number(current, wanted)
  roster = Roster.of(numbered.items, wanted.size, held)
  var order = copy numbered.current, orders: List<List<T>> = [copy current]
  while not is_settled(order, roster) {
    next = advance(order, roster, limits)
    if next == order {
      return Series { orders, ending: :blocked(find_obstacles(order, numbered, roster, limits)) }
    }

    orders.push(numbered.items_of(next))
    order = next
  }

  Series { orders, ending: :settled }
}
