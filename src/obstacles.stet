// Works out what keeps a list from reaching its wanted order.

import ./numbering { Id, Numbering }
import ./roster { Roster }
import ./stepping { Limits }

pub type Obstacle<T: Owned> =
  | held(T)             // The wanted order can't be reached while this item is held.
  | no_moves_allowed    // Some items are out of order, and the limit on moves is 0.
  | no_changes_allowed  // Some items have to arrive or leave, and the limit on changes is 0.

// Lists the held items from the top down, and then the limits.
pub fn find_obstacles<T: Key + Copy + Owned>(
  order: [Id],
  numbered: Numbering<T>,
  roster: Roster,
  limits: Limits,
) -> List<Obstacle<T>> {
  proved require roster.can_list(order), roster.size() == numbered.items.size

  var obstacles = List<Obstacle<T>>()
  for id in held_in_the_way(order, roster, limits) { obstacles.push(:held(numbered.items[id])) }

  staying = order.filter(id => roster.is_wanted(id))
  needs_changes = staying.size < order.size or staying.size < roster.wanted_size
  if limits.moves == 0 and not staying.is_sorted() { obstacles.push(:no_moves_allowed) }
  if limits.changes == 0 and needs_changes { obstacles.push(:no_changes_allowed) }
  obstacles
}

// A held item is in the way if it isn't in its wanted row, if another has to get past it, or if an
// item above it has to be replaced and the limit doesn't allow both changes in one step.
fn held_in_the_way(order: [Id], roster: Roster, limits: Limits) -> List<Id> {
  proved require roster.can_list(order)
  claim every id in result { id < roster.size() and roster.is_held[id] }

  staying = order.filter(id => roster.is_wanted(id))
  sorted = staying.sorted()
  var found = List<Id>(), staying_above: Size = 0, worst: Id = 0
  for row, id in order {
    invariant staying_above == order[..row].count(each => roster.is_wanted(each))

    if not roster.is_wanted(id) {
      if roster.is_held[id] { found.push(id) }
      continue
    }

    // If it has the right number of items above it and none belongs below, then none has to pass.
    must_be_passed = sorted[staying_above] != id or worst > id
    stops_replacement = staying_above < row and limits.changes < 2
    if roster.is_held[id] and (id != row or must_be_passed or stops_replacement) { found.push(id) }
    staying_above += 1
    worst = max(worst, id)
  }

  found
}
