// Works out what keeps a list from reaching its wanted order.

part proofs/obstacles

import ./limits { Limits }
import ./numbering { Id, Numbering }
import ./proofs/places { gap_grows, same_stretch_is_clear }
import ./roster { Roster, is_stuck, is_wanted_order, wanted_gap }
import ./rules { has_no_repeats, names, row_of }

pub type Obstacle<T: Owned> =
  | held(T)             // The wanted order can't be reached while this item is held.
  | no_moves_allowed    // Some items are out of order, and the limit on moves is 0.
  | no_changes_allowed  // Some items have to arrive or leave, and the limit on changes is 0.
  | no_room_to_replace  // The length is fixed, and that limit is too low to replace an item.

// Lists the held items from the top down, and then the limits.
pub fn find_obstacles<T: Key + Copy + Owned>(
  order: [Id],
  numbered: Numbering<T>,
  roster: Roster,
  limits: Limits,
) -> List<Obstacle<T>> {
  // An importer's proofs can't take ordinary code to return, so this doesn't call `roster.size()`.
  proved require roster.can_list(order), roster.is_held.size == numbered.items.size
  claim lists_obstacles(result, order, numbered.items, roster, limits)
  claim result.size > 0 or has_no_obstacle(order, roster, limits)

  var obstacles = List<Obstacle<T>>()
  for id in held_in_the_way(order, roster, limits) { obstacles.push(:held(numbered.items[id])) }

  (lacks_moves, lacks_changes, lacks_room) = limits_in_the_way(order, roster, limits)
  if lacks_moves { obstacles.push(:no_moves_allowed) }
  if lacks_changes { obstacles.push(:no_changes_allowed) }
  if lacks_room { obstacles.push(:no_room_to_replace) }
  obstacles
}

pub fn has_obstacle(order: [Id], roster: Roster, limits: Limits) -> Bool {
  proved require roster.can_list(order)
  claim result != has_no_obstacle(order, roster, limits)

  (lacks_moves, lacks_changes, lacks_room) = limits_in_the_way(order, roster, limits)
  lacks_moves
    or lacks_changes
    or lacks_room
    or not held_in_the_way(order, roster, limits).is_empty()
}

// Whether each of these is in the way: the limit on moves, the one on changes, and the range.
fn limits_in_the_way(order: [Id], roster: Roster, limits: Limits) -> (Bool, Bool, Bool) {
  proved require roster.can_list(order)
  claim result.0 == (limits.moves == 0 and not roster.has_wanted_in_order(order))
  claim result.1 == (limits.changes == 0 and not roster.has_just_wanted(order))
  claim result.2 == has_no_room_to_replace(order, roster, limits)

  staying = order.filter(id => roster.is_wanted(id))
  needs_changes = staying.size < order.size or staying.size < roster.wanted_size
  needs_replacing = staying.size < order.size and staying.size < roster.wanted_size
  lacks_room = roster.range.is_fixed() and limits.changes < 2 and needs_replacing
  proof staying_shows_needs(order, roster)
  (limits.moves == 0 and not staying.is_sorted(), limits.changes == 0 and needs_changes, lacks_room)
}

// A held item is in the way if it isn't in its wanted row, if another has to get past it, or if an
// item above it has to be replaced and the limit doesn't allow both changes in one step.
fn held_in_the_way(order: [Id], roster: Roster, limits: Limits) -> List<Id> {
  proved require roster.can_list(order)
  claim every id in result { order.has(id) }
  claim every row, id in order {
    result.has(id) == is_held_in_the_way(order, row, roster, limits)
  }

  staying = order.filter(id => roster.is_wanted(id))
  sorted = staying.sorted()
  var found = List<Id>(), staying_above: Size = 0, worst: Id = 0
  for row, id in order {
    invariant staying_above == order[..row].count(each => roster.is_wanted(each))
    invariant every each in found { order[..row].has(each) }
    invariant every at in 0..row {
      found.has(order[at]) == is_held_in_the_way(order, at, roster, limits)
    }

    invariant every at in 0..row { order[at] <= worst or order[at] >= roster.wanted_size }
    invariant worst == 0 or (worst < roster.wanted_size and order[..row].has(worst))

    if not roster.is_wanted(id) {
      if roster.is_held[id] { found.push(id) }
      continue
    }

    proof rank_shows_passing(order, sorted, row, roster)

    // If it has the right number of items above it and none belongs below, then none has to pass.
    must_be_passed = sorted[staying_above] != id or worst > id
    stops_replacement = staying_above < row and limits.changes < 2
    if roster.is_held[id] and (id != row or must_be_passed or stops_replacement) { found.push(id) }
    staying_above += 1
    worst = max(worst, id)
  }

  found
}

// What's in the way, in terms of ids.
pub spec fn is_held_in_the_way(order: [Id], row: Int, roster: Roster, limits: Limits) -> Bool {
  0 <= row < order.size
    and roster.holds(order[row])
    and (order[row] != row
      or row >= roster.wanted_size
      or (any at in 0..row {
        order[row] < order[at] and (order[at] < roster.wanted_size or limits.changes < 2)
      })
      or any at in row + 1..order.size { order[at] < order[row] })
}

pub spec fn has_no_room_to_replace(order: [Id], roster: Roster, limits: Limits) -> Bool {
  roster.range.over == 0
    and roster.range.under == 0
    and limits.changes < 2
    and (any id in order { id >= roster.wanted_size })
    and any id in 0..roster.wanted_size { not order.has(id) }
}

pub spec fn has_no_obstacle(order: [Id], roster: Roster, limits: Limits) -> Bool {
  (every row in 0..order.size { not is_held_in_the_way(order, row, roster, limits) })
    and (limits.moves > 0 or roster.has_wanted_in_order(order))
    and (limits.changes > 0 or roster.has_just_wanted(order))
    and not has_no_room_to_replace(order, roster, limits)
}

pub spec fn lists_obstacles<T: Equal + Owned>(
  obstacles: [Obstacle<T>],
  order: [Id],
  items: [T],
  roster: Roster,
  limits: Limits,
) -> Bool {
  (every obstacle in obstacles {
    if obstacle is :held(item) {
      any row, id in order {
        id < items.size and items[id] == item and is_held_in_the_way(order, row, roster, limits)
      }
    }
  })
    and (every row, id in order {
      if is_held_in_the_way(order, row, roster, limits) {
        id < items.size and names(obstacles, items[id])
      }
    })
    and (any obstacle in obstacles { obstacle is :no_moves_allowed })
      == (limits.moves == 0 and not roster.has_wanted_in_order(order))
    and (any obstacle in obstacles { obstacle is :no_changes_allowed })
      == (limits.changes == 0 and not roster.has_just_wanted(order))
    and (any obstacle in obstacles { obstacle is :no_room_to_replace })
      == has_no_room_to_replace(order, roster, limits)
}
