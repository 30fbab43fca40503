// Compares each step with a slow, plain version that's written from README.md and NOTES.md. It
// works on the items themselves, makes one change or swap at a time, and shares no code with the
// package.

import reorder { Obstacle, Status }
import ./orders { is_above, row_in }
import ./worlds { World, larger_worlds, small_worlds, step_of }

test "a step agrees with the plain version in every small world" {
  for world in small_worlds() { _ = compare(world) }
}

test "each step agrees with the plain version in larger worlds" (seed: u64) {
  for start in larger_worlds(seed, 15) {
    var world = copy start
    while compare(world) is some(next) { world.current = next }
  }
}

// Returns the next order, if there's more to do.
fn compare(world: World) -> List<Int>? {
  step = step_of(world)
  order = plain_step(world)
  status: Status<Int> = if order == world.wanted {
    :settled
  } else if order == world.current {
    :blocked(plain_obstacles(world))
  } else {
    :moving
  }

  expect step.order == order
  expect step.status == status
  if status is :moving { order } else { none }
}

fn World.survivors_in(self, items: [Int]) -> Int {
  items.count(item => @current.has(item) and @wanted.has(item))
}

// An arrival or a departure, and how many survivors and held items are above it.
data Change { item: Int, depth: Int, holds: Int }

fn plain_step(world: World) -> List<Int> {
  order = plain_order(world, newcomers_wait: true)
  if order != world.current or not plain_obstacles(world).is_empty() { return order }
  plain_order(world, newcomers_wait: false)
}

fn plain_order(world: World, newcomers_wait: Bool) -> List<Int> {
  changes = plain_changes(world, newcomers_wait)
  remaining = world.current.filter(item => not changes.any(change => change.item == item))
  var order = plain_swaps(world, remaining)

  // Each starts at the bottom of its stretch, and rises until it meets one that's wanted above it.
  for item in world.wanted {
    arrival = changes.first_where(change => change.item == item) else continue
    var row: Size = order.size
    while world.holds_in(order[..row]) > arrival.holds { row -= 1 }
    while row > 0
        and not world.holds(order[row - 1])
        and not is_above(world.wanted, order[row - 1], item) {
      row -= 1
    }

    order.insert(row, item)
  }

  order
}

fn plain_changes(world: World, newcomers_wait: Bool) -> List<Change> {
  var made = urgent_changes(world, newcomers_wait)
  kept = kept_back(world, made)
  all_holds = world.holds_in(world.current)
  for holds in 0..=all_holds {
    loop {
      spare = world.limits.changes - made.size
      (departures, missing) = changes_due(world, holds, made)
      arrivals = missing.filter(change => {
        not (newcomers_wait and has_to_wait(world, change)) and not kept.has(change.item)
      })

      if holds < all_holds {
        if spare < 2 or departures.is_empty() or arrivals.is_empty() { break }
        made.extend([departures[0], arrivals[0]])
      } else {
        // Of two at the same place, the first here is the higher.
        due = if departures.size > missing.size {
          departures + arrivals
        } else {
          arrivals + departures
        }

        if spare < 1 { break }
        chosen = highest_with_room(world, due.sorted_by(change => change.depth), made, spare)
        if chosen.is_empty() { break }
        made.extend(chosen)
      }
    }
  }

  in_wanted_order(world, made)
}

// Each urgent item in turn leaves by itself if it can, or else with the highest arrival that's due.
fn urgent_changes(world: World, newcomers_wait: Bool) -> List<Change> {
  var made = List<Change>()
  for row, item in world.current {
    if not world.urgent.has(item) { continue }
    holds = world.holds_in(world.current[..row])
    (departures, missing) = changes_due(world, holds, made)
    departure = departures.first_where(change => change.item == item) else continue
    partner = missing.first_where(change => not (newcomers_wait and has_to_wait(world, change)))
    spare = world.limits.changes - made.size
    if holds == world.holds_in(world.current) and is_in_range(world, made + [departure]) {
      if spare >= 1 { made.push(departure) }
    } else if spare >= 2 and partner is some(arrival) {
      made.extend([departure, arrival])
    }
  }

  made
}

// The arrivals that wait, once the urgent items and their partners have made these changes.
fn kept_back(world: World, made: [Change]) -> List<Int> {
  all_holds = world.holds_in(world.current)
  if world.limits.changes - made.size != 1 or world.limits.changes < 2 or all_holds == 0 {
    return []
  }

  is_too_short = world.under is some(under) and world.wanted.size - world.current.size > under
  var kept = List<Int>()
  for holds in 0..=all_holds {
    (departures, missing) = changes_due(world, holds, made)
    if departures.any(change => world.urgent.has(change.item))
        and (holds < all_holds or is_too_short) {
      kept.extend(missing.map(change => change.item))
    }
  }

  kept
}

// Arrivals that are due on both sides of a held item change sides, if they're the wrong way around.
fn in_wanted_order(world: World, changes: [Change]) -> List<Change> {
  var arrivals = changes.filter(change => world.is_arrival(change))
  arrivals.sort_by(change => row_in(world.wanted, change.item))
  for at, holds in arrivals.map(change => change.holds).sorted() { arrivals[at].holds = holds }

  changes.filter(change => not world.is_arrival(change)) + arrivals
}

// The highest change that can be made, by itself or with a partner. Those above it wait.
fn highest_with_room(world: World, due: [Change], made: [Change], spare: Int) -> List<Change> {
  for change in due {
    if is_in_range(world, made + [change]) { return [change] }
    partner = due.first_where(other => world.is_arrival(other) != world.is_arrival(change))
    if spare >= 2 and partner is some(other) { return [change, other] }
  }

  []
}

fn World.is_arrival(self, change: Change) -> Bool { @wanted.has(change.item) }

// Whether the list is in its range after these changes. The range is stretched to where it started.
fn is_in_range(world: World, changes: [Change]) -> Bool {
  start = world.current.size
  length = start + changes.sum(change => if world.is_arrival(change) { 1 } else { -1 })
  if world.over is some(over) and length > max(world.wanted.size + over, start) { return false }
  if world.under is some(under) and length < min(world.wanted.size - under, start) { return false }
  true
}

// A held newcomer only arrives in its wanted row, once the right items are above that.
fn has_to_wait(world: World, arrival: Change) -> Bool {
  row = row_in(world.wanted, arrival.item)
  above = world.current.first_items(row)
  world.is_held_newcomer(arrival.item)
    and (above.sorted() != world.wanted[..row].sorted() or world.holds_in(above) != arrival.holds)
}

// The departures and arrivals that could still be made with this many held items above them.
fn changes_due(world: World, holds: Int, made: [Change]) -> (List<Change>, List<Change>) {
  var departures = List<Change>(), depths = Set<Int>()
  for row in 0..=world.current.size {
    if world.holds_in(world.current[..row]) != holds { continue }
    depth = world.survivors_in(world.current[..row])
    depths.add(depth)
    if world.current.get(row) is some(item)
        and not world.wanted.has(item)
        and not world.holds(item) {
      departures.push(Change { item, depth, holds })
    }
  }

  var arrivals = List<Change>()
  for row, item in world.wanted {
    depth = world.survivors_in(world.wanted[..row])
    if not world.current.has(item) and depths.has(depth) {
      arrivals.push(Change { item, depth, holds })
    }
  }

  departures.retain(change => not made.any(other => other.item == change.item))
  arrivals.retain(change => not made.any(other => other.item == change.item))
  (departures, arrivals)
}

fn plain_swaps(world: World, start: [Int]) -> List<Int> {
  var order = copy start, moved = List<Int>()  // An item is in `moved` once for each move.
  for item in world.wanted.filter(item => start.has(item)) {
    for row in reverse 1..row_in(order, item) + 1 {
      pair = [order[row - 1], item]
      if pair.any(each => world.holds(each) or moved.count(x => x == each) == world.limits.moves) {
        break
      }

      // It looks past the item above only if that one is waiting to leave.
      top = if world.wanted.has(pair[0]) {
        row - 1
      } else {
        order[..row].find_last_where(other => world.holds(other)).map(at => at + 1) else 0
      }

      if not order[top..row].any(other => is_above(world.wanted, item, other)) { break }
      order.swap(row - 1, row)
      moved.extend(pair)
    }
  }

  order
}

pub fn plain_obstacles(world: World) -> List<Obstacle<Int>> {
  (current, wanted) = (world.current, world.wanted)
  var obstacles = List<Obstacle<Int>>()
  for row, item in current {
    is_in_the_way = wanted.find(item) != row
      or current[..row].any(other => is_above(wanted, item, other))
      or current[row..].any(other => is_above(wanted, other, item))
      or (world.limits.changes < 2 and current[..row].any(other => not wanted.has(other)))
    if world.holds(item) and is_in_the_way { obstacles.push(:held(item)) }
  }

  needs_moves = current.filter(item => wanted.has(item)) != wanted.filter(item => current.has(item))
  if world.limits.moves == 0 and needs_moves { obstacles.push(:no_moves_allowed) }
  if world.limits.changes == 0 and current.sorted() != wanted.sorted() {
    obstacles.push(:no_changes_allowed)
  }

  if world.over == 0
      and world.under == 0
      and world.limits.changes < 2
      and current.any(item => not wanted.has(item))
      and wanted.any(item => not current.has(item)) {
    obstacles.push(:no_room_to_replace)
  }

  obstacles
}
