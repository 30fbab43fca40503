// Tries the rules in NOTES.md on moves, changes, holds, the range and obstacles all together, as a
// user would see them, on every step of many series. It doesn't use the plain version.

import reorder { Limits, Obstacle }
import ./orders { is_above, passed_by }
import ./worlds { World, larger_worlds, series_of, small_worlds, step_of }

test "the rules hold in every small world" {
  for world in small_worlds() { check_series(world) }
}

test "the rules hold in larger worlds" (seed: u64) {
  for world in larger_worlds(seed, 85) { check_series(world) }
}

fn check_series(world: World) {
  all = series_of(world)
  expect all.orders[0] == world.current
  for at in 1..all.orders.size {
    (before, after) = (all.orders[at - 1], all.orders[at])
    expect after != before
    check_moves(world, before, after)
    check_changes(world, before, after)
    check_held(World { ..world, current: before }, after)
    expect is_in_range(world, before.size, after.size)

    step = step_of(World { ..world, current: before })
    expect step.order == after
    expect step.status == if after == world.wanted { :settled } else { :moving }
  }

  last = all.orders[all.orders.size - 1]
  expect (all.ending is :settled) == (last == world.wanted)
  if world.held_and_listed().is_empty() and world.limits.moves > 0 and world.limits.changes > 0 {
    if has_no_room_to_replace(world) {
      expect all.ending == :blocked([:no_room_to_replace])
    } else if world.lets_newcomers_wait() {
      expect last == world.wanted
    }
  }

  if all.ending is :blocked(obstacles) {
    step = step_of(World { ..world, current: last })
    expect step.order == last and step.status == :blocked(obstacles)
    check_obstacles(World { ..world, current: last }, obstacles)
  }
}

fn has_no_room_to_replace(world: World) -> Bool {
  (current, wanted) = (Set.of(world.current), Set.of(world.wanted))
  world.over == 0
    and world.under == 0
    and world.limits.changes < 2
    and not current.has_all(wanted)
    and not wanted.has_all(current)
}

fn check_moves(world: World, before: [Int], after: [Int]) {
  for item in before {
    passed = passed_by(item, before, after)
    expect passed.size <= world.limits.moves
    for other in passed.filter(other => is_above(before, other, item)) {
      // What rose is wanted, and what it passed is wanted below it or not at all.
      expect world.wanted.has(item)
      expect is_above(world.wanted, item, other) or not world.wanted.has(other)
    }
  }
}

fn check_changes(world: World, before: [Int], after: [Int]) {
  arrived = after.filter(item => not before.has(item))
  left = before.filter(item => not after.has(item))
  expect Set.of(after).size == after.size
  expect arrived.all(item => world.wanted.has(item))
  expect left.all(item => not world.wanted.has(item))
  expect arrived.size + left.size <= world.limits.changes

  if world.held.is_empty() {
    due = Set.of(before)
      .union(Set.of(world.wanted))
      .count(item => { before.has(item) != world.wanted.has(item) })

    // A change is only left over if the range has no room for any that's still due.
    if arrived.size + left.size != min(due, world.limits.changes) {
      can_leave = after.any(item => not world.wanted.has(item))
      can_arrive = world.wanted.any(item => not after.has(item))
      expect not (can_leave and is_in_range(world, before.size, after.size - 1))
      expect not (can_arrive and is_in_range(world, before.size, after.size + 1))
      expect not (can_leave and can_arrive and arrived.size + left.size + 2 <= world.limits.changes)
    }

    // An arrival is in its wanted row, unless an item that's wanted above it is still lower down,
    // or the range has kept in one above it that's waiting to leave.
    for item in arrived {
      place = world.wanted.find(item) else panic("only wanted items arrive")
      better = world.wanted[..place]
      expect after.find(item) == (after.find_last_where(other => better.has(other)) else -1) + 1
      if after.filter(other => world.wanted.has(other))[..place].sorted() == better.sorted() {
        row = after.find(item) else panic("it has arrived")
        kept_in = after[..row].count(other => not world.wanted.has(other))
        expect row == place + kept_in and (kept_in == 0 or world.under is not none)
      }
    }
  }
}

// Whether a length is no further out of the range than the one at the start, on either side.
fn is_in_range(world: World, start: Size, length: Int) -> Bool {
  rows_too_many(world, length) <= rows_too_many(world, start)
    and rows_too_few(world, length) <= rows_too_few(world, start)
}

fn rows_too_many(world: World, length: Int) -> Int {
  max(length - world.wanted.size - (world.over else return 0), 0)
}

fn rows_too_few(world: World, length: Int) -> Int {
  max(world.wanted.size - length - (world.under else return 0), 0)
}

fn check_held(world: World, after: [Int]) {
  for item in world.held_and_listed() {
    expect after.find(item) == world.current.find(item)
    expect passed_by(item, world.current, after).is_empty()
  }
}

// Each obstacle blocks the list by itself, and once they're all removed, nothing else does.
fn check_obstacles(world: World, obstacles: [Obstacle<Int>]) {
  open = Limits { moves: max(world.limits.moves, 1), changes: max(world.limits.changes, 1) }
  expect not obstacles.is_empty()
  any_length = World { ..world, over: none, under: none }
  for obstacle in obstacles {
    expect not settles(match obstacle {
      :held(item) => World { ..any_length, limits: open, held: [item] }
      :no_moves_allowed => World { ..any_length, limits: Limits { ..open, moves: 0 }, held: [] }
      :no_changes_allowed => World { ..any_length, limits: Limits { ..open, changes: 0 }, held: [] }
      :no_room_to_replace => World { ..world, limits: open, held: [] }
    })
  }

  expect settles(World {
    ..world,
    held: world.held_and_listed().filter(item => not obstacles.has(:held(item))),
    limits: Limits {
      moves: if obstacles.has(:no_moves_allowed) { 1 } else { world.limits.moves },
      changes: if obstacles.has(:no_changes_allowed) { 1 } else { world.limits.changes },
    },
    under: if obstacles.has(:no_room_to_replace) { 1 } else { world.under },
  })
}

fn settles(world: World) -> Bool { series_of(world).ending is :settled }
