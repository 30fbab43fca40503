// How a series ends, and what's reported when it's blocked (rules 3 and 7 in NOTES.md). held.tests
// and range.tests have when a held item or the range is in the way.

import reorder { Obstacle }
import ./letters { eased, step }
import ./model { plain_obstacles }
import ./worlds { World, busy_world, larger_worlds, random_world, series_of, small_worlds }

test "an order that's already right is left alone, whatever the limits and holds" {
  order = each("", "a", "abc")
  expect step(order, order, each(0, 1), each(0, 1), held: each("", "ab")) == (order, :settled)
}

test "a series runs from the current order to the wanted one" {
  expect eased("dcba", "abcd", 1, 1) == ("dcba cdab cadb acbd abcd", :settled)
  expect eased("xyz", "abc", 1, 1) == ("xyz axyz ayz abyz abz abcz abc", :settled)
  expect eased("ab", "", 1, 1) == ("ab b ", :settled)
  expect eased("ab", "ab", 0, 0) == ("ab", :settled)
}

test "a blocked series goes as far as it can" {
  expect eased("edcba", "abcde", 1, 1, held: "c") == ("edcba decab", :blocked([:held('c')]))
  expect eased("bax", "ab", 1, 0) == ("bax abx", :blocked([:no_changes_allowed]))
}

test "a limit of 0 is reported only if it's in the way" {
  expect step("ba", "ab", 0, 0) == ("ba", :blocked([:no_moves_allowed]))
  expect step("a", "an", 0, 0) == ("a", :blocked([:no_changes_allowed]))
  expect step("xa", "a", 0, 0) == ("xa", :blocked([:no_changes_allowed]))
}

test "all the obstacles are reported together" {
  all: List<Obstacle<u8>> = [:held('b'), :held('x'), :no_moves_allowed, :no_changes_allowed]
  expect step("bax", "ab", 0, 0, held: "xb") == ("bax", :blocked(all))
}

test "no room to replace is listed after all the other obstacles" {
  expect eased("xha", "anh", 1, 1, held: "h", over: 0, under: 0)
    == ("xha", :blocked([:held('h'), :no_room_to_replace]))
  all: List<Obstacle<u8>> = [
    :held('b'),
    :no_moves_allowed,
    :no_changes_allowed,
    :no_room_to_replace,
  ]
  expect step("bax", "abn", 0, 0, held: "b", over: 0, under: 0) == ("bax", :blocked(all))
}

test "no series makes an obstacle of its own, in any small world" {
  for world in small_worlds() { check_ending(world) }
}

test "no series makes an obstacle of its own, in larger worlds" (seed: u64) {
  for world in larger_worlds(seed, 200) { check_ending(world) }
}

// Two held newcomers can block each other, so each missing item is held in turn.
test "no series makes an obstacle of its own, whichever newcomer is held" (seed: u64) {
  for offset in 0..10 {
    for world in [random_world(seed +% u64(offset)), busy_world(seed +% u64(offset))] {
      held = world.held_and_listed()
      check_ending(World { ..world, held })
      for item in world.wanted.filter(item => not world.current.has(item)) {
        check_ending(World { ..world, held: held + [item] })
      }
    }
  }
}

// The rule only covers one held newcomer at most, in a range that lets it wait.
fn check_ending(world: World) {
  if world.held_newcomers().size > 1 or not world.lets_newcomers_wait() { return }
  ending = series_of(world).ending
  obstacles = plain_obstacles(world)
  expect ending == if obstacles.is_empty() { :settled } else { :blocked(obstacles) }
}
