// Which items arrive and leave (rule 5 in NOTES.md): the highest go first, and none waits if it
// could go. The held items divide a list into stretches, which are numbered from the top.

import reorder { Limits, next_step }
import ./letters { step }
import ./orders { row_in }
import ./worlds { World, busy_world, holding_newcomers, random_world, worlds_of_four }

// In the second, the whole list is too long, but the part below the held item isn't.
test "a tie between an arrival and a departure is settled by the length below the last held item" {
  expect step("hxy", "hn", 1, 1, held: "h") == ("hy", :moving)
  expect step("xhy", "hn", 1, 1, held: "h") == ("xhny", :moving)
}

test "the right changes are made in every world of four items" {
  limits = Limits { moves: 1, changes: each(0..=4) }
  for world in worlds_of_four(each(0..=4), limits) { check_step(world) }
}

test "the right changes are made in larger worlds" (seed: u64) {
  for offset in 0..10 {
    check_step(random_world(seed +% u64(offset)))
    check_step(busy_world(seed +% u64(offset)))
    check_step(holding_newcomers(busy_world(seed +% u64(offset)), seed))
  }
}

fn check_step(world: World) {
  before = world.current
  after = next_step(before, world.wanted, world.limits, world.held).order
  last = world.holds_in(before)
  newcomers_wait = not is_held_up_by_newcomers_alone(world)
  var made = 0  // How many changes were made in the stretches so far.
  for stretch in 0..=last {
    shown = stretch_of(world, before, stretch)
    unwanted = shown.filter(item => not world.wanted.has(item))
    left = unwanted.count(item => not after.has(item))
    expect unwanted[..left].all(item => not after.has(item))

    // An item that could go on either side of a held one may have arrived above it already.
    missing = world.wanted.filter(item => {
      not before.has(item)
        and belongs_in(world, item, stretch)
        and not (newcomers_wait
          and world.is_held_newcomer(item)
          and not is_ready_in(world, item, stretch))
        and not (after.has(item) and held_above(world, after, item) < stretch)
    })

    now_shown = stretch_of(world, after, stretch)
    arrived = now_shown.filter(item => not before.has(item))
    expect arrived == missing.first_items(arrived.size)
    for item in arrived {
      last_better = now_shown.find_last_where(other => above(world.wanted, item).has(other))
      expect now_shown.find(item) == (last_better.map(row => row + 1) else 0)
    }

    // Only the changes in this stretch and above it are an excuse for one that has to wait.
    spare = world.limits.changes - made
    if stretch < last {
      expect arrived.size == left and left == min(spare / 2, min(unwanted.size, missing.size))
    } else {
      expect arrived.size + left == min(spare, unwanted.size + missing.size)
    }

    made += arrived.size + left
  }
}

fn above(order: [Int], item: Int) -> [Int] { order[..row_in(order, item)] }

fn held_above(world: World, order: [Int], item: Int) -> Int { world.holds_in(above(order, item)) }

fn survivors_above(world: World, order: [Int], item: Int) -> Int {
  above(order, item).count(other => world.current.has(other) and world.wanted.has(other))
}

fn stretch_of(world: World, order: [Int], stretch: Int) -> List<Int> {
  order.filter(item => not world.holds(item) and held_above(world, order, item) == stretch)
}

// Whether the item's wanted row is in this stretch, and has just the right items above it.
fn is_ready_in(world: World, item: Int, stretch: Int) -> Bool {
  better = above(world.wanted, item)
  world.current.first_items(better.size).sorted() == better.sorted()
    and world.holds_in(better) == stretch
}

// Whether nothing is in the way, and all that's left to do is for held newcomers that aren't ready
// to replace items above a held one.
fn is_held_up_by_newcomers_alone(world: World) -> Bool {
  (current, wanted) = (world.current, world.wanted)
  last = world.holds_in(current)
  world.limits.changes >= 2
    and current.filter(item => wanted.has(item)) == wanted.filter(item => current.has(item))
    and current.all(item => not world.holds(item) or current.find(item) == wanted.find(item))
    and current.all(item => wanted.has(item) or held_above(world, current, item) < last)
    and wanted.all(item => {
      current.has(item)
        or (world.is_held_newcomer(item)
          and not is_ready_in(world, item, held_above(world, wanted, item)))
    })
}

// Whether the stretch has a place with as many survivors above it as the item is wanted to have.
fn belongs_in(world: World, item: Int, stretch: Int) -> Bool {
  depth = survivors_above(world, world.wanted, item)
  List.filled_by(world.current.size + 1, row => row).any(row => {
    world.holds_in(world.current[..row]) == stretch
      and world.current[..row].count(other => world.wanted.has(other)) == depth
  })
}
