// Tries the rules on urgent items, as a user would see them.

import reorder { Limit, Limits, next_step }
import ./worlds { World, replacement_worlds, series_of, step_of, top_20, urgent_worlds }

test "an item that's withdrawn from a busy top 20 is gone after one step" {
  range: Limit? = each(none, 0)
  for seed in 0..1000 {
    world = top_20(seed, Limits { moves: 2, changes: 2 }, range, withdrawn: 1)
    expect not step_of(world).order.has(world.urgent[0])
  }
}

test "all that matters is which listed items are urgent and free to leave" (seed: u64) {
  for world in urgent_worlds(seed) {
    urgent = world.current.filter(item => {
      world.urgent.has(item) and not world.wanted.has(item) and not world.held.has(item)
    })

    expect series_of(world) == series_of(World { ..world, urgent })
    expect series_of(World { ..world, urgent: world.wanted + world.held })
      == series_of(World { ..world, urgent: [] })
  }
}

test "an urgent item leaves as soon as it would if no lower item were urgent" (seed: u64) {
  for world in urgent_worlds(seed) {
    after = step_of(world).order
    for row, item in world.current {
      if not world.urgent.has(item) { continue }
      urgent = world.urgent.filter(other => world.current[..row + 1].has(other))
      expect after.has(item) == step_of(World { ..world, urgent }).order.has(item)
    }
  }
}

// If it can leave in a step at all, it can do so first, with a partner at most.
test "a lone urgent item leaves if it would with no limit on changes" (seed: u64) {
  for world in urgent_worlds(seed) {
    if not world.held_newcomers().is_empty() { continue }
    limits = Limits { ..world.limits, changes: Int.max_value() }
    unlimited = step_of(World { ..world, limits, urgent: [] }).order
    for item in world.current.filter(item => not unlimited.has(item)) {
      after = step_of(World { ..world, limits: Limits { ..limits, changes: 2 }, urgent: [item] })
      expect not after.order.has(item)
    }
  }
}

test "the limit on changes doesn't decide which urgent items go, in any list of five" {
  (over, under): (Limit?, Limit?) = each((none, none), (none, 0), (0, 0), (0, 1))
  for world in replacement_worlds(each(1..=5), Limits { moves: 1, changes: 2 }, under) {
    check_any_limit(World { ..world, over })
  }
}

test "the limit on changes doesn't decide which urgent items go, in larger worlds" (seed: u64) {
  for offset in 0..5 {
    for world in urgent_worlds(seed +% u64(offset)) {
      check_any_limit(World { ..world, held: world.held_and_listed() })
    }
  }
}

test "the limit on changes doesn't decide which urgent items leave a top 20" {
  limits = Limits { moves: 1, changes: 2 }
  range: Limit? = each(none, 0)
  for seed in 0..2000 {
    check_any_limit(top_20(seed, limits, range, held: 1, withdrawn: 2 + seed % 2))
  }
}

// Any limit of 2 or more has to take off the urgent items that no limit at all would.
fn check_any_limit(world: World) {
  unlimited = urgent_at_end(world, Int.max_value())
  for changes in 2..=7 { expect urgent_at_end(world, changes) == unlimited }
}

fn urgent_at_end(world: World, changes: Limit) -> List<Int> {
  orders = series_of(World { ..world, limits: Limits { ..world.limits, changes } }).orders
  last = orders[orders.size - 1]
  world.urgent.filter(item => last.has(item) and not world.wanted.has(item))
}

test "the lower half of a long list leaves first if it's urgent" {
  size = 100_000
  wanted = List.filled_by(size, row => row)
  current = wanted.map(row => size + row)
  limits = Limits { moves: 0, changes: size }
  step = next_step(current, wanted, limits, under: 0, urgent: current[size / 2..])
  expect step.order == wanted[..size / 2] + current[..size / 2]
}

// Every arrival is due on both sides of every held item.
test "many urgent items are replaced around many held ones in one step" {
  size = 100_000
  wanted = List.filled_by(size, row => row)
  current = wanted.map(row => size + row)
  held = current.filter(item => item % 4 == 3)
  urgent = current.filter(item => item % 4 == 0)
  step = next_step(current, wanted, Limits { moves: 0, changes: size / 2 }, held, urgent: urgent)
  expect step.order == wanted.map(row => if row % 4 == 0 { row / 4 } else { current[row] })
}

test "many arrivals are kept back in one step" {
  size = 100_000
  wanted = List.filled_by(size, row => row)
  current = wanted.map(row => size + row)
  held = current.filter(item => item % 4 == 3)
  step = next_step(current, wanted, Limits { moves: 0, changes: 3 }, held, urgent: current)
  expect step.order == [0] + current[1..]
}
