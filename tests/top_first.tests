// Tries the rule that the top of the list is settled first.

import reorder { Limits, next_step, series }
import ./worlds { busy_world, permutations, random_world }

// The helpers take the row of each item. The wanted order is 0, 1, 2 and so on, and any items after
// those are waiting to leave.
fn rows_of(order: [Int]) -> List<Int> {
  List.filled_by(order.size, item => order.find(item) else panic("every item is listed"))
}

fn passed_by(item: Int, before: [Int], after: [Int]) -> List<Int> {
  others = List.filled_by(before.size, other => other)
  others.filter(other => (before[item] < before[other]) != (after[item] < after[other]))
}

// A wanted item may rise past one that's wanted below it. It may only rise past one that's waiting
// to leave if that's on its way to such an item.
fn may_rise_past(item: Int, other: Int, rows: [Int], wanted: [Int], held: [Int]) -> Bool {
  if wanted.has(other) { return item < other }
  wanted.any(target => {
    item < target
      and rows[target] < rows[other]
      and not held.any(each => each < rows.size and rows[target] <= rows[each] < rows[other])
  })
}

fn is_allowed(before: [Int], after: [Int], wanted: [Int], moves: Int, held: [Int]) -> Bool {
  for item in 0..before.size {
    passed = passed_by(item, before, after)
    if passed.size > if held.has(item) { 0 } else { moves } { return false }
    for other in passed {
      if before[other] < before[item] and not may_rise_past(item, other, before, wanted, held) {
        return false
      }
    }
  }

  true
}

// This compares a step with every order that the rules allow, and knows nothing of how it's made.
test "no item could have ended up higher, without changing the moves of one that's wanted above it" {
  items: List<Int> = [0, 1, 2, 3, 4]
  wanted = items[..each(2..=5)]
  moves = each(1..=4)
  held = [each(0..=5)]  // There's no item 5, so that one holds nothing.
  orders = permutations(items)
  all_rows = orders.map(rows_of)
  for current in orders {
    before = rows_of(current)
    after = rows_of(next_step(current, wanted, Limits { moves, changes: 0 }, held).order)
    var rivals = all_rows.filter(rival => is_allowed(before, rival, wanted, moves, held))
    expect rivals.has(after)
    for item in wanted {
      expect rivals.all(rival => rival[item] >= after[item])
      rivals.retain(rival => passed_by(item, before, rival) == passed_by(item, before, after))
    }
  }
}

test "the highest item that's out of place rises as fast as the limit allows" (seed: u64) {
  world = random_world(seed)
  wanted = world.current.sorted()
  orders = series(world.current, wanted, world.limits).orders
  for at in 1..orders.size {
    place = (orders[at - 1].find_where(item => orders[at - 1].find(item) != wanted.find(item))
      else panic("only the last order is settled"))

    row = orders[at - 1].find(wanted[place]) else panic("nothing leaves")
    expect orders[at][..place] == wanted[..place]
    expect orders[at].find(wanted[place]) == max(place, row - world.limits.moves)
  }
}

// It has to pass the items that are wanted below it. Those that are waiting to leave can just go.
test "the highest item that's out of place rises as fast, whatever arrives or leaves" (seed: u64) {
  for world in [random_world(seed), busy_world(seed)] {
    orders = series(world.current, world.wanted, world.limits).orders
    for at in 1..orders.size {
      (before, after) = (orders[at - 1], orders[at])
      item =
        world.wanted.first_where(each => before.find(each) != world.wanted.find(each)) else continue

      row = before.find(item) else continue
      place = world.wanted.find(item) else panic("it's wanted")
      leaving = before[place..].find_where(each => world.wanted.has(each)) else panic("it's listed")
      expect after.find(item) is some(new_row)
        and new_row <= max(place + leaving, row - world.limits.moves)
    }
  }
}

test "no item arrives or leaves while one above it is kept waiting" (seed: u64) {
  world = random_world(seed)
  next = next_step(world.current, world.wanted, Limits { ..world.limits, moves: 0 }).order

  // How far down each change is, in survivors, and whether it was made.
  var changes = List<(Int, Bool)>()
  for (from, to) in [(world.current, world.wanted), (world.wanted, world.current)] {
    for row, item in from {
      if to.has(item) { continue }
      depth = from[..row].count(other => to.has(other))
      changes.push((depth, next.has(item) != world.current.has(item)))
    }
  }

  for (depth, is_made) in changes {
    expect is_made or not changes.any(((other, is_other_made)) => is_other_made and other > depth)
  }
}
