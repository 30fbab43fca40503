// The top of the list is settled first (rule 6 in NOTES.md).

import reorder { Limits, next_step, series }
import ./letters { step }
import ./orders { is_above, passed_by, permutations, row_in }
import ./worlds { busy_world, random_world }

test "a step moves the top item first, and says whether there's more to do" {
  expect step("bcda", "abcd", 2, 0) == ("bacd", :moving)
  expect step("bacd", "abcd", 2, 0) == ("abcd", :settled)
}

test "the first place doesn't have to wait for items that arrive below it" {
  limits = Limits { moves: 1, changes: each(0, 1, 9) }
  orders = series("bca".bytes, "a123456789bc".bytes, limits).orders
  expect orders.find_where(order => order[0] == 'a') == 2
}

// A wanted item may rise past one that's wanted below it. It may only rise past one that's waiting
// to leave if that's on its way to such an item, with no held item in between.
fn may_rise_past(item: Int, other: Int, order: [Int], wanted: [Int], held: [Int]) -> Bool {
  if wanted.has(other) { return is_above(wanted, item, other) }
  above = order[..row_in(order, other)]
  top = above.find_last_where(each => held.has(each)).map(row => row + 1) else 0
  above[top..].any(target => is_above(wanted, item, target))
}

fn is_allowed(before: [Int], after: [Int], wanted: [Int], moves: Int, held: [Int]) -> Bool {
  for item in before {
    passed = passed_by(item, before, after)
    if passed.size > if held.has(item) { 0 } else { moves } { return false }
    for other in passed {
      if is_above(before, other, item) and not may_rise_past(item, other, before, wanted, held) {
        return false
      }
    }
  }

  true
}

// This compares a step with every order that the rules allow, and knows nothing of how it's made.
test "no item could have ended up higher, without changing the moves of one that's wanted above it" {
  items: List<Int> = [0, 1, 2, 3, 4]
  wanted = items[..each(2..=5)]
  moves = each(1..=4)
  held = [each(0..=5)]  // There's no item 5, so that one holds nothing.
  orders = permutations(items)
  for before in orders {
    after = next_step(before, wanted, Limits { moves, changes: 0 }, held).order
    var rivals = orders.filter(rival => is_allowed(before, rival, wanted, moves, held))
    expect rivals.has(after)
    for item in wanted {
      expect rivals.all(rival => row_in(rival, item) >= row_in(after, item))
      rivals.retain(rival => passed_by(item, before, rival) == passed_by(item, before, after))
    }
  }
}

test "the highest item that's out of place rises as fast as the limit allows" (seed: u64) {
  world = random_world(seed)
  wanted = world.current.sorted()
  orders = series(world.current, wanted, world.limits).orders
  for at in 1..orders.size {
    place = (orders[at - 1].find_where(item => orders[at - 1].find(item) != wanted.find(item))
      else panic("only the last order is settled"))

    row = orders[at - 1].find(wanted[place]) else panic("nothing leaves")
    expect orders[at][..place] == wanted[..place]
    expect orders[at].find(wanted[place]) == max(place, row - world.limits.moves)
  }
}

// It has to pass the items that are wanted below it. Those that are waiting to leave can just go.
test "the highest item that's out of place rises as fast, whatever arrives or leaves" (seed: u64) {
  for world in [random_world(seed), busy_world(seed)] {
    orders = series(world.current, world.wanted, world.limits).orders
    for at in 1..orders.size {
      (before, after) = (orders[at - 1], orders[at])
      item =
        world.wanted.first_where(each => before.find(each) != world.wanted.find(each)) else continue

      row = before.find(item) else continue
      place = world.wanted.find(item) else panic("it's wanted")
      leaving = before[place..].find_where(each => world.wanted.has(each)) else panic("it's listed")
      expect after.find(item) is some(new_row)
        and new_row <= max(place + leaving, row - world.limits.moves)
    }
  }
}

test "no item arrives or leaves while one above it is kept waiting" (seed: u64) {
  world = random_world(seed)
  next = next_step(world.current, world.wanted, Limits { ..world.limits, moves: 0 }).order

  // How far down each change is, in survivors, and whether it was made.
  var changes = List<(Int, Bool)>()
  for (from, to) in [(world.current, world.wanted), (world.wanted, world.current)] {
    for row, item in from {
      if to.has(item) { continue }
      depth = from[..row].count(other => to.has(other))
      changes.push((depth, next.has(item) != world.current.has(item)))
    }
  }

  for (depth, is_made) in changes {
    expect is_made or not changes.any(((other, is_other_made)) => is_other_made and other > depth)
  }
}
