// The limit on moves, and what counts against it (rules 1 and 2 in NOTES.md).

import reorder { Limits, next_step }
import ./letters { step }

test "no moves are spent on an item that arrives or leaves in the same step" {
  expect step("bxa", "anb", 1, 2) == ("anb", :settled)
}

test "an item that's waiting to leave doesn't slow one that has to get past something above it" {
  expect step("caxb", "abc", 2, 0) == ("abcx", :moving)
}

test "each limit works without the other" {
  expect step("bax", "abn", 1, 0) == ("abx", :moving)
  expect step("bax", "abn", 0, 2) == ("ban", :moving)
}

test "an item moves as far as a large limit allows" {
  wanted = List.filled_by(3000, row => row)
  moves = each(100, 2998, Int.max_value())
  step = next_step(wanted[1..] + [0], wanted, Limits { moves, changes: 0 })
  expect step.order.find(0) == max(2999 - moves, 0)
}
