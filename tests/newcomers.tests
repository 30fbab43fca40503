// Held newcomers, which are held and wanted but aren't listed yet. urgent.tests has how they affect
// urgent items.

import ./letters { eased, step }

test "holding an item doesn't keep it out of a row that's ready, or bring in one that isn't wanted" {
  expect step("ba", "nab", 1, 1, held: "nz") == ("nab", :settled)
}

test "a held newcomer doesn't block the list" {
  expect eased("bca", "anbc", 1, 1, held: "n") == ("bca bac abc anbc", :settled)
  expect eased("ba", "anb", 1, 1, held: "n") == ("ba ab anb", :settled)
}

test "a lower arrival goes ahead of a held newcomer that's waiting" {
  expect eased("ba", "anbm", 1, 1, held: "n") == ("ba abm anbm", :settled)
}

test "the items above a held newcomer have to be there when the step starts, in any order" {
  expect eased("bac", "abnc", 1, 1, held: "n") == ("bac abnc", :settled)
  expect eased("ab", "amnb", 1, 2, held: "n") == ("ab amb amnb", :settled)
  expect eased("xa", "an", 1, 2, held: "n") == ("xa a an", :settled)
}

// In the last, `n` is due above the held item, so it's no part of the length below it.
test "a held newcomer that's waiting counts toward the wanted length" {
  expect step("xy", "mn", 1, 1, held: "n") == ("mxy", :moving)
  expect step("xhyz", "anmb", 1, 3, held: "nh") == ("ahmyz", :moving)
  expect step("xwhyz", "anmb", 1, 5, held: "nh") == ("amhbyz", :moving)
  expect step("xahyz", "anhm", 1, 1, held: "nh") == ("xahz", :moving)
}

test "a held newcomer that's out of the list isn't an obstacle" {
  expect eased("hcb", "bnch", 1, 1, held: "hn") == ("hcb hbc", :blocked([:held('h')]))
  expect eased("x", "n", 1, 1, held: "xn") == ("x", :blocked([:held('x')]))
  expect eased("ba", "anb", 0, 1, held: "n") == ("ba", :blocked([:no_moves_allowed]))
  expect eased("a", "an", 1, 0, held: "n") == ("a", :blocked([:no_changes_allowed]))
}

test "a held newcomer doesn't go below a held item that's waiting to leave" {
  expect eased("xh", "n", 1, 1, held: "hn") == ("xh", :blocked([:held('h')]))
  expect eased("xh", "n", 1, 2, held: "hn") == ("xh nh", :blocked([:held('h')]))
}

test "held newcomers stop waiting if the list would stop with no obstacle to report" {
  expect eased("xah", "anh", 1, 2, held: "nh") == ("xah anh", :settled)
  expect eased("xyah", "anmh", 1, 2, held: "nmh") == ("xyah yanh", :blocked([:held('n')]))
}

test "a held newcomer is nobody's partner until its row is ready" {
  expect eased("bax", "anb", 1, 2, held: "n", over: 0, under: 0) == ("bax abx anb", :settled)
}

test "a held newcomer keeps to the range when it stops waiting" {
  expect eased("xa", "an", 1, 2, held: "n", over: 0, under: 0) == ("xa an", :settled)
  expect eased("xa", "an", 1, 1, held: "n", over: 1, under: 0) == ("xa xan", :blocked([:held('n')]))
}
