// Held items that are in the list (rule 4 in NOTES.md). newcomers.tests has those that aren't yet.

import ./letters { step }

test "above a held item, the highest items are replaced first" {
  expect step("xayh", "namh", 1, 2, held: "h") == ("nayh", :moving)
}

test "above a held item, as many are replaced as the limit allows" {
  expect step("xyh", "abh", 1, 4, held: "h") == ("abh", :settled)
  expect step("xgyhz", "agbhc", 1, 5, held: "gh") == ("agbhcz", :moving)
}

test "a held item is reported if it has to move or leave" {
  expect step("ba", "ab", 1, 1, held: "a") == ("ba", :blocked([:held('a')]))
  expect step("ab", "nab", 1, 2, held: "b") == ("ab", :blocked([:held('b')]))
  expect step("ax", "a", 1, 1, held: "x") == ("ax", :blocked([:held('x')]))
}

test "a held item in its wanted row is reported only if it's in the way" {
  expect step("cbad", "abcd", 1, 1, held: "bd") == ("cbad", :blocked([:held('b')]))
  expect step("xba", "abn", 1, 2, held: "b") == ("xban", :moving)
  expect step("xban", "abn", 1, 2, held: "b") == ("xban", :blocked([:held('b')]))
  expect step("xb", "nb", 1, 1, held: "b") == ("xb", :blocked([:held('b')]))
  expect step("xb", "nb", 1, 2, held: "b") == ("nb", :settled)
}
