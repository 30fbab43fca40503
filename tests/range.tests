// The range of lengths that `over` and `under` give (rule 8 in NOTES.md).

import reorder { Limits }
import ./letters { eased, step }
import ./worlds { series_of, top_20 }

test "a board keeps its length if it may be neither over nor under" {
  expect eased("abxy", "mnab", 1, each(2, 3), over: 0, under: 0) == ("abxy maby mnab", :settled)
}

test "a top 20 shows 20 rows all the way to the next one" {
  limits = Limits { moves: 2, changes: each(2, 3) }
  for seed in 0..1000 {
    all = series_of(top_20(seed, limits, range: 0))
    expect all.ending is :settled and all.orders.all(order => order.size == 20)
  }
}

test "a change that has no room waits, and a lower one goes ahead" {
  expect eased("xyab", "abmn", 1, 1, over: 0, under: 1) == ("xyab yab yabm abm abmn", :settled)
  expect eased("xyab", "abmn", 1, 1, over: 1, under: 0) == ("xyab xyabm yabm yabmn abmn", :settled)
}

test "a change is only paired if it doesn't fit by itself" {
  expect eased("axyz", "mnpa", 1, 3, over: 1) == ("axyz mnayz mnpa", :settled)
}

test "a list that starts outside its range goes no further out, and the top still comes first" {
  expect eased("axyz", "na", 1, 2, over: 0, under: 0) == ("axyz nayz na", :settled)
  expect eased("axyz", "na", 1, 1, over: 0, under: 1) == ("axyz ayz az a na", :settled)
  expect eased("xa", "amnp", 1, 2, over: 0, under: 0) == ("xa am amnp", :settled)
}

// Once `x` has left, `n` fits by itself, though the list is then too long again.
test "the range is stretched for a whole step" {
  expect step("xabyz", "anb", 1, 2, over: 0, under: 0) == ("anbyz", :moving)
}

test "the largest range is the same as none" {
  (current, wanted) = each(("xyzab", "abn"), ("abx", "mnpab"), ("", "ab"), ("xy", ""))
  most = Int.max_value()
  changes = each(1, 2, 9)
  expect eased(current, wanted, 1, changes, over: most, under: most)
    == eased(current, wanted, 1, changes)
}

test "a replacement above a held item needs no room, and a partner isn't taken from there" {
  expect eased("xh", "nh", 1, 2, held: "h", over: 0, under: 0) == ("xh nh", :settled)
  expect eased("xha", "anh", 1, 2, held: "h", over: 0, under: 0) == ("xha", :blocked([:held('h')]))
}

test "a board of fixed length has no room to replace an item one change at a time" {
  expect eased("bax", "nab", 1, 1, over: 0, under: 0)
    == ("bax abx", :blocked([:no_room_to_replace]))
  expect eased("axy", "an", 1, 1, over: 0, under: 0) == ("axy ay", :blocked([:no_room_to_replace]))
  expect eased("xa", "an", 1, 1, held: "n", over: 0, under: 0)
    == ("xa", :blocked([:no_room_to_replace]))
}

test "a board of fixed length needs no room if it only has to grow or to shrink" {
  expect eased("a", "man", 1, 1, over: 0, under: 0) == ("a ma man", :settled)
  expect eased("xay", "a", 1, 1, over: 0, under: 0) == ("xay ay a", :settled)
  expect eased("xa", "a", 1, 0, over: 0, under: 0) == ("xa", :blocked([:no_changes_allowed]))
}

test "a board of fixed length can start empty" {
  expect eased("", "abc", 1, 2, over: 0, under: 0) == (" ab abc", :settled)
}
