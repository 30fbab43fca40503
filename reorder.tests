// In these tests each letter is an item.
fn step(
  current: Str,
  wanted: Str,
  moves: Size,
  changes: Size,
  held: Str = "",
  over: Limit? = none,
  under: Limit? = none,
  urgent: Str = "",
) -> (Text, Status<u8>) {
  next = next_step(
    current.bytes,
    wanted.bytes,
    Limits { moves, changes },
    held.bytes,
    over,
    under,
    urgent.bytes,
  )
  (next.order.utf8_lossy(), next.status)
}

test "a step moves the top item first, and says whether there's more to do" {
  expect step("bcda", "abcd", 2, 0) == ("bacd", :moving)
  expect step("bacd", "abcd", 2, 0) == ("abcd", :settled)
}

test "an order that's already right is left alone, whatever the limits and holds" {
  order = each("", "a", "abc")
  expect step(order, order, each(0, 1), each(0, 1), held: each("", "ab")) == (order, :settled)
}

test "no moves are spent on an item that arrives or leaves in the same step" {
  expect step("bxa", "anb", 1, 2) == ("anb", :settled)
}

test "an item that's waiting to leave doesn't slow one that has to get past something above it" {
  expect step("caxb", "abc", 2, 0) == ("abcx", :moving)
}

test "each limit works without the other" {
  expect step("bax", "abn", 1, 0) == ("abx", :moving)
  expect step("bax", "abn", 0, 2) == ("ban", :moving)
}

test "holding an item doesn't keep it out of a row that's ready, or bring in one that isn't wanted" {
  expect step("ba", "nab", 1, 1, held: "nz") == ("nab", :settled)
}

test "above a held item, the highest items are replaced first" {
  expect step("xayh", "namh", 1, 2, held: "h") == ("nayh", :moving)
}

test "above a held item, as many are replaced as the limit allows" {
  expect step("xyh", "abh", 1, 4, held: "h") == ("abh", :settled)
  expect step("xgyhz", "agbhc", 1, 5, held: "gh") == ("agbhcz", :moving)
}

// In the second, the whole list is too long, but the part below the held item isn't.
test "a tie between an arrival and a departure is settled by the length below the last held item" {
  expect step("hxy", "hn", 1, 1, held: "h") == ("hy", :moving)
  expect step("xhy", "hn", 1, 1, held: "h") == ("xhny", :moving)
}

test "a held item is reported if it has to move or leave" {
  expect step("ba", "ab", 1, 1, held: "a") == ("ba", :blocked([:held('a')]))
  expect step("ab", "nab", 1, 2, held: "b") == ("ab", :blocked([:held('b')]))
  expect step("ax", "a", 1, 1, held: "x") == ("ax", :blocked([:held('x')]))
}

test "a held item in its wanted row is reported only if it's in the way" {
  expect step("cbad", "abcd", 1, 1, held: "bd") == ("cbad", :blocked([:held('b')]))
  expect step("xba", "abn", 1, 2, held: "b") == ("xban", :moving)
  expect step("xban", "abn", 1, 2, held: "b") == ("xban", :blocked([:held('b')]))
  expect step("xb", "nb", 1, 1, held: "b") == ("xb", :blocked([:held('b')]))
  expect step("xb", "nb", 1, 2, held: "b") == ("nb", :settled)
}

test "a limit of 0 is reported only if it's in the way" {
  expect step("ba", "ab", 0, 0) == ("ba", :blocked([:no_moves_allowed]))
  expect step("a", "an", 0, 0) == ("a", :blocked([:no_changes_allowed]))
  expect step("xa", "a", 0, 0) == ("xa", :blocked([:no_changes_allowed]))
}

test "all the obstacles are reported together" {
  all: List<Obstacle<u8>> = [:held('b'), :held('x'), :no_moves_allowed, :no_changes_allowed]
  expect step("bax", "ab", 0, 0, held: "xb") == ("bax", :blocked(all))
}

test "an order that repeats an item is refused" {
  expect step("aba", "ab", 1, 1) fails :in_current(2)
  expect step("ab", "bb", 1, 1) fails :in_wanted(1)
}

data Player { team: Text, number: Int }

test "an item can be any value that can be a key" {
  ann = Player { team: "red", number: 7 }
  bob = Player { team: "blue", number: 7 }
  expect next_step([ann, bob], [bob, ann], Limits { moves: 1, changes: 1 }).order == [bob, ann]
}

// The orders of a series, with spaces between them, and how it ended.
fn eased(
  current: Str,
  wanted: Str,
  moves: Size,
  changes: Size,
  held: Str = "",
  over: Limit? = none,
  under: Limit? = none,
  urgent: Str = "",
) -> (Text, Ending<u8>) {
  all = series(
    current.bytes,
    wanted.bytes,
    Limits { moves, changes },
    held.bytes,
    over,
    under,
    urgent.bytes,
  )
  (all.orders.map(order => order.utf8_lossy()).join(" "), all.ending)
}

test "a series runs from the current order to the wanted one" {
  expect eased("dcba", "abcd", 1, 1) == ("dcba cdab cadb acbd abcd", :settled)
  expect eased("xyz", "abc", 1, 1) == ("xyz axyz ayz abyz abz abcz abc", :settled)
  expect eased("ab", "", 1, 1) == ("ab b ", :settled)
  expect eased("ab", "ab", 0, 0) == ("ab", :settled)
}

test "the first place doesn't have to wait for items that arrive below it" {
  limits = Limits { moves: 1, changes: each(0, 1, 9) }
  orders = series("bca".bytes, "a123456789bc".bytes, limits).orders
  expect orders.find_where(order => order[0] == 'a') == 2
}

test "a blocked series goes as far as it can" {
  expect eased("edcba", "abcde", 1, 1, held: "c") == ("edcba decab", :blocked([:held('c')]))
  expect eased("bax", "ab", 1, 0) == ("bax abx", :blocked([:no_changes_allowed]))
}

test "a held newcomer doesn't block the list" {
  expect eased("bca", "anbc", 1, 1, held: "n") == ("bca bac abc anbc", :settled)
  expect eased("ba", "anb", 1, 1, held: "n") == ("ba ab anb", :settled)
}

test "a lower arrival goes ahead of a held newcomer that's waiting" {
  expect eased("ba", "anbm", 1, 1, held: "n") == ("ba abm anbm", :settled)
}

test "the items above a held newcomer have to be there when the step starts, in any order" {
  expect eased("bac", "abnc", 1, 1, held: "n") == ("bac abnc", :settled)
  expect eased("ab", "amnb", 1, 2, held: "n") == ("ab amb amnb", :settled)
  expect eased("xa", "an", 1, 2, held: "n") == ("xa a an", :settled)
}

// In the last, `n` is due above the held item, so it's no part of the length below it.
test "a held newcomer that's waiting counts toward the wanted length" {
  expect step("xy", "mn", 1, 1, held: "n") == ("mxy", :moving)
  expect step("xhyz", "anmb", 1, 3, held: "nh") == ("ahmyz", :moving)
  expect step("xwhyz", "anmb", 1, 5, held: "nh") == ("amhbyz", :moving)
  expect step("xahyz", "anhm", 1, 1, held: "nh") == ("xahz", :moving)
}

test "a held newcomer that's out of the list isn't an obstacle" {
  expect eased("hcb", "bnch", 1, 1, held: "hn") == ("hcb hbc", :blocked([:held('h')]))
  expect eased("x", "n", 1, 1, held: "xn") == ("x", :blocked([:held('x')]))
  expect eased("ba", "anb", 0, 1, held: "n") == ("ba", :blocked([:no_moves_allowed]))
  expect eased("a", "an", 1, 0, held: "n") == ("a", :blocked([:no_changes_allowed]))
}

test "a held newcomer doesn't go below a held item that's waiting to leave" {
  expect eased("xh", "n", 1, 1, held: "hn") == ("xh", :blocked([:held('h')]))
  expect eased("xh", "n", 1, 2, held: "hn") == ("xh nh", :blocked([:held('h')]))
}

test "held newcomers stop waiting if the list would stop with no obstacle to report" {
  expect eased("xah", "anh", 1, 2, held: "nh") == ("xah anh", :settled)
  expect eased("xyah", "anmh", 1, 2, held: "nmh") == ("xyah yanh", :blocked([:held('n')]))
}

test "a board keeps its length if it may be neither over nor under" {
  expect eased("abxy", "mnab", 1, each(2, 3), over: 0, under: 0) == ("abxy maby mnab", :settled)
}

test "a change that has no room waits, and a lower one goes ahead" {
  expect eased("xyab", "abmn", 1, 1, over: 0, under: 1) == ("xyab yab yabm abm abmn", :settled)
  expect eased("xyab", "abmn", 1, 1, over: 1, under: 0) == ("xyab xyabm yabm yabmn abmn", :settled)
}

test "a change is only paired if it doesn't fit by itself" {
  expect eased("axyz", "mnpa", 1, 3, over: 1) == ("axyz mnayz mnpa", :settled)
}

test "a list that starts outside its range goes no further out, and the top still comes first" {
  expect eased("axyz", "na", 1, 2, over: 0, under: 0) == ("axyz nayz na", :settled)
  expect eased("axyz", "na", 1, 1, over: 0, under: 1) == ("axyz ayz az a na", :settled)
  expect eased("xa", "amnp", 1, 2, over: 0, under: 0) == ("xa am amnp", :settled)
}

// Once `x` has left, `n` fits by itself, though the list is then too long again.
test "the range is stretched for a whole step" {
  expect step("xabyz", "anb", 1, 2, over: 0, under: 0) == ("anbyz", :moving)
}

test "the largest range is the same as none" {
  (current, wanted) = each(("xyzab", "abn"), ("abx", "mnpab"), ("", "ab"), ("xy", ""))
  most = Int.max_value()
  changes = each(1, 2, 9)
  expect eased(current, wanted, 1, changes, over: most, under: most)
    == eased(current, wanted, 1, changes)
}

test "a replacement above a held item needs no room, and a partner isn't taken from there" {
  expect eased("xh", "nh", 1, 2, held: "h", over: 0, under: 0) == ("xh nh", :settled)
  expect eased("xha", "anh", 1, 2, held: "h", over: 0, under: 0) == ("xha", :blocked([:held('h')]))
}

test "a board of fixed length has no room to replace an item one change at a time" {
  expect eased("bax", "nab", 1, 1, over: 0, under: 0)
    == ("bax abx", :blocked([:no_room_to_replace]))
  expect eased("axy", "an", 1, 1, over: 0, under: 0) == ("axy ay", :blocked([:no_room_to_replace]))
  expect eased("xa", "an", 1, 1, held: "n", over: 0, under: 0)
    == ("xa", :blocked([:no_room_to_replace]))
}

test "a board of fixed length needs no room if it only has to grow or to shrink" {
  expect eased("a", "man", 1, 1, over: 0, under: 0) == ("a ma man", :settled)
  expect eased("xay", "a", 1, 1, over: 0, under: 0) == ("xay ay a", :settled)
  expect eased("xa", "a", 1, 0, over: 0, under: 0) == ("xa", :blocked([:no_changes_allowed]))
}

test "no room to replace is listed after all the other obstacles" {
  expect eased("xha", "anh", 1, 1, held: "h", over: 0, under: 0)
    == ("xha", :blocked([:held('h'), :no_room_to_replace]))
  all: List<Obstacle<u8>> = [
    :held('b'),
    :no_moves_allowed,
    :no_changes_allowed,
    :no_room_to_replace,
  ]
  expect step("bax", "abn", 0, 0, held: "b", over: 0, under: 0) == ("bax", :blocked(all))
}

test "a held newcomer is nobody's partner until its row is ready" {
  expect eased("bax", "anb", 1, 2, held: "n", over: 0, under: 0) == ("bax abx anb", :settled)
}

test "a held newcomer keeps to the range when it stops waiting" {
  expect eased("xa", "an", 1, 2, held: "n", over: 0, under: 0) == ("xa an", :settled)
  expect eased("xa", "an", 1, 1, held: "n", over: 1, under: 0) == ("xa xan", :blocked([:held('n')]))
}

test "an urgent item leaves ahead of higher changes" {
  expect eased("abcu", "mnabc", 1, 1, urgent: "u") == ("abcu abc mabc mnabc", :settled)
  expect step("abcu", "mnabc", 1, 1, urgent: "u") == ("abc", :moving)
}

test "urgent items leave from the top down, however they're named" {
  expect eased("xaubv", "ab", 1, 1, urgent: each("vu", "uv")) == ("xaubv xabv xab ab", :settled)
  expect eased("uavbw", "nab", 1, 3, urgent: "uuvw") == ("uavbw ab nab", :settled)
}

test "what urgent items leave of the limit goes to the highest changes" {
  expect eased("xaybu", "ab", 1, 2, urgent: "u") == ("xaybu ayb ab", :settled)
}

test "for a tie, an urgent item that leaves counts as gone" {
  expect eased("xau", "na", 1, 2, urgent: "u") == ("xau nxa na", :settled)
}

test "no moves are spent on an urgent item that leaves" {
  expect eased("xbua", "ab", 1, 1, urgent: "u") == ("xbua xab ab", :settled)
}

test "calling an item urgent has no effect if it's wanted or isn't listed" {
  expect eased("axb", "nab", 1, 1, urgent: each("bqn", "")) == ("axb naxb nab", :settled)
}

test "an urgent item stays if no changes are allowed" {
  expect eased("bau", "ab", 1, 0, urgent: "u") == ("bau abu", :blocked([:no_changes_allowed]))
}

test "an urgent item that the range has no room for is paired with the highest arrival" {
  expect eased("xau", "man", 1, each(2, 3), over: 0, under: 0, urgent: "u")
    == ("xau mxa man", :settled)
  expect step("xauv", "amnp", 1, 3, under: 1, urgent: "uv") == ("xam", :moving)
}

test "an urgent item gets the room that the range has, or else waits for it" {
  expect eased("xau", "man", 1, 1, under: 1, urgent: "u") == ("xau xa mxa ma man", :settled)
  expect eased("xau", "amn", 1, 1, under: 0, urgent: "u") == ("xau xamu xam xamn amn", :settled)
  expect eased("au", "an", 1, 1, over: 0, under: 0, urgent: "u")
    == ("au", :blocked([:no_room_to_replace]))
}

test "an urgent item that's held stays, and uses none of the limit" {
  expect eased("aux", "a", 1, 1, held: "u", urgent: "u") == ("aux au", :blocked([:held('u')]))
}

test "an urgent item above a held one only leaves as another arrives" {
  expect eased("xuh", "mnh", 1, 2, held: "h", urgent: "u") == ("xuh mxh mnh", :settled)
  expect eased("uhx", "nh", 1, 1, held: "h", urgent: "u") == ("uhx uh", :blocked([:held('h')]))
  expect eased("uhx", "h", 1, 2, held: "h", urgent: "u") == ("uhx uh", :blocked([:held('h')]))
}

test "an urgent item goes ahead of a replacement above a held item" {
  expect step("xhyu", "nh", 1, 2, held: "h", urgent: "u") == ("xh", :moving)
  expect step("xhyu", "nh", 1, 3, held: "h", urgent: "u") == ("nhy", :moving)
  expect step("xguh", "mgnh", 1, each(2, 3), held: "gh", urgent: "u") == ("xgnh", :moving)
  expect step("xhu", "mhn", 1, 3, held: "h", over: 0, under: 0, urgent: "u") == ("xhn", :moving)
}

test "the highest urgent item goes first, unless it needs two changes and one is left" {
  expect step("uhvw", "nh", 1, 2, held: "h", urgent: "uvw") == ("nhvw", :moving)
  expect step("uvhxw", "mnh", 1, 3, held: "h", urgent: "uvw") == ("mvhx", :moving)
}

// In these `h` is waiting to leave, so the arrivals are due on both sides of it.
test "a higher replacement doesn't take an urgent item's partner" {
  expect step("xhugab", "ngab", 1, 4, held: "hg", urgent: "u") == ("xhngab", :moving)
  expect step("xhua", "napq", 1, 4, held: "h", over: 0, under: 0, urgent: "u") == ("xhna", :moving)
  expect step("xyhug", "mng", 1, 6, held: "hg", urgent: "u") == ("myhng", :moving)
}

test "a held newcomer waits if an urgent item leaves too little of the limit for its row" {
  expect eased("xhu", "n", 1, 2, held: "hn", urgent: "u") == ("xhu xh nh", :blocked([:held('h')]))
  expect step("xhu", "nmp", 1, 2, held: "hn", under: 0, urgent: "u") == ("xhm", :moving)

  // It still counts toward the wanted length, so `m` wins its tie with `y`.
  expect step("xhyzu", "nm", 1, 2, held: "hn", urgent: "u") == ("xhmyz", :moving)
}

test "an urgent item goes first when held newcomers stop waiting" {
  expect step("xuah", "anmh", 1, 2, held: "nmh", urgent: "u") == ("xanh", :moving)
}

test "other changes go ahead of an urgent item whose only partner is a waiting held newcomer" {
  expect eased("uahx", "anh", 1, 2, held: "nh", urgent: "u") == ("uahx uah anh", :settled)
}

test "a spare change doesn't bring in the partner of an urgent item above a held one" {
  expect eased("uvha", "mna", 1, each(2, 3), held: "h", urgent: "uv")
    == ("uvha mvha mnha", :blocked([:held('h')]))
  expect eased("uvh", "mn", 1, 3, held: "h", urgent: "uv")
    == ("uvh mvh mnh", :blocked([:held('h')]))
  expect eased("uvwh", "mnp", 1, 5, held: "h", urgent: "uvw")
    == ("uvwh mnwh mnph", :blocked([:held('h')]))
}

test "a spare change doesn't bring in the partner of an urgent item in a list that's too short" {
  expect eased("huv", "abhmn", 1, each(2, 3), held: "h", under: 0, urgent: "uv")
    == ("huv hmv hmn", :blocked([:held('h')]))
}

test "the spare change goes to the highest change that isn't kept back" {
  expect eased("uvha", "mnap", 1, 3, held: "h", urgent: "uv")
    == ("uvha mvhap mnhap", :blocked([:held('h')]))
  expect eased("uvhx", "mnp", 1, 3, held: "h", urgent: "uv")
    == ("uvhx mvh mnhp", :blocked([:held('h')]))
}

// Without `n`, the part below `h` would be too long, and `x` would leave.
test "an arrival that's kept back counts toward the wanted length" {
  expect step("uvhaxy", "mnap", 1, 3, held: "h", urgent: "uv") == ("mvhapxy", :moving)
}

test "nothing is kept back if an arrival makes room, no held item is listed or the limit is 1" {
  expect eased("huv", "hmn", 1, 3, held: "h", under: 0, urgent: "uv") == ("huv hmnv hmn", :settled)
  expect eased("uv", "mnp", 1, 3, held: each("", "h"), under: 0, urgent: "uv")
    == ("uv mnv mnp", :settled)
  expect eased("uvh", "mn", 1, 1, held: "h", urgent: "uv")
    == ("uvh uvhm uvhmn", :blocked([:held('h')]))
}

test "an arrival that's kept back for one urgent item makes no room for a lower one" {
  expect step("uvhw", "mnpq", 1, 3, held: "h", under: 0, urgent: "uvw") == ("mvhw", :moving)
}

test "holds and the range win over urgency" {
  expect eased("uahb", "ahbn", 1, 9, held: "h", urgent: "u")
    == ("uahb uahbn", :blocked([:held('h')]))
  expect eased("ahu", "nah", 1, 2, held: "h", over: 0, under: 0, urgent: "u")
    == ("ahu", :blocked([:held('h')]))
}

// These three are the limits of held newcomers that README.md gives.
test "a held newcomer that has no room can land below an urgent item" {
  expect eased("uva", "amn", 1, 2, held: "mn", over: 0, under: 0, urgent: "uv")
    == ("uva vam", :blocked([:held('m')]))
}

test "an urgent item can use up the room that a held newcomer needed" {
  expect eased("xau", "an", 1, 1, held: "n", under: 0).1 == :settled
  expect eased("xau", "an", 1, 1, held: "n", under: 0, urgent: "u")
    == ("xau xa xan", :blocked([:held('n')]))
}

test "while a held newcomer waits, an urgent item may take a lower one's only partner" {
  expect eased("uvhwi", "mnp", 1, 2, held: "nhi", urgent: "uvw").0 == "uvhwi mvhwi mnhwi mnhpi"
  expect eased("uvhwi", "mnp", 1, 4, held: "nhi", urgent: "uvw").0 == "uvhwi mphwi"
}

test "a series refuses an order that repeats an item" {
  expect eased("xax", "ab", 1, 1) fails :in_current(2)
  expect eased("ab", "aba", 1, 1) fails :in_wanted(2)
}
