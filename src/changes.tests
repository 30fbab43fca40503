// In these tests the ids below `wanted_size` are wanted, and the rest are waiting to leave.
fn changed(order: [Id], wanted_size: Size, limit: Int, held: [Id] = []) -> List<Id> {
  roster = Roster { wanted_size, is_held: List.filled_by(10, id => held.has(id)) }
  changes = choose_changes(order, roster, limit)
  changes.insert_arrivals(changes.remove_departures(order), roster)
}

test "arrivals and departures share the limit, from the top down" {
  order: List<Id> = [8, 0, 2, 9, 3]
  expect changed(order, 5, 0) == order
  expect changed(order, 5, 1) == [0, 2, 9, 3]
  expect changed(order, 5, 2) == [0, 1, 2, 9, 3]
  expect changed(order, 5, 3) == [0, 1, 2, 3]
  expect changed(order, 5, 4) == [0, 1, 2, 3, 4]
  expect changed(order, 5, Int.max_value()) == [0, 1, 2, 3, 4]
}

test "an arrival appears just below the last item in its stretch that's wanted above it" {
  expect changed([0, 3, 2], 4, 1) == [0, 1, 3, 2]
  expect changed([3, 2, 0, 4], 5, 1) == [3, 2, 0, 1, 4]
  expect changed([3, 9, 4, 0], 5, 2, held: [4]) == [1, 3, 4, 0]
}

test "a list that's being replaced keeps close to its length" {
  expect changed([7, 8, 9], 3, 1) == [0, 7, 8, 9]
  expect changed([7, 8, 9], 3, 2) == [0, 8, 9]
  expect changed([7, 8, 9], 3, 4) == [0, 1, 9]
}

test "a list can start or end empty" {
  expect changed([], 3, 2) == [0, 1]
  expect changed([8, 9], 0, 2) == []
}

test "nothing arrives or leaves by itself above a held item" {
  expect changed([1, 3], 4, 9, held: [1]) == [1, 2, 3]
  expect changed([8, 0, 9], 1, 9, held: [0]) == [8, 0]
}

test "an item above a held one can be replaced, which takes two changes" {
  expect changed([1, 9, 2], 4, 1, held: [2]) == [1, 9, 2, 3]
  expect changed([1, 9, 2], 4, 2, held: [2]) == [0, 1, 2]
  expect changed([1, 9, 2], 4, 3, held: [2]) == [0, 1, 2, 3]
}

test "a departure isn't paired with an arrival on the other side of a held item" {
  expect changed([9, 0, 2], 3, 9, held: [0, 2]) == [9, 0, 2]
}

test "a held item doesn't leave, and an arrival takes whichever side of it has room" {
  expect changed([9, 1], 2, 9, held: [9]) == [9, 0, 1]
  expect changed([8, 9, 2], 3, 9, held: [9]) == [0, 9, 1, 2]
}
