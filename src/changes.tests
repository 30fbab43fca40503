// In these tests the ids below `wanted_size` are wanted, and the rest are waiting to leave.
fn changed(order: [Id], wanted_size: Size, limit: Int) -> List<Id> {
  roster = Roster { wanted_size, is_held: List.filled(10, false) }
  changes = choose_changes(order, roster, limit)
  changes.insert_arrivals(changes.remove_departures(order), roster)
}

test "arrivals and departures share the limit, from the top down" {
  order: List<Id> = [8, 0, 2, 9, 3]
  expect changed(order, 5, 0) == order
  expect changed(order, 5, 1) == [0, 2, 9, 3]
  expect changed(order, 5, 2) == [0, 1, 2, 9, 3]
  expect changed(order, 5, 3) == [0, 1, 2, 3]
  expect changed(order, 5, 4) == [0, 1, 2, 3, 4]
  expect changed(order, 5, Int.max_value()) == [0, 1, 2, 3, 4]
}

test "an arrival appears in its wanted row, even if the others aren't sorted yet" {
  expect changed([3, 2, 0], 4, 1) == [3, 1, 2, 0]
}

test "a list that's being replaced keeps close to its length" {
  expect changed([7, 8, 9], 3, 1) == [0, 7, 8, 9]
  expect changed([7, 8, 9], 3, 2) == [0, 8, 9]
  expect changed([7, 8, 9], 3, 4) == [0, 1, 9]
}

test "a list can start or end empty" {
  expect changed([], 3, 2) == [0, 1]
  expect changed([8, 9], 0, 2) == []
}
