// In these tests the ids below 7 are wanted, and 7, 8 and 9 are waiting to leave.
fn swapped(order: [Id], limit: Int, held: [Id] = []) -> List<Id> {
  roster = Roster { wanted_size: 7, is_held: List.filled_by(10, id => held.has(id)) }
  swap_neighbors(order, roster, limit)
}

test "an item rises by the limit, and no further" {
  expect swapped([1, 2, 3, 0], 0) == [1, 2, 3, 0]
  expect swapped([1, 2, 3, 0], 2) == [1, 0, 2, 3]
  expect swapped([1, 2, 3, 0], Int.max_value()) == [0, 1, 2, 3]
}

test "being passed counts as moving" { expect swapped([3, 0, 1, 2], 2) == [0, 1, 3, 2] }

test "sinking and rising come out of the same moves" {
  expect swapped([3, 2, 1, 0], 1) == [2, 3, 0, 1]
  expect swapped([3, 2, 1, 0], 2) == [3, 0, 1, 2]
}

test "when two swaps need the same item, the one for the higher place is made" {
  expect swapped([2, 1, 0], 1) == [2, 0, 1]
}

test "items are sorted on each side of a held one, and never across it" {
  expect swapped([4, 3, 2, 1, 0], 9, held: [2]) == [3, 4, 2, 0, 1]
}

test "an item that's waiting to leave only gives way when it's in the way" {
  expect swapped([7, 0, 8, 1], 9) == [7, 0, 8, 1]
  expect swapped([1, 7, 0, 2], 1) == [1, 0, 7, 2]
  expect swapped([1, 7, 0, 2], 9) == [0, 1, 7, 2]
  expect swapped([2, 1, 7, 0], 9, held: [1]) == [2, 1, 7, 0]
}
