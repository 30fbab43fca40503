test "wanted items are numbered by their rows, and the others after them" {
  numbering = number<Text>(["x", "b", "y", "a"], ["a", "new", "b"])
  expect numbering.items == ["a", "new", "b", "x", "y"]
  expect numbering.current == [3, 2, 4, 0]
}

test "a repeated item is refused, with its row" {
  expect number<Int>([1, 2, 1], [1, 2]) fails :in_current(2)
  expect number<Int>([7, 7], [1, 2]) fails :in_current(1)
  expect number<Int>([1, 2], [2, 2, 1]) fails :in_wanted(1)
  expect "{Duplicate.in_current(2)}" == "row 2 of the current order repeats an earlier item"
  expect "{Duplicate.in_wanted(1)}" == "row 1 of the wanted order repeats an earlier item"
}

test "the ids lead back to both orders" (current: Set<u8>, wanted: Set<u8>) {
  numbering = number(current.keys(), wanted.keys())
  expect numbering.items_of(numbering.current) == current.keys()
  expect numbering.items[..wanted.size] == wanted.keys()
}
