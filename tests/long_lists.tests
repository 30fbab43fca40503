// A step on 100,000 items ends within a test's time limit, whichever features it uses.

import reorder { Limits, next_step }

test "a long list is eased like a short one" {
  size = 100_000

  // Item 0 is missing, and the first has to leave.
  current = List.filled_by(size, row => size - row)
  wanted = List.filled_by(size, row => row)
  step = next_step(current, wanted, Limits { moves: 3, changes: 2 }, held: [size / 2])
  expect step.status is :moving and step.order.sorted() == wanted
  expect step.order[0] == 0 and step.order[size / 2] == size / 2 and step.order[size - 4] == 1
  for row in 1..size { expect (step.order[row] - current[row]).abs() <= 3 }
}

// Anything that searched the list for each change, or for each held item, would time out here.
test "a long list is replaced around many held items in one step" {
  size = 100_000
  wanted = List.filled_by(size, row => row)
  held = wanted.filter(row => row < size / 2 and row % 5 == 4)
  current = wanted.map(row => if row % 5 == 4 { row } else { size + row })
  step = next_step(current, wanted, Limits { moves: 0, changes: Int.max_value() }, held)
  expect step.status is :settled and step.order == wanted

  stuck = next_step(current, wanted, Limits { moves: 0, changes: 0 }, held)
  expect stuck.status is :blocked(obstacles) and obstacles.size == held.size + 1
}

test "a long list of fixed length is replaced in one step" {
  size = 100_000
  wanted = List.filled_by(size, row => row)
  current = wanted.map(row => row + size / 2)
  step = next_step(current, wanted, Limits { moves: 0, changes: size - 1 }, over: 0, under: 0)
  expect step.order == wanted[..size / 2 - 1] + wanted[size / 2..] + [current[size - 1]]
}

test "a long list keeps many held newcomers waiting in one step" {
  size = 100_000
  wanted = List.filled_by(size, row => row)
  held = wanted.filter(row => row >= size / 2)
  step = next_step(wanted[..size / 2], wanted, Limits { moves: 1, changes: size }, held)
  expect step.order == wanted[..size / 2 + 1]
}

test "the lower half of a long list leaves first if it's urgent" {
  size = 100_000
  wanted = List.filled_by(size, row => row)
  current = wanted.map(row => size + row)
  limits = Limits { moves: 0, changes: size }
  step = next_step(current, wanted, limits, under: 0, urgent: current[size / 2..])
  expect step.order == wanted[..size / 2] + current[..size / 2]
}

// Every arrival is due on both sides of every held item.
test "many urgent items are replaced around many held ones in one step" {
  size = 100_000
  wanted = List.filled_by(size, row => row)
  current = wanted.map(row => size + row)
  held = current.filter(item => item % 4 == 3)
  urgent = current.filter(item => item % 4 == 0)
  step = next_step(current, wanted, Limits { moves: 0, changes: size / 2 }, held, urgent: urgent)
  expect step.order == wanted.map(row => if row % 4 == 0 { row / 4 } else { current[row] })
}

test "many arrivals are kept back in one step" {
  size = 100_000
  wanted = List.filled_by(size, row => row)
  current = wanted.map(row => size + row)
  held = current.filter(item => item % 4 == 3)
  step = next_step(current, wanted, Limits { moves: 0, changes: 3 }, held, urgent: current)
  expect step.order == [0] + current[1..]
}
