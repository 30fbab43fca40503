// This file only tests what the calls accept. The rules are tested in tests/, by subject:
//
//   moves, top_first, changes   what a step does
//   held, newcomers, range      what holds it back
//   urgent, kept_back           what goes out of turn
//   endings, duplicates         how a call ends
//   long_lists                  how long it takes
//
// Two more try all the subjects at once, on generated worlds: model compares each step with a slow,
// plain version, and rules checks it against NOTES.md. letters, orders and worlds are helpers.

data Player { team: Text, number: Int }

test "an item can be any value that can be a key" {
  ann = Player { team: "red", number: 7 }
  bob = Player { team: "blue", number: 7 }
  expect next_step([ann, bob], [bob, ann], Limits { moves: 1, changes: 1 }).order == [bob, ann]
}
