// A leaderboard eases into new standings. The reader's pointer is on Dee at first, so Dee is held
// still, and the board gets as close as it can until the pointer moves away.

import reorder { Limits }

const limits = Limits { moves: 2, changes: 1 }

fn main() {
  standings: List<Text> = ["Cy", "Fay", "Ann", "Eli", "Gus", "Dee", "Bo"]
  var board: List<Text> = ["Ann", "Bo", "Cy", "Dee", "Eli", "Fay", "Hal"]
  show(board)

  // A live list takes one step on each tick, with whatever is wanted and held at that moment.
  loop {
    step = reorder.next_step(board, standings, limits, held: ["Dee"])
    if step.status is :blocked(obstacles) {
      for obstacle in obstacles { Console.print(explain(obstacle)) }
      break
    }

    board = step.order
    show(board)
    if step.status is :settled { break }
  }

  // The steps can also be worked out all at once. The first order is the one that's showing.
  Console.print("the pointer moves away")
  for order in reorder.series(board, standings, limits).orders[1..] { show(order) }
}

fn show(board: [Text]) {
  Console.print(board.map(name => name.pad_end(3)).join(" ").trim())
}

fn explain(obstacle: reorder.Obstacle<Text>) -> Text {
  match obstacle {
    :held(name) => "waiting for {name} to be released"
    :no_moves_allowed => "the limit on moves is 0"
    :no_changes_allowed => "the limit on changes is 0"
    :no_room_to_replace => "the length is fixed, and the limit on changes is less than 2"
  }
}
