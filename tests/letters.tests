// Calls the package on short lists that are written as text, with a letter for each item. By
// custom, `g` and `h` are held, `u`, `v` and `w` are urgent, `x`, `y` and `z` have to leave, and
// `m`, `n` and `p` have to arrive.

import reorder { Ending, Limit, Limits, Status, next_step, series }

// The order after one step, and its status.
pub fn step(
  current: Str,
  wanted: Str,
  moves: Size,
  changes: Size,
  held: Str = "",
  over: Limit? = none,
  under: Limit? = none,
  urgent: Str = "",
) -> (Text, Status<u8>) {
  next = next_step(
    current.bytes,
    wanted.bytes,
    Limits { moves, changes },
    held.bytes,
    over,
    under,
    urgent.bytes,
  )
  (next.order.utf8_lossy(), next.status)
}

// The orders of a series, with spaces between them, and how it ended.
pub fn eased(
  current: Str,
  wanted: Str,
  moves: Size,
  changes: Size,
  held: Str = "",
  over: Limit? = none,
  under: Limit? = none,
  urgent: Str = "",
) -> (Text, Ending<u8>) {
  all = series(
    current.bytes,
    wanted.bytes,
    Limits { moves, changes },
    held.bytes,
    over,
    under,
    urgent.bytes,
  )
  (all.orders.map(order => order.utf8_lossy()).join(" "), all.ending)
}
