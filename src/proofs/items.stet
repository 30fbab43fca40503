// What's proved of a step between lists of ids also holds of the items that they stand for.

import ../numbering { Id, stands_for }
import ../roster { Roster }
import ../rules {
  has_no_repeats, have_crossed, is_above, keeps_held_rows, keeps_right_pairs, limits_changes,
  limits_moves, passes, row_of,
}
import ../stepping { Limits, is_allowed_step }

pub proof fn rules_carry_over<T: Exact + Equal>(
  from: [Id],
  to: [Id],
  before: [T],
  after: [T],
  wanted: [T],
  held: [T],
  items: [T],
  roster: Roster,
  limits: Limits,
) {
  require has_no_repeats(items), wanted.is_prefix_of(items)
  require roster.wanted_size == wanted.size, roster.describes(items, held)
  require stands_for(from, before, items), stands_for(to, after, items)
  require roster.can_list(to), is_allowed_step(from, to, roster, limits)
  claim limits_moves(before, after, held, limits.moves)
  claim keeps_held_rows(before, after, held)
  claim keeps_right_pairs(before, after, wanted)
  claim limits_changes(before, after, wanted, held, limits.changes)

  same_rows(from, before, items)
  same_rows(to, after, items)

  prove every row, id in from { passes(before, after, before[row]) == passes(from, to, id) } by {
    spec item = items[id]
    same_count(
      from,
      before,
      other => have_crossed(from, to, id, other),
      other => have_crossed(before, after, item, other),
    )
  }

  prove every i in 0..from.size {
    every j in 0..from.size {
      if is_above(before, before[i], before[j]) and is_above(wanted, before[i], before[j]) {
        from[i] < from[j] < wanted.size
          and is_above(to, from[i], from[j])
          and is_above(after, before[i], before[j])
      }
    }
  }

  same_count(from, before, id => not to.has(id), item => not after.has(item))
}

proof fn same_rows<T: Exact + Equal>(order: [Id], listed: [T], items: [T]) {
  require has_no_repeats(items), stands_for(order, listed, items)
  claim every id in 0..items.size {
    if id <= 1 << 56 {
      row_of(listed, items[id]) == row_of(order, id) and listed.has(items[id]) == order.has(id)
    }
  }
}

proof fn same_count<T: Exact>(order: [Id], listed: [T], f: fn(Id) -> Bool, g: fn(T) -> Bool) {
  require order.size == listed.size, every row, id in order { f(id) == g(listed[row]) }
  decreases order.size
  claim order.count(f) == listed.count(g)

  if order.size > 0 {
    same_count(order[..order.size - 1], listed[..order.size - 1], f, g)
  }
}
