// What's proved of a step between lists of ids also holds of the items that they stand for.

import ../limits { Limits }
import ../numbering { Id, stands_for }
import ../obstacles {
  Obstacle, has_no_obstacle, has_no_room_to_replace, is_held_in_the_way, lists_obstacles,
}
import ./no_new_obstacle { makes_no_obstacle }
import ./places { counts_grow, same_stretch_is_clear }
import ../roster { Roster, is_allowed_step, is_stuck, wanted_gap }
import ../rules {
  are_the_obstacles, arrives_out_of_the_way, can_swap, has_no_repeats, have_crossed, is_above,
  is_arrival_due, is_clear, is_in_the_way, is_obstacle, has_one_newcomer_at_most,
  lets_newcomers_wait, keeps_held_rows, keeps_right_pairs, lacks_room_to_replace, limits_changes,
  limits_moves, nothing_can_move, passes, row_of, seats_newcomers, brings_in_all_due, has_to_stay,
  hurries_urgent, is_due_at, keeps_its_turn, urgent_gone, is_too_short, lands_no_lower,
  saves_partners,
}

pub proof fn rules_carry_over<T: Exact + Equal>(
  from: [Id],
  to: [Id],
  before: [T],
  after: [T],
  wanted: [T],
  held: [T],
  items: [T],
  roster: Roster,
  limits: Limits,
) {
  require has_no_repeats(items), wanted.is_prefix_of(items)
  require roster.wanted_size == wanted.size, roster.describes(items, held)
  require stands_for(from, before, items), stands_for(to, after, items)
  require roster.can_list(to), is_allowed_step(from, to, roster, limits)
  claim limits_moves(before, after, held, limits.moves)
  claim keeps_held_rows(before, after, held)
  claim keeps_right_pairs(before, after, wanted)
  claim limits_changes(before, after, wanted, held, limits.changes)

  same_rows(from, before, items)
  same_rows(to, after, items)

  prove every row, id in from { passes(before, after, before[row]) == passes(from, to, id) } by {
    spec item = items[id]
    same_count(
      from,
      before,
      other => have_crossed(from, to, id, other),
      other => have_crossed(before, after, item, other),
    )
  }

  prove every i in 0..from.size {
    every j in 0..from.size {
      if is_above(before, before[i], before[j]) and is_above(wanted, before[i], before[j]) {
        from[i] < from[j] < wanted.size
          and is_above(to, from[i], from[j])
          and is_above(after, before[i], before[j])
      }
    }
  }

  same_count(from, before, id => not to.has(id), item => not after.has(item))
}

pub proof fn arrivals_carry_over<T: Equal + Owned>(
  from: [Id],
  to: [Id],
  before: [T],
  after: [T],
  wanted: [T],
  held: [T],
  items: [T],
  roster: Roster,
  limits: Limits,
) {
  require is_numbered(from, before, wanted, held, items, roster)
  require is_numbered(to, after, wanted, held, items, roster)
  require roster.arrives_out_of_the_way(from, to)
  require roster.seats_newcomers(from, to)
    or (is_stuck(from, roster, limits) and has_no_obstacle(from, roster, limits))
  claim arrives_out_of_the_way(before, after, wanted, held)
  claim seats_newcomers(before, after, wanted, limits, held, roster.range)

  if not roster.seats_newcomers(from, to) {
    blocked_carries_over([], from, before, wanted, held, items, roster, limits)
  }
}

pub proof fn urgency_carries_over<T: Exact + Equal>(
  from: [Id],
  to: [Id],
  before: [T],
  after: [T],
  wanted: [T],
  held: [T],
  urgent: [T],
  items: [T],
  roster: Roster,
  limits: Limits,
) {
  require is_numbered(from, before, wanted, held, items, roster)
  require is_numbered(to, after, wanted, held, items, roster)
  require roster.marks_urgent(items, urgent), roster.hurries_urgent(from, to, limits.changes)
  require roster.saves_partners(from, to, limits.changes)
  require every id in to { from.has(id) or id < wanted.size }
  claim hurries_urgent(before, after, wanted, limits, held, roster.range, urgent)
  claim saves_partners(before, after, wanted, limits, held, roster.range, urgent)

  partners_carry_over(from, to, before, after, wanted, held, urgent, items, roster, limits)
  prove every row, item in before {
    if urgent.has(item) and not wanted.has(item) and not held.has(item) and after.has(item) {
      keeps_its_turn(before, after, held, urgent, row)
        and has_to_stay(before, after, wanted, limits, held, roster.range, urgent, row)
    }
  } by {
    same_places(from, before, wanted, held, items, roster)
    same_rows(to, after, items)
    same_stretches(from, before, wanted, held, items, roster)
    prove roster.keeps_its_turn(from, to, row) and roster.has_to_stay(from, to, row, limits.changes)
    same_urgent_gone(from, to, before, after, wanted, held, urgent, items, roster, row)
    same_arrivals_made(from, to, before, after, wanted, held, items, roster, row)
  }
}

proof fn partners_carry_over<T: Exact + Equal>(
  from: [Id],
  to: [Id],
  before: [T],
  after: [T],
  wanted: [T],
  held: [T],
  urgent: [T],
  items: [T],
  roster: Roster,
  limits: Limits,
) {
  require is_numbered(from, before, wanted, held, items, roster)
  require is_numbered(to, after, wanted, held, items, roster)
  require roster.marks_urgent(items, urgent), roster.saves_partners(from, to, limits.changes)
  require every id in to { from.has(id) or id < wanted.size }
  claim saves_partners(before, after, wanted, limits, held, roster.range, urgent)

  if limits.changes >= 2 {
    prove every row, item in before {
      if urgent.has(item) and not wanted.has(item) and not held.has(item) and after.has(item) {
        lands_no_lower(before, after, wanted, held, row)
          and if is_clear(before, held, row, before.size) and not is_clear(before, held, 0, row) {
            after.size <= before.size or not is_too_short(before.size, wanted.size, roster.range)
          }
      }
    } by {
      same_stretches(from, before, wanted, held, items, roster)
      prove roster.hurries(from[row]) and roster.may_leave(from, from[row]) and to.has(from[row])
      same_landings(from, to, before, after, wanted, held, items, roster, row)
    }
  }
}

proof fn same_landings<T: Exact + Equal>(
  from: [Id],
  to: [Id],
  before: [T],
  after: [T],
  wanted: [T],
  held: [T],
  items: [T],
  roster: Roster,
  row: Int,
) {
  require is_numbered(from, before, wanted, held, items, roster), stands_for(to, after, items)
  require 0 <= row < from.size
  require every at, id in to {
    from.has(id) or roster.may_land(from, id, roster.stretch_at(from, at), row)
  }

  require every id in to { from.has(id) or id < wanted.size }
  claim lands_no_lower(before, after, wanted, held, row)

  same_stretches(from, before, wanted, held, items, roster)
  prove every place in 0..=from.size {
    every at, item in after {
      if is_clear(before, held, min(place, row), max(place, row))
          and is_due_at(before, wanted, held, item, place) {
        is_clear(before, held, row, at)
      }
    }
  } by {
    same_arrival(from, before, wanted, held, items, roster, place)
    prove roster.is_due_at(from, to[at], place)
    counts_grow(from, roster, row, min(at, from.size))
  }
}

proof fn same_stretches<T: Exact + Equal>(
  order: [Id],
  listed: [T],
  wanted: [T],
  held: [T],
  items: [T],
  roster: Roster,
) {
  require is_numbered(order, listed, wanted, held, items, roster)
  claim every to in 0..=order.size {
    every from in 0..=to {
      is_clear(listed, held, from, to)
        == (roster.stretch_at(order, from) == roster.stretch_at(order, to))
    }
  } by {
    same_stretch_is_clear(order, roster, from, to)
  }
}

proof fn same_urgent_gone<T: Exact + Equal>(
  from: [Id],
  to: [Id],
  before: [T],
  after: [T],
  wanted: [T],
  held: [T],
  urgent: [T],
  items: [T],
  roster: Roster,
  row: Int,
) {
  require is_numbered(from, before, wanted, held, items, roster), stands_for(to, after, items)
  require roster.marks_urgent(items, urgent), 0 <= row < from.size

  spec last = roster.stretch_at(from, from.size)
  claim urgent_gone(before, after, held, urgent, row, true)
    == roster.urgent_gone(from, to, row, 0, last)
  claim urgent_gone(before, after, held, urgent, row, false)
    == roster.urgent_gone(from, to, row, last, last + 1)

  same_rows(to, after, items)
  same_stretches(from, before, wanted, held, items, roster)
  prove every at, id in from {
    row_of(from, id) == at
      and row_of(before, before[at]) == at
      and roster.hurries(id) == urgent.has(before[at])
      and to.has(id) == after.has(before[at])
      and 0 <= roster.stretch_at(from, at) <= last
      and is_clear(before, held, at, before.size) == (roster.stretch_at(from, at) == last)
  }

  same_count(
    from[..row],
    before[..row],
    id => roster.hurries(id)
      and not to.has(id)
      and 0 <= roster.stretch_at(from, row_of(from, id)) < last,
    item => urgent.has(item)
      and not after.has(item)
      and is_clear(before, held, row_of(before, item), before.size) != true,
  )
  same_count(
    from[..row],
    before[..row],
    id => roster.hurries(id)
      and not to.has(id)
      and last <= roster.stretch_at(from, row_of(from, id)) < last + 1,
    item => urgent.has(item)
      and not after.has(item)
      and is_clear(before, held, row_of(before, item), before.size) != false,
  )
}

proof fn same_arrivals_made<T: Exact + Equal>(
  from: [Id],
  to: [Id],
  before: [T],
  after: [T],
  wanted: [T],
  held: [T],
  items: [T],
  roster: Roster,
  row: Int,
) {
  require is_numbered(from, before, wanted, held, items, roster), stands_for(to, after, items)
  require 0 <= row < from.size
  claim if roster.brings_in_all_due(from, to, row) {
    brings_in_all_due(before, after, wanted, held, row)
  }

  same_stretches(from, before, wanted, held, items, roster)
  prove every place in 0..=from.size {
    every id, item in wanted {
      if is_due_at(before, wanted, held, item, place) { roster.is_due_at(from, id, place) }
    }
  } by {
    same_arrival(from, before, wanted, held, items, roster, place)
  }
}

// Whether `order` and `roster` are the numbered form of `listed`, `wanted` and `held`.
spec fn is_numbered<T: Exact + Equal>(
  order: [Id],
  listed: [T],
  wanted: [T],
  held: [T],
  items: [T],
  roster: Roster,
) -> Bool {
  has_no_repeats(items)
    and wanted.is_prefix_of(items)
    and roster.wanted_size == wanted.size
    and roster.describes(items, held)
    and roster.can_list(order)
    and stands_for(order, listed, items)
}

proof fn stuck_carries_over<T: Exact + Equal>(
  order: [Id],
  listed: [T],
  wanted: [T],
  held: [T],
  items: [T],
  roster: Roster,
  limits: Limits,
) {
  require is_numbered(order, listed, wanted, held, items, roster), is_stuck(order, roster, limits)
  claim nothing_can_move(listed, wanted, limits, held, roster.range)

  prove every row in 0..=order.size {
    if is_arrival_due(listed, wanted, held, row) { roster.is_arrival_due(order, row) }
  } by {
    same_arrival(order, listed, wanted, held, items, roster, row)
  }

  prove every to in 0..=order.size {
    every from in 0..=to {
      if is_clear(listed, held, from, to) {
        roster.is_clear(order, from, to)
          and roster.stretch_at(order, from) == roster.stretch_at(order, to)
      }
    }
  }

  prove limits.moves == 0 or not can_swap(listed, wanted, held)
}

pub proof fn blocked_carries_over<T: Equal + Owned>(
  obstacles: [Obstacle<T>],
  order: [Id],
  listed: [T],
  wanted: [T],
  held: [T],
  items: [T],
  roster: Roster,
  limits: Limits,
) {
  require is_numbered(order, listed, wanted, held, items, roster)
  require lists_obstacles(obstacles, order, items, roster, limits), is_stuck(order, roster, limits)
  claim nothing_can_move(listed, wanted, limits, held, roster.range)
  claim are_the_obstacles(obstacles, listed, wanted, limits, held, roster.range)

  stuck_carries_over(order, listed, wanted, held, items, roster, limits)
  same_places(order, listed, wanted, held, items, roster)
  same_rows(order, listed, items)
  prove every row, item in listed {
    (held.has(item) and is_in_the_way(listed, wanted, item, limits.changes))
      == is_held_in_the_way(order, row, roster, limits)
  } by {
    same_obstacle(order, listed, wanted, held, items, roster, limits, row)
  }
}

pub proof fn newcomers_carry_over<T: Exact + Equal>(
  order: [Id],
  listed: [T],
  wanted: [T],
  held: [T],
  items: [T],
  roster: Roster,
  limits: Limits,
) {
  require is_numbered(order, listed, wanted, held, items, roster)
  claim if has_one_newcomer_at_most(listed, wanted, held) { roster.has_one_newcomer_at_most(order) }
  claim if lets_newcomers_wait(listed, wanted, limits, held, roster.range) {
    roster.spares_newcomers(order) or roster.suits_lone_newcomer(order, limits.changes)
  }

  claim lacks_room_to_replace(listed, wanted, limits, roster.range)
    == has_no_room_to_replace(order, roster, limits)
}

// What's in the way of `order` was in the way of `start`, which is the numbered form of `listed`.
pub proof fn old_obstacles_carry_over<T: Equal + Owned>(
  obstacles: [Obstacle<T>],
  order: [Id],
  start: [Id],
  listed: [T],
  wanted: [T],
  held: [T],
  items: [T],
  roster: Roster,
  limits: Limits,
) {
  require is_numbered(start, listed, wanted, held, items, roster)
  require lists_obstacles(obstacles, order, items, roster, limits)
  claim if makes_no_obstacle(start, order, roster, limits) {
    every obstacle in obstacles {
      is_obstacle(obstacle, listed, wanted, limits, held, roster.range)
    }
  }

  same_places(start, listed, wanted, held, items, roster)
  prove every row, item in listed {
    (held.has(item) and is_in_the_way(listed, wanted, item, limits.changes))
      == is_held_in_the_way(start, row, roster, limits)
  } by {
    same_obstacle(start, listed, wanted, held, items, roster, limits, row)
  }
}

proof fn same_obstacle<T: Exact + Equal>(
  order: [Id],
  listed: [T],
  wanted: [T],
  held: [T],
  items: [T],
  roster: Roster,
  limits: Limits,
  row: Int,
) {
  require is_numbered(order, listed, wanted, held, items, roster), 0 <= row < order.size
  claim (held.has(listed[row]) and is_in_the_way(listed, wanted, listed[row], limits.changes))
    == is_held_in_the_way(order, row, roster, limits)
}

proof fn same_places<T: Exact + Equal>(
  order: [Id],
  listed: [T],
  wanted: [T],
  held: [T],
  items: [T],
  roster: Roster,
) {
  require is_numbered(order, listed, wanted, held, items, roster)
  claim every row, id in order {
    row_of(wanted, listed[row]) == (if id < wanted.size { id } else { -1 })
      and wanted.has(listed[row]) == (id < wanted.size)
      and held.has(listed[row]) == roster.holds(id)
  }
}

proof fn same_arrival<T: Exact + Equal>(
  order: [Id],
  listed: [T],
  wanted: [T],
  held: [T],
  items: [T],
  roster: Roster,
  row: Int,
) {
  require is_numbered(order, listed, wanted, held, items, roster), 0 <= row <= order.size
  claim every id, item in wanted {
    if is_due_at(listed, wanted, held, item, row) { roster.is_due_at(order, id, row) }
  }

  // The row is in the same gap either way.
  same_count(order[..row], listed[..row], id => id < roster.wanted_size, other => wanted.has(other))

  // So is each missing item.
  prove every id, item in wanted {
    listed.has(item) == order.has(id)
      and listed.count(other => is_above(wanted, other, item)) == wanted_gap(order, id)
  }
}

proof fn same_rows<T: Exact + Equal>(order: [Id], listed: [T], items: [T]) {
  require has_no_repeats(items), stands_for(order, listed, items)
  claim every id in 0..items.size {
    if id <= 1 << 56 {
      row_of(listed, items[id]) == row_of(order, id) and listed.has(items[id]) == order.has(id)
    }
  }
}

proof fn same_count<T: Exact>(order: [Id], listed: [T], f: fn(Id) -> Bool, g: fn(T) -> Bool) {
  require order.size == listed.size, every row, id in order { f(id) == g(listed[row]) }
  decreases order.size
  claim order.count(f) == listed.count(g)

  if order.size > 0 {
    same_count(order[..order.size - 1], listed[..order.size - 1], f, g)
  }
}
