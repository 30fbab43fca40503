// What's proved of a step between lists of ids also holds of the items that they stand for.

import ../limits { Limits }
import ../numbering { Id, stands_for }
import ../obstacles {
  Obstacle, has_no_obstacle, has_no_room_to_replace, is_held_in_the_way, lists_obstacles,
}
import ./no_new_obstacle { makes_no_obstacle }
import ./places { counts_grow, same_stretch_is_clear }
import ../roster { Roster, is_allowed_step, is_stuck, wanted_gap }
import ../rules {
  are_the_obstacles, arrives_out_of_the_way, brings_in_all_due, can_swap, has_no_repeats,
  has_one_newcomer_at_most, has_to_stay, have_crossed, hurries_urgent, is_above, is_arrival_due,
  is_clear, is_due_at, is_in_the_way, is_obstacle, is_too_short, keeps_held_rows, keeps_its_turn,
  keeps_right_pairs, lacks_room_to_replace, lands_no_lower, lets_newcomers_wait, limits_changes,
  limits_moves, nothing_can_move, passes, row_of, saves_partners, seats_newcomers, urgent_gone,
}

// What stays the same for a whole call: the caller's arguments, and their numbered form.
pub spec data Call<T: Exact> {
  wanted: List<T>,
  held: List<T>,
  urgent: List<T>,
  limits: Limits,
  items: List<T>,  // The item that each id stands for.
  roster: Roster,
}

// Whether `order` and the roster are the numbered form of `listed` and the caller's arguments.
pub spec fn Call.is_numbered<T: Exact + Equal>(self, order: [Id], listed: [T]) -> Bool {
  has_no_repeats(@items)
    and @wanted.is_prefix_of(@items)
    and @roster.wanted_size == @wanted.size
    and @roster.describes(@items, @held)
    and @roster.marks_urgent(@items, @urgent)
    and @roster.can_list(order)
    and stands_for(order, listed, @items)
}

// `from` and `to` are the ids of `before` and `after`.
pub proof fn step_carries_over<T: Equal + Owned>(
  call: Call<T>,
  from: [Id],
  to: [Id],
  before: [T],
  after: [T],
) {
  spec (wanted, held, limits, roster) = (call.wanted, call.held, call.limits, call.roster)

  require call.is_numbered(from, before), call.is_numbered(to, after)
  require is_allowed_step(from, to, roster, limits), roster.arrives_out_of_the_way(from, to)
  require roster.seats_newcomers(from, to)
    or (is_stuck(from, roster, limits) and has_no_obstacle(from, roster, limits))
  require roster.hurries_urgent(from, to, limits.changes),
    roster.saves_partners(from, to, limits.changes)

  claim limits_moves(before, after, held, limits.moves)
  claim keeps_held_rows(before, after, held)
  claim keeps_right_pairs(before, after, wanted)
  claim limits_changes(before, after, wanted, held, limits.changes)
  claim arrives_out_of_the_way(before, after, wanted, held)
  claim seats_newcomers(before, after, wanted, limits, held, roster.range)
  claim hurries_urgent(before, after, wanted, limits, held, roster.range, call.urgent)
  claim saves_partners(before, after, wanted, limits, held, roster.range, call.urgent)

  rules_carry_over(call, from, to, before, after)
  arrivals_carry_over(call, from, to, before, after)
  urgency_carries_over(call, from, to, before, after)
  partners_carry_over(call, from, to, before, after)
}

proof fn rules_carry_over<T: Exact + Equal>(
  call: Call<T>,
  from: [Id],
  to: [Id],
  before: [T],
  after: [T],
) {
  spec (wanted, held, limits, items) = (call.wanted, call.held, call.limits, call.items)

  require call.is_numbered(from, before), call.is_numbered(to, after)
  require is_allowed_step(from, to, call.roster, limits)

  claim limits_moves(before, after, held, limits.moves)
  claim keeps_held_rows(before, after, held)
  claim keeps_right_pairs(before, after, wanted)
  claim limits_changes(before, after, wanted, held, limits.changes)

  same_rows(from, before, items)
  same_rows(to, after, items)

  prove every row, id in from { passes(before, after, before[row]) == passes(from, to, id) } by {
    spec item = items[id]
    same_count(
      from,
      before,
      other => have_crossed(from, to, id, other),
      other => have_crossed(before, after, item, other),
    )
  }

  prove every i in 0..from.size {
    every j in 0..from.size {
      if is_above(before, before[i], before[j]) and is_above(wanted, before[i], before[j]) {
        from[i] < from[j] < wanted.size
          and is_above(to, from[i], from[j])
          and is_above(after, before[i], before[j])
      }
    }
  }

  same_count(from, before, id => not to.has(id), item => not after.has(item))
}

proof fn arrivals_carry_over<T: Equal + Owned>(
  call: Call<T>,
  from: [Id],
  to: [Id],
  before: [T],
  after: [T],
) {
  spec (limits, roster) = (call.limits, call.roster)

  require call.is_numbered(from, before)
  require call.is_numbered(to, after)
  require roster.arrives_out_of_the_way(from, to)
  require roster.seats_newcomers(from, to)
    or (is_stuck(from, roster, limits) and has_no_obstacle(from, roster, limits))

  claim arrives_out_of_the_way(before, after, call.wanted, call.held)
  claim seats_newcomers(before, after, call.wanted, limits, call.held, roster.range)

  if not roster.seats_newcomers(from, to) { blocked_carries_over(call, [], from, before) }
}

proof fn urgency_carries_over<T: Exact + Equal>(
  call: Call<T>,
  from: [Id],
  to: [Id],
  before: [T],
  after: [T],
) {
  spec (wanted, held, urgent, limits, roster) =
    (call.wanted, call.held, call.urgent, call.limits, call.roster)

  require call.is_numbered(from, before)
  require call.is_numbered(to, after)
  require roster.hurries_urgent(from, to, limits.changes)

  claim hurries_urgent(before, after, wanted, limits, held, roster.range, urgent)

  prove every row, item in before {
    if urgent.has(item) and not wanted.has(item) and not held.has(item) and after.has(item) {
      keeps_its_turn(before, after, held, urgent, row)
        and has_to_stay(before, after, wanted, limits, held, roster.range, urgent, row)
    }
  } by {
    same_places(call, from, before)
    same_rows(to, after, call.items)
    same_stretches(call, from, before)
    prove roster.keeps_its_turn(from, to, row) and roster.has_to_stay(from, to, row, limits.changes)
    same_urgent_gone(call, from, to, before, after, row)
    same_arrivals_made(call, from, to, before, after, row)
  }
}

proof fn partners_carry_over<T: Exact + Equal>(
  call: Call<T>,
  from: [Id],
  to: [Id],
  before: [T],
  after: [T],
) {
  spec (wanted, held, limits, roster) = (call.wanted, call.held, call.limits, call.roster)

  require call.is_numbered(from, before)
  require call.is_numbered(to, after)
  require roster.saves_partners(from, to, limits.changes)
  require every id in to { from.has(id) or id < wanted.size }

  claim saves_partners(before, after, wanted, limits, held, roster.range, call.urgent)

  if limits.changes >= 2 {
    prove every row, item in before {
      if call.urgent.has(item) and not wanted.has(item) and not held.has(item) and after.has(item) {
        lands_no_lower(before, after, wanted, held, row)
          and if is_clear(before, held, row, before.size) and not is_clear(before, held, 0, row) {
            after.size <= before.size or not is_too_short(before.size, wanted.size, roster.range)
          }
      }
    } by {
      same_stretches(call, from, before)
      prove roster.hurries(from[row]) and roster.may_leave(from, from[row]) and to.has(from[row])
      same_landings(call, from, to, before, after, row)
    }
  }
}

proof fn same_landings<T: Exact + Equal>(
  call: Call<T>,
  from: [Id],
  to: [Id],
  before: [T],
  after: [T],
  row: Int,
) {
  spec (wanted, held, roster) = (call.wanted, call.held, call.roster)

  require call.is_numbered(from, before), stands_for(to, after, call.items)
  require 0 <= row < from.size
  require every at, id in to {
    from.has(id) or roster.may_land(from, id, roster.stretch_at(from, at), row)
  }

  require every id in to { from.has(id) or id < wanted.size }

  claim lands_no_lower(before, after, wanted, held, row)

  same_stretches(call, from, before)
  prove every place in 0..=from.size {
    every at, item in after {
      if is_clear(before, held, min(place, row), max(place, row))
          and is_due_at(before, wanted, held, item, place) {
        is_clear(before, held, row, at)
      }
    }
  } by {
    same_arrival(call, from, before, place)
    prove roster.is_due_at(from, to[at], place)
    counts_grow(from, roster, row, min(at, from.size))
  }
}

proof fn same_stretches<T: Exact + Equal>(call: Call<T>, order: [Id], listed: [T]) {
  spec roster = call.roster

  require call.is_numbered(order, listed)

  claim every to in 0..=order.size {
    every from in 0..=to {
      is_clear(listed, call.held, from, to)
        == (roster.stretch_at(order, from) == roster.stretch_at(order, to))
    }
  } by {
    same_stretch_is_clear(order, roster, from, to)
  }
}

proof fn same_urgent_gone<T: Exact + Equal>(
  call: Call<T>,
  from: [Id],
  to: [Id],
  before: [T],
  after: [T],
  row: Int,
) {
  spec (held, urgent, roster) = (call.held, call.urgent, call.roster)

  require call.is_numbered(from, before), stands_for(to, after, call.items)
  require 0 <= row < from.size

  spec last = roster.stretch_at(from, from.size)
  claim urgent_gone(before, after, held, urgent, row, true)
    == roster.urgent_gone(from, to, row, 0, last)
  claim urgent_gone(before, after, held, urgent, row, false)
    == roster.urgent_gone(from, to, row, last, last + 1)

  same_rows(to, after, call.items)
  same_stretches(call, from, before)
  prove every at, id in from {
    row_of(from, id) == at
      and row_of(before, before[at]) == at
      and roster.hurries(id) == urgent.has(before[at])
      and to.has(id) == after.has(before[at])
      and 0 <= roster.stretch_at(from, at) <= last
      and is_clear(before, held, at, before.size) == (roster.stretch_at(from, at) == last)
  }

  same_count(
    from[..row],
    before[..row],
    id => roster.hurries(id)
      and not to.has(id)
      and 0 <= roster.stretch_at(from, row_of(from, id)) < last,
    item => urgent.has(item)
      and not after.has(item)
      and is_clear(before, held, row_of(before, item), before.size) != true,
  )
  same_count(
    from[..row],
    before[..row],
    id => roster.hurries(id)
      and not to.has(id)
      and last <= roster.stretch_at(from, row_of(from, id)) < last + 1,
    item => urgent.has(item)
      and not after.has(item)
      and is_clear(before, held, row_of(before, item), before.size) != false,
  )
}

proof fn same_arrivals_made<T: Exact + Equal>(
  call: Call<T>,
  from: [Id],
  to: [Id],
  before: [T],
  after: [T],
  row: Int,
) {
  spec wanted = call.wanted

  require call.is_numbered(from, before), stands_for(to, after, call.items)
  require 0 <= row < from.size

  claim if call.roster.brings_in_all_due(from, to, row) {
    brings_in_all_due(before, after, wanted, call.held, row)
  }

  same_stretches(call, from, before)
  prove every place in 0..=from.size {
    every id, item in wanted {
      if is_due_at(before, wanted, call.held, item, place) {
        call.roster.is_due_at(from, id, place)
      }
    }
  } by {
    same_arrival(call, from, before, place)
  }
}

proof fn stuck_carries_over<T: Exact + Equal>(call: Call<T>, order: [Id], listed: [T]) {
  spec (wanted, held, limits, roster) = (call.wanted, call.held, call.limits, call.roster)

  require call.is_numbered(order, listed), is_stuck(order, roster, limits)

  claim nothing_can_move(listed, wanted, limits, held, roster.range)

  prove every row in 0..=order.size {
    if is_arrival_due(listed, wanted, held, row) { roster.is_arrival_due(order, row) }
  } by {
    same_arrival(call, order, listed, row)
  }

  prove every to in 0..=order.size {
    every from in 0..=to {
      if is_clear(listed, held, from, to) {
        roster.is_clear(order, from, to)
          and roster.stretch_at(order, from) == roster.stretch_at(order, to)
      }
    }
  }

  prove limits.moves == 0 or not can_swap(listed, wanted, held)
}

pub proof fn blocked_carries_over<T: Equal + Owned>(
  call: Call<T>,
  obstacles: [Obstacle<T>],
  order: [Id],
  listed: [T],
) {
  spec (limits, roster) = (call.limits, call.roster)

  require call.is_numbered(order, listed)
  require lists_obstacles(obstacles, order, call.items, roster, limits),
    is_stuck(order, roster, limits)

  claim nothing_can_move(listed, call.wanted, limits, call.held, roster.range)
  claim are_the_obstacles(obstacles, listed, call.wanted, limits, call.held, roster.range)

  stuck_carries_over(call, order, listed)
  same_places(call, order, listed)
  same_rows(order, listed, call.items)
  same_obstacles(call, order, listed)
}

pub proof fn newcomers_carry_over<T: Exact + Equal>(call: Call<T>, order: [Id], listed: [T]) {
  spec (wanted, limits, roster) = (call.wanted, call.limits, call.roster)

  require call.is_numbered(order, listed)

  claim if has_one_newcomer_at_most(listed, wanted, call.held) {
    roster.has_one_newcomer_at_most(order)
  }

  claim if lets_newcomers_wait(listed, wanted, limits, call.held, roster.range) {
    roster.spares_newcomers(order) or roster.suits_lone_newcomer(order, limits.changes)
  }

  claim lacks_room_to_replace(listed, wanted, limits, roster.range)
    == has_no_room_to_replace(order, roster, limits)
}

// What's in the way of `order` was in the way of `start`, which is the numbered form of `listed`.
pub proof fn old_obstacles_carry_over<T: Equal + Owned>(
  call: Call<T>,
  obstacles: [Obstacle<T>],
  order: [Id],
  start: [Id],
  listed: [T],
) {
  spec (limits, roster) = (call.limits, call.roster)

  require call.is_numbered(start, listed)
  require lists_obstacles(obstacles, order, call.items, roster, limits)

  claim if makes_no_obstacle(start, order, roster, limits) {
    every obstacle in obstacles {
      is_obstacle(obstacle, listed, call.wanted, limits, call.held, roster.range)
    }
  }

  same_places(call, start, listed)
  same_obstacles(call, start, listed)
}

proof fn same_obstacles<T: Exact + Equal>(call: Call<T>, order: [Id], listed: [T]) {
  require call.is_numbered(order, listed)
  claim every row, item in listed {
    (call.held.has(item) and is_in_the_way(listed, call.wanted, item, call.limits.changes))
      == is_held_in_the_way(order, row, call.roster, call.limits)
  }
}

proof fn same_places<T: Exact + Equal>(call: Call<T>, order: [Id], listed: [T]) {
  spec wanted = call.wanted

  require call.is_numbered(order, listed)

  claim every row, id in order {
    row_of(wanted, listed[row]) == (if id < wanted.size { id } else { -1 })
      and wanted.has(listed[row]) == (id < wanted.size)
      and call.held.has(listed[row]) == call.roster.holds(id)
  }
}

proof fn same_arrival<T: Exact + Equal>(call: Call<T>, order: [Id], listed: [T], row: Int) {
  spec wanted = call.wanted

  require call.is_numbered(order, listed), 0 <= row <= order.size

  claim every id, item in wanted {
    if is_due_at(listed, wanted, call.held, item, row) { call.roster.is_due_at(order, id, row) }
  }

  // The row is in the same gap either way.
  same_count(
    order[..row],
    listed[..row],
    id => id < call.roster.wanted_size,
    other => wanted.has(other),
  )

  // So is each missing item.
  prove every id, item in wanted {
    listed.has(item) == order.has(id)
      and listed.count(other => is_above(wanted, other, item)) == wanted_gap(order, id)
  }
}

proof fn same_rows<T: Exact + Equal>(order: [Id], listed: [T], items: [T]) {
  require has_no_repeats(items), stands_for(order, listed, items)
  claim every id in 0..items.size {
    if id <= 1 << 56 {
      row_of(listed, items[id]) == row_of(order, id) and listed.has(items[id]) == order.has(id)
    }
  }
}

proof fn same_count<T: Exact>(order: [Id], listed: [T], f: fn(Id) -> Bool, g: fn(T) -> Bool) {
  require order.size == listed.size, every row, id in order { f(id) == g(listed[row]) }
  decreases order.size
  claim order.count(f) == listed.count(g)

  if order.size > 0 {
    same_count(order[..order.size - 1], listed[..order.size - 1], f, g)
  }
}
