// Why each arrival lands in the stretch that was chosen for it, and in nobody's way.

part of changes

// Once the next arrival isn't due, the ones so far are all that go above.
proof fn counts_arrivals_above(changes: Changes, next: Int, stretch: Int) {
  spec arrivals = changes.arrivals

  require 0 <= next <= arrivals.size, every i in 0..next { arrivals[i].stretch <= stretch }

  claim if changes.come_first(stretch)
      and (next == arrivals.size or arrivals[next].stretch > stretch) {
    changes.arriving_by(stretch) == next
  }
}

spec fn is_best_from(row: Int, best: [Id], order: [Id], roster: Roster) -> Bool {
  0 <= row < min(order.size, best.size)
    and if roster.holds(order[row]) {
      best[row] == roster.wanted_size
    } else {
      best[row] <= order[row]
        and (row + 1 == best.size or best[row] <= best[row + 1])
        and (best[row] == order[row]
          or best[row] == if row + 1 < best.size { best[row + 1] } else { roster.wanted_size })
    }
}

spec fn starts_stretch(top: Int, merged: [Id], order: [Id], roster: Roster) -> Bool {
  top == 0
    or (0 < top <= merged.size and roster.holds(merged[top - 1]) and order.has(merged[top - 1]))
}

// Whether each arrival from the row `top` down is wanted above this id.
spec fn arrivals_beat(id: Int, top: Int, merged: [Id], order: [Id]) -> Bool {
  every row, each in merged { row < top or order.has(each) or each < id }
}

proof fn stays_out_of_the_way(merged: [Id], id: Id, top: Int, order: [Id], roster: Roster) {
  require roster.arrives_out_of_the_way(order, merged), starts_stretch(top, merged, order, roster)
  require arrivals_beat(id, top, merged, order) or (roster.holds(id) and order.has(id))
  claim roster.arrives_out_of_the_way(order, merged + [id])
}

// Whether the next arrival could go at the end of `merged`, unless it belongs further down.
spec fn Changes.is_next_due(
  self,
  next: Int,
  stretch: Int,
  row: Int,
  best: [Id],
  order: [Id],
  merged: [Id],
  roster: Roster,
) -> Bool {
  if 0 <= next < @arrivals.size and @arrivals[next].stretch <= stretch {
    id = @arrivals[next].id
    @arrivals[next].stretch == stretch
      and (roster.may_follow(id, merged.size, order, merged)
        or (0 <= row < best.size and best[row] <= id))
  }
}

spec fn Changes.fits_at_end(self, next: Int, order: [Id], merged: [Id], roster: Roster) -> Bool {
  0 <= next < @arrivals.size
    and @arrivals[next].stretch == holds_above(merged, merged.size, order, roster)
    and roster.may_follow(@arrivals[next].id, merged.size, order, merged)
    and arrivals_beat(@arrivals[next].id, 0, merged, order)
}

proof fn arrival_is_placed(changes: Changes, next: Int, order: [Id], merged: [Id], roster: Roster) {
  require changes.are_placed(order, merged, roster),
    changes.fits_at_end(next, order, merged, roster)
  claim changes.are_placed(order, merged + [changes.arrivals[next].id], roster)
}

proof fn listed_item_is_placed(
  changes: Changes,
  id: Id,
  order: [Id],
  merged: [Id],
  roster: Roster,
) {
  require changes.are_placed(order, merged, roster), order.has(id)
  claim changes.are_placed(order, merged + [id], roster)
}

proof fn rest_are_placed(changes: Changes, next: Int, order: [Id], merged: [Id], roster: Roster) {
  spec ids = changes.arriving()

  require changes.are_placed(order, merged, roster), changes.arrives_in_order(roster)
  require changes.goes_down_to(holds_above(merged, merged.size, order, roster))
  require every id in ids { not order.has(id) }
  require next == ids.size or changes.fits_at_end(next, order, merged, roster)
  decreases changes.arrivals.size - next

  claim changes.are_placed(order, merged + ids[next..], roster)

  if next < ids.size {
    // Once one is at the end, the next can follow it.
    arrival_is_placed(changes, next, order, merged, roster)
    rest_are_placed(changes, next + 1, order, merged + [ids[next]], roster)
  }
}
