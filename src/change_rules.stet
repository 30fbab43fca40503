// The words that the claims about a step's changes are written in. None of this is compiled.

part of changes

pub spec fn Changes.gain(self) -> Int { @arrivals.size - @departures.size }

pub spec fn Changes.only_add_fewer_than(self, limit: Int) -> Bool {
  @departures.size == 0 and 0 < @arrivals.size < limit
}

// The items that are listed once these changes are made, though not in their order.
pub spec fn Changes.outcome(self, order: [Id]) -> [Id] {
  order.filter(id => not @departures.has(id)) + @arriving()
}

pub spec fn Changes.arriving(self) -> [Id] { @arrivals.map(arrival => arrival.id) }

// Only unwanted items leave, and only missing ones arrive, each of them once.
pub spec fn Changes.suits(self, order: [Id], roster: Roster) -> Bool {
  (every id in @departures { roster.may_leave(order, id) })
    and (every arrival in @arrivals { not order.has(arrival.id) })
    and @arrives_in_order(roster)
}

pub spec fn Changes.arrives_in_order(self, roster: Roster) -> Bool {
  every i, arrival in @arrivals {
    arrival.id < roster.wanted_size and every j in 0..i { @arrivals[j].id < arrival.id }
  }
}

// Whether the arrivals go from the top down, and no lower than this stretch.
pub spec fn Changes.goes_down_to(self, last: Int) -> Bool {
  every i, arrival in @arrivals {
    arrival.stretch <= last and every j in 0..i { @arrivals[j].stretch <= arrival.stretch }
  }
}

// Whether each arrival's stretch is on the side of every held item where it's due.
pub spec fn Changes.are_due(self, order: [Id], roster: Roster) -> Bool {
  every arrival in @arrivals {
    every row, id in order {
      if roster.holds(id) {
        roster.is_due_beside(
          order,
          arrival.id,
          row,
          arrival.stretch <= roster.stretch_at(order, row),
        )
      }
    }
  }
}

// Whether no change takes an arrival that an urgent item which stays will need.
pub spec fn Changes.saves_partners(self, order: [Id], roster: Roster, limit: Int) -> Bool {
  opaque
  limit < 2 or every row, id in order {
    if roster.hurries(id) and roster.may_leave(order, id) and not @departures.has(id) {
      (every arrival in @arrivals { roster.may_land(order, arrival.id, arrival.stretch, row) })
        and if roster.may_not_grow(order, row) { @gain() <= 0 }
    }
  }
}

// Whether a held newcomer only arrives once its row is ready, and in that row's stretch.
pub spec fn Changes.seats_newcomers(self, order: [Id], roster: Roster) -> Bool {
  every arrival in @arrivals {
    if roster.holds(arrival.id) {
      is_ready(order, arrival.id) and arrival.stretch == roster.stretch_at(order, arrival.id)
    }
  }
}

// Whether each arrival is in the stretch that was chosen for it, and no lower than it has to be.
pub spec fn Changes.are_placed(self, before: [Id], after: [Id], roster: Roster) -> Bool {
  opaque
  roster.arrives_no_lower(before, after) and every row, id in after {
    before.has(id) or any arrival in @arrivals {
      arrival.id == id and arrival.stretch == holds_above(after, row, before, roster)
    }
  }
}

// How many of the items above this row were held before the step.
pub spec fn holds_above(after: [Id], row: Int, before: [Id], roster: Roster) -> Int {
  after[..row.clamp(0, after.size)].count(id => roster.holds(id) and before.has(id))
}

// How many items arrive in this stretch and those above it.
pub spec fn Changes.arriving_by(self, stretch: Int) -> Int {
  @arrivals.count(arrival => arrival.stretch <= stretch)
}

// Whether the arrivals that `arriving_by` counts come first.
pub spec fn Changes.come_first(self, stretch: Int) -> Bool {
  every i, arrival in @arrivals {
    if arrival.stretch <= stretch {
      every j in 0..i { @arrivals[j].stretch <= stretch }
    }
  }
}

// As many items arrive above each held item as leave from above it.
pub spec fn Changes.keeps_held_rows(self, order: [Id], roster: Roster) -> Bool {
  every row, id in order {
    if roster.holds(id) { @is_balanced_above(row, order, roster) }
  }
}

pub spec fn Changes.is_balanced_above(self, row: Int, order: [Id], roster: Roster) -> Bool {
  stretch = roster.stretch_at(order, row)
  0 <= row <= order.size
    and order[..row].count(id => @departures.has(id)) == @arriving_by(stretch)
    and @come_first(stretch)
}

// If this row's item is held, it has moved down by the arrivals in the stretches above it.
pub spec fn Changes.is_shifted(self, row: Int, before: [Id], after: [Id], roster: Roster) -> Bool {
  stretch = roster.stretch_at(before, row)
  new_row = row + @arriving_by(stretch)
  if 0 <= row < before.size and roster.holds(before[row]) and @come_first(stretch) {
    new_row < after.size and after[new_row] == before[row]
  }
}
