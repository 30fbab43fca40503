// What the code that reads a survey can rely on. None of this is compiled.

part of survey

pub spec fn Survey.describes(self, order: [Id], roster: Roster, limit: Int) -> Bool {
  roster.can_list(order)
    and @stretches.size == roster.stretch_at(order, order.size) + 1
    and @has_tidy_spans()
    and (every index, stretch in @stretches {
      stretch.is_within(@urgent, @others) and @lists_unwanted(index, order, roster)
    })
    and @lists_missing(order, roster)
    and @spans_only_due(order, roster)
    and @spans_all_due(order, roster, limit)
    and @spans_reach_lowest_due(order, roster)
}

pub spec fn Span.size(self) -> Int { @to - @from }

pub spec fn Survey.has_nothing_urgent(self) -> Bool {
  every stretch in @stretches { stretch.urgent == 0 }
}

// Whether the stretches' spans go down the missing items, and the last one reaches their end.
pub spec fn Survey.has_tidy_spans(self) -> Bool {
  @stretches.size > 0
    and @stretches[@stretches.size - 1].due.to == @missing.size
    and every index, stretch in @stretches {
      stretch.due.from <= stretch.due.to <= @missing.size and every above in 0..index {
        @stretches[above].due.from <= stretch.due.from
          and @stretches[above].due.to <= stretch.due.to
      }
    }
}

pub spec fn Survey.lists_unwanted(self, index: Int, order: [Id], roster: Roster) -> Bool {
  stretch = @stretches.get(index) else return false
  are_the_unwanted(
    stretch.urgent_in(@urgent),
    stretch.others_in(@others),
    index,
    order.size,
    order,
    roster,
  )
}

pub spec fn Stretch.is_within(self, urgent: [Id], others: [Candidate]) -> Bool {
  @first_urgent + @urgent <= urgent.size and @first_other + @others <= others.size
}

pub spec fn Stretch.urgent_in(self, all: [Id]) -> [Id] {
  if @first_urgent + @urgent <= all.size { all[@first_urgent..@first_urgent + @urgent] } else { [] }
}

pub spec fn Stretch.others_in(self, all: [Candidate]) -> [Candidate] {
  if @first_other + @others <= all.size { all[@first_other..@first_other + @others] } else { [] }
}

// Whether these are just the items that may leave from the stretch at `index`, above the row `end`.
pub spec fn are_the_unwanted(
  urgent: [Id],
  others: [Candidate],
  index: Int,
  end: Int,
  order: [Id],
  roster: Roster,
) -> Bool {
  opaque
  (every i, id in urgent {
    may_leave_from(index, end, id, order, roster)
      and roster.hurries(id)
      and every j in 0..i { row_of(order, urgent[j]) < row_of(order, id) }
  })
    and (every i, item in others {
      may_leave_from(index, end, item.id, order, roster)
        and not roster.hurries(item.id)
        and every j in 0..i { others[j].id != item.id }
    })
    and every row, id in order {
      if row < end and roster.may_leave(order, id) and roster.stretch_at(order, row) == index {
        urgent.has(id) or any item in others { item.id == id }
      }
    }
}

pub spec fn may_leave_from(index: Int, end: Int, id: Id, order: [Id], roster: Roster) -> Bool {
  roster.may_leave(order, id)
    and row_of(order, id) < end
    and roster.stretch_at(order, row_of(order, id)) == index
}

// Whether the missing items are wanted and unlisted, and in their wanted order.
pub spec fn Survey.lists_missing(self, order: [Id], roster: Roster) -> Bool {
  opaque
  every i, item in @missing {
    item.id < roster.wanted_size
      and not order.has(item.id)
      and every j in 0..i { @missing[j].id < item.id }
  }
}

// Whether all the items in each stretch's span may arrive in it.
pub spec fn Survey.spans_only_due(self, order: [Id], roster: Roster) -> Bool {
  opaque
  every index, stretch in @stretches {
    every at, item in @missing {
      if stretch.due.from <= at < stretch.due.to { may_arrive_in(index, item.id, order, roster) }
    }
  }
}

// Whether the stretch is on the side of every held item where this id is due. For a held newcomer,
// it also has to have its wanted row, and that has to be ready.
pub spec fn may_arrive_in(index: Int, id: Id, order: [Id], roster: Roster) -> Bool {
  opaque
  (every row, other in order {
    if roster.holds(other) {
      roster.is_due_beside(order, id, row, index <= roster.stretch_at(order, row))
    }
  })
    and if roster.holds(id) {
      is_ready(order, id) and index == roster.stretch_at(order, id)
    }
}

// Whether each stretch that allows an arrival has all the items that are due there in its span.
pub spec fn Survey.spans_all_due(self, order: [Id], roster: Roster, limit: Int) -> Bool {
  opaque
  every place in 0..=order.size {
    every id in 0..roster.wanted_size {
      if roster.is_due_at(order, id, place) and allows_arrival(place, order, roster, limit) {
        @spans(roster.stretch_at(order, place), id)
      }
    }
  }
}

pub spec fn Survey.spans(self, index: Int, id: Id) -> Bool {
  0 <= index < @stretches.size and any at, item in @missing {
    @stretches[index].due.from <= at < @stretches[index].due.to and item.id == id
  }
}

// Whether this row is below the last held item, or in a stretch where something could be replaced.
pub spec fn allows_arrival(row: Int, order: [Id], roster: Roster, limit: Int) -> Bool {
  stretch = roster.stretch_at(order, row)
  stretch == roster.stretch_at(order, order.size) or any at, id in order {
    limit >= 2 and roster.may_leave(order, id) and roster.stretch_at(order, at) == stretch
  }
}

// Whether no missing item after a stretch's span is due in it.
pub spec fn Survey.spans_reach_lowest_due(self, order: [Id], roster: Roster) -> Bool {
  opaque
  every index, stretch in @stretches {
    every at, item in @missing {
      if at >= stretch.due.to { is_due_elsewhere(index, item.id, order, roster) }
    }
  }
}

pub spec fn is_due_elsewhere(index: Int, id: Id, order: [Id], roster: Roster) -> Bool {
  opaque
  every place in 0..=order.size {
    if roster.stretch_at(order, place) == index {
      wanted_gap(order, id) != roster.gap_at(order, place)
    }
  }
}
