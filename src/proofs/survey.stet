// Why each stretch's span has just the missing items that are due in it.

part of survey

// Whether these have the gaps that the held items divide this order into.
spec fn are_stretches_of(stretches: [Stretch], order: [Id], roster: Roster) -> Bool {
  stretches.size == roster.stretch_at(order, order.size) + 1
    and are_in_order(stretches)
    and end_at_held(stretches, order, order.size, roster)
    and every row in 0..=order.size { any_covers(stretches, row, order, roster) }
}

spec fn list_unwanted(
  stretches: [Stretch],
  urgent: [Id],
  others: [Candidate],
  order: [Id],
  roster: Roster,
) -> Bool {
  every index, stretch in stretches {
    stretch.is_within(urgent, others)
      and are_the_unwanted(
        stretch.urgent_in(urgent),
        stretch.others_in(others),
        index,
        order.size,
        order,
        roster,
      )
  }
}

spec fn are_in_order(stretches: [Stretch]) -> Bool {
  every i, stretch in stretches {
    0 <= stretch.first_gap <= stretch.last_gap <= 1 << 56
      and every j in 0..i { stretches[j].last_gap <= stretch.first_gap }
  }
}

// Whether the stretches on each side of a held item end and start at its gaps, above the row `end`.
spec fn end_at_held(stretches: [Stretch], order: [Id], end: Int, roster: Roster) -> Bool {
  every row, id in order {
    if row < end and roster.holds(id) {
      index = roster.stretch_at(order, row)
      index + 1 < stretches.size
        and stretches[index].last_gap == roster.gap_at(order, row)
        and stretches[index + 1].first_gap == roster.gap_at(order, row + 1)
    }
  }
}

// Whether this row's stretch has its gap.
spec fn any_covers(stretches: [Stretch], row: Int, order: [Id], roster: Roster) -> Bool {
  index = roster.stretch_at(order, row)
  index < stretches.size
    and stretches[index].first_gap <= roster.gap_at(order, row) <= stretches[index].last_gap
}

// Whether this id could go straight into its wanted row, by itself or in place of another.
spec fn can_go_straight_in(id: Int, order: [Id], roster: Roster, limit: Int) -> Bool {
  is_ready(order, id)
    and (roster.is_clear(order, id, order.size) or any row, other in order {
      limit >= 2
        and id <= row
        and other >= roster.wanted_size
        and roster.is_clear(order, id, row + 1)
    })
}

// Whether these are missing items that needn't wait, in their wanted order and with their gaps.
spec fn may_arrive(missing: [Candidate], order: [Id], roster: Roster, limit: Int) -> Bool {
  every i, item in missing {
    item.id < roster.wanted_size
      and not order.has(item.id)
      and 0 <= item.gap == wanted_gap(order, item.id)
      and (every j in 0..i { missing[j].id < item.id and missing[j].gap <= item.gap })
      and if roster.holds(item.id) { i == 0 and can_go_straight_in(item.id, order, roster, limit) }
  }
}

// Whether each id below `end` is in the order, has to wait, or is in `missing` with its gap.
spec fn has_all_missing(
  missing: [Candidate],
  end: Int,
  order: [Id],
  roster: Roster,
  limit: Int,
) -> Bool {
  every id in 0..end {
    order.has(id)
      or (roster.holds(id) and not can_go_straight_in(id, order, roster, limit))
      or any item in missing { item.id == id and item.gap == wanted_gap(order, id) }
  }
}

// Whether the gaps are in order, and no item but the first is held.
spec fn are_lined_up(missing: [Candidate], roster: Roster) -> Bool {
  every i, item in missing {
    item.id < roster.is_held.size
      and (i == 0 or not roster.holds(item.id))
      and every j in 0..i { missing[j].gap <= item.gap }
  }
}

spec fn only_spans_differ(a: [Stretch], b: [Stretch]) -> Bool {
  a.size == b.size and every index, stretch in a {
    stretch.first_gap == b[index].first_gap
      and stretch.last_gap == b[index].last_gap
      and stretch.first_urgent == b[index].first_urgent
      and stretch.first_other == b[index].first_other
      and stretch.urgent == b[index].urgent
      and stretch.others == b[index].others
  }
}

// Whether an item can only arrive above this stretch.
spec fn belongs_above(item: Candidate, stretches: [Stretch], index: Int, roster: Roster) -> Bool {
  0 <= index < stretches.size
    and (item.gap < stretches[index].first_gap
      or (index > 0 and item.gap <= stretches[index - 1].last_gap and roster.holds(item.id)))
}

// Whether the stretches above the one at `end` have their spans.
spec fn are_marked(stretches: [Stretch], end: Int, missing: [Candidate], roster: Roster) -> Bool {
  every index, stretch in stretches {
    if index < end {
      stretch.due.from <= stretch.due.to <= missing.size and every at, item in missing {
        (at < stretch.due.from) == belongs_above(item, stretches, index, roster)
          and (at < stretch.due.to) == (index == stretches.size - 1 or item.gap <= stretch.last_gap)
      }
    }
  }
}

// What `Survey.of` knows once it has marked the stretches.
spec fn Survey.is_marked(self, order: [Id], roster: Roster, limit: Int) -> Bool {
  roster.can_list(order)
    and are_stretches_of(@stretches, order, roster)
    and may_arrive(@missing, order, roster, limit)
    and are_marked(@stretches, @stretches.size, @missing, roster)
}

proof fn survey_is_right(survey: Survey, bare: [Stretch], order: [Id], roster: Roster, limit: Int) {
  require roster.can_list(order), are_stretches_of(bare, order, roster)
  require list_unwanted(bare, survey.urgent, survey.others, order, roster)
  require only_spans_differ(survey.stretches, bare)
  require may_arrive(survey.missing, order, roster, limit)
  require has_all_missing(survey.missing, roster.wanted_size, order, roster, limit)
  require are_marked(survey.stretches, survey.stretches.size, survey.missing, roster)
  claim survey.describes(order, roster, limit)
  claim if roster.urgency is none { survey.has_nothing_urgent() }

  spans_are_tidy(survey, roster)
  newcomer_has_stretch(survey, order, roster, limit)
  spans_have_only_due(survey, order, roster, limit)
  spans_have_all_due(survey, order, roster, limit)
}

proof fn spans_are_tidy(survey: Survey, roster: Roster) {
  spec stretches = survey.stretches

  require stretches.size > 0, are_in_order(stretches)
  require are_marked(stretches, stretches.size, survey.missing, roster)

  claim survey.has_tidy_spans()

  prove every index, stretch in stretches {
    every above in 0..index {
      stretches[above].due.from <= stretch.due.from and stretches[above].due.to <= stretch.due.to
    }
  } by {
    prove stretch.due.from >= stretches[above].due.from
      or belongs_above(survey.missing[stretch.due.from], stretches, above, roster)
    prove stretch.due.to >= stretches[above].due.to
      or survey.missing[stretch.due.to].gap <= stretches[above].last_gap
  }
}

// Whether a held newcomer that needn't wait is due in the stretch of its wanted row, and in none
// above.
spec fn Survey.has_newcomer_at_home(self, order: [Id], roster: Roster) -> Bool {
  if @missing.size > 0 and roster.holds(@missing[0].id) {
    home = roster.stretch_at(order, @missing[0].id)
    home < @stretches.size
      and (every index in 0..home { @stretches[index].last_gap < @missing[0].gap })
      and @stretches[home].first_gap <= @missing[0].gap <= @stretches[home].last_gap
  }
}

proof fn newcomer_has_stretch(survey: Survey, order: [Id], roster: Roster, limit: Int) {
  require survey.is_marked(order, roster, limit)
  claim survey.has_newcomer_at_home(order, roster)

  if survey.missing.size > 0 and roster.holds(survey.missing[0].id) {
    spec id = survey.missing[0].id
    ready_has_all_above(order, id)
    prove roster.gap_at(order, id) == id and any_covers(survey.stretches, id, order, roster)
    if order[..id].find_last_where(other => roster.holds(other)) is some(row) {
      same_stretch_is_clear(order, roster, row + 1, id)
      prove survey.stretches[roster.stretch_at(order, row)].last_gap < id
    }
  }
}

proof fn spans_have_only_due(survey: Survey, order: [Id], roster: Roster, limit: Int) {
  require survey.is_marked(order, roster, limit), survey.has_newcomer_at_home(order, roster)
  claim survey.spans_only_due(order, roster)
}

proof fn spans_have_all_due(survey: Survey, order: [Id], roster: Roster, limit: Int) {
  require survey.is_marked(order, roster, limit), survey.has_newcomer_at_home(order, roster)
  require has_all_missing(survey.missing, roster.wanted_size, order, roster, limit)
  claim survey.spans_all_due(order, roster, limit)

  prove every place in 0..=order.size {
    every id in 0..roster.wanted_size {
      if roster.is_due_at(order, id, place) and allows_arrival(place, order, roster, limit) {
        survey.spans(roster.stretch_at(order, place), id)
      }
    }
  } by {
    ready_goes_straight_in(place, order, roster, limit)
  }
}

proof fn ready_goes_straight_in(row: Int, order: [Id], roster: Roster, limit: Int) {
  require 0 <= row <= order.size, allows_arrival(row, order, roster, limit)
  claim if is_ready(order, row) and row < roster.wanted_size {
    can_go_straight_in(row, order, roster, limit)
  }
}
