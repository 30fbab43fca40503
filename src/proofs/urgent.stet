// Why an urgent item only stays if it has to. The shares are as large as they could be, and each
// stretch makes the changes in its share.

part of changes

// Whether these are all that may leave from this stretch above the row `end`, with the urgent ones
// apart and from the top down.
spec fn are_all_unwanted(
  urgent: [Candidate],
  others: [Candidate],
  stretch: Int,
  end: Int,
  order: [Id],
  roster: Roster,
) -> Bool {
  (every i, item in urgent {
    roster.hurries(item.id)
      and item.gap == urgent_gap
      and every j in 0..i { row_of(order, urgent[j].id) < row_of(order, item.id) }
  })
    and (every item in others { not roster.hurries(item.id) })
    and every row, id in order {
      if row < end and roster.may_leave(order, id) and roster.stretch_at(order, row) == stretch {
        (any item in urgent { item.id == id }) or any item in others { item.id == id }
      }
    }
}

spec fn Stretch.has_urgent_first(self, index: Int, order: [Id], roster: Roster) -> Bool {
  opaque
  @urgent <= @unwanted.size
    and are_all_unwanted(
      @unwanted[..@urgent],
      @unwanted[@urgent..],
      index,
      order.size,
      order,
      roster,
    )
}

// Whether the items down to this one are all due above every arrival.
spec fn is_urgent_next(next: Int, unwanted: [Candidate], missing: [Candidate]) -> Bool {
  0 <= next < unwanted.size
    and (every i in 0..=next { unwanted[i].gap == urgent_gap })
    and every item in missing { item.gap >= 0 }
}

// Whether so many departures would need more arrivals, or more changes, than there are.
spec fn is_out_of_reach(
  departures: Int,
  arrivals: Int,
  limit: Int,
  length: Int,
  roster: Roster,
) -> Bool {
  partners = rows_short(length - departures, length, roster.wanted_size, roster.range)
  partners > arrivals or departures + partners > limit
}

// Whether the share only has pairs that it needs, and couldn't take one more urgent item with
// `spare` changes.
spec fn Share.is_full(
  self,
  spare: Int,
  is_last: Bool,
  stretch: Stretch,
  missing: [Candidate],
  length: Int,
  roster: Roster,
) -> Bool {
  can_shrink =
    is_last and is_in_range(length - @alone - 1, length, roster.wanted_size, roster.range)
  not (can_shrink and @pairs > 0)
    and if @alone + @pairs < stretch.urgent {
      not (can_shrink and @alone < spare)
        and (@alone + 2 * @pairs + 2 > spare or @takes_all_due(stretch, missing))
    }
}

spec fn are_full(
  shares: [Share],
  stretches: [Stretch],
  missing: [Candidate],
  limit: Int,
  length: Int,
  roster: Roster,
) -> Bool {
  opaque
  shares.size <= stretches.size and every index, share in shares {
    spare = limit - cost_of(shares[..index])
    share.is_full(spare, index == stretches.size - 1, stretches[index], missing, length, roster)
  }
}

spec fn Changes.brings_in(self, id: Id) -> Bool {
  any arrival in @arrivals { arrival.id == id }
}

// Whether the stretch's departures are its first, and include those of its share.
spec fn Changes.takes_off(self, share: Share, stretch: Stretch) -> Bool {
  every i, item in stretch.unwanted {
    if @departures.has(item.id) {
      every j in 0..i { @departures.has(stretch.unwanted[j].id) }
    } else {
      i >= share.alone + share.pairs
    }
  }
}

// Whether the changes include the share of each stretch above the one at `end`.
spec fn Changes.serves_above(
  self,
  end: Int,
  shares: [Share],
  stretches: [Stretch],
  missing: [Candidate],
  roster: Roster,
) -> Bool {
  opaque
  shares.size <= stretches.size and every index, share in shares {
    if index < end {
      @takes_off(share, stretches[index]) and every i, item in missing {
        if i < share.first + share.pairs {
          @brings_in(item.id) or belongs_above(item, stretches, index, roster)
        }
      }
    }
  }
}

// Whether the list gains no more than the arrivals that the last share leaves over.
spec fn Changes.keeps_range_for(self, share: Share, missing: [Candidate]) -> Bool {
  @gain() <= missing.size - share.first - share.pairs - share.alone
}

proof fn adding_serves(
  before: Changes,
  after: Changes,
  leaving: Int,
  arriving: Int,
  next: Int,
  index: Size,
  shares: [Share],
  stretches: [Stretch],
  missing: [Candidate],
  order: [Id],
  roster: Roster,
) {
  require index < stretches.size, 0 <= leaving <= stretches[index].unwanted.size
  require 0 <= next <= next + arriving <= missing.size
  require every at, part in stretches { are_unwanted_in(part.unwanted, at, order, roster) }
  require after.extends(
    before,
    stretches[index].unwanted[..leaving],
    missing[next..next + arriving],
    index,
  )
  require before.ends_above(index, order, roster)
  require before.serves_above(index, shares, stretches, missing, roster)
  require every i in 0..next {
    before.brings_in(missing[i].id) or belongs_above(missing[i], stretches, index, roster)
  }

  require if index < shares.size {
    leaving >= shares[index].alone + shares[index].pairs
      and next + arriving >= shares[index].first + shares[index].pairs
  }

  claim after.serves_above(index + 1, shares, stretches, missing, roster)
  claim every i in 0..next + arriving {
    after.brings_in(missing[i].id) or belongs_above(missing[i], stretches, index, roster)
  }
}

// What `choose_changes` knows once it has been through all the stretches.
spec fn Changes.follows(
  self,
  shares: [Share],
  stretches: [Stretch],
  missing: [Candidate],
  limit: Int,
  order: [Id],
  roster: Roster,
) -> Bool {
  roster.can_list(order)
    and @suits(order, roster)
    and shares.size == stretches.size == roster.stretch_at(order, order.size) + 1
    and (every index, part in stretches {
      are_unwanted_in(part.unwanted, index, order, roster)
        and part.has_urgent_first(index, order, roster)
    })
    and are_shares(shares, stretches, missing, limit, order.size, roster)
    and @serves_above(stretches.size, shares, stretches, missing, roster)
}

// What `missing_items` and `split_at_held` say about where the arrivals are due.
spec fn are_all_due(
  missing: [Candidate],
  stretches: [Stretch],
  limit: Int,
  order: [Id],
  roster: Roster,
) -> Bool {
  are_lined_up(missing, roster)
    and has_all_missing(missing, roster.wanted_size, order, roster, limit)
    and (every item in missing {
      item.id < roster.wanted_size and item.gap == wanted_gap(order, item.id)
    })
    and (every row in 0..=order.size { any_covers(stretches, row, order, roster) })
    and if starts_with_newcomer(missing, roster) {
      home = roster.stretch_at(order, missing[0].id)
      if 0 < home <= stretches.size { stretches[home - 1].last_gap < missing[0].gap }
    }
}

proof fn urgent_are_hurried(
  changes: Changes,
  shares: [Share],
  stretches: [Stretch],
  missing: [Candidate],
  limit: Int,
  order: [Id],
  roster: Roster,
) {
  require if roster.urgency is not none {
    changes.follows(shares, stretches, missing, limit, order, roster)
      and changes.keeps_range_for(shares[shares.size - 1], missing)
      and are_full(shares, stretches, missing, limit, order.size, roster)
      and are_all_due(missing, stretches, limit, order, roster)
  }

  spec after = changes.outcome(order)
  claim roster.hurries_urgent(order, after, limit)

  if roster.urgency is not none {
    prove every id in order { after.has(id) != changes.departures.has(id) }
    prove every id: Id {
      if changes.brings_in(id) { after.has(id) }
    }

    outcome_has_gain(changes, order, roster)
    prove every row, id in order {
      if roster.hurries(id) and roster.may_leave(order, id) and after.has(id) {
        roster.keeps_its_turn(order, after, row) and roster.has_to_stay(order, after, row, limit)
      }
    } by {
      spec index = roster.stretch_at(order, row)
      counts_grow(order, roster, row, order.size)
      stays_behind_its_share(changes, shares, stretches, missing, limit, order, after, roster, row)
      shares_have_gone(changes, shares, stretches, missing, limit, order, after, roster, row, index)
      partners_have_come(changes, shares, stretches, missing, limit, order, after, roster, row)
      spends_its_share(shares, stretches, missing, limit, order, after, roster, row)
    }
  }
}

// It's a lemma of its own since the search is otherwise too long for an importer.
proof fn outcome_has_gain(changes: Changes, order: [Id], roster: Roster) {
  require has_no_repeats(order), changes.suits(order, roster)
  claim changes.outcome(order).size == order.size + changes.gain()

  prove order.count(id => changes.departures.has(id)) == changes.departures.size by {
    count_members(order, changes.departures.keys())
  }
}

// An urgent item that stays is below all that leave from its stretch, and isn't in the share.
proof fn stays_behind_its_share(
  changes: Changes,
  shares: [Share],
  stretches: [Stretch],
  missing: [Candidate],
  limit: Int,
  order: [Id],
  after: [Id],
  roster: Roster,
  row: Int,
) {
  require changes.follows(shares, stretches, missing, limit, order, roster)
  require every id in order { after.has(id) != changes.departures.has(id) }
  require 0 <= row < order.size, roster.stretch_at(order, row) < stretches.size
  require roster.hurries(order[row]), roster.may_leave(order, order[row]), after.has(order[row])

  spec index = roster.stretch_at(order, row)
  claim roster.keeps_its_turn(order, after, row)
  claim shares[index].alone + shares[index].pairs < stretches[index].urgent

  spec stretch = stretches[index]
  prove changes.takes_off(shares[index], stretch) and stretch.has_urgent_first(index, order, roster)
  prove any i in 0..stretch.urgent { stretch.unwanted[i].id == order[row] }
  prove every at, id in order {
    if not after.has(id) and roster.stretch_at(order, at) == index {
      any item in stretch.unwanted { item.id == id }
    }
  }
}

// The shares down to this stretch's have left from above the row.
proof fn shares_have_gone(
  changes: Changes,
  shares: [Share],
  stretches: [Stretch],
  missing: [Candidate],
  limit: Int,
  order: [Id],
  after: [Id],
  roster: Roster,
  row: Int,
  index: Int,
) {
  require changes.follows(shares, stretches, missing, limit, order, roster)
  require every id in order { after.has(id) != changes.departures.has(id) }
  require 0 <= row < order.size, 0 <= index <= roster.stretch_at(order, row) < stretches.size
  require roster.keeps_its_turn(order, after, row)
  decreases index

  spec share = shares[index]
  claim roster.urgent_gone(order, after, row, index, index + 1) >= share.alone + share.pairs
  claim 2 * roster.urgent_gone(order, after, row, 0, index) >= cost_of(shares[..index])

  spec stretch = stretches[index]
  prove share.fits(index, reach_above(index, shares), stretches, missing, order.size, roster)
  prove changes.takes_off(share, stretch) and stretch.has_urgent_first(index, order, roster)
  spec ids = stretch.unwanted[..share.alone + share.pairs].map(item => item.id)
  prove every id in ids {
    order[..row].has(id)
      and roster.hurries(id)
      and not after.has(id)
      and roster.stretch_at(order, row_of(order, id)) == index
  } by {
    counts_grow(order, roster, row, row_of(order, id))
  }

  count_members(order[..row], ids)
  if index > 0 {
    shares_have_gone(
      changes,
      shares,
      stretches,
      missing,
      limit,
      order,
      after,
      roster,
      row,
      index - 1,
    )
    prove shares[index - 1].alone == 0
    prove roster.urgent_gone(order, after, row, 0, index)
      == roster.urgent_gone(order, after, row, 0, index - 1)
        + roster.urgent_gone(order, after, row, index - 1, index)
  }
}

// Whether no missing item is due in this stretch, after those that its share has taken.
spec fn Share.takes_all_due(self, stretch: Stretch, missing: [Candidate]) -> Bool {
  @first + @pairs >= missing.size or missing[@first + @pairs].gap > stretch.last_gap
}

// If a share ran out of partners, then all that were due have arrived.
proof fn partners_have_come(
  changes: Changes,
  shares: [Share],
  stretches: [Stretch],
  missing: [Candidate],
  limit: Int,
  order: [Id],
  after: [Id],
  roster: Roster,
  row: Int,
) {
  require changes.follows(shares, stretches, missing, limit, order, roster)
  require changes.keeps_range_for(shares[shares.size - 1], missing)
  require are_all_due(missing, stretches, limit, order, roster)
  require every id: Id {
    if changes.brings_in(id) { after.has(id) }
  }

  require 0 <= row < order.size, roster.stretch_at(order, row) < stretches.size
  require roster.may_leave(order, order[row])

  spec index = roster.stretch_at(order, row)
  claim if limit >= 2 and shares[index].takes_all_due(stretches[index], missing) {
    roster.brings_in_all_due(order, after, row)
      and (index < stretches.size - 1 or changes.gain() <= -shares[index].alone)
  }

  if limit >= 2 and shares[index].takes_all_due(stretches[index], missing) {
    prove every i, item in missing {
      item.gap > stretches[index].last_gap
        or changes.brings_in(item.id)
        or belongs_above(item, stretches, index, roster)
    }

    prove every place in 0..=order.size {
      every id in 0..roster.wanted_size {
        if roster.stretch_at(order, place) == index and roster.is_due_at(order, id, place) {
          after.has(id)
        }
      }
    } by {
      ready_goes_straight_in(place, order, roster, limit)
      prove any item in missing { item.id == id }
    }

    prove every item in missing { item.gap <= roster.gap_at(order, order.size) }
  }
}

// A full share leaves too little for one more urgent item.
proof fn spends_its_share(
  shares: [Share],
  stretches: [Stretch],
  missing: [Candidate],
  limit: Int,
  order: [Id],
  after: [Id],
  roster: Roster,
  row: Int,
) {
  require shares.size == stretches.size == roster.stretch_at(order, order.size) + 1
  require are_shares(shares, stretches, missing, limit, order.size, roster)
  require are_full(shares, stretches, missing, limit, order.size, roster)
  require 0 <= row < order.size, roster.stretch_at(order, row) < stretches.size

  spec index = roster.stretch_at(order, row)
  spec share = shares[index]

  require share.alone + share.pairs < stretches[index].urgent
  require roster.urgent_gone(order, after, row, index, index + 1) >= share.alone + share.pairs
  require 2 * roster.urgent_gone(order, after, row, 0, index) >= cost_of(shares[..index])
  require if limit >= 2 and share.takes_all_due(stretches[index], missing) {
    roster.brings_in_all_due(order, after, row)
      and (index < stretches.size - 1 or after.size <= order.size - share.alone)
  }

  claim roster.has_to_stay(order, after, row, limit)

  spec last = stretches.size - 1
  prove if index < last {
    roster.urgent_gone(order, after, row, 0, last)
      >= roster.urgent_gone(order, after, row, 0, index)
        + roster.urgent_gone(order, after, row, index, index + 1)
  }
}
