// Why keeping arrivals back takes nothing from the shares, and saves the urgent items' partners.

part of changes

// Whether what's left of the items that are due starts with all that the shares take.
spec fn has_all_partners(missing: [Candidate], due: [Candidate], shares: [Share]) -> Bool {
  opaque
  missing.size <= due.size
    and every i in 0..reach_above(shares.size, shares) { i < missing.size and missing[i] == due[i] }
}

proof fn kept_are_not_shared(
  changes: Changes,
  due: [Candidate],
  missing: [Candidate],
  shares: [Share],
  stretches: [Stretch],
  limit: Int,
  length: Int,
  roster: Roster,
) {
  require has_all_partners(missing, due, shares)
  require are_shares(shares, stretches, due, limit, length, roster)
  require changes.serves_above(stretches.size, shares, stretches, missing, roster)
  claim changes.serves_above(stretches.size, shares, stretches, due, roster)
  claim missing.size <= due.size
}

// Whether this stretch has an urgent item that stays, and that only a partner will let leave.
spec fn needs_partner(
  index: Int,
  shares: [Share],
  stretches: [Stretch],
  length: Int,
  roster: Roster,
) -> Bool {
  0 <= index < shares.size <= stretches.size
    and shares[index].alone + shares[index].pairs < stretches[index].urgent
    and (index < shares.size - 1
      or (index > 0 and is_too_short(length, roster.wanted_size, roster.range)))
}

// Whether none of the missing items from this one on is due as high as this stretch.
spec fn are_due_below(stretch: Stretch, missing: [Candidate], from: Int) -> Bool {
  every i, item in missing { i < from or item.gap > stretch.last_gap }
}

// Whether each stretch that needs a partner has none left, or else the shares leave one change at
// most, and that can't bring in one of its partners.
spec fn has_no_partner_to_lose(
  missing: [Candidate],
  shares: [Share],
  stretches: [Stretch],
  limit: Int,
  length: Int,
  roster: Roster,
) -> Bool {
  opaque
  every index in 0..shares.size {
    if limit >= 2 and needs_partner(index, shares, stretches, length, roster) {
      if cost_of(shares[..index + 1]) + 2 <= limit {
        are_due_below(stretches[index], missing, reach_above(index + 1, shares))
      } else {
        cost_of(shares) >= limit
          or are_due_below(stretches[index], missing, reach_above(shares.size, shares))
      }
    }
  }
}

// Whether the changes in the stretches above the one at `end` have paid for their shares, and taken
// no partner that's needed.
spec fn Changes.saves_above(
  self,
  end: Int,
  shares: [Share],
  stretches: [Stretch],
  limit: Int,
  order: [Id],
  roster: Roster,
) -> Bool {
  opaque
  @size() >= cost_of(shares[..end.clamp(0, shares.size)]) and every index in 0..shares.size {
    if limit >= 2 and needs_partner(index, shares, stretches, order.size, roster) {
      (index < shares.size - 1 or @gain() <= 0) and every arrival in @arrivals {
        arrival.stretch <= index or wanted_gap(order, arrival.id) > stretches[index].last_gap
      }
    }
  }
}

proof fn adding_saves(
  before: Changes,
  after: Changes,
  leaving: Int,
  arriving: Int,
  next: Int,
  index: Size,
  shares: [Share],
  stretches: [Stretch],
  missing: [Candidate],
  limit: Int,
  order: [Id],
  roster: Roster,
) {
  require index < stretches.size, shares.size == 0 or shares.size == stretches.size
  require 0 <= leaving <= stretches[index].unwanted.size,
    0 <= next <= next + arriving <= missing.size
  require after.extends(
    before,
    stretches[index].unwanted[..leaving],
    missing[next..next + arriving],
    index,
  )
  require after.departures.size == before.departures.size + leaving, after.size() <= limit
  require before.gain() == 0, index == stretches.size - 1 or leaving == arriving
  require may_arrive(missing, order, roster, limit)
  require stretches.size == roster.stretch_at(order, order.size) + 1,
    any_covers(stretches, order.size, order, roster)
  require are_shares(shares, stretches, missing, limit, order.size, roster)
  require has_no_partner_to_lose(missing, shares, stretches, limit, order.size, roster)
  require before.saves_above(index, shares, stretches, limit, order, roster)
  require if index < shares.size {
    leaving >= shares[index].alone + shares[index].pairs
      and arriving >= shares[index].pairs
      and next >= shares[index].first
  }

  claim after.saves_above(index + 1, shares, stretches, limit, order, roster)

  if index < shares.size {
    spec share = shares[index]
    prove before.size() >= cost_of(shares[..index])
    prove cost_of(shares[..index + 1]) == cost_of(shares[..index]) + share.alone + 2 * share.pairs
    prove every above in 0..index {
      if limit >= 2
          and needs_partner(above, shares, stretches, order.size, roster)
          and arriving > 0 {
        are_due_below(stretches[above], missing, next)
      }
    }

    if index == shares.size - 1
        and limit >= 2
        and needs_partner(index, shares, stretches, order.size, roster) {
      prove every item in missing { item.gap <= roster.gap_at(order, order.size) }
      prove cost_of(shares) >= limit
        or are_due_below(stretches[index], missing, share.first + share.pairs)
      prove arriving <= leaving
    }
  }
}

proof fn partners_are_saved(
  changes: Changes,
  shares: [Share],
  stretches: [Stretch],
  missing: [Candidate],
  limit: Int,
  order: [Id],
  roster: Roster,
) {
  require if roster.urgency is not none {
    changes.follows(shares, stretches, missing, limit, order, roster)
  }

  require changes.saves_above(stretches.size, shares, stretches, limit, order, roster)
  require changes.goes_down_to(stretches.size - 1)
  require every row in 0..=order.size { any_covers(stretches, row, order, roster) }
  claim changes.saves_partners(order, roster, limit)

  if roster.urgency is not none and limit >= 2 {
    spec after = changes.outcome(order)
    prove every row, id in order {
      if roster.hurries(id) and roster.may_leave(order, id) and not changes.departures.has(id) {
        (every arrival in changes.arrivals {
          roster.may_land(order, arrival.id, arrival.stretch, row)
        }) and if roster.may_not_grow(order, row) { changes.gain() <= 0 }
      }
    } by {
      stays_behind_its_share(changes, shares, stretches, missing, limit, order, after, roster, row)
    }
  }
}
