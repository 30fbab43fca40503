// Why each stretch is left the share that was set aside for its urgent items.

part of changes

// What `missing_items` returns, as far as the urgent items need to know.
spec fn are_lined_up(missing: [Candidate], roster: Roster) -> Bool {
  every i, item in missing {
    item.id < roster.is_held.size
      and item.gap >= 0
      and (i == 0 or not roster.holds(item.id))
      and every j in 0..i { missing[j].gap <= item.gap }
  }
}

spec fn belongs_above(item: Candidate, stretches: [Stretch], index: Int, roster: Roster) -> Bool {
  0 <= index < stretches.size
    and (item.gap < stretches[index].first_gap
      or (index > 0 and item.gap <= stretches[index - 1].last_gap and roster.holds(item.id)))
}

// How many changes these shares use.
spec fn cost_of(shares: [Share]) -> Int { shares.sum(share => share.alone + 2 * share.pairs) }

// How far down the missing items the shares above this one go.
spec fn reach_above(index: Int, shares: [Share]) -> Int {
  if 0 < index <= shares.size { shares[index - 1].first + shares[index - 1].pairs } else { 0 }
}

// Whether the stretch has the urgent items, the room and the partners for this share. The partners
// are the first that are due in it, from `start` on.
spec fn Share.fits(
  self,
  index: Int,
  start: Int,
  stretches: [Stretch],
  missing: [Candidate],
  length: Int,
  roster: Roster,
) -> Bool {
  end = @first + @pairs
  0 <= index < stretches.size
    and 0 <= start <= @first
    and end <= missing.size
    and @alone + @pairs <= stretches[index].urgent <= stretches[index].unwanted.size
    and (@alone == 0 or index == stretches.size - 1)
    and is_in_range(length - @alone, length, roster.wanted_size, roster.range)
    and (@pairs == 0 or missing[end - 1].gap <= stretches[index].last_gap)
    and every i in start..missing.size {
      belongs_above(missing[i], stretches, index, roster) == (i < @first)
    }
}

spec fn are_shares(
  shares: [Share],
  stretches: [Stretch],
  missing: [Candidate],
  limit: Int,
  length: Int,
  roster: Roster,
) -> Bool {
  opaque
  shares.size <= stretches.size and cost_of(shares) <= limit and every index, share in shares {
    share.fits(index, reach_above(index, shares), stretches, missing, length, roster)
  }
}

// What `allow_for` needs to know of the shares.
spec fn can_allow_for(
  shares: [Share],
  stretches: [Stretch],
  missing: [Candidate],
  limit: Int,
) -> Bool {
  shares.size <= stretches.size and cost_of(shares) <= limit and every index, share in shares {
    end = share.first + share.pairs
    reach_above(index, shares) <= share.first
      and end <= missing.size
      and stretches[index].first_gap <= stretches[index].last_gap
      and every i in 0..missing.size {
        if share.pairs > 0 and (i < end or missing[i].gap <= stretches[index].first_gap) {
          every j in 0..=i { missing[j].gap <= stretches[index].last_gap }
        }
      }
  }
}

// Whether this allowance is enough for the shares down to its own, and no more than there is.
spec fn Allowance.suits(self, index: Int, shares: [Share], missing: Int, limit: Int) -> Bool {
  0 <= index < shares.size
    and cost_of(shares[..index + 1]) <= @changes <= limit
    and reach_above(index + 1, shares) <= @missing <= missing
    and if cost_of(shares) == 0 or index == shares.size - 1 {
      @changes == limit and @missing == missing
    }
}

// Whether this allowance keeps back what the next stretch's share needs.
spec fn Allowance.keeps_back(
  self,
  share: Share,
  below: Allowance,
  stretch: Stretch,
  missing: [Candidate],
) -> Bool {
  end = @missing + share.pairs
  @changes + share.alone + 2 * share.pairs == below.changes
    and end <= below.missing
    and (share.pairs == 0 or (0 < end <= missing.size and missing[end - 1].gap <= stretch.last_gap))
}

// Whether the allowances are right from this stretch down.
spec fn are_allowances_from(
  top: Int,
  allowances: [Allowance],
  shares: [Share],
  stretches: [Stretch],
  missing: [Candidate],
  limit: Int,
) -> Bool {
  opaque
  allowances.size == shares.size <= stretches.size and every index, allowance in allowances {
    (if index >= top { allowance.suits(index, shares, missing.size, limit) })
      and if index > max(top, 0) {
        allowances[index - 1].keeps_back(shares[index], allowance, stretches[index], missing)
      }
  }
}

// Whether the stretches above this one have made so many changes, and gone so far down the missing
// items, within their allowances.
spec fn is_on_plan(
  index: Int,
  made: Int,
  next: Int,
  allowances: [Allowance],
  shares: [Share],
) -> Bool {
  (if index == 0 { made == 0 and next == 0 })
    and if 0 < index < allowances.size {
      made <= allowances[index - 1].changes
        and reach_above(index, shares) <= next <= allowances[index - 1].missing
    }
}

// A stretch is left all that its share needs, whatever those above did within their allowances.
proof fn share_is_kept(
  index: Int,
  made: Int,
  start: Int,
  next: Int,
  allowances: [Allowance],
  shares: [Share],
  stretches: [Stretch],
  missing: [Candidate],
  limit: Int,
  length: Int,
  roster: Roster,
) {
  require are_shares(shares, stretches, missing, limit, length, roster)
  require are_allowances_from(0, allowances, shares, stretches, missing, limit)
  require are_lined_up(missing, roster), 0 <= index, 0 <= start <= next <= missing.size
  require is_on_plan(index, made, start, allowances, shares)
  require next == start or belongs_above(missing[next - 1], stretches, index, roster)
  require next == missing.size or not belongs_above(missing[next], stretches, index, roster)
  claim if index < shares.size {
    (share, allowance) = (shares[index], allowances[index])
    end = next + share.pairs
    allowance.suits(index, shares, missing.size, limit)
      and share.fits(index, reach_above(index, shares), stretches, missing, length, roster)
      and made + share.alone + 2 * share.pairs <= allowance.changes
      and share.first <= next
      and end <= allowance.missing
      and (share.pairs == 0 or missing[end - 1].gap <= stretches[index].last_gap)
  }
}
