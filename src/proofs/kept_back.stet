// Why keeping arrivals back takes nothing from the shares.

part of changes

// Whether what's left of the items that are due starts with all that the shares take.
spec fn has_all_partners(missing: [Candidate], due: [Candidate], shares: [Share]) -> Bool {
  opaque
  missing.size <= due.size
    and every i in 0..reach_above(shares.size, shares) { i < missing.size and missing[i] == due[i] }
}

proof fn shares_outlast_kept(
  due: [Candidate],
  missing: [Candidate],
  to: Int,
  shares: [Share],
  stretches: [Stretch],
  limit: Int,
  length: Int,
  roster: Roster,
) {
  spec from = reach_above(shares.size, shares)

  require from <= to <= due.size, missing == due[..from] + due[to..]
  require are_shares(shares, stretches, due, limit, length, roster)

  claim are_shares(shares, stretches, missing, limit, length, roster)

  prove every index, share in shares {
    share.fits(index, reach_above(index, shares), stretches, missing, length, roster)
  } by {
    reach_grows(index + 1, shares.size, shares, stretches, due, limit, length, roster)
    prove share.fits(index, reach_above(index, shares), stretches, due, length, roster)
  }
}

proof fn kept_are_not_shared(
  changes: Changes,
  due: [Candidate],
  missing: [Candidate],
  shares: [Share],
  stretches: [Stretch],
  limit: Int,
  length: Int,
  roster: Roster,
) {
  require has_all_partners(missing, due, shares)
  require are_shares(shares, stretches, due, limit, length, roster)
  require changes.serves_above(stretches.size, shares, stretches, missing, roster)
  claim changes.serves_above(stretches.size, shares, stretches, due, roster)
  claim missing.size <= due.size

  prove every index, share in shares {
    share.first + share.pairs <= reach_above(shares.size, shares)
  } by {
    reach_grows(index + 1, shares.size, shares, stretches, due, limit, length, roster)
  }
}

proof fn reach_grows(
  upper: Int,
  lower: Int,
  shares: [Share],
  stretches: [Stretch],
  missing: [Candidate],
  limit: Int,
  length: Int,
  roster: Roster,
) {
  require are_shares(shares, stretches, missing, limit, length, roster)
  require 0 <= upper <= lower <= shares.size
  decreases lower
  claim reach_above(upper, shares) <= reach_above(lower, shares)

  if upper < lower {
    reach_grows(upper, lower - 1, shares, stretches, missing, limit, length, roster)
  }
}
