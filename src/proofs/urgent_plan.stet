// What's known of the shares while a plan is being made.

part of urgent_plan

// Whether each share is full, and its partners are the first that the shares above it leave.
spec fn are_shares(
  shares: [Share],
  survey: Survey,
  limit: Int,
  order: [Id],
  roster: Roster,
) -> Bool {
  shares.size <= survey.stretches.size and every index, share in shares {
    (above, due) = (share_in(shares, index - 1), survey.stretches[index].due)
    share.is_full(above, index, survey, limit, order, roster)
      and max(above.reach, due.from) + share.pairs == share.reach <= due.to
      and share.spent <= shares[shares.size - 1].spent
  }
}

// Whether enough is set aside for the shares below the one at `top`, and not so much that any share
// goes without.
spec fn are_set_aside_from(top: Int, shares: [Share], survey: Survey) -> Bool {
  every index, share in shares {
    share.reach <= share.last_stop(index, survey)
      and (index <= top or share.has_partners(share_in(shares, index - 1), index, survey))
      and if shares[shares.size - 1].spent == 0 { share.set_aside == 0 }
  }
}
