// Works out what the urgent items need in a step, so that no other change can use it first.

part urgent_plan_rules, proofs/urgent_plan

import ./numbering { Id }
import ./roster { Roster }
import ./rules { is_too_short }
import ./survey { Survey }

// What the urgent items get, in one stretch or for its sake. By default that's nothing.
pub data Share {
  alone: Size = 0,  // How many of them leave by themselves.
  pairs: Size = 0,  // How many more leave with a partner.
  spent: Int = 0,   // How many changes this share and those above it use.
  reach: Size = 0,  // How far down the missing items they go, if no other change is made.
  // How many of the last arrivals in its span are left as partners lower down.
  set_aside: Size = 0,
}

pub data Plan {
  shares: List<Share>? = none,  // One for each stretch, or none if no item was called urgent.
  cost: Int = 0,                // How many changes they use in all.
  kept_back: Size = 0,          // The missing items before this one may only arrive as partners.
}

pub fn Plan.of(survey: Survey, limit: Int, order: [Id], roster: Roster) -> Plan {
  proved require limit >= 0, survey.has_tidy_spans()
  proved require if roster.urgency is none { survey.has_nothing_urgent() }
  claim result.suits(survey, limit, order, roster)

  if roster.urgency is none { return Plan {} }
  var shares = share_out(survey, limit, order, roster)
  set_partners_aside(edit shares, survey, limit, order, roster)
  cost = shares[shares.size - 1].spent

  // With more than one change over, no urgent item that stays has a partner left to lose.
  is_any_held = survey.stretches.size > 1
  has_one_over = limit >= 2 and cost == limit - 1
  kept_back = if is_any_held and has_one_over {
    keep_back(shares, survey, order, roster)
  } else {
    0
  }

  Plan { shares, cost, kept_back }
}

pub fn Plan.share(self, index: Size) -> Share {
  proved require if @shares is some(shares) { index < shares.size }
  claim result == @share_at(index)

  if @shares is some(shares) { shares[index] } else { Share {} }
}

// Gives the limit and the arrivals to the urgent items, from the top down.
fn share_out(survey: Survey, limit: Int, order: [Id], roster: Roster) -> List<Share> {
  proved require limit >= 0, survey.has_tidy_spans()
  claim result.size == survey.stretches.size and are_shares(result, survey, limit, order, roster)
  claim every share in result { share.set_aside == 0 }

  var shares = List<Share>(), above = Share {}
  for index, stretch in survey.stretches {
    // The stretches so far have their shares, and `above` is the last of those.
    invariant shares.size == index and are_shares(shares, survey, limit, order, roster)
    invariant above == share_in(shares, index - 1)

    spare = limit - above.spent
    is_last = index == survey.stretches.size - 1
    alone = if is_last { count_in_range(min(stretch.urgent, spare), order, roster) } else { 0 }

    first = max(above.reach, stretch.due.from)
    pairs = min((spare - alone) / 2, min(stretch.urgent - alone, stretch.due.to - first))
    above = Share { alone, pairs, spent: above.spent + alone + 2 * pairs, reach: first + pairs }
    shares.push(above)
  }

  shares
}

// How many of these departures the range has room for.
fn count_in_range(departures: Size, order: [Id], roster: Roster) -> Size {
  claim result <= departures and roster.can_gain(order, -result)
  claim result == departures or not roster.can_gain(order, -result - 1)

  start = order.size - roster.wanted_size
  (least, _) = roster.range.stretched_to(start)
  start - max(start - departures, least)
}

// Stops the stretches above each share from taking its partners, from the bottom up. Arrivals go in
// their wanted order. So of those that are due in two stretches, the lower one's partners are the
// last, and the upper one may have the first.
fn set_partners_aside(
  edit shares: List<Share>,
  survey: Survey,
  limit: Int,
  order: [Id],
  roster: Roster,
) {
  proved require survey.has_tidy_spans(), shares.size == survey.stretches.size
  proved require are_shares(shares, survey, limit, order, roster)
  proved require every share in shares { share.set_aside == 0 }
  claim shares.size == old shares.size and are_shares(shares, survey, limit, order, roster)
  claim are_set_aside_from(0, shares, survey)

  for below in reverse 1..shares.size {
    invariant shares.size == old shares.size and are_shares(shares, survey, limit, order, roster)
    invariant are_set_aside_from(below - 1, shares, survey)

    share = shares[below]
    upper_end = survey.stretches[below - 1].due.to
    lower_end = survey.stretches[below].due.to - share.set_aside
    first_partner = min(max(share.reach, upper_end), lower_end) - share.pairs
    shares[below - 1].set_aside = max(upper_end - first_partner, 0)
  }
}

// Each urgent item that stays, and will need a partner, keeps back all the arrivals that are due in
// its stretch. Returns how far down the missing items that goes.
fn keep_back(shares: [Share], survey: Survey, order: [Id], roster: Roster) -> Size {
  proved require survey.has_tidy_spans(), shares.size == survey.stretches.size
  claim result <= survey.missing.size
  claim every index, share in shares {
    if needs_partner(index, share, survey, order, roster) {
      survey.stretches[index].due.to <= result
    }
  }

  // Unless the list is too short, an arrival in the last stretch makes room for a departure.
  is_short = roster.range.is_too_short(order.size - roster.wanted_size)
  for index, stretch in reverse survey.stretches {
    stays = shares[index].alone + shares[index].pairs < stretch.urgent
    if stays and (index < shares.size - 1 or is_short) { return stretch.due.to }
  }

  0
}
