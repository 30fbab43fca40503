// Sets aside what the urgent items need, so that no other change can use it first.

part of changes

// What the urgent items of one stretch get, if no other change is made.
data Share {
  alone: Size,  // How many of them leave by themselves.
  pairs: Size,  // How many more leave with a partner.
  first: Size,  // How many of the missing items are taken or left behind in the stretches above.
}

fn Share.cost(self) -> Int { @alone + 2 * @pairs }

// How many changes may have been made by the end of a stretch, and how far down the missing items
// it may go. The rest of each is kept for the urgent items below it.
data Allowance { changes: Int, missing: Int }

// Gives the limit and the arrivals to the urgent items, from the top down. There's a share for each
// stretch, unless no item was called urgent.
fn share_out(
  stretches: [Stretch],
  missing: [Candidate],
  limit: Int,
  length: Size,
  roster: Roster,
) -> List<Share> {
  proved require limit >= 0, are_lined_up(missing, roster)
  proved require every stretch in stretches { stretch.urgent <= stretch.unwanted.size }
  claim result.size == if roster.urgency is none { 0 } else { stretches.size }
  claim are_shares(result, stretches, missing, limit, length, roster)
  claim are_full(result, stretches, missing, limit, length, roster)

  if roster.urgency is none { return [] }
  var shares = List<Share>(), spare = limit, next: Size = 0
  for index, stretch in stretches {
    invariant shares.size == index and are_shares(shares, stretches, missing, limit, length, roster)
    invariant spare == limit - cost_of(shares) and 0 <= spare <= limit
    invariant next == reach_above(index, shares) and next <= missing.size

    while next < missing.size and is_left_behind(missing[next], stretches, index, roster) {
      invariant every i in reach_above(index, shares)..next {
        belongs_above(missing[i], stretches, index, roster)
      }

      next += 1
    }

    is_last = index == stretches.size - 1
    alone = if is_last { count_in_range(min(stretch.urgent, spare), length, roster) } else { 0 }
    pairs = count_pairs(stretch, missing[next..], min(spare - alone, 2 * (stretch.urgent - alone)))
    share = Share { alone, pairs, first: next }
    shares.push(share)
    spare -= share.cost()
    next += pairs
  }

  shares
}

// Whether an item can only arrive above this stretch. A held newcomer's wanted row is in the first
// stretch where it's due, so it can't go on to the next as others can.
fn is_left_behind(item: Candidate, stretches: [Stretch], index: Size, roster: Roster) -> Bool {
  proved require index < stretches.size, item.id < roster.is_held.size
  claim result == belongs_above(item, stretches, index, roster)

  item.gap < stretches[index].first_gap
    or (index > 0 and item.gap <= stretches[index - 1].last_gap and roster.is_held[item.id])
}

// How many of these departures the range has room for, in a list of this length.
fn count_in_range(departures: Size, length: Size, roster: Roster) -> Size {
  claim result <= departures
  claim result == departures
    or not is_in_range(length - result - 1, length, roster.wanted_size, roster.range)
  claim is_in_range(length - result, length, roster.wanted_size, roster.range)

  start = length - roster.wanted_size
  (least, _) = roster.range.stretched_to(start)
  start - max(start - departures, least)
}

// Takes out the missing items that are kept back for the urgent items that stay, and counts them.
// The last change can only be made in the last stretch, so those that aren't due there are left in.
fn keep_back(
  edit missing: List<Candidate>,
  shares: [Share],
  stretches: [Stretch],
  limit: Int,
  order: [Id],
  roster: Roster,
) -> Size {
  proved require may_arrive(missing, order, roster, limit)
  proved require are_shares(shares, stretches, missing, limit, order.size, roster)
  proved require are_full(shares, stretches, missing, limit, order.size, roster)
  proved require are_in_order(stretches), shares.size == 0 or shares.size == stretches.size
  claim result <= old missing.size and may_arrive(missing, order, roster, limit)
  claim has_no_partner_to_lose(missing, shares, stretches, limit, order.size, roster)
  claim are_shares(shares, stretches, missing, limit, order.size, roster)
  claim has_all_partners(missing, old missing, shares)
  claim if cost_of(shares) == 0 { missing == old missing }

  if limit < 2 or shares.size < 2 or changes_left(shares, limit) != 1 { return 0 }
  lowest = lowest_in_need(shares, stretches, order.size, roster) else return 0
  last = shares[shares.size - 1]
  from = last.first + last.pairs
  kept = missing[from..].partition_point(item => item.gap <= stretches[lowest].last_gap)
  missing.remove_range(from, from + kept)
  kept
}

// The lowest stretch that has an urgent item which stays, and will need a partner.
fn lowest_in_need(shares: [Share], stretches: [Stretch], length: Size, roster: Roster) -> Size? {
  proved require 2 <= shares.size <= stretches.size
  claim if result is some(lowest) { lowest < shares.size }
  claim every index in 0..shares.size {
    if needs_partner(index, shares, stretches, length, roster) {
      result is some(lowest) and index <= lowest
    }
  }

  // Unless the list is too short, an arrival in the last stretch makes room for a departure.
  is_short = roster.range.is_too_short(length - roster.wanted_size)
  for index, share in reverse shares {
    stays = share.alone + share.pairs < stretches[index].urgent
    if stays and (index < shares.size - 1 or is_short) { return index }
  }

  none
}

fn changes_left(shares: [Share], limit: Int) -> Int {
  proved require cost_of(shares) <= limit
  claim result == limit - cost_of(shares)

  limit - shares.sum(share => share.cost())
}

// Works out each stretch's allowance, from the bottom up.
fn allow_for(
  shares: [Share],
  stretches: [Stretch],
  missing: [Candidate],
  limit: Int,
) -> List<Allowance> {
  proved require can_allow_for(shares, stretches, missing, limit)
  claim result.size == shares.size
    and are_allowances_from(0, result, shares, stretches, missing, limit)

  var allowance = Allowance { changes: limit, missing: missing.size }
  var allowances = List.filled(shares.size, allowance)
  for index, share in reverse shares {
    // The allowances from `index` down are done, and `allowance` is the next one up.
    invariant are_allowances_from(index, allowances, shares, stretches, missing, limit)
    invariant index == 0 or allowance.suits(index - 1, shares, missing.size, limit)
    invariant if index < shares.size {
      allowance.keeps_back(shares[index], allowances[index], stretches[index], missing)
    }

    allowances[index] = allowance
    allowance.changes -= share.cost()
    if share.pairs > 0 {
      // Arrivals go in their wanted order. So in a gap that it shares with the stretch above, this
      // one's partners are the last that are due, and the stretch above may have the first.
      shared = missing.partition_point(item => item.gap <= stretches[index].first_gap)
      end = min(max(share.first + share.pairs, shared), allowance.missing)
      allowance.missing = end - share.pairs
    }
  }

  allowances
}
