// Chooses the items that arrive and leave in a step. survey.stet finds those that may, and explains
// stretches and gaps. urgent_plan.stet works out what the urgent items get.

part change_rules, placing
part proofs/changes, proofs/no_change_is_missed, proofs/partners_are_saved, proofs/placing
part proofs/urgent_items_leave

import ./numbering { Id }
import ./obstacles { leaves_above_held }
import ./proofs/lists { count_members, filter_gives_part, permutation_has_no_repeats }
import ./proofs/places { counts_grow }
import ./roster { Roster, is_ready }
import ./rules { has_no_repeats, is_part_of, row_of }
import ./survey {
  Candidate, Span, Stretch, Survey, allows_arrival, is_due_elsewhere, may_arrive_in, may_leave_from,
}
import ./urgent_plan { Plan, Share, needs_partner }

// `stretch` is the number of held items that it goes below.
pub data Arrival { id: Id, gap: Int, stretch: Size }

// The arrivals are in their wanted order.
pub data Changes { departures: Set<Id> = Set(), arrivals: List<Arrival> = [] }

pub fn Changes.size(self) -> Int { @departures.size + @arrivals.size }

// The changes that are made in one stretch.
data Pick {
  urgent: Size = 0,          // How many of its urgent items leave.
  partners: Span = Span {},  // The missing items that arrive as their partners.
  others: Size = 0,          // How many of its other unwanted items leave.
  arrivals: Span = Span {},  // The other missing items that arrive.
  spare: Int,                // How many changes the stretches below have, beyond their shares.
}

// Chooses at most `limit` arrivals and departures in all. The urgent items get their shares, and
// what's over goes to the other changes, starting at the top of the list.
pub fn choose_changes(order: [Id], roster: Roster, limit: Int) -> Changes {
  proved require roster.can_list(order), limit >= 0
  claim result.size() <= limit and result.suits(order, roster)
  claim result.keeps_held_rows(order, roster)
  claim result.goes_down_to(roster.stretch_at(order, order.size))
    and result.seats_newcomers(order, roster)
  claim result.are_due(order, roster) and roster.can_gain(order, result.gain())
  claim if result.size() == 0 { roster.has_nothing_to_change(order, limit) }
  claim roster.hurries_urgent(order, result.outcome(order), limit)
  claim result.saves_partners(order, roster, limit)

  // An arrival makes room for a departure.
  claim if result.only_add_fewer_than(limit) { leaves_above_held(order, roster) }

  survey = Survey.of(order, roster, limit)
  plan = Plan.of(survey, limit, order, roster)
  spec scene = Scene { order, roster, limit, survey, plan }
  var changes = Changes {}, pick = Pick { spare: limit - plan.cost }
  proof nothing_is_done_yet(scene, changes, pick)
  for index, stretch in survey.stretches {
    invariant scene.is_done_above(index, changes, pick)

    spec before = changes
    above = pick
    if index == survey.stretches.size - 1 {
      pick = pick_last(survey, plan, above, changes, order, roster)
    } else if stretch.urgent + stretch.others > 0 {
      pick = pick_pairs(stretch, plan.share(index), above)
    } else {
      proof idle_stretch_is_done(scene, index, changes, pick)
      continue
    }

    changes.add(pick, index, survey)
    proof stretch_is_done(scene, Turn { index, before, above, pick, after: changes })
  }

  proof all_are_done(scene, changes, pick)
  changes
}

fn Changes.add(edit self, pick: Pick, index: Size, survey: Survey) {
  proved require pick.is_within(index, survey)
  claim @extends(old self, pick.leaving(index, survey), pick.arriving(index, survey), index)
  claim if (old self).are_new(pick.leaving(index, survey)) {
    @departures.size == old @departures.size + pick.urgent + pick.others
  }

  stretch = survey.stretches[index]
  urgent = survey.urgent[stretch.first_urgent..][..pick.urgent]
  others = survey.others[stretch.first_other..][..pick.others]
  @add_departures(urgent, others)
  @add_arrivals(survey.missing[pick.partners.from..pick.partners.to], index)
  @add_arrivals(survey.missing[pick.arrivals.from..pick.arrivals.to], index)
}

fn Changes.add_departures(edit self, urgent: [Id], others: [Candidate]) {
  spec leaving = urgent + others.map(item => item.id)

  claim every id: Id {
    @departures.has(id) == ((old self).departures.has(id) or leaving.has(id))
  }

  claim if (old self).are_new(leaving) { @departures.size == old @departures.size + leaving.size }

  for id in urgent { @departures.add(id) }
  for item in others { @departures.add(item.id) }
}

fn Changes.add_arrivals(edit self, items: [Candidate], stretch: Size) {
  claim @arrivals
    == old @arrivals + items.map(item => Arrival { id: item.id, gap: item.gap, stretch })

  if items.is_empty() { return }
  @arrivals.reserve(items.size)
  for item in items {
    @arrivals.push(Arrival { id: item.id, gap: item.gap, stretch })
  }
}

// A share's partners are the first items in its stretch's span that haven't arrived above.
fn partners_for(share: Share, stretch: Stretch, above: Pick) -> Span {
  proved require above.leaves_enough_for(share, stretch)

  from = max(above.arrivals.to, stretch.due.from)
  Span { from, to: from + share.pairs }
}

// A stretch that has a held item below it has to keep its length, or that item would change rows.
// So its items can only be replaced, one departure for one arrival.
fn pick_pairs(stretch: Stretch, share: Share, above: Pick) -> Pick {
  proved require above.leaves_enough_for(share, stretch), share.alone == 0
  claim result.serves(share, stretch, above) and result.replaces_all_it_can(share, stretch)

  partners = partners_for(share, stretch, above)
  available = stretch.due.to - share.set_aside - partners.to
  pairs = min(above.spare / 2, min(stretch.others, available))
  arrivals = Span { from: partners.to, to: partners.to + pairs }
  Pick { urgent: share.pairs, partners, others: pairs, arrivals, spare: above.spare - 2 * pairs }
}

// Below the last held item, the list's length may change, as far as its range allows.
fn pick_last(
  survey: Survey,
  plan: Plan,
  above: Pick,
  made: Changes,
  order: [Id],
  roster: Roster,
) -> Pick {
  proved require above.can_end(survey, plan, order, roster)
  claim result.ends(survey, plan, above, order, roster)

  last = survey.stretches.size - 1
  (stretch, share) = (survey.stretches[last], plan.share(last))
  partners = partners_for(share, stretch, above)
  from = max(partners.to, plan.kept_back)

  // An arrival that's waiting or kept back still counts toward the wanted length.
  arrived = share.pairs + made.arrivals.count(arrival => arrival.gap >= stretch.first_gap)
  excess = stretch.others - (survey.wanted_in_last - arrived)
  (others, arriving) = count_from_top(
    survey.others[stretch.first_other..][..stretch.others],
    survey.missing[from..],
    excess,
    above.spare,
    share.alone,
    order,
    roster,
  )
  Pick {
    urgent: share.alone + share.pairs,
    partners,
    others,
    arrivals: Span { from, to: from + arriving },
    spare: above.spare - others - arriving,
  }
}

// How many of each list to take, so that the highest changes are made first. A change that would
// take the list out of its range is paired with the highest of the opposite kind, or else waits.
// `lost` is how many rows the list has lost to urgent items in this step, and `excess` is how many
// rows longer than it's wanted to be the stretch then is.
fn count_from_top(
  unwanted: [Candidate],
  missing: [Candidate],
  excess: Int,
  limit: Int,
  lost: Size,
  order: [Id],
  roster: Roster,
) -> (Size, Size) {
  proved require limit >= 0, roster.can_gain(order, -lost)
  claim result.0 <= unwanted.size and result.1 <= missing.size and result.0 + result.1 <= limit
  claim roster.can_gain(order, result.1 - result.0 - lost)

  // It only stops short of the limit if nothing more fits, by itself or in a pair.
  claim if result.0 + result.1 < limit {
    gain = result.1 - result.0 - lost
    (result.0 == unwanted.size or not roster.can_gain(order, gain - 1))
      and (result.1 == missing.size or not roster.can_gain(order, gain + 1))
  }

  claim result.0 + result.1 + 2 > limit or result.0 == unwanted.size or result.1 == missing.size

  start = order.size - roster.wanted_size
  (least, most) = roster.range.stretched_to(start)
  var leaving: Size = 0, arriving: Size = 0
  while leaving + arriving < min(limit, unwanted.size + missing.size) {
    surplus = start - lost + arriving - leaving
    is_too_long = excess > leaving - arriving
    is_departure = is_departure_next(unwanted[leaving..], missing[arriving..], is_too_long)
    if is_departure and surplus > least {
      leaving += 1
    } else if not is_departure and surplus < most {
      arriving += 1
    } else if leaving == unwanted.size or arriving == missing.size {
      break  // It has no partner, and the rest are of its kind.
    } else if limit - leaving - arriving >= 2 {
      leaving += 1
      arriving += 1
    } else if surplus > least {  // It waits, and its partner may have the last change.
      leaving += 1
    } else if surplus < most {
      arriving += 1
    } else {
      break
    }
  }

  (leaving, arriving)
}

// Within one gap, it makes the change that takes the stretch toward its wanted length. Otherwise a
// list whose items are all being replaced would either empty or double before it settled.
fn is_departure_next(unwanted: [Candidate], missing: [Candidate], is_too_long: Bool) -> Bool {
  departure = unwanted.first() else return false
  arrival = missing.first() else return true
  if departure.gap == arrival.gap { return is_too_long }
  departure.gap < arrival.gap
}
