// Chooses the items that arrive and leave in a step.
//
// A held newcomer is an item that's held and wanted, but isn't listed yet. It can't move once it
// has arrived, so it waits until it can go straight into its wanted row.
//
// How high a change is due is given as a gap and not as a row, since rows shift as items come and
// go. Gap n is the place that has n of the list's wanted items above it.

part change_rules, placing, urgent
part proofs/changes, proofs/kept_back, proofs/placing, proofs/shares, proofs/urgent

import ./numbering { Id }
import ./obstacles { leaves_above_held }
import ./proofs/lists { count_members, filter_gives_part, permutation_has_no_repeats }
import ./proofs/places { counts_grow, ready_has_all_above, same_stretch_is_clear }
import ./roster { Roster, is_ready, wanted_gap }
import ./rules { has_no_repeats, is_in_range, is_part_of, is_too_short, row_of, rows_short }

// An urgent item is due to leave above every other change, wherever it's listed.
const urgent_gap = -1

// An item that may arrive or leave.
data Candidate { id: Id, gap: Int }

// Held items divide the list into stretches. A held item that's waiting to leave sits inside a gap,
// so that gap belongs to the stretches on both sides of it. The urgent items come first in
// `unwanted`, and `urgent` is their number.
data Stretch { first_gap: Int, last_gap: Int, unwanted: List<Candidate> = [], urgent: Size = 0 }

// `stretch` is the number of held items that it goes below.
pub data Arrival { id: Id, stretch: Size }

// The arrivals are in their wanted order.
pub data Changes { departures: Set<Id> = Set(), arrivals: List<Arrival> = [] }

pub fn Changes.size(self) -> Int { @departures.size + @arrivals.size }

// Chooses at most `limit` arrivals and departures in all. The urgent items go first, and then the
// rest, starting at the top of the list.
pub fn choose_changes(order: [Id], roster: Roster, limit: Int) -> Changes {
  proved require roster.can_list(order), limit >= 0
  claim result.size() <= limit and result.suits(order, roster)
  claim result.keeps_held_rows(order, roster)
  claim result.goes_down_to(roster.stretch_at(order, order.size))
    and result.seats_newcomers(order, roster)
  claim result.are_due(order, roster) and roster.can_gain(order, result.gain())
  claim if result.size() == 0 { roster.has_nothing_to_change(order, limit) }
  claim roster.hurries_urgent(order, result.outcome(order), limit)
  claim result.saves_partners(order, roster, limit)

  // An arrival makes room for a departure.
  claim if result.only_add_fewer_than(limit) { leaves_above_held(order, roster) }

  var (missing, waiting) = missing_items(order, roster, limit)
  stretches = split_at_held(order, roster)
  proof newcomer_has_stretch(missing, stretches, order, roster, limit)
  prove are_lined_up(missing, roster)
  shares = share_out(stretches, missing, limit, order.size, roster)
  spec due = missing
  kept = keep_back(edit missing, shares, stretches, limit, order, roster)
  allowances = allow_for(shares, stretches, missing, limit)
  var changes = Changes {}, next: Size = 0
  for index, stretch in stretches {
    invariant next <= missing.size and changes.suits(order, roster)
    invariant changes.keeps_held_rows(order, roster) and changes.ends_above(index, order, roster)
    invariant every arrival in changes.arrivals {
      every i in next..missing.size { arrival.id < missing[i].id }
    }

    invariant if index < stretches.size {
      changes.gain() == 0
    } else {
      roster.can_gain(order, changes.gain())
    }

    invariant changes.goes_down_to(index - 1) and changes.seats_newcomers(order, roster)
    invariant every arrival in changes.arrivals { is_due_in(arrival, stretches, order) }
    invariant if starts_with_newcomer(missing, roster) and index < stretches.size {
      if index <= roster.stretch_at(order, missing[0].id) {
        next == 0
      } else {
        cost_of(shares) > 0 or changes.size() > 0
      }
    }

    invariant changes.size() <= limit
      and is_on_plan(index, changes.size(), next, allowances, shares)
    invariant if changes.size() == 0 { cost_of(shares[..min(index, shares.size)]) == 0 }
    invariant if changes.only_add_fewer_than(limit) {
      stretches[stretches.size - 1].unwanted.size == 0
    }

    invariant if changes.size() == 0 and cost_of(shares) == 0 {
      are_quiet(stretches, index, missing, limit, order, roster)
        and if index < stretches.size {
          every i in 0..next { missing[i].gap < stretches[index].first_gap }
        }
    }

    invariant changes.serves_above(index, shares, stretches, missing, roster)
    invariant changes.saves_above(index, shares, stretches, limit, order, roster)
    invariant every i in 0..next {
      changes.brings_in(missing[i].id) or belongs_above(missing[i], stretches, index - 1, roster)
    }

    invariant if 0 < shares.size == index { changes.keeps_range_for(shares[index - 1], missing) }

    spec start = next
    while next < missing.size and is_left_behind(missing[next], stretches, index, roster) {
      invariant start <= next <= missing.size
      invariant every i in start..next { belongs_above(missing[i], stretches, index, roster) }

      // If urgent items left too little of the limit for a held newcomer, it waits after all.
      if roster.is_held[missing[next].id] { waiting.push(missing[next]) }
      next += 1
    }

    proof share_is_kept(
      index,
      changes.size(),
      start,
      next,
      allowances,
      shares,
      stretches,
      missing,
      limit,
      order.size,
      roster,
    )
    prove if starts_with_newcomer(missing, roster) {
      (next == 0) == (index <= roster.stretch_at(order, missing[0].id))
    }

    prove if changes.size() == 0 and cost_of(shares) == 0 {
      every i in 0..next { missing[i].gap < stretch.first_gap }
    }

    // With no urgent items there are no allowances, since nothing is kept back.
    allowance = allowances.get(index) else Allowance { changes: limit, missing: missing.size }
    spare = allowance.changes - changes.size()
    (leaving, arriving) = if index == stretches.size - 1 {
      waiting_here = kept + waiting.count(item => item.gap >= stretch.first_gap)
      count_from_top(stretch.unwanted, missing[next..], waiting_here, spare, order.size, roster)
    } else {
      pairs = count_pairs(stretch, missing[next..allowance.missing], spare)
      (pairs, pairs)
    }

    prove every row, id in order {
      if roster.holds(id) and roster.stretch_at(order, row) >= index { index < stretches.size - 1 }
    } by {
      counts_grow(order, roster, row, order.size)
    }

    spec before = changes
    changes.add(stretch.unwanted[..leaving], missing[next..next + arriving], index)

    // Without this the search is long for an importer, who doesn't get proofs/found/.
    proof adding_suits(
      before, changes, stretch, leaving, missing, next, arriving, index, order, roster, limit,
    )
    proof adding_keeps_held_rows(
      before,
      changes,
      stretch.unwanted[..leaving],
      missing[next..next + arriving],
      index,
      order,
      roster,
    )
    prove if index < shares.size {
      leaving >= shares[index].alone + shares[index].pairs and arriving >= shares[index].pairs
    }

    proof adding_serves(
      before, changes, leaving, arriving, next, index, shares, stretches, missing, order, roster,
    )
    proof adding_saves(
      before, changes, leaving, arriving, next, index, shares, stretches, missing, limit, order,
      roster,
    )
    next += arriving
  }

  prove if changes.size() == 0 { roster.has_nothing_to_change(order, limit) } by {
    nothing_is_due(stretches, missing, limit, order, roster)
  }

  proof kept_are_not_shared(changes, due, missing, shares, stretches, limit, order.size, roster)
  proof urgent_are_hurried(changes, shares, stretches, due, limit, order, roster)
  proof partners_are_saved(changes, shares, stretches, due, limit, order, roster)
  proof arrivals_are_due(changes, stretches, order, roster)
  proof none_leaves_below_held(stretches, order, roster)

  changes
}

fn Changes.add(edit self, leaving: [Candidate], arriving: [Candidate], stretch: Size) {
  claim @extends(old self, leaving, arriving, stretch)
  claim old @size() <= @size() <= old @size() + leaving.size + arriving.size
  claim if leaving.size + arriving.size > 0 { @size() > 0 }
  claim if (old self).are_new(leaving) { @departures.size == old @departures.size + leaving.size }

  for item in leaving { @departures.add(item.id) }
  for item in arriving { @arrivals.push(Arrival { id: item.id, stretch }) }
}

// The wanted items that aren't in the list: those that may arrive, and the held newcomers that have
// to wait. Each is given the gap that it will have once the others are sorted.
fn missing_items(order: [Id], roster: Roster, limit: Int) -> (List<Candidate>, List<Candidate>) {
  proved require roster.can_list(order)
  claim may_arrive(result.0, order, roster, limit)
  claim has_all_missing(result.0, roster.wanted_size, order, roster, limit)

  rows = roster.rows_in(order)
  var missing = List<Candidate>(), waiting = List<Candidate>()
  for id in 0..roster.wanted_size {
    invariant wanted_gap(order, id) == id - missing.size - waiting.size

    if rows[id] is not none { continue }
    item = Candidate { id, gap: id - missing.size - waiting.size }

    // Only the first missing item can be ready, so the list is searched once at most.
    is_first = item.gap == id
    proof ready_has_all_above(order, id)
    if roster.is_held[id] and not (is_first and can_take_its_row(id, order, roster, limit)) {
      waiting.push(item)
    } else {
      missing.push(item)
    }
  }

  (missing, waiting)
}

// The rows above a held newcomer have to hold just the items that are wanted above it. If there's a
// held item below, it also has to replace something, or it could land on the wrong side of that.
fn can_take_its_row(id: Id, order: [Id], roster: Roster, limit: Int) -> Bool {
  proved require roster.can_list(order)
  claim result == can_go_straight_in(id, order, roster, limit)

  if id > order.size or order[..id].any(other => other >= id) { return false }
  below = order[id..]
  end = below.find_where(other => roster.is_held[other]) else return true
  limit >= 2 and below[..end].any(other => not roster.is_wanted(other))
}

fn split_at_held(order: [Id], roster: Roster) -> List<Stretch> {
  proved require roster.can_list(order)
  claim result.size == roster.stretch_at(order, order.size) + 1
  claim every index, part in result { are_unwanted_in(part.unwanted, index, order, roster) }
  claim every part in result { part.urgent <= part.unwanted.size }
  claim every index, part in result { part.has_urgent_first(index, order, roster) }
  claim are_in_order(result) and end_at_held(result, order, order.size, roster)
  claim every row in 0..=order.size { any_covers(result, row, order, roster) }

  var stretches = List<Stretch>(), stretch = Stretch { first_gap: 0, last_gap: 0 }
  var urgent = List<Candidate>()
  for row, id in order {
    invariant stretches.size == roster.stretch_at(order, row)
    invariant stretch.last_gap == roster.gap_at(order, row)
    invariant are_unwanted_in(urgent + stretch.unwanted, stretches.size, order, roster)
    invariant every item in urgent + stretch.unwanted { row_of(order, item.id) < row }
    invariant stretch.urgent == 0
    invariant are_all_unwanted(urgent, stretch.unwanted, stretches.size, row, order, roster)
    invariant every index, part in stretches { part.has_urgent_first(index, order, roster) }
    invariant stretch.first_gap <= stretch.last_gap and are_in_order(stretches)

    // Each row so far is covered by its own stretch, which may be the one that's still open.
    invariant every at in 0..row {
      if roster.stretch_at(order, at) == stretches.size {
        stretch.covers(at, order, roster)
          or (urgent.size > 0 and stretch.first_gap <= roster.gap_at(order, at) <= stretch.last_gap)
      } else {
        any_covers(stretches, at, order, roster)
      }
    }

    if roster.is_held[id] {
      gap = stretch.last_gap + Int(roster.is_wanted(id))
      if not urgent.is_empty() { stretch.put_first(replace(edit urgent, [])) }
      stretches.push(replace(edit stretch, Stretch { first_gap: gap, last_gap: gap }))
    } else if roster.is_wanted(id) {
      stretch.last_gap += 1
    } else if roster.is_urgent(id) {
      urgent.push(Candidate { id, gap: urgent_gap })
    } else {
      stretch.unwanted.push(Candidate { id, gap: stretch.last_gap })
    }
  }

  if not urgent.is_empty() { stretch.put_first(urgent) }
  stretches.push(stretch)
  stretches
}

fn Stretch.put_first(edit self, urgent: [Candidate]) {
  @urgent = urgent.size
  @unwanted = urgent + @unwanted
}

// A stretch that has a held item below it has to keep its length, or that item would change rows.
// So its items can only be replaced, one departure for one arrival.
fn count_pairs(stretch: Stretch, missing: [Candidate], limit: Int) -> Size {
  claim 2 * result <= max(limit, 0) and result <= stretch.unwanted.size and result <= missing.size
  claim every item in missing[..result] { item.gap <= stretch.last_gap }

  // It only stops when the limit, the departures or the arrivals that belong here run out.
  claim 2 * result + 2 > limit
    or result == stretch.unwanted.size
    or result == missing.size
    or missing[result].gap > stretch.last_gap

  var pairs: Size = 0
  while pairs < min(limit / 2, stretch.unwanted.size) {
    if pairs == missing.size or missing[pairs].gap > stretch.last_gap { break }
    pairs += 1
  }

  pairs
}

// How many of each list to take, so that the highest changes are made first. A change that would
// take a list of this length out of its range is paired with the highest of the opposite kind, or
// else waits. The arrivals that are `waiting` only count toward the wanted length.
fn count_from_top(
  unwanted: [Candidate],
  missing: [Candidate],
  waiting: Size,
  limit: Int,
  length: Size,
  roster: Roster,
) -> (Size, Size) {
  claim result.0 <= unwanted.size and result.1 <= missing.size
  claim result.0 + result.1 <= max(limit, 0)
  claim is_in_range(length + result.1 - result.0, length, roster.wanted_size, roster.range)

  // It only stops short of the limit if nothing more fits, by itself or in a pair.
  claim if result.0 + result.1 < limit {
    reached = length + result.1 - result.0
    (result.0 == unwanted.size
        or not is_in_range(reached - 1, length, roster.wanted_size, roster.range))
      and (result.1 == missing.size
        or not is_in_range(reached + 1, length, roster.wanted_size, roster.range))
  }

  claim result.0 + result.1 + 2 > limit or result.0 == unwanted.size or result.1 == missing.size

  // An urgent item only stays if the limit or the arrivals don't cover it and its partner.
  claim if is_urgent_next(result.0, unwanted, missing) {
    is_out_of_reach(result.0 + 1, missing.size, limit, length, roster)
  }

  start = length - roster.wanted_size
  (least, most) = roster.range.stretched_to(start)
  var leaving: Size = 0, arriving: Size = 0
  while leaving + arriving < min(limit, unwanted.size + missing.size) {
    // While an urgent item is next, only partners arrive, unless it can't use the last change.
    invariant if is_urgent_next(leaving, unwanted, missing) {
      arriving == rows_short(length - leaving, length, roster.wanted_size, roster.range)
        or (leaving + arriving == limit
          and is_out_of_reach(leaving + 1, missing.size, limit, length, roster))
    }

    surplus = start + arriving - leaving
    is_departure = is_departure_next(unwanted[leaving..], missing[arriving..], waiting)
    if is_departure and surplus > least {
      leaving += 1
    } else if not is_departure and surplus < most {
      arriving += 1
    } else if leaving == unwanted.size or arriving == missing.size {
      break  // It has no partner, and the rest are of its kind.
    } else if limit - leaving - arriving >= 2 {
      leaving += 1
      arriving += 1
    } else if surplus > least {  // It waits, and its partner may have the last change.
      leaving += 1
    } else if surplus < most {
      arriving += 1
    } else {
      break
    }
  }

  (leaving, arriving)
}

// Within one gap, it makes the change that takes the list toward its wanted length. Otherwise a
// list whose items are all being replaced would either empty or double before it settled.
fn is_departure_next(unwanted: [Candidate], missing: [Candidate], waiting: Size) -> Bool {
  departure = unwanted.first() else return false
  arrival = missing.first() else return true
  if departure.gap == arrival.gap { return unwanted.size > missing.size + waiting }
  departure.gap < arrival.gap
}
