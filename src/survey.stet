// Finds the items that may arrive or leave in a step, and where in the list each of them is due.
//
// Held items divide the list into stretches, which are numbered from the top. How high a change is
// due is given as a gap and not as a row, since rows shift as items come and go. Gap n is the place
// that has n of the list's wanted items above it.
//
// A held newcomer is an item that's held and wanted, but isn't listed yet. It can't move once it
// has arrived, so it waits until it can go straight into its wanted row.

part survey_rules, proofs/survey

import ./numbering { Id }
import ./proofs/places { ready_has_all_above, same_stretch_is_clear }
import ./roster { Roster, is_ready, wanted_gap }
import ./rules { row_of }

// An item that may arrive or leave.
pub data Candidate { id: Id, gap: Int }

// Some neighbors in a survey's `missing`. The one at `to` isn't included.
pub data Span { from: Size = 0, to: Size = 0 }

// A held item that's waiting to leave sits inside a gap, so that gap belongs to the stretches on
// both sides of it, and so do the arrivals that are due there.
pub data Stretch {
  first_gap: Int,
  last_gap: Int,
  first_urgent: Size,   // Where its urgent items start in the survey's `urgent`.
  first_other: Size,    // Where its other unwanted items start in the survey's `others`.
  urgent: Size = 0,     // How many urgent items may leave from it.
  others: Size = 0,     // How many other items may leave from it.
  due: Span = Span {},  // The missing items that may arrive in it.
}

// The stretches point into these lists. Lists of their own would be slow if many items were held.
pub data Survey {
  stretches: List<Stretch>,
  urgent: List<Id>,          // The urgent items that may leave, from the top down.
  others: List<Candidate>,   // The rest that may leave, from the top down.
  missing: List<Candidate>,  // The items that may arrive, in their wanted order.
  wanted_in_last: Size,      // How many have yet to come to the last stretch, even if they wait.
}

pub fn Survey.of(order: [Id], roster: Roster, limit: Int) -> Survey {
  proved require roster.can_list(order)
  claim result.describes(order, roster, limit)
  claim if roster.urgency is none { result.has_nothing_urgent() }

  var (stretches, urgent, others) = split_at_held(order, roster)
  last = stretches[stretches.size - 1]
  (missing, waiting) = missing_items(order, roster, limit, last)
  spec bare = stretches
  mark_due(edit stretches, missing, roster)
  wanted_in_last =
    waiting + missing.size - missing.partition_point(item => item.gap < last.first_gap)
  survey = Survey { stretches, urgent, others, missing, wanted_in_last }
  proof survey_is_right(survey, bare, order, roster, limit)
  survey
}

// Returns the stretches, the urgent items that may leave, and the others that may.
fn split_at_held(order: [Id], roster: Roster) -> (List<Stretch>, List<Id>, List<Candidate>) {
  proved require roster.can_list(order)
  claim are_stretches_of(result.0, order, roster)
  claim list_unwanted(result.0, result.1, result.2, order, roster)

  var stretches = List<Stretch>(), urgent = List<Id>(), others = List<Candidate>()
  others.reserve(roster.size() - roster.wanted_size)
  var stretch = Stretch { first_gap: 0, last_gap: 0, first_urgent: 0, first_other: 0 }
  for row, id in order {
    invariant stretches.size == roster.stretch_at(order, row)
    invariant stretch.last_gap == roster.gap_at(order, row)
    invariant stretch.first_urgent <= urgent.size and stretch.first_other <= others.size
    invariant are_the_unwanted(
      urgent[stretch.first_urgent..],
      others[stretch.first_other..],
      stretches.size,
      row,
      order,
      roster,
    )
    invariant list_unwanted(stretches, urgent, others, order, roster)
    invariant are_in_order(stretches + [stretch])
    invariant end_at_held(stretches + [stretch], order, row, roster)
    invariant every at in 0..=row { any_covers(stretches + [stretch], at, order, roster) }

    if roster.is_held[id] {
      stretches.push(stretch.ending_at(urgent.size, others.size))
      gap = stretch.last_gap + Int(roster.is_wanted(id))
      stretch = Stretch {
        first_gap: gap,
        last_gap: gap,
        first_urgent: urgent.size,
        first_other: others.size,
      }
    } else if roster.is_wanted(id) {
      stretch.last_gap += 1
    } else if roster.is_urgent(id) {
      urgent.push(id)
    } else {
      others.push(Candidate { id, gap: stretch.last_gap })
    }
  }

  stretches.push(stretch.ending_at(urgent.size, others.size))
  (stretches, urgent, others)
}

// The same stretch, with all the unwanted items from its start up to these places.
fn Stretch.ending_at(self, urgent_end: Size, others_end: Size) -> Stretch {
  proved require @first_urgent <= urgent_end, @first_other <= others_end

  Stretch { ..self, urgent: urgent_end - @first_urgent, others: others_end - @first_other }
}

// Returns the wanted items that aren't in the list and may arrive. Each is given the gap that it
// will have once the others are sorted. It also counts the held newcomers that have to wait, of
// those that are due in the last stretch.
fn missing_items(
  order: [Id],
  roster: Roster,
  limit: Int,
  last: Stretch,
) -> (List<Candidate>, Size) {
  proved require roster.can_list(order), last.last_gap >= 0
  claim may_arrive(result.0, order, roster, limit)
  claim has_all_missing(result.0, roster.wanted_size, order, roster, limit)
  claim result.0.size + result.1 <= roster.wanted_size

  is_listed = roster.which_are_listed(order)
  var missing = List<Candidate>(), unlisted: Size = 0, waiting: Size = 0
  missing.reserve(max(roster.wanted_size - last.last_gap, 0))
  for id in 0..roster.wanted_size {
    invariant wanted_gap(order, id) == id - unlisted and missing.size + waiting <= unlisted
    invariant every item in missing { item.id < id and item.gap <= id - unlisted }
    invariant has_all_missing(missing, id, order, roster, limit)

    if is_listed[id] { continue }
    gap = id - unlisted

    // Only the first missing item can be ready, so the list is searched once at most.
    proof ready_has_all_above(order, id)
    if not roster.is_held[id] or (unlisted == 0 and can_take_its_row(id, order, roster, limit)) {
      missing.push(Candidate { id, gap })
    } else if gap >= last.first_gap {
      waiting += 1
    }

    unlisted += 1
  }

  (missing, waiting)
}

// The rows above a held newcomer have to hold just the items that are wanted above it. If there's a
// held item below, it also has to replace something, or it could land on the wrong side of that.
fn can_take_its_row(id: Id, order: [Id], roster: Roster, limit: Int) -> Bool {
  proved require roster.can_list(order)
  claim result == can_go_straight_in(id, order, roster, limit)

  if id > order.size or order[..id].any(other => other >= id) { return false }
  below = order[id..]
  end = below.find_where(other => roster.is_held[other]) else return true
  limit >= 2 and below[..end].any(other => not roster.is_wanted(other))
}

// Gives each stretch the span of the missing items that are due in it.
fn mark_due(edit stretches: List<Stretch>, missing: [Candidate], roster: Roster) {
  proved require are_in_order(stretches), are_lined_up(missing, roster)
  claim only_spans_differ(stretches, old stretches)
    and are_marked(stretches, stretches.size, missing, roster)

  var due = Span {}
  for index in 0..stretches.size {
    invariant only_spans_differ(stretches, old stretches)
      and are_marked(stretches, index, missing, roster)
    invariant due == if index == 0 { Span {} } else { stretches[index - 1].due }

    // A held newcomer's wanted row is in the first stretch where it's due, so it can't go on to the
    // next as others can.
    if due.from == 0 < due.to and roster.is_held[missing[0].id] { due.from = 1 }
    due.from = skip_above(stretches[index].first_gap, missing, due.from)
    is_last = index == stretches.size - 1
    due.to = if is_last {
      missing.size
    } else {
      skip_above(stretches[index].last_gap + 1, missing, due.to)
    }

    stretches[index].due = due
  }
}

// The first of the missing items, from `start` on, that's due at this gap or below it.
fn skip_above(gap: Int, missing: [Candidate], start: Size) -> Size {
  proved require start <= missing.size
  claim start <= result <= missing.size and every at in start..result { missing[at].gap < gap }
  claim result == missing.size or missing[result].gap >= gap

  var at = start
  while at < missing.size and missing[at].gap < gap { at += 1 }

  at
}
