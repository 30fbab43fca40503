part of stepping

proof fn arrivals_are_new(order: [Id], swapped: [Id], changes: Changes, roster: Roster) {
  require changes.suits(order, roster), has_no_repeats(swapped)
  require every id in swapped { order.has(id) }
  claim has_no_repeats(swapped + changes.arriving())
}

// Says who is in the list after the three phases of a step.
proof fn phases_add_up(
  order: [Id],
  remaining: [Id],
  swapped: [Id],
  next: [Id],
  changes: Changes,
  roster: Roster,
) {
  require has_no_repeats(order), changes.suits(order, roster)
  require remaining == order.filter(id => not changes.departures.has(id))
  require is_permutation(swapped, remaining), is_permutation(next, swapped + changes.arriving())
  claim every id in order {
    next.has(id) == remaining.has(id) and next.has(id) != changes.departures.has(id)
  }

  claim every id in next { order.has(id) or id < roster.wanted_size }
  claim turnover(order, next) <= changes.departures.size + changes.arrivals.size

  permutation_has_same_items(swapped, remaining)
  permutation_has_same_items(next, swapped + changes.arriving())
  prove every id in changes.arriving() { not order.has(id) and id < roster.wanted_size }
  prove every id in order { next.has(id) != changes.departures.has(id) }
  prove order.count(id => not next.has(id)) <= changes.departures.size by {
    filter_gives_part(order, id => not next.has(id))
    pigeonhole(order.filter(id => not next.has(id)), id => id, changes.departures.keys())
  }

  prove swapped.count(id => not order.has(id)) == 0
  prove next.count(id => not order.has(id))
    == (swapped + changes.arriving()).count(id => not order.has(id))
}

proof fn only_swaps_pass(
  order: [Id],
  remaining: [Id],
  swapped: [Id],
  next: [Id],
  changes: Changes,
  id: Id,
) {
  require remaining == order.filter(each => not changes.departures.has(each))
  require is_part_of(remaining, order),
    is_permutation(swapped, remaining),
    is_part_of(swapped, next)
  require every each in order { next.has(each) == remaining.has(each) }
  claim passes(order, next, id)
    <= if remaining.has(id) { passes(remaining, swapped, id) } else { 0 }

  permutation_has_same_items(swapped, remaining)
  prove every other in order {
    have_crossed(order, next, id, other)
      == (not changes.departures.has(other) and have_crossed(remaining, swapped, id, other))
  }
}
