// Makes the changes that were chosen: takes out the departures, and puts each arrival in its row.

part of changes

pub fn Changes.remove_departures(self, order: [Id]) -> List<Id> {
  proved require has_no_repeats(order)
  claim result == order.filter(id => not @departures.has(id))
  claim has_no_repeats(result) and is_part_of(result, order)

  proof filter_gives_part(order, id => not @departures.has(id))
  order.filter(id => not @departures.has(id))
}

// Puts each arrival just below the last item in its stretch that's wanted above it, or at the top
// of the stretch if there's none. Any higher, and that item would have to spend a move to pass it.
pub fn Changes.insert_arrivals(self, order: [Id], roster: Roster) -> List<Id> {
  proved require roster.can_list(order), has_no_repeats(order + @arriving())
  proved require @arrives_in_order(roster), @goes_down_to(roster.stretch_at(order, order.size))
  claim is_permutation(result, order + @arriving())
  claim has_no_repeats(result) and is_part_of(order, result)
  claim if @arrivals.size == 0 { result == order }
  claim every row in 0..order.size { @is_shifted(row, order, result, roster) }
  claim roster.arrives_out_of_the_way(order, result)
  claim @are_placed(order, result, roster)

  if @arrivals.is_empty() { return copy order }
  best = best_from_each_row(order, roster)
  var merged = List<Id>(), next: Size = 0, stretch = 0
  merged.reserve(order.size + @arrivals.size)
  spec ids = @arriving()
  spec var top = 0  // Where the stretch starts in `merged`.
  prove every id in ids { not order.has(id) }
  for row, id in order {
    invariant next <= ids.size and is_permutation(merged, order[..row] + ids[..next])
    invariant merged.filter(each => order.has(each)) == order[..row]
    invariant if next == 0 { merged == order[..row] }
    invariant stretch == roster.stretch_at(order, row)
    invariant merged.size == row + next and every i in 0..next { @arrivals[i].stretch <= stretch }
    invariant every at in 0..row { @is_shifted(at, order, merged, roster) }
    invariant roster.arrives_out_of_the_way(order, merged)
    invariant starts_stretch(top, merged, order, roster)
    invariant row == order.size or arrivals_beat(best[row], top, merged, order)
    invariant next == ids.size or arrivals_beat(ids[next], 0, merged, order)
    invariant @are_placed(order, merged, roster)
      and holds_above(merged, merged.size, order, roster) == stretch
    invariant @is_next_due(next, stretch, row, best, order, merged, roster)

    while @arrivals.get(next) is some(arrival)
        and arrival.stretch <= stretch
        and arrival.id < best[row] {
      invariant next <= ids.size and is_permutation(merged, order[..row] + ids[..next])
      invariant merged.filter(each => order.has(each)) == order[..row]
      invariant if next == 0 { merged == order[..row] }
      invariant merged.size == row + next and every i in 0..next { @arrivals[i].stretch <= stretch }
      invariant every at in 0..row { @is_shifted(at, order, merged, roster) }
      invariant roster.arrives_out_of_the_way(order, merged)
      invariant starts_stretch(top, merged, order, roster)
      invariant arrivals_beat(best[row], top, merged, order)
      invariant next == ids.size or arrivals_beat(ids[next], 0, merged, order)
      invariant @are_placed(order, merged, roster)
        and holds_above(merged, merged.size, order, roster) == stretch
      invariant @is_next_due(next, stretch, row, best, order, merged, roster)

      proof arrival_is_placed(self, next, order, merged, roster)
      proof stays_out_of_the_way(merged, arrival.id, 0, order, roster)
      merged.push(arrival.id)
      next += 1
    }

    proof counts_arrivals_above(self, next, stretch)
    proof stays_out_of_the_way(merged, id, top, order, roster)
    proof listed_item_is_placed(self, id, order, merged, roster)
    merged.push(id)
    if roster.is_held[id] {
      stretch += 1
      spec top = merged.size
    }
  }

  spec front = merged
  merged.append(@arrivals[next..].map(arrival => arrival.id))
  prove merged == front + ids[next..]
  proof rest_are_placed(self, next, order, front, roster)
  proof filter_none(ids[next..], each => order.has(each))
  prove merged.filter(each => order.has(each)) == order
  proof permutation_has_no_repeats(merged, order + ids)
  proof filter_gives_part(merged, each => order.has(each))
  merged
}

// For each row, the least id from there down to the next held item. Every arrival beats a held row,
// since one that's in the stretch above can't go any lower.
fn best_from_each_row(order: [Id], roster: Roster) -> List<Id> {
  proved require roster.can_list(order)
  claim result.size == order.size
  claim every row in 0..order.size { is_best_from(row, result, order, roster) }

  var best = List<Id>.filled(order.size, 0), least: Id = roster.wanted_size
  for row, id in reverse order {
    invariant least == if row < order.size { best[row] } else { roster.wanted_size }

    least = if roster.is_held[id] { roster.wanted_size } else { min(least, id) }
    best[row] = least
  }

  best
}
