// Chooses the items that arrive and leave in a step.
//
// Places are given as gaps and not as rows, since rows shift as items come and go. Gap n is the
// place that has n of the list's wanted items above it.

import ./numbering { Id }
import ./roster { Roster }

// An item that may arrive or leave.
data Candidate { id: Id, gap: Int }

pub data Arrival { id: Id, gap: Int }

// The arrivals are in their wanted order.
pub data Changes { departures: Set<Id>, arrivals: List<Arrival> }

// Chooses at most `limit` arrivals and departures in all, starting at the top of the list.
pub fn choose_changes(order: [Id], roster: Roster, limit: Int) -> Changes {
  missing = missing_items(order, roster)
  unwanted = unwanted_items(order, roster)
  (leaving, arriving) = count_from_top(unwanted, missing, limit)
  Changes {
    departures: Set.of(unwanted[..leaving].map(item => item.id)),
    arrivals: missing[..arriving].map(item => Arrival { id: item.id, gap: item.gap }),
  }
}

// The wanted items that aren't in the list. Each is given the gap that it will have once the others
// are sorted, so it appears where it belongs and doesn't have to travel there.
fn missing_items(order: [Id], roster: Roster) -> List<Candidate> {
  rows = roster.rows_in(order)
  var missing = List<Candidate>()
  for id in 0..roster.wanted_size {
    if rows[id] is none { missing.push(Candidate { id, gap: id - missing.size }) }
  }

  missing
}

fn unwanted_items(order: [Id], roster: Roster) -> List<Candidate> {
  var unwanted = List<Candidate>(), gap = 0
  for id in order {
    if roster.is_wanted(id) { gap += 1 } else { unwanted.push(Candidate { id, gap }) }
  }

  unwanted
}

// How many of each list to take, so that the highest changes are made first.
fn count_from_top(unwanted: [Candidate], missing: [Candidate], limit: Int) -> (Size, Size) {
  var leaving: Size = 0, arriving: Size = 0
  while leaving + arriving < min(limit, unwanted.size + missing.size) {
    if is_departure_next(unwanted[leaving..], missing[arriving..]) {
      leaving += 1
    } else {
      arriving += 1
    }
  }

  (leaving, arriving)
}

// Within one gap, it makes the change that takes the list toward its wanted length. Otherwise a
// list whose items are all being replaced would either empty or double before it settled.
fn is_departure_next(unwanted: [Candidate], missing: [Candidate]) -> Bool {
  departure = unwanted.first() else return false
  arrival = missing.first() else return true
  if departure.gap == arrival.gap { return unwanted.size > missing.size }
  departure.gap < arrival.gap
}

pub fn Changes.remove_departures(self, order: [Id]) -> List<Id> {
  order.filter(id => not @departures.has(id))
}

// Puts each arrival at the top of its gap, above any items there that are waiting to leave.
pub fn Changes.insert_arrivals(self, order: [Id], roster: Roster) -> List<Id> {
  var result = List<Id>(), next: Size = 0, gap = 0
  for id in order {
    while @arrivals.get(next) is some(arrival) and arrival.gap <= gap {
      result.push(arrival.id)
      next += 1
    }

    result.push(id)
    if roster.is_wanted(id) { gap += 1 }
  }

  result + @arrivals[next..].map(arrival => arrival.id)
}
