// Facts about gaps and stretches that several proofs use.

import ../numbering { Id }
import ../roster { Roster, is_ready, wanted_gap }
import ../rules { has_no_repeats }

pub proof fn counts_grow(order: [Id], roster: Roster, upper: Int, lower: Int) {
  claim if 0 <= upper < lower <= order.size {
    roster.stretch_at(order, upper) + Int(roster.holds(order[upper]))
        <= roster.stretch_at(order, lower)
      and roster.gap_at(order, upper) + Int(order[upper] < roster.wanted_size)
        <= roster.gap_at(order, lower)
  }
}

pub proof fn gap_grows(order: [Id], id: Id) {
  require has_no_repeats(order)
  claim wanted_gap(order, id + 1) == wanted_gap(order, id) + Int(order.has(id))
}

pub proof fn same_stretch_is_clear(order: [Id], roster: Roster, from: Int, to: Int) {
  require 0 <= from <= to <= order.size
  claim (roster.stretch_at(order, from) == roster.stretch_at(order, to))
    == roster.is_clear(order, from, to)
}

pub proof fn ready_has_all_above(order: [Id], id: Id) {
  require has_no_repeats(order)
  claim if is_ready(order, id) {
    wanted_gap(order, id) == id
      and (every other in 0..id { order[..id].has(other) })
      and every row in id..order.size { order[row] >= id }
  }

  if is_ready(order, id) { pigeonhole_in_range(order[..id], other => other, 0, id) }
}
