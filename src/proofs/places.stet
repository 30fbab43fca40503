// Facts about gaps and stretches that several proofs use.

import ../numbering { Id }
import ../roster { Roster, wanted_gap }
import ../rules { has_no_repeats }

pub proof fn counts_grow(order: [Id], roster: Roster, upper: Int, lower: Int) {
  claim if 0 <= upper < lower <= order.size {
    roster.stretch_at(order, upper) + Int(roster.holds(order[upper]))
        <= roster.stretch_at(order, lower)
      and roster.gap_at(order, upper) + Int(order[upper] < roster.wanted_size)
        <= roster.gap_at(order, lower)
  }
}

pub proof fn gap_grows(order: [Id], id: Id) {
  require has_no_repeats(order)
  claim wanted_gap(order, id + 1) == wanted_gap(order, id) + Int(order.has(id))
}
