// What's proved of the urgent items among a step's changes also holds of the whole step.

import ../numbering { Id }
import ../roster { Roster }

// It only matters which items are listed after the step, and not where.
pub proof fn same_items_hurry_urgent(
  before: [Id],
  outcome: [Id],
  after: [Id],
  roster: Roster,
  limit: Int,
) {
  require roster.hurries_urgent(before, outcome, limit), is_permutation(after, outcome)
  claim roster.hurries_urgent(before, after, limit)

  prove every id: Id { after.has(id) == outcome.has(id) }

  spec last = roster.stretch_at(before, before.size)
  prove every row in 0..before.size {
    roster.urgent_gone(before, after, row, 0, last)
        == roster.urgent_gone(before, outcome, row, 0, last)
      and roster.urgent_gone(before, after, row, last, last + 1)
        == roster.urgent_gone(before, outcome, row, last, last + 1)
  }
}

// When held newcomers stop waiting, the stretches stay the same, and no fewer arrivals are due.
pub proof fn exception_hurries_urgent(
  before: [Id],
  after: [Id],
  roster: Roster,
  released: Roster,
  limit: Int,
) {
  require released.is_cut_down_from(roster, before), released.hurries_urgent(before, after, limit)
  claim roster.hurries_urgent(before, after, limit)

  prove every row in -1..=before.size {
    roster.stretch_at(before, row) == released.stretch_at(before, row)
  }

  spec last = roster.stretch_at(before, before.size)
  prove every row in 0..before.size {
    roster.urgent_gone(before, after, row, 0, last)
        == released.urgent_gone(before, after, row, 0, last)
      and roster.urgent_gone(before, after, row, last, last + 1)
        == released.urgent_gone(before, after, row, last, last + 1)
  }
}

pub proof fn exception_saves_partners(
  before: [Id],
  after: [Id],
  roster: Roster,
  released: Roster,
  limit: Int,
) {
  require released.is_cut_down_from(roster, before), released.saves_partners(before, after, limit)
  claim roster.saves_partners(before, after, limit)

  prove every row in 0..=max(before.size, after.size) {
    roster.stretch_at(before, row) == released.stretch_at(before, row)
  }

  // Without this the search is too long for an importer.
  prove every row in 0..before.size {
    every at, id in after {
      if released.may_land(before, id, released.stretch_at(before, at), row) {
        roster.may_land(before, id, roster.stretch_at(before, at), row)
      }
    }
  }
}
