import ./range { Range }

// In these tests the ids below `wanted_size` are wanted, and the rest are waiting to leave.
fn planned(order: [Id], wanted_size: Size, limit: Size, held: [Id], urgent: [Id]) -> Plan {
  roster = Roster.of(List<Id>.filled_by(10, id => id), wanted_size, held, Range {}, urgent)
  Plan.of(Survey.of(order, roster, limit), limit, order, roster)
}

test "there are no shares to work out if nothing was called urgent" {
  expect planned([7, 8, 9], 2, 3, [8], urgent: []) == Plan {}
}

test "an urgent item takes two changes above a held item, and one below them all" {
  plan = planned([7, 8, 9], 2, 5, [8], urgent: [7, 9])
  expect plan.share(0).pairs == 1 and plan.share(1).alone == 1 and plan.cost == 3
}

test "of the arrivals that are due in two stretches, the last is set aside as the lower one's partner" {
  plan = planned([6, 7, 8, 9], 3, 9, [7, 9], urgent: [8])
  expect plan.share(0).set_aside == 1 and plan.share(1).set_aside == 0
}

test "arrivals are only kept back if the shares leave one change over" {
  expect planned([7, 8, 9], 2, 3, [9], urgent: [7, 8]).kept_back == 2
  expect planned([7, 8, 9], 2, each(1, 2, 4, 5), [9], urgent: [7, 8]).kept_back == 0
}
