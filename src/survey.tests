import ./range { Range }

// In these tests the ids below `wanted_size` are wanted, and the rest are waiting to leave.
fn surveyed(order: [Id], wanted_size: Size, held: [Id] = [], urgent: [Id] = []) -> Survey {
  ids = List<Id>.filled_by(10, id => id)
  Survey.of(order, Roster.of(ids, wanted_size, held, Range {}, urgent), 2)
}

// The ids that may arrive in each stretch.
fn due_ids(survey: Survey) -> List<List<Id>> {
  survey.stretches.map(stretch => {
    survey.missing[stretch.due.from..stretch.due.to].map(item => item.id)
  })
}

test "each stretch has its own unwanted items, with the urgent ones apart" {
  survey = surveyed([7, 0, 8, 1, 9], 2, held: [1], urgent: [0, 8, 9])
  expect survey.urgent == [8, 9] and survey.others == [Candidate { id: 7, gap: 0 }]
  expect survey.stretches.map(stretch => (stretch.first_urgent, stretch.urgent)) == [(0, 1), (1, 1)]
  expect survey.stretches.map(stretch => (stretch.first_other, stretch.others)) == [(0, 1), (1, 0)]
}

test "an arrival is due on one side of a held item that's wanted, and on both of one that isn't" {
  expect due_ids(surveyed([1], 3, held: [1])) == [[0], [2]]
  expect due_ids(surveyed([9, 1], 3, held: [9])) == [[0], [0, 2]]
}

test "a held newcomer is only due in the stretch of its wanted row, once that's ready" {
  expect due_ids(surveyed([8, 9], 2, held: [0, 9])) == [[0, 1], [1]]
  expect due_ids(surveyed([8, 9], 2, held: [1, 9])) == [[0], [0]]
}

test "a held newcomer that's waiting is still wanted in the last stretch, if it's due there" {
  expect surveyed([8, 9], 2, held: [1, 9]).wanted_in_last == 2
  expect surveyed([8, 2], 4, held: [1, 2]).wanted_in_last == 1
}
