// Urgent items (rule 9 in NOTES.md). kept_back.tests has the arrivals that are kept back for them.

import reorder { Limit, Limits }
import ./letters { eased, step }
import ./worlds { World, series_of, step_of, top_20, urgent_worlds }

// Which items go first.

test "an urgent item leaves ahead of higher changes" {
  expect eased("abcu", "mnabc", 1, 1, urgent: "u") == ("abcu abc mabc mnabc", :settled)
  expect step("abcu", "mnabc", 1, 1, urgent: "u") == ("abc", :moving)
}

test "urgent items leave from the top down, however they're named" {
  expect eased("xaubv", "ab", 1, 1, urgent: each("vu", "uv")) == ("xaubv xabv xab ab", :settled)
  expect eased("uavbw", "nab", 1, 3, urgent: "uuvw") == ("uavbw ab nab", :settled)
}

test "what urgent items leave of the limit goes to the highest changes" {
  expect eased("xaybu", "ab", 1, 2, urgent: "u") == ("xaybu ayb ab", :settled)
}

test "for a tie, an urgent item that leaves counts as gone" {
  expect eased("xau", "na", 1, 2, urgent: "u") == ("xau nxa na", :settled)
}

test "no moves are spent on an urgent item that leaves" {
  expect eased("xbua", "ab", 1, 1, urgent: "u") == ("xbua xab ab", :settled)
}

test "calling an item urgent has no effect if it's wanted or isn't listed" {
  expect eased("axb", "nab", 1, 1, urgent: each("bqn", "")) == ("axb naxb nab", :settled)
}

test "an urgent item stays if no changes are allowed" {
  expect eased("bau", "ab", 1, 0, urgent: "u") == ("bau abu", :blocked([:no_changes_allowed]))
}

test "an item that's withdrawn from a busy top 20 is gone after one step" {
  range: Limit? = each(none, 0)
  for seed in 0..1000 {
    world = top_20(seed, Limits { moves: 2, changes: 2 }, range, withdrawn: 1)
    expect not step_of(world).order.has(world.urgent[0])
  }
}

test "all that matters is which listed items are urgent and free to leave" (seed: u64) {
  for world in urgent_worlds(seed) {
    urgent = world.current.filter(item => {
      world.urgent.has(item) and not world.wanted.has(item) and not world.held.has(item)
    })

    expect series_of(world) == series_of(World { ..world, urgent })
    expect series_of(World { ..world, urgent: world.wanted + world.held })
      == series_of(World { ..world, urgent: [] })
  }
}

test "an urgent item leaves as soon as it would if no lower item were urgent" (seed: u64) {
  for world in urgent_worlds(seed) {
    after = step_of(world).order
    for row, item in world.current {
      if not world.urgent.has(item) { continue }
      urgent = world.urgent.filter(other => world.current[..row + 1].has(other))
      expect after.has(item) == step_of(World { ..world, urgent }).order.has(item)
    }
  }
}

// If it can leave in a step at all, it can do so first, with a partner at most.
test "a lone urgent item leaves if it would with no limit on changes" (seed: u64) {
  for world in urgent_worlds(seed) {
    if not world.held_newcomers().is_empty() { continue }
    limits = Limits { ..world.limits, changes: Int.max_value() }
    unlimited = step_of(World { ..world, limits, urgent: [] }).order
    for item in world.current.filter(item => not unlimited.has(item)) {
      after = step_of(World { ..world, limits: Limits { ..limits, changes: 2 }, urgent: [item] })
      expect not after.order.has(item)
    }
  }
}

// Urgent items and the range.

test "an urgent item that the range has no room for is paired with the highest arrival" {
  expect eased("xau", "man", 1, each(2, 3), over: 0, under: 0, urgent: "u")
    == ("xau mxa man", :settled)
  expect step("xauv", "amnp", 1, 3, under: 1, urgent: "uv") == ("xam", :moving)
}

test "an urgent item gets the room that the range has, or else waits for it" {
  expect eased("xau", "man", 1, 1, under: 1, urgent: "u") == ("xau xa mxa ma man", :settled)
  expect eased("xau", "amn", 1, 1, under: 0, urgent: "u") == ("xau xamu xam xamn amn", :settled)
  expect eased("au", "an", 1, 1, over: 0, under: 0, urgent: "u")
    == ("au", :blocked([:no_room_to_replace]))
}

test "a board of fixed length can end empty, and its urgent item goes first" {
  expect eased("xyzu", "", 1, 3, over: 0, under: 0, urgent: "u") == ("xyzu z ", :settled)
}

test "an urgent item leaves a list that's too long by itself, and an arrival then fits" {
  expect eased("uaxy", "ma", 1, 2, over: 0, under: 0, urgent: "u") == ("uaxy maxy ma", :settled)
}

test "an urgent item is replaced even if no moves are allowed" {
  expect eased("bau", "abn", 0, 2, over: 0, under: 0, urgent: "u")
    == ("bau ban", :blocked([:no_moves_allowed]))
}

test "holds and the range win over urgency" {
  expect eased("uahb", "ahbn", 1, 9, held: "h", urgent: "u")
    == ("uahb uahbn", :blocked([:held('h')]))
  expect eased("ahu", "nah", 1, 2, held: "h", over: 0, under: 0, urgent: "u")
    == ("ahu", :blocked([:held('h')]))
}

// Urgent items and held items.

test "an urgent item that's held stays, and uses none of the limit" {
  expect eased("aux", "a", 1, 1, held: "u", urgent: "u") == ("aux au", :blocked([:held('u')]))
}

test "an urgent item above a held one only leaves as another arrives" {
  expect eased("xuh", "mnh", 1, 2, held: "h", urgent: "u") == ("xuh mxh mnh", :settled)
  expect eased("uhx", "nh", 1, 1, held: "h", urgent: "u") == ("uhx uh", :blocked([:held('h')]))
  expect eased("uhx", "h", 1, 2, held: "h", urgent: "u") == ("uhx uh", :blocked([:held('h')]))
}

test "an urgent item goes ahead of a replacement above a held item" {
  expect step("xhyu", "nh", 1, 2, held: "h", urgent: "u") == ("xh", :moving)
  expect step("xhyu", "nh", 1, 3, held: "h", urgent: "u") == ("nhy", :moving)
  expect step("xguh", "mgnh", 1, each(2, 3), held: "gh", urgent: "u") == ("xgnh", :moving)
  expect step("xhu", "mhn", 1, 3, held: "h", over: 0, under: 0, urgent: "u") == ("xhn", :moving)
}

test "the highest urgent item goes first, unless it needs two changes and one is left" {
  expect step("uhvw", "nh", 1, 2, held: "h", urgent: "uvw") == ("nhvw", :moving)
  expect step("uvhxw", "mnh", 1, 3, held: "h", urgent: "uvw") == ("mvhx", :moving)
}

// In these `h` is waiting to leave, so the arrivals are due on both sides of it.
test "a higher replacement doesn't take an urgent item's partner" {
  expect step("xhugab", "ngab", 1, 4, held: "hg", urgent: "u") == ("xhngab", :moving)
  expect step("xhua", "napq", 1, 4, held: "h", over: 0, under: 0, urgent: "u") == ("xhna", :moving)
  expect step("xyhug", "mng", 1, 6, held: "hg", urgent: "u") == ("myhng", :moving)
}

// Urgent items and held newcomers.

test "a held newcomer waits if an urgent item leaves too little of the limit for its row" {
  expect eased("xhu", "n", 1, 2, held: "hn", urgent: "u") == ("xhu xh nh", :blocked([:held('h')]))
  expect step("xhu", "nmp", 1, 2, held: "hn", under: 0, urgent: "u") == ("xhm", :moving)

  // It still counts toward the wanted length, so `m` wins its tie with `y`.
  expect step("xhyzu", "nm", 1, 2, held: "hn", urgent: "u") == ("xhmyz", :moving)
}

test "an urgent item goes first when held newcomers stop waiting" {
  expect step("xuah", "anmh", 1, 2, held: "nmh", urgent: "u") == ("xanh", :moving)
}

test "other changes go ahead of an urgent item whose only partner is a waiting held newcomer" {
  expect eased("uahx", "anh", 1, 2, held: "nh", urgent: "u") == ("uahx uah anh", :settled)
}

test "an urgent item that can leave by itself doesn't wait for a held newcomer" {
  expect eased("baxu", "anb", 1, 2, held: "n", over: 0, under: 0, urgent: "u")
    == ("baxu abx anb", :settled)
}

// These three are among the accepted limits in README.md.
test "a held newcomer that can't wait can land below an urgent item" {
  expect eased("uva", "amn", 1, 2, held: "mn", over: 0, under: 0, urgent: "uv")
    == ("uva vam", :blocked([:held('m')]))
}

test "an urgent item can use up the room that a held newcomer needed" {
  expect eased("xau", "an", 1, 1, held: "n", under: 0).1 == :settled
  expect eased("xau", "an", 1, 1, held: "n", under: 0, urgent: "u")
    == ("xau xa xan", :blocked([:held('n')]))
}

test "while a held newcomer waits, an urgent item may take a lower one's only partner" {
  expect eased("uvhwi", "mnp", 1, 2, held: "nhi", urgent: "uvw").0 == "uvhwi mvhwi mnhwi mnhpi"
  expect eased("uvhwi", "mnp", 1, 4, held: "nhi", urgent: "uvw").0 == "uvhwi mphwi"
}
