// Arrivals that are kept back for an urgent item, so that the limit on changes doesn't decide which
// urgent items go (rule 10 in NOTES.md).

import reorder { Limit, Limits }
import ./letters { eased, step }
import ./worlds { World, replacement_worlds, series_of, top_20, urgent_worlds }

test "a spare change doesn't bring in the partner of an urgent item above a held one" {
  expect eased("uvha", "mna", 1, each(2, 3), held: "h", urgent: "uv")
    == ("uvha mvha mnha", :blocked([:held('h')]))
  expect eased("uvh", "mn", 1, 3, held: "h", urgent: "uv")
    == ("uvh mvh mnh", :blocked([:held('h')]))
  expect eased("uvwh", "mnp", 1, 5, held: "h", urgent: "uvw")
    == ("uvwh mnwh mnph", :blocked([:held('h')]))
}

test "a spare change doesn't bring in the partner of an urgent item in a list that's too short" {
  expect eased("huv", "abhmn", 1, each(2, 3), held: "h", under: 0, urgent: "uv")
    == ("huv hmv hmn", :blocked([:held('h')]))
}

test "the spare change goes to the highest change that isn't kept back" {
  expect eased("uvha", "mnap", 1, 3, held: "h", urgent: "uv")
    == ("uvha mvhap mnhap", :blocked([:held('h')]))
  expect eased("uvhx", "mnp", 1, 3, held: "h", urgent: "uv")
    == ("uvhx mvh mnhp", :blocked([:held('h')]))
}

test "swaps go ahead while an arrival is kept back" {
  expect eased("uvhba", "mnab", 1, 3, held: "h", urgent: "uv")
    == ("uvhba mvhab mnhab", :blocked([:held('h')]))
}

test "urgent items on both sides of a held one each get a partner in turn" {
  expect eased("uvhwg", "mnp", 1, 3, held: "hg", urgent: "uvw")
    == ("uvhwg mvhwg mnhwg mnhpg", :blocked([:held('h'), :held('g')]))
}

test "a list that's exactly `under` rows short keeps nothing back" {
  expect eased("huv", "abhmn", 1, 3, held: "h", under: 2, urgent: "uv")
    == ("huv hmnv hmn", :blocked([:held('h')]))
  expect eased("huv", "abhmn", 1, 3, held: "h", under: 1, urgent: "uv")
    == ("huv hmv hmn", :blocked([:held('h')]))
}

// Without `n`, the part below `h` would be too long, and `x` would leave.
test "an arrival that's kept back counts toward the wanted length" {
  expect step("uvhaxy", "mnap", 1, 3, held: "h", urgent: "uv") == ("mvhapxy", :moving)
}

test "nothing is kept back if an arrival makes room, no held item is listed or the limit is 1" {
  expect eased("huv", "hmn", 1, 3, held: "h", under: 0, urgent: "uv") == ("huv hmnv hmn", :settled)
  expect eased("uv", "mnp", 1, 3, held: each("", "h"), under: 0, urgent: "uv")
    == ("uv mnv mnp", :settled)
  expect eased("uvh", "mn", 1, 1, held: "h", urgent: "uv")
    == ("uvh uvhm uvhmn", :blocked([:held('h')]))
}

test "an arrival that's kept back for one urgent item makes no room for a lower one" {
  expect step("uvhw", "mnpq", 1, 3, held: "h", under: 0, urgent: "uvw") == ("mvhw", :moving)
}

test "the limit on changes doesn't decide which urgent items go, in any list of five" {
  (over, under): (Limit?, Limit?) = each((none, none), (none, 0), (0, 0), (0, 1))
  for world in replacement_worlds(each(1..=5), Limits { moves: 1, changes: 2 }, under) {
    check_any_limit(World { ..world, over })
  }
}

test "the limit on changes doesn't decide which urgent items go, in larger worlds" (seed: u64) {
  for offset in 0..5 {
    for world in urgent_worlds(seed +% u64(offset)) {
      check_any_limit(World { ..world, held: world.held_and_listed() })
    }
  }
}

test "the limit on changes doesn't decide which urgent items leave a top 20" {
  limits = Limits { moves: 1, changes: 2 }
  range: Limit? = each(none, 0)
  for seed in 0..2000 {
    check_any_limit(top_20(seed, limits, range, held: 1, withdrawn: 2 + seed % 2))
  }
}

// Any limit of 2 or more has to take off the urgent items that no limit at all would.
fn check_any_limit(world: World) {
  unlimited = urgent_at_end(world, Int.max_value())
  for changes in 2..=7 { expect urgent_at_end(world, changes) == unlimited }
}

fn urgent_at_end(world: World, changes: Limit) -> List<Int> {
  orders = series_of(World { ..world, limits: Limits { ..world.limits, changes } }).orders
  last = orders[orders.size - 1]
  world.urgent.filter(item => last.has(item) and not world.wanted.has(item))
}
