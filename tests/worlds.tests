// Makes the inputs that the other tests here try their rules on.

import random
import reorder { Limit, Limits, Series, Step, next_step, series }
import ./orders { permutations, subsets }

pub data World {
  current: List<Int>,
  wanted: List<Int>,
  limits: Limits,
  held: List<Int>,
  over: Limit? = none,
  under: Limit? = none,
  urgent: List<Int> = [],
}

// Only the items that are listed before a step are held during it.
pub fn World.holds(self, item: Int) -> Bool { @held.has(item) and @current.has(item) }

pub fn World.holds_in(self, items: [Int]) -> Int { items.count(item => @holds(item)) }

pub fn World.is_held_newcomer(self, item: Int) -> Bool {
  @held.has(item) and @wanted.has(item) and not @current.has(item)
}

pub fn World.held_and_listed(self) -> List<Int> { @held.filter(item => @holds(item)) }

pub fn World.held_newcomers(self) -> List<Int> { @wanted.filter(item => @is_held_newcomer(item)) }

// Whether the range lets the held newcomers wait for their rows, as README.md describes.
pub fn World.lets_newcomers_wait(self) -> Bool {
  newcomers = @held_newcomers().size
  (@under else newcomers) >= newcomers or (newcomers == 1 and @limits.changes >= 2)
}

pub fn step_of(world: World) -> Step<Int> {
  World { current, wanted, limits, held, over, under, urgent } = world
  next_step(current, wanted, limits, held, over, under, urgent)
}

pub fn series_of(world: World) -> Series<Int> {
  World { current, wanted, limits, held, over, under, urgent } = world
  series(current, wanted, limits, held, over, under, urgent)
}

type Feature = holds | range | urgency | arrivals

// Every world that lists four items at most, for each feature. A test that calls this is run once
// for each batch of them.
pub fn small_worlds() -> List<World> {
  changes: Limit = each(0..=4)
  match each(Feature.all) {
    :holds => worlds_of_four(each(0..=4), Limits { moves: each(0..=2), changes })
    :range => {
      (over, under) = (each<Limit?>(0, 1, none), each<Limit?>(0, 1, 2, none))
      worlds_of_four(each(0..=4), Limits { moves: each(0, 1), changes }, over, under)
    }
    :urgency => {
      (over, under): (Limit?, Limit?) = each((none, none), (0, 0), (1, 0), (0, 1))
      worlds_of_four(each(0..=3), Limits { moves: 1, changes }, over, under)
        .flat_map(with_each_urgent)
    }
    :arrivals => {
      (over, under): (Limit?, Limit?) = each((none, none), (none, 0), (0, 0), (0, 1))
      newcomers = each(subsets(new_items[..2]))
      worlds = replacement_worlds(each(1..=4), Limits { moves: 1, changes: changes + 1 }, under)
      worlds.map(world => World { ..world, over, held: world.held + newcomers })
    }
  }
}

// Random worlds of every kind, this many of each.
pub fn larger_worlds(seed: u64, count: Size) -> List<World> {
  List.filled_by(count, offset => seed +% u64(offset)).flat_map(each_seed => {
    plain = [random_world(each_seed), busy_world(each_seed)].flat_map(world => {
      [
        world,
        holding_newcomers(world, each_seed),
        holding_newcomers(World { ..world, held: [] }, each_seed),
      ]
    })

    plain + plain.map(world => in_a_range(world, each_seed)) + urgent_worlds(each_seed)
  })
}

// Random worlds of every kind with urgent items, with a range and without.
pub fn urgent_worlds(seed: u64) -> List<World> {
  busy = busy_world(seed)
  kinds = [random_world(seed), busy, holding_newcomers(busy, seed), crowded_world(seed)]
  kinds.flat_map(world => [world, in_a_range(world, seed)]).map(world => with_urgent(world, seed))
}

// Every way to list and hold some of four items, with the given wanted order and limits.
pub fn worlds_of_four(
  wanted_size: Size,
  limits: Limits,
  over: Limit? = none,
  under: Limit? = none,
) -> List<World> {
  items: List<Int> = [0, 1, 2, 3]
  wanted = items[..wanted_size].reversed()
  subsets(items).flat_map(listed => permutations(listed)).flat_map(current => {
    subsets(items).map(held => World { current, wanted, limits, held, over, under })
  })
}

// A world with each choice of one or more urgent items that are listed and unwanted.
fn with_each_urgent(world: World) -> List<World> {
  unwanted = world.current.filter(item => not world.wanted.has(item)).sorted()
  subsets(unwanted)[1..].map(urgent => World { ..world, urgent })
}

// Up to 24 items. Some worlds are shuffled outright and some are nearly in order, since only those
// have held items that aren't in the way.
pub fn random_world(seed: u64) -> World {
  var rng = random.new(seed), items = List.filled_by(1 + rng.below(24), item => item)
  rng.shuffle(edit items)
  turnover = rng.below(5)
  wanted = items.filter(_ => rng.below(10) >= turnover)
  var current = items.filter(_ => rng.below(10) >= turnover)
  if rng.below(2) == 0 { rng.shuffle(edit current) }
  for row in 1..current.size {
    if rng.below(4) == 0 { current.swap(row - 1, row) }
  }

  held = List.filled_by(rng.below(4), _ => rng.below(items.size + 1))
  World { current, wanted, limits: Limits { moves: rng.below(5), changes: rng.below(6) }, held }
}

// Up to 20 rows, many of whose items have to arrive or leave, with many held and with wide limits.
// Some of the held items are in their wanted rows, since the most can change above those.
pub fn busy_world(seed: u64) -> World {
  var rng = random.new(seed), current = List<Int>(), held = List<Int>()
  size = 1 + rng.below(20)
  (turnover, holding, shuffles) = (rng.below(10), rng.below(5), rng.below(3) * rng.below(size))
  for item in 0..size {
    current.push(if rng.below(10) < turnover { size + item } else { item })
    if rng.below(12) < holding { held.push(current[item]) }
  }

  for _ in 0..shuffles { current.swap(rng.below(size), rng.below(size)) }

  wanted = List.filled_by(size, item => item).filter(_ => rng.below(12) > 0)
  current.retain(_ => rng.below(12) > 0)
  World { current, wanted, limits: Limits { moves: rng.below(9), changes: rng.below(16) }, held }
}

// The same world, with about half of the items that have yet to arrive held as well.
pub fn holding_newcomers(world: World, seed: u64) -> World {
  var rng = random.new(seed)
  newcomers = world.wanted.filter(item => not world.current.has(item) and rng.below(2) == 0)
  World { ..world, held: world.held + newcomers }
}

// The same world with a range, which is most often narrow, and may be open at one end.
fn in_a_range(world: World, seed: u64) -> World {
  var rng = random.new(~seed)
  limits: List<Limit?> = [0, 0, 0, 0, 1, 1, 2, 3, none]
  World { ..world, over: limits[rng.below(limits.size)], under: limits[rng.below(limits.size)] }
}

// The same world with some items called urgent, in any order. They may be wanted, held, unlisted or
// named twice.
fn with_urgent(world: World, seed: u64) -> World {
  var rng = random.new(seed ^ 0x5555)
  share = 1 + rng.below(4)
  var urgent = (world.current + world.wanted + [-1]).filter(_ => rng.below(5) < share)
  rng.shuffle(edit urgent)
  World { ..world, urgent }
}

// Up to 10 rows, few of them wanted and many held, so that arrivals are often due on both sides of
// a held item.
fn crowded_world(seed: u64) -> World {
  var rng = random.new(seed)
  wanted = List.filled_by(rng.below(10), item => item)
  current = List.filled_by(1 + rng.below(10), row => if rng.below(6) == 0 { row } else { 10 + row })
  held = current.filter(_ => rng.below(4) == 0) + wanted.filter(_ => rng.below(8) == 0)
  World { current, wanted, limits: Limits { moves: rng.below(2), changes: rng.below(10) }, held }
}

// The items that may be wanted but not listed in `replacement_worlds`, whose rows count up from 0.
const new_items: List<Int> = [-3, -2, -1]

// Every list of this size whose items are each wanted, urgent or just unwanted, with any of them
// held. The first few of `new_items` are wanted too, in any places, and none of those is held.
pub fn replacement_worlds(size: Size, limits: Limits, under: Limit?) -> List<World> {
  current = List.filled_by(size, item => item)
  var worlds = List<World>()
  for survivors in subsets(current) {
    for wanted in with_arrivals(survivors, new_items) {
      for held in subsets(current) {
        free = current.filter(item => not survivors.has(item) and not held.has(item))
        for urgent in subsets(free)[1..] {
          worlds.push(World { current, wanted, limits, held, under, urgent })
        }
      }
    }
  }

  worlds
}

// Every way to put the first few of the new items among these, keeping the order of each.
fn with_arrivals(items: [Int], new: [Int]) -> List<List<Int>> {
  var orders: List<List<Int>> = [copy items]
  first = new.first() else return orders
  for at in 0..=items.size {
    orders.append(with_arrivals(items[at..], new[1..]).map(rest => items[..at] + [first] + rest))
  }

  orders
}

// A top 20 out of 30 players, and the next one. So many of those who are listed are held, and so
// many more are withdrawn, which makes them urgent and unwanted.
pub fn top_20(
  seed: Int,
  limits: Limits,
  range: Limit?,
  held: Size = 0,
  withdrawn: Size = 0,
) -> World {
  var rng = random.new(u64(seed)), players = List.filled_by(30, player => player)
  rng.shuffle(edit players)
  (named, urgent) = (copy players[..held], copy players[held..held + withdrawn])
  var current = copy players[..20]
  rng.shuffle(edit current)
  rng.shuffle(edit players)
  wanted = players.filter(player => not urgent.has(player)).first_items(20)
  World { current, wanted, limits, held: named, over: range, under: range, urgent }
}
