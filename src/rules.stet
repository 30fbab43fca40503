// The words that the claims are written in. None of this is compiled, and none of it calls the
// code.

pub spec fn has_no_repeats<T: Exact + Equal>(order: [T]) -> Bool {
  every i in 0..order.size {
    every j in 0..i { order[i] != order[j] }
  }
}

// It's -1 for an item that isn't listed.
pub spec fn row_of<T: Exact + Equal>(order: [T], item: T) -> Int { order.find(item) else -1 }

// Whether both are listed, and `a` comes first.
pub spec fn is_above<T: Exact + Equal>(order: [T], a: T, b: T) -> Bool {
  0 <= row_of(order, a) < row_of(order, b)
}

pub spec fn have_crossed<T: Exact + Equal>(before: [T], after: [T], a: T, b: T) -> Bool {
  (is_above(before, a, b) and is_above(after, b, a))
    or (is_above(before, b, a) and is_above(after, a, b))
}

// How many others an item moved past, in either direction.
pub spec fn passes<T: Exact + Equal>(before: [T], after: [T], item: T) -> Int {
  before.count(other => have_crossed(before, after, item, other))
}

// Whether `part` is `whole` with some items left out.
pub spec fn is_part_of<T: Exact + Equal>(part: [T], whole: [T]) -> Bool {
  (every a in part { whole.has(a) }) and every a in part {
    every b in part { is_above(part, a, b) == is_above(whole, a, b) }
  }
}

// How many items arrived or left.
pub spec fn turnover<T: Exact + Equal>(before: [T], after: [T]) -> Int {
  before.count(item => not after.has(item)) + after.count(item => not before.has(item))
}
