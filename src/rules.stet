// The words that the claims are written in. None of this is compiled, and none of it calls the
// code.

pub spec fn has_no_repeats<T: Exact + Equal>(order: [T]) -> Bool {
  every i in 0..order.size {
    every j in 0..i { order[i] != order[j] }
  }
}

// It's -1 for an item that isn't listed.
pub spec fn row_of<T: Exact + Equal>(order: [T], item: T) -> Int { order.find(item) else -1 }

// Whether both are listed, and `a` comes first.
pub spec fn is_above<T: Exact + Equal>(order: [T], a: T, b: T) -> Bool {
  0 <= row_of(order, a) < row_of(order, b)
}

pub spec fn have_crossed<T: Exact + Equal>(before: [T], after: [T], a: T, b: T) -> Bool {
  (is_above(before, a, b) and is_above(after, b, a))
    or (is_above(before, b, a) and is_above(after, a, b))
}

// How many others an item moved past, in either direction.
pub spec fn passes<T: Exact + Equal>(before: [T], after: [T], item: T) -> Int {
  before.count(other => have_crossed(before, after, item, other))
}

// Whether `part` is `whole` with some items left out.
pub spec fn is_part_of<T: Exact + Equal>(part: [T], whole: [T]) -> Bool {
  (every a in part { whole.has(a) }) and every a in part {
    every b in part { is_above(part, a, b) == is_above(whole, a, b) }
  }
}

// How many items arrived or left.
pub spec fn turnover<T: Exact + Equal>(before: [T], after: [T]) -> Int {
  before.count(item => not after.has(item)) + after.count(item => not before.has(item))
}

// Rules 1 and 4 in NOTES.md: no item passes more than the limit, and a held one passes none.
pub spec fn limits_moves<T: Exact + Equal>(before: [T], after: [T], held: [T], limit: Int) -> Bool {
  every item in before {
    passes(before, after, item) <= if held.has(item) { 0 } else { limit }
  }
}

// Rule 4: a held item stays in its row.
pub spec fn keeps_held_rows<T: Exact + Equal>(before: [T], after: [T], held: [T]) -> Bool {
  every row, item in before {
    if held.has(item) { row < after.size and after[row] == item }
  }
}

// Rule 2: a pair that's in its wanted order stays in it.
pub spec fn keeps_right_pairs<T: Exact + Equal>(before: [T], after: [T], wanted: [T]) -> Bool {
  every a in before {
    every b in before {
      if is_above(before, a, b) and is_above(wanted, a, b) { is_above(after, a, b) }
    }
  }
}

// Rule 5: only wanted items arrive, only those that aren't wanted or held leave, and within the
// limit.
pub spec fn limits_changes<T: Exact + Equal>(
  before: [T],
  after: [T],
  wanted: [T],
  held: [T],
  limit: Int,
) -> Bool {
  has_no_repeats(after)
    and (every item in after { before.has(item) or wanted.has(item) })
    and (every item in before { after.has(item) or not (wanted.has(item) or held.has(item)) })
    and turnover(before, after) <= limit
}
