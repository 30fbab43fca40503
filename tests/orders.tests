// Helpers that the other tests here use to read and to make orders.

pub fn row_in(order: [Int], item: Int) -> Size { order.find(item) else panic("it's listed") }

// Whether both are listed, and `a` comes first.
pub fn is_above(order: [Int], a: Int, b: Int) -> Bool {
  order.find(a) is some(row_a) and order.find(b) is some(row_b) and row_a < row_b
}

// The items that are in both orders, and have changed sides with this one.
pub fn passed_by(item: Int, before: [Int], after: [Int]) -> List<Int> {
  (was_above, row) = (before[..row_in(before, item)], after.find(item) else return [])
  before.filter(other => after.find(other) is some(at) and (at < row) != was_above.has(other))
}

// Every order of exactly these items.
pub fn permutations(items: [Int]) -> List<List<Int>> {
  if items.is_empty() { return [[]] }
  items.flat_map(first => {
    permutations(items.filter(item => item != first)).map(rest => [first].list() + rest)
  })
}

// Every choice of these items, in their order. The first is the empty one.
pub fn subsets(items: [Int]) -> List<List<Int>> {
  var choices: List<List<Int>> = [[]]
  for item in items { choices.append(choices.map(choice => choice + [item])) }

  choices
}
