// Facts about lists that several proofs use.

import ../rules { has_no_repeats, is_part_of }

pub proof fn filter_gives_part(order: [Size], keeps: fn(Size) -> Bool) {
  require has_no_repeats(order)
  decreases order.size

  claim has_no_repeats(order.filter(keeps))
  claim is_part_of(order.filter(keeps), order)

  if order.last() is some(last) {
    spec rest = order[..order.size - 1]
    filter_gives_part(rest, keeps)
  }
}

pub proof fn filter_keeps_count(
  order: [Size],
  keeps: fn(Size) -> Bool,
  is_counted: fn(Size) -> Bool,
) {
  require every id in order { keeps(id) or not is_counted(id) }
  decreases order.size
  claim order.filter(keeps).count(is_counted) == order.count(is_counted)

  if order.size > 0 {
    filter_keeps_count(order[..order.size - 1], keeps, is_counted)
  }
}

pub proof fn permutation_has_no_repeats(a: [Size], b: [Size]) {
  require is_permutation(a, b), has_no_repeats(b)
  claim has_no_repeats(a)
}

pub proof fn count_members<T: Exact + Equal>(order: [T], members: [T]) {
  require has_no_repeats(order), has_no_repeats(members), every item in members { order.has(item) }
  claim order.count(item => members.has(item)) == members.size

  spec found = order.filter(item => members.has(item))
  pigeonhole(found, item => item, members)
  pigeonhole(members, item => item, found)
}

pub proof fn same_items_same_count<T: Exact + Equal>(a: [T], b: [T], is_counted: fn(T) -> Bool) {
  require has_no_repeats(a), has_no_repeats(b)
  require (every item in a { b.has(item) }), every item in b { a.has(item) }
  claim a.size == b.size and a.count(is_counted) == b.count(is_counted)

  pigeonhole(a, item => item, b)
  pigeonhole(b, item => item, a)
  pigeonhole(a.filter(is_counted), item => item, b.filter(is_counted))
  pigeonhole(b.filter(is_counted), item => item, a.filter(is_counted))
}
