#!/bin/sh
# Adds the package to a new program, as README.md says to, and releases that program.
#
# An importer proves the package's claims again. It doesn't get proofs/found/ or this machine's
# cache, so a proof that passes in this folder can still fail there and stop the release.
set -eu

package=$PWD
work=$(mktemp -d)
trap 'rm -rf "$work"' EXIT
export STET_CACHE="$work/cache"

# Prints the nth block of README.md that's in this language.
readme_block() {
  awk -v start="\`\`\`$1" -v n="$2" '/^```/ { on = $0 == start && ++seen == n; next } on' \
    "$package/README.md"
}

stet new "$work/user" tool empty
cd "$work/user"
stet add "$package" lists/reorder

for example in 1 2 3; do
  readme_block stet $example > src/main.stet
  stet release
  out/main > "$work/printed"
  readme_block text $example | diff - "$work/printed"
done

# The proofs are made for each type of item, and must be enough for a caller's own claims.
cat > src/main.stet <<'STET'
must not panic
must terminate

import lists/reorder { Limits }

data Player { team: Text, number: Int }
type Row = header | entry(Int)

fn check<T: Key + Copy + Owned>(a: T, b: T) -> Bool {
  claim if a != b { result }

  limits = Limits { moves: 1, changes: 1 }
  step = reorder.next_step([a], [b, a], limits, held: [a]) catch _ { return false }
  all = reorder.series([a, b], [b, a], limits) catch _ { return false }
  joined = reorder.series([a], [b, a], limits, held: [b]) catch _ { return false }
  step.order[0] == a and all.ending is :settled and joined.ending is :settled
}

// Both the pattern and the claim depend on Limits having just these two fields.
fn settles(limits: Limits) -> Bool {
  claim if limits.moves > 0 and limits.changes > 0 { result }

  Limits { moves, changes } = limits
  all = reorder.series<Int>([1, 2], [3, 1], limits) catch _ { return false }
  all.ending is :settled or moves == 0 or changes == 0
}

// With nothing held, a series settles whatever its range, if it has the changes to replace an item.
fn is_unblocked(
  current: [Int],
  wanted: [Int],
  limits: Limits,
  held: [Int],
  over: reorder.Limit?,
  under: reorder.Limit?,
) -> Bool {
  claim if reorder.is_free(limits, held) and (limits.changes >= 2 or over != 0 or under != 0) {
    result
  }

  all = reorder.series(current, wanted, limits, held, over, under) catch _ { return true }
  all.ending is :settled
}

fn keeps_its_rows(current: [Int], wanted: [Int]) -> Bool {
  claim if current.size == wanted.size { result }

  limits = Limits { moves: 1, changes: 2 }
  all = reorder.series(current, wanted, limits, over: 0, under: 0) catch _ { return true }
  all.ending is :settled and all.orders.all(order => order.size == wanted.size)
}

fn main() -> u8 {
  passed = settles(Limits { moves: 1, changes: 1 })
    and is_unblocked([1, 2], [3, 1], Limits { moves: 1, changes: 2 }, [], 0, 0)
    and keeps_its_rows([1, 2], [3, 1])
    and check<Int>(1, 2)
    and check<Row>(:header, :entry(1))
    and check(Player { team: "red", number: 7 }, Player { team: "blue", number: 7 })
  if passed { 0 } else { 1 }
}
STET
stet release
out/main
