// Numbers the ways to choose some cards from a pool. A subset's rank is the sum, over its cards, of
// choose(the pool's cards above this one, the subset's cards from this one up).
part proofs/subsets

must only panic explicitly

import u128 { U128 }
import ./cards { Cards, Count, counts_add }

// Pascal's triangle. Its largest entry, choose(64, 32), is under 2^61.
const triangle = make_triangle()

fn make_triangle() -> [[u64; 65]; 65] {
  var rows = [[u64(0); 65]; 65]
  for n in 0..=64 {
    rows[n][0] = 1
    for k in 1..=n { rows[n][k] = rows[n - 1][k - 1] + rows[n - 1][k] }
  }

  rows
}

// The number of ways to choose k cards from n.
pub inline fn choose(n: Count, k: Count) -> u64 { triangle[n][k] }

// The same for proofs, which needn't see the table.
pub spec fn binomial(n: Int, k: Int) -> Int {
  opaque

  claim 0 <= result < 1 << 64

  if 0 <= n <= 64 and 0 <= k <= 64 { Int(choose(n, k)) } else { 0 }
}

// The rank of the pool's cards that are in the subset. Subsets that lack the pool's lowest card
// come before those that have it.
pub spec fn rank(pool: Cards, subset: Cards) -> Int {
  opaque

  claim result >= 0
  decreases pool

  if pool == 0 { return 0 }
  others = without_lowest(pool)
  passed = if subset & lowest_of(pool) == 0 {
    0
  } else {
    binomial(others.count_ones(), (subset & pool).count_ones())
  }

  passed + rank(others, subset)
}

pub spec fn without_lowest(cards: Cards) -> Cards {
  claim result < cards or cards == 0

  cards & (cards -% 1)
}

pub spec fn lowest_of(cards: Cards) -> Cards { cards & ~(cards -% 1) }

// Returns the subset's rank among the pool's subsets of the same size.
pub fn rank_of(pool: Cards, subset: Cards) -> u64 {
  require subset & ~pool == 0
  claim result == rank(pool, subset)

  proof rank_is_in_range(pool, subset)
  var found: u64 = 0, rest = pool
  while rest & subset != 0 {
    invariant found + rank(rest, subset) == rank(pool, subset)
    decreases rest

    others = rest & (rest - 1)
    passed = choose(others.count_ones(), (subset & rest).count_ones())
    proof rank_unfolds(rest, subset)
    found += if subset & rest & ~others == 0 { 0 } else { passed }
    rest = others
  }

  proof rank_is_in_range(rest, subset)
  proof binomial_edges(rest.count_ones(), 0)
  found
}

// The subset of the pool that has this size and rank.
pub spec fn subset_at(pool: Cards, size: Int, wanted: Int) -> Cards {
  opaque

  decreases pool

  if pool == 0 { return 0 }
  others = without_lowest(pool)
  without = binomial(others.count_ones(), size)
  if wanted < without { return subset_at(others, size, wanted) }
  lowest_of(pool) | subset_at(others, size - 1, wanted - without)
}

// Returns the quotient and the remainder. An i128's own `/` and `%` would each be a call.
pub inline fn divide(number: i128, by: u64) -> (i128, u64) {
  require number >= 0, by > 0
  claim result.0 >= 0, result.1 < by, Int(result.0) * by + result.1 == Int(number)

  U128 { high, low } = u128.wrap(number)
  (high_quotient, carry) = if high < by { (u64(0), high) } else { (high / by, high % by) }
  (low_quotient, remainder) = carry.div_wide(low, by)
  (U128 { high: high_quotient, low: low_quotient }.wrap_to_i128(), remainder)
}
