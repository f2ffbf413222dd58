// Numbers the ways to choose some cards from a pool. A subset's rank is the sum, over its cards, of
// choose(the card's position in the pool from 0, its position in the subset from 1).
import ./cards { Cards, Count }

// Pascal's triangle. Its largest entry, choose(64, 32), is under 2^61.
const triangle = make_triangle()

fn make_triangle() -> [[u64; 65]; 65] {
  var rows = [[u64(0); 65]; 65]
  for n in 0..=64 {
    rows[n][0] = 1
    for k in 1..=n { rows[n][k] = rows[n - 1][k - 1] + rows[n - 1][k] }
  }

  rows
}

// The number of ways to choose k cards from n.
pub inline fn choose(n: Count, k: Count) -> u64 { triangle[n][k] }

// Returns the subset's rank among the pool's subsets of the same size.
pub fn rank_of(pool: Cards, subset: Cards) -> u64 {
  require subset & ~pool == 0

  var rank: u64 = 0, rest = subset, size = 0
  while rest != 0 {
    below = (rest - 1) & ~rest
    size += 1
    rank += choose((pool & below).count_ones(), size)
    rest &= rest - 1
  }

  rank
}

// Returns the subset of this size that has this rank.
pub fn subset_at(pool: Cards, size: Count, rank: u64) -> Cards {
  require rank < choose(pool.count_ones(), size)

  var subset: Cards = 0, rest = pool, wanted = size, rank_left = rank
  for position in reverse 0..pool.count_ones() {
    top = u64(1) << (63 - rest.leading_zeros())
    without_top = choose(position, wanted)
    if rank_left >= without_top {
      subset |= top
      rank_left -= without_top
      wanted -= 1
    }

    rest ^= top
  }

  subset
}
