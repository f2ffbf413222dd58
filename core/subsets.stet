// Numbers the ways to choose some cards from a pool. A subset's rank is the sum, over its cards, of
// choose(the pool's cards above this one, the subset's cards from this one up).
import masks
import ./cards { Cards, Count }

// Pascal's triangle. Its largest entry, choose(64, 32), is under 2^61.
const triangle = make_triangle()

fn make_triangle() -> [[u64; 65]; 65] {
  var rows = [[u64(0); 65]; 65]
  for n in 0..=64 {
    rows[n][0] = 1
    for k in 1..=n { rows[n][k] = rows[n - 1][k - 1] + rows[n - 1][k] }
  }

  rows
}

// The number of ways to choose k cards from n.
pub inline fn choose(n: Count, k: Count) -> u64 { triangle[n][k] }

// Returns the subset's rank among the pool's subsets of the same size.
pub fn rank_of(pool: Cards, subset: Cards) -> u64 {
  require subset & ~pool == 0

  var rank: u64 = 0, rest = subset
  while rest != 0 {
    above = ~(rest ^ (rest - 1))
    rank += choose((pool & above).count_ones(), rest.count_ones())
    rest &= above
  }

  rank
}

// Returns the subset of this size that has this rank.
pub fn subset_at(pool: Cards, size: Count, rank: u64) -> Cards {
  require rank < choose(pool.count_ones(), size)

  var subset: Cards = 0, rest = pool, wanted: Int = size, rank_left = rank
  for above in reverse 0..pool.count_ones() {
    without_card = choose(above, wanted)
    after = masks.clear_first_set_bit(rest)

    // Whether a card is taken is a coin toss, so this is a mask, where a branch would be
    // mispredicted.
    is_taken = rank_left >= without_card
    if_taken = u64(0) -% u64(is_taken)
    subset |= (rest ^ after) & if_taken
    rank_left -= without_card & if_taken
    wanted -= Int(is_taken)
    rest = after
  }

  subset
}
