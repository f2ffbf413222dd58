part of subsets

proof fn triangle_is_pascals() {
  claim every n in 1..65 {
    every k in 1..65 { choose(n, k) == choose(n - 1, k - 1) + choose(n - 1, k) }
  }

  claim every n in 0..65 {
    every k in 0..65 {
      (choose(n, k) == 0) == (k > n) and (choose(n, k) == 1 or (k != 0 and k != n))
    }
  }
}

pub proof fn binomials_add(n: Int, k: Int) {
  require 1 <= n <= 64, 0 <= k <= 64
  claim binomial(n, k) == binomial(n - 1, k - 1) + binomial(n - 1, k)

  triangle_is_pascals()
  unfold binomial(n, k)
  unfold binomial(n - 1, k - 1)
  unfold binomial(n - 1, k)
}

pub proof fn binomial_edges(n: Int, k: Int) {
  require 0 <= n <= 64
  claim (binomial(n, k) > 0) == (0 <= k <= n), if k == 0 or k == n { binomial(n, k) == 1 }

  triangle_is_pascals()
  unfold binomial(n, k)
}

pub proof fn choose_is_binomial(n: Count, k: Count) { claim choose(n, k) == binomial(n, k) }

// How a pool splits into its lowest card and the others.
pub proof fn lowest_splits(pool: Cards, subset: Cards) {
  require pool != 0

  (card, others) = (lowest_of(pool), without_lowest(pool))
  claim card & others == 0, card | others == pool, card.count_ones() == 1
  claim pool.count_ones() == others.count_ones() + 1
  claim subset & card == 0 or subset & card == card
  claim (subset & pool).count_ones() == (subset & others).count_ones() + Int(subset & card != 0)

  prove card.count_ones() == 1
  counts_add(card, others, pool)
  prove subset & card == 0 or subset & card == card by bits
  counts_add(subset & card, subset & others, subset & pool)
}

proof fn rank_unfolds(pool: Cards, subset: Cards) {
  require pool != 0

  others = pool & (pool - 1)
  claim rank(pool, subset)
    == rank(others, subset)
      + if subset & pool & ~others == 0 {
        0
      } else {
        choose(others.count_ones(), (subset & pool).count_ones())
      }

  prove others == without_lowest(pool) and subset & pool & ~others == subset & lowest_of(pool)
  choose_is_binomial(others.count_ones(), (subset & pool).count_ones())
  unfold rank(pool, subset)
}

pub proof fn rank_is_in_range(pool: Cards, subset: Cards) {
  claim rank(pool, subset) < binomial(pool.count_ones(), (subset & pool).count_ones())
  decreases pool

  unfold rank(pool, subset)
  if pool == 0 {
    binomial_edges(0, 0)
  } else {
    lowest_splits(pool, subset)
    rank_is_in_range(without_lowest(pool), subset)
    binomials_add(pool.count_ones(), (subset & pool).count_ones())
  }
}

// No two subsets of one size have the same rank, since each is found again from its own.
pub proof fn subset_comes_back(pool: Cards, subset: Cards) {
  size = (subset & pool).count_ones()
  claim subset_at(pool, size, rank(pool, subset)) == subset & pool

  decreases pool

  unfold rank(pool, subset)
  unfold subset_at(pool, size, rank(pool, subset))
  if pool != 0 {
    lowest_splits(pool, subset)
    rank_is_in_range(without_lowest(pool), subset)
    subset_comes_back(without_lowest(pool), subset)
    prove subset & pool == (subset & lowest_of(pool)) | (subset & without_lowest(pool))
  }
}

proof fn rank_reads_pool(pool: Cards, a: Cards, b: Cards) {
  require a & pool == b & pool
  claim rank(pool, a) == rank(pool, b)
  decreases pool

  unfold rank(pool, a)
  unfold rank(pool, b)
  if pool != 0 {
    prove a & lowest_of(pool) == b & lowest_of(pool)
    rank_reads_pool(without_lowest(pool), a, b)
  }
}

// Every rank has a subset.
pub proof fn rank_comes_back(pool: Cards, size: Int, wanted: Int) {
  require 0 <= wanted < binomial(pool.count_ones(), size)

  subset = subset_at(pool, size, wanted)
  claim subset & ~pool == 0, subset.count_ones() == size, rank(pool, subset) == wanted

  decreases pool

  binomial_edges(pool.count_ones(), size)
  unfold subset_at(pool, size, wanted)
  unfold rank(pool, subset)
  if pool != 0 {
    (card, others) = (lowest_of(pool), without_lowest(pool))
    without = binomial(others.count_ones(), size)
    lowest_splits(pool, subset)
    binomials_add(pool.count_ones(), size)
    if wanted < without {
      rank_comes_back(others, size, wanted)
      prove subset & card == 0 and subset & ~pool == 0
    } else {
      rest = subset_at(others, size - 1, wanted - without)
      rank_comes_back(others, size - 1, wanted - without)
      prove subset & pool == subset and subset & others == rest & others and subset & card == card
      counts_add(card, rest, subset)
      rank_reads_pool(others, subset, rest)
    }
  }
}
