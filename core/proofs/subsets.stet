part of subsets

proof fn triangle_is_pascals() {
  claim every n in 1..65 {
    every k in 1..65 { choose(n, k) == choose(n - 1, k - 1) + choose(n - 1, k) }
  }

  claim every n in 0..65 { choose(n, 0) == 1 }
  claim every k in 1..65 { choose(0, k) == 0 }
}

pub proof fn binomials_add(n: Int, k: Int) {
  require 1 <= n <= 64, 0 <= k <= 64
  claim binomial(n, k) == binomial(n - 1, k - 1) + binomial(n - 1, k)

  triangle_is_pascals()
}

pub proof fn binomial_edges(n: Int, k: Int) {
  require 0 <= n <= 64
  claim (binomial(n, k) > 0) == (0 <= k <= n), if k == 0 or k == n { binomial(n, k) == 1 }
  decreases n

  if n > 0 and 0 < k <= 64 {
    binomials_add(n, k)
    binomial_edges(n - 1, k - 1)
    binomial_edges(n - 1, k)
  } else {
    triangle_is_pascals()
  }
}

pub proof fn choose_is_binomial(n: Count, k: Count) { claim choose(n, k) == binomial(n, k) }

// How a pool splits into its lowest card and the others.
pub proof fn lowest_splits(pool: Cards, subset: Cards) {
  require pool != 0

  (card, others) = (lowest_of(pool), without_lowest(pool))
  claim card & others == 0, card | others == pool, card.count_ones() == 1
  claim pool.count_ones() == others.count_ones() + 1
  claim subset & card == 0 or subset & card == card
  claim (subset & pool).count_ones() == (subset & others).count_ones() + Int(subset & card != 0)
}

proof fn rank_unfolds(pool: Cards, subset: Cards) {
  require pool != 0

  others = pool & (pool - 1)
  claim rank(pool, subset)
    == rank(others, subset)
      + if subset & pool & ~others == 0 {
        0
      } else {
        choose(others.count_ones(), (subset & pool).count_ones())
      }

  prove others == without_lowest(pool) and subset & pool & ~others == subset & lowest_of(pool)
  choose_is_binomial(others.count_ones(), (subset & pool).count_ones())
  unfold rank(pool, subset)
}

pub proof fn rank_is_in_range(pool: Cards, subset: Cards) {
  claim rank(pool, subset) < binomial(pool.count_ones(), (subset & pool).count_ones())
  decreases pool

  if pool != 0 {
    lowest_splits(pool, subset)
    rank_is_in_range(without_lowest(pool), subset)
    binomials_add(pool.count_ones(), (subset & pool).count_ones())
  }
}

// No two subsets of one size have the same rank, since each is found again from its own.
pub proof fn subset_comes_back(pool: Cards, subset: Cards) {
  size = (subset & pool).count_ones()
  claim subset_at(pool, size, rank(pool, subset)) == subset & pool

  decreases pool

  unfold rank(pool, subset)
  unfold subset_at(pool, size, rank(pool, subset))
  if pool != 0 {
    lowest_splits(pool, subset)
    rank_is_in_range(without_lowest(pool), subset)
    subset_comes_back(without_lowest(pool), subset)
    prove subset & pool == (subset & lowest_of(pool)) | (subset & without_lowest(pool))
  }
}

proof fn rank_reads_pool(pool: Cards, a: Cards, b: Cards) {
  require a & pool == b & pool
  claim rank(pool, a) == rank(pool, b)
  decreases pool

  if pool != 0 {
    prove a & lowest_of(pool) == b & lowest_of(pool)
    rank_reads_pool(without_lowest(pool), a, b)
  }
}

// Every rank has a subset.
pub proof fn rank_comes_back(pool: Cards, size: Int, wanted: Int) {
  require 0 <= wanted < binomial(pool.count_ones(), size)

  subset = subset_at(pool, size, wanted)
  claim subset & ~pool == 0, subset.count_ones() == size, rank(pool, subset) == wanted

  decreases pool

  binomial_edges(pool.count_ones(), size)
  unfold subset_at(pool, size, wanted)
  unfold rank(pool, subset)
  if pool != 0 {
    (card, others) = (lowest_of(pool), without_lowest(pool))
    without = binomial(others.count_ones(), size)
    lowest_splits(pool, subset)
    binomials_add(pool.count_ones(), size)
    if wanted < without {
      rank_comes_back(others, size, wanted)
      card_is_passed(pool, card, others, subset)
    } else {
      rest = subset_at(others, size - 1, wanted - without)
      rank_comes_back(others, size - 1, wanted - without)
      card_is_taken(pool, card, others, rest, subset)
      rank_reads_pool(others, subset, rest)
    }
  }
}

proof fn card_is_passed(pool: Cards, card: Cards, others: Cards, subset: Cards) {
  require card & others == 0, card | others == pool, subset & ~others == 0
  claim subset & card == 0, subset & ~pool == 0
}

proof fn card_is_taken(pool: Cards, card: Cards, others: Cards, rest: Cards, subset: Cards) {
  require card & others == 0, card | others == pool, rest & ~others == 0, subset == card | rest
  claim subset & ~pool == 0, subset & pool == subset, subset & card == card
  claim subset & others == rest & others
  claim subset.count_ones() == card.count_ones() + rest.count_ones()

  counts_add(card, rest, subset)
}

// How many of the first subsets of this size lack the card.
pub spec fn subsets_without(pool: Cards, size: Int, card: Cards, count: Int) -> Int {
  opaque
  if count <= 0 {
    0
  } else {
    subsets_without(pool, size, card, count - 1) + Int(subset_at(pool, size, count - 1) & card == 0)
  }
}

proof fn part_is_in_pool(card: Cards, others: Cards, part: Cards) {
  require part & ~others == 0
  claim part & ~(card | others) == 0, (card | part) & ~(card | others) == 0
}

proof fn subset_is_in_pool(pool: Cards, size: Int, wanted: Int) {
  claim subset_at(pool, size, wanted) & ~pool == 0
  decreases pool

  if pool != 0 {
    others = without_lowest(pool)
    lowest_splits(pool, 0)
    subset_is_in_pool(others, size, wanted)
    subset_is_in_pool(others, size - 1, wanted - binomial(others.count_ones(), size))
    part_is_in_pool(lowest_of(pool), others, subset_at(others, size, wanted))
  }
}

proof fn subsets_split(pool: Cards, size: Int, card: Cards, count: Int) {
  require pool != 0, count >= 0

  others = without_lowest(pool)
  without = binomial(others.count_ones(), size)
  claim if lowest_of(pool) & card == 0 {
    subsets_without(pool, size, card, count)
      == subsets_without(others, size, card, min(count, without))
        + subsets_without(others, size - 1, card, count - without)
  }

  claim if lowest_of(pool) == card {
    subsets_without(pool, size, card, count) == min(count, without)
  }

  if count > 0 {
    subsets_split(pool, size, card, count - 1)
    subset_is_in_pool(others, size, count - 1)
    card_is_missed(
      lowest_of(pool),
      others,
      subset_at(others, size, count - 1),
      subset_at(others, size - 1, count - 1 - without),
      card,
    )
  }
}

proof fn card_is_missed(lowest: Cards, others: Cards, first: Cards, second: Cards, card: Cards) {
  require lowest != 0, lowest & others == 0, first & ~others == 0
  claim if lowest & card == 0 { (lowest | second) & card == second & card }
  claim if lowest == card { first & card == 0 and (lowest | second) & card != 0 }
}

proof fn subsets_lack_card(pool: Cards, size: Int, card: Cards) {
  require card.count_ones() == 1, pool & card != 0, size <= 64

  width = pool.count_ones()
  claim subsets_without(pool, size, card, binomial(width, size)) == binomial(width - 1, size)

  decreases pool

  if size >= 0 {
    others = without_lowest(pool)
    lowest_splits(pool, card)
    binomials_add(width, size)
    subsets_split(pool, size, card, binomial(width, size))
    counts_add(card & lowest_of(pool), card & ~lowest_of(pool), card)
    if lowest_of(pool) & card == 0 {
      prove others & card != 0
      subsets_lack_card(others, size, card)
      subsets_lack_card(others, size - 1, card)
      binomials_add(width - 1, size)
    } else {
      prove lowest_of(pool) == card by { cards.no_cards(card & ~lowest_of(pool)) }
    }
  }
}

proof fn binomials_step(n: Int, k: Int) {
  require 1 <= n <= 64, 0 <= k <= 64
  claim n * binomial(n - 1, k) == (n - k) * binomial(n, k)

  binomials_add(n, k)
  binomial_edges(n - 1, k)
  if n > 1 and k > 0 {
    binomials_step(n - 1, k)
    binomials_step(n - 1, k - 1)
  }
}

// Each of a pool's cards is left out of its fair share of the subsets of one size.
pub proof fn subsets_are_fair(pool: Cards, size: Int, card: Cards) {
  require card.count_ones() == 1, pool & card != 0, 0 <= size <= 64

  width = pool.count_ones()
  claim width * subsets_without(pool, size, card, binomial(width, size))
    == (width - size) * binomial(width, size)

  subsets_lack_card(pool, size, card)
  binomials_step(width, size)
}
