import ./subsets { rank_of }

// The pool's lowest card is the pattern's highest bit.
fn subset_at(pool: Cards, size: Count, number: u64) -> Cards {
  pattern = pattern_at(u8(pool.count_ones()), u8(size), number, proof_only(0))
  var subset: Cards = 0, above = 0
  for card in reverse 0..64 {
    if (pool >> card) & 1 == 0 { continue }
    subset |= ((pattern >> above) & 1) << card
    above += 1
  }

  subset
}

test "each subset of a small pool has its own rank, and no rank is skipped" {
  pool: Cards = 0x8000_0100_0001_2a93
  var ranks = Set<(Int, u64)>(), subset = pool
  loop {
    size = subset.count_ones()
    number = rank_of(pool, subset)
    expect number < choose(10, size)
    expect subset_at(pool, size, number) == subset
    ranks.add((size, number))
    if subset == 0 { break }
    subset = (subset - 1) & pool
  }

  expect ranks.size == 1024
}

test "a subset is found again from its rank" (gaps: u64, picks: u64) {
  for pool in [gaps, ~gaps] {
    for subset in [pool & picks, pool & ~picks, pool & (picks *% 0x9e37_79b9_7f4a_7c15)] {
      expect subset_at(pool, subset.count_ones(), rank_of(pool, subset)) == subset
    }
  }
}

test "the first and last ranks of 32 cards from 64 are the deck's two halves" {
  expect subset_at(u64.max_value(), 32, 0) == 0xffff_ffff_0000_0000
  expect subset_at(u64.max_value(), 32, choose(64, 32) - 1) == 0xffff_ffff
}

test "the first and last ranks, and some between, come back, for every width and size" {
  for width in low_bits + 1..=64 {
    pool = u64.max_value() >> (64 - width)
    for size in 0..=width {
      last = choose(width, size) - 1
      start = min(choose(width - 1, size), last)
      for number in [0, start - min(start, 1), start, last / 3, last] {
        expect rank_of(
          pool,
          pattern_at(u8(width), u8(size), number, proof_only(0)).reverse_bits() >> (64 - width),
        ) == number
      }
    }
  }
}
