test choose {
  0, 0   => 1
  3, 4   => 0
  52, 5  => 2_598_960
  52, 13 => 635_013_559_600
  64, 32 => 1_832_624_140_942_590_534
}

test "each subset of a small pool has its own rank, and no rank is skipped" {
  pool: Cards = 0x8000_0100_0001_2a93
  var ranks = Set<(Int, u64)>(), subset = pool
  loop {
    size = subset.count_ones()
    rank = rank_of(pool, subset)
    expect rank < choose(10, size)
    expect subset_at(pool, size, rank) == subset
    ranks.add((size, rank))
    if subset == 0 { break }
    subset = (subset - 1) & pool
  }

  expect ranks.size == 1024
}

test "a subset is found again from its rank" (gaps: u64, picks: u64) {
  for pool in [gaps, ~gaps] {
    for subset in [pool & picks, pool & ~picks, pool & (picks *% 0x9e37_79b9_7f4a_7c15)] {
      expect subset_at(pool, subset.count_ones(), rank_of(pool, subset)) == subset
    }
  }
}

test "the first and last halves of a full deck" {
  expect subset_at(u64.max_value(), 32, 0) == 0xffff_ffff_0000_0000
  expect subset_at(u64.max_value(), 32, choose(64, 32) - 1) == 0xffff_ffff
}
