part of patterns

// What these bits of a pattern add to its rank, if it has `lower` more below them.
spec fn rank_above(bits: u64, lower: Int) -> Int {
  claim result >= 0
  decreases bits

  if bits == 0 { return 0 }
  top = bits.bit_width() - 1
  binomial(top, bits.count_ones() + lower) + rank_above(bits ^ (u64(1) <<% top), lower)
}

// The pattern's bits from this one up have been found.
spec fn Search.is_at(self, pattern: u64, bit: Int) -> Bool {
  opaque
  rest = pattern & low_mask(bit)
  @found == pattern & ~low_mask(bit)
    and @wanted == rest.count_ones()
    and @rank == rank_above(rest, 0)
}

spec fn byte_above(pattern: u64, below: Int) -> Int {
  require 0 <= below < 64

  Int((pattern >> below) & 255)
}

spec fn is_listed(
  patterns: [u16; 1 << low_bits],
  starts: [u16; low_bits + 1],
  pattern: u64,
) -> Bool {
  opaque
  size = pattern.count_ones()
  size <= low_bits
    and starts[size] + rank_above(pattern, 0) < 1 << low_bits
    and patterns[starts[size] + rank_above(pattern, 0)] == pattern
}

// The patterns of this size that have this byte above their `below` low bits have these ranks.
spec fn is_start(start: Int, next: Int, below: Int, size: Int, byte: Int) -> Bool {
  opaque

  require 0 <= byte < 256, 0 <= below < 64

  lower = size - u64(byte).count_ones()
  next == start + binomial(below, lower)
    and (next == start or start == rank_above(u64(byte) <<% below, lower))
}

spec fn ByteTable.is_for(self, below: Int, size: Int) -> Bool {
  opaque
  0 <= below < 64
    and (max(@starts[256], 1) - 1) >> @shift < 1 << guide_bits
    and (every high in 0..1 << guide_bits { @starts[@guide[high]] <= u64(high) <<% @shift })
    and every byte in 0..256 {
      is_start(@starts[byte], @starts[byte + 1], below, size, byte)
    }
}

proof fn top_bit_adds(bit: Int, rest: u64, lower: Int) {
  require 0 <= bit < 64, fits_in(rest, bit)

  bits = rest | (u64(1) <<% bit)
  claim bits.count_ones() == rest.count_ones() + 1, fits_in(bits, bit + 1), fits_in(rest, bit + 1)
  claim rank_above(bits, lower)
    == binomial(bit, rest.count_ones() + 1 + lower) + rank_above(rest, lower)

  prove bits.bit_width() == bit + 1 and bits ^ (u64(1) <<% bit) == rest by bits
  counts_add(rest, u64(1) <<% bit, bits)
}

// A subset's pattern has its size and its rank.
pub proof fn pattern_is_ranked(pool: Cards, subset: Cards) {
  claim is_ranked(
    pattern_of(pool, subset),
    pool.count_ones(),
    (subset & pool).count_ones(),
    rank(pool, subset),
  )
  decreases pool

  unfold pattern_of(pool, subset)
  unfold rank(pool, subset)
  if pool != 0 {
    others = without_lowest(pool)
    lowest_splits(pool, subset)
    pattern_is_ranked(others, subset)
    unfold is_ranked(
      pattern_of(others, subset),
      others.count_ones(),
      (subset & others).count_ones(),
      rank(others, subset),
    )
    top_bit_adds(others.count_ones(), pattern_of(others, subset), 0)
  }

  unfold is_ranked(
    pattern_of(pool, subset),
    pool.count_ones(),
    (subset & pool).count_ones(),
    rank(pool, subset),
  )
}

pub proof fn ranked_fits(pattern: u64, width: Int, size: Int, number: Int, wider: Int) {
  require is_ranked(pattern, width, size, number), 0 <= width <= wider <= 64
  claim is_ranked(pattern, wider, size, number), fits_in(pattern, width)

  prove fits_in(pattern, wider) by bits
}

proof fn low_bits_split(bits: u64, bit: Int) {
  require 0 <= bit < 64

  rest = bits & low_mask(bit)
  claim fits_in(rest, bit)
  claim bits & low_mask(bit + 1)
    == if has_bit(bits, bit) { rest | (u64(1) <<% bit) } else { rest } by bits
  claim bits & ~low_mask(bit)
    == (bits & ~low_mask(bit + 1)) | (u64(has_bit(bits, bit)) <<% bit) by bits
}

proof fn pattern_rank_is_in_range(pattern: u64, width: Int) {
  require 0 <= width <= 64, fits_in(pattern, width)
  claim rank_above(pattern, 0) < binomial(width, pattern.count_ones())
  decreases width

  if width > 0 {
    rest = pattern & low_mask(width - 1)
    low_bits_split(pattern, width - 1)
    prove pattern & low_mask(width) == pattern
    pattern_rank_is_in_range(rest, width - 1)
    top_bit_adds(width - 1, rest, 0)
    binomials_add(width, pattern.count_ones())
  }
}

proof fn ranks_add(high: u64, low: u64, width: Int) {
  require 0 <= width < 64, fits_in(low, width), high & low_mask(width) == 0
  claim rank_above(high | low, 0) == rank_above(high, low.count_ones()) + rank_above(low, 0)
  claim (high | low).count_ones() == high.count_ones() + low.count_ones()
  decreases high

  counts_add(high, low, high | low)
  if high != 0 {
    top = u64(1) <<% (high.bit_width() - 1)
    bit = high.bit_width() - 1
    rest = high ^ top
    prove rest < high and high == rest | top and fits_in(rest, bit) by bits
    prove rest & low_mask(width) == 0 and bit >= width by bits
    prove fits_in(rest | low, bit) by bits
    prove high | low == (rest | low) | top
    ranks_add(rest, low, width)
    top_bit_adds(bit, rest | low, 0)
  }
}

proof fn top_bit_splits(pattern: u16) {
  (size, top) = (pattern.count_ones(), max(u64(pattern).bit_width() - 1, 0))
  claim size <= low_bits, u64(pattern).count_ones() == size, top < low_bits
  claim if pattern != 0 {
    0 <= Int(pattern) ^ (1 << top) < pattern
      and rank_above(pattern, 0)
        == choose(top, size) + rank_above(u64(Int(pattern) ^ (1 << top)), 0)
  }

  if pattern != 0 {
    prove Int(pattern) ^ (1 << top) == u64(pattern) ^ (u64(1) <<% top) by bits
  }
}

proof fn search_starts(pattern: u64, width: SmallCount, size: SmallCount, number: u64) {
  require is_ranked(pattern, width, size, number)

  search = Search { wanted: size, rank: number }
  claim every bit in Int(width)..65 { search.is_at(pattern, bit) }

  prove every bit in Int(width)..65 { search.is_at(pattern, bit) } by {
    ranked_fits(pattern, width, size, number, bit)
    prove pattern & low_mask(bit) == pattern
  }
}

proof fn bit_is_found(search: Search, pattern: u64, bit: Int) {
  require 0 <= bit < 64, search.is_at(pattern, bit + 1)

  without = binomial(bit, search.wanted)
  is_set = search.rank >= without
  claim search.wanted <= 64,
    search.wanted >= Int(is_set),
    without == choose(bit, Int(search.wanted))
  claim Search {
    found: search.found | (u64(is_set) <<% bit),
    wanted: search.wanted - u64(is_set),
    rank: if is_set { search.rank - u64(without) } else { search.rank },
  }.is_at(pattern, bit)

  unfold search.is_at(pattern, bit + 1)
  rest = pattern & low_mask(bit)
  low_bits_split(pattern, bit)
  top_bit_adds(bit, rest, 0)
  pattern_rank_is_in_range(rest, bit)
}

proof fn starts_rise(table: ByteTable, below: Int, size: Int, byte: Int, later: Int) {
  require table.is_for(below, size), 0 <= byte <= later <= 256
  claim table.starts[byte] <= table.starts[later]

  if later > byte { starts_rise(table, below, size, byte, later - 1) }
}

proof fn byte_splits(pattern: u64, below: Int) {
  require below == low_bits or below == low_bits + 8 or below == low_bits + 16

  byte = u64(byte_above(pattern, below))
  (high, low) = (byte <<% below, pattern & low_mask(below))
  claim pattern & low_mask(below + 8) == high | low,
    fits_in(low, below),
    high & low_mask(below) == 0
  claim pattern & ~low_mask(below) == (pattern & ~low_mask(below + 8)) | high
  claim high.count_ones() == byte.count_ones(), byte.count_ones() <= 8, byte << below == high
  claim byte_above(pattern, below).count_ones() == byte.count_ones()
}

proof fn byte_has_ranks(table: ByteTable, search: Search, pattern: u64, below: Int) {
  require below == low_bits or below == low_bits + 8 or below == low_bits + 16
  require search.is_at(pattern, below + 8), table.is_for(below, search.wanted)

  byte = byte_above(pattern, below)
  claim table.starts[byte] <= search.rank < table.starts[byte + 1],
    byte.count_ones() <= search.wanted
  claim Search {
    found: search.found | (u64(byte) << below),
    wanted: search.wanted - u64(byte.count_ones()),
    rank: search.rank - table.starts[byte],
  }.is_at(pattern, below)

  (high, low) = (u64(byte) <<% below, pattern & low_mask(below))
  byte_splits(pattern, below)
  ranks_add(high, low, below)
  pattern_rank_is_in_range(low, below)
  prove is_start(table.starts[byte], table.starts[byte + 1], below, search.wanted, byte)
}

proof fn wanted_is_in_range(search: Search, pattern: u64, bit: Int) {
  require 0 <= bit <= 64, search.is_at(pattern, bit)
  claim search.wanted <= bit

  pattern_rank_is_in_range(pattern & low_mask(bit), bit)
  binomial_edges(bit, search.wanted)
}

proof fn byte_is_found(search: Search, pattern: u64, level: Int) {
  below = low_bits + 8 * level

  require 0 <= level < searched_bytes, search.is_at(pattern, below + 8)

  claim search.wanted <= below + 8
  claim is_found_in(byte_tables.by_level[level][search.wanted], search, pattern, below)

  wanted_is_in_range(search, pattern, below + 8)
  table_finds_byte(byte_tables.by_level[level][search.wanted], search, pattern, below)
}

spec fn is_found_in(table: ByteTable, search: Search, pattern: u64, below: Int) -> Bool {
  require 0 <= below <= 32

  byte = byte_above(pattern, below)
  search.rank >> table.shift < 1 << guide_bits
    and table.guide[search.rank >> table.shift] <= byte
    and (every each in 0..257 { (table.starts[each] <= search.rank) == (each <= byte) })
    and byte.count_ones() <= search.wanted
    and Search {
      found: search.found | (u64(byte) << below),
      wanted: search.wanted - u64(byte.count_ones()),
      rank: search.rank - table.starts[byte],
    }.is_at(pattern, below)
}

proof fn table_finds_byte(table: ByteTable, search: Search, pattern: u64, below: Int) {
  require below == low_bits or below == low_bits + 8 or below == low_bits + 16
  require search.is_at(pattern, below + 8), table.is_for(below, search.wanted)
  claim is_found_in(table, search, pattern, below)

  byte = byte_above(pattern, below)
  byte_has_ranks(table, search, pattern, below)
  prove every each in 0..257 { (table.starts[each] <= search.rank) == (each <= byte) } by {
    if each <= byte { starts_rise(table, below, search.wanted, each, byte) }
  }
}

proof fn search_ends(search: Search, pattern: u64) {
  require search.is_at(pattern, low_bits)
  claim search.wanted <= low_bits, low_table.starts[search.wanted] + search.rank < 1 << low_bits
  claim search.found | low_table.patterns[low_table.starts[search.wanted] + search.rank] == pattern

  rest = pattern & 0xffff
  prove is_listed(low_table.patterns, low_table.starts, u64(Int(rest)))
}
