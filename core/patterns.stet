// Finds a subset from its rank, by tables.
//
// A *pattern* is a subset in which bit n stands for the card that has n of the pool's cards above
// it. Ranks put the patterns of one size in numerical order, whatever the size of the pool, so one
// set of tables serves every pool.
part proofs/patterns

must only panic explicitly

import ./cards { Cards, Count, Shift, SmallCount, counts_add }
import ./subsets {
  binomial, binomial_edges, binomials_add, choose, choose_is_binomial, lowest_of, lowest_splits,
  rank, without_lowest,
}

pub spec fn pattern_of(pool: Cards, subset: Cards) -> u64 {
  opaque

  decreases pool

  if pool == 0 { return 0 }
  others = without_lowest(pool)
  pattern_of(others, subset) | (u64(subset & lowest_of(pool) != 0) <<% others.count_ones())
}

pub spec fn low_mask(width: Int) -> u64 {
  if width >= 64 { u64.max_value() } else if width <= 0 { 0 } else { (u64(1) <<% width) -% 1 }
}

pub spec fn fits_in(bits: u64, width: Int) -> Bool { bits & ~low_mask(width) == 0 }

// The pattern is no wider than this, and has this size and rank.
pub spec fn is_ranked(pattern: u64, width: Int, size: Int, number: Int) -> Bool {
  opaque
  fits_in(pattern, width) and pattern.count_ones() == size and rank_above(pattern, 0) == number
}

// A pattern's low bits are looked up by their rank. Above those are some bytes, which are each
// found by a short search, and then bits that only a very large pool has.
pub const low_bits = 16
const searched_bytes = 3
const searched_bits = low_bits + 8 * searched_bytes

// Returns the pattern that has this size and rank. It's quickest if the width is a constant.
pub inline fn pattern_at(
  width: SmallCount,
  size: SmallCount,
  number: u64,
  pattern: ProofOnly<u64>,
) -> u64 {
  proved require is_ranked(pattern, width, size, number)
  claim result == pattern

  var search = Search { wanted: size, rank: number }
  proof search_starts(pattern, width, size, number)
  if width > searched_bits { search = find_high_bits(width, search, pattern) }
  if width > low_bits + 16 { search.find_byte(2, pattern) }
  if width > low_bits + 8 { search.find_byte(1, pattern) }
  if width > low_bits { search.find_byte(0, pattern) }
  proof search_ends(search, pattern)
  search.found | low_table.patterns[low_table.starts[search.wanted] + search.rank]
}

// The bits of a pattern that have been found, and the size and rank of the pattern below them.
data Search { found: u64 = 0, wanted: u64, rank: u64 }

fn find_high_bits(width: SmallCount, start: Search, pattern: ProofOnly<u64>) -> Search {
  proved require start.is_at(pattern, width), width > searched_bits
  claim result.is_at(pattern, searched_bits)

  var search = start
  for bit in reverse searched_bits..Int(width) {
    invariant search.is_at(pattern, bit)

    // This is a mask, since a branch on a coin toss would be mispredicted.
    proof bit_is_found(search, pattern, bit)
    without = choose(bit, Int(search.wanted))
    is_set = search.rank >= without
    search.rank -= without & (u64(0) -% u64(is_set))
    search.wanted -= u64(is_set)
    search.found |= u64(is_set) << bit
  }

  search
}

inline fn Search.find_byte(edit self, level: Int, pattern: ProofOnly<u64>) {
  require 0 <= level < searched_bytes
  spec below = low_bits + 8 * level

  proved require @is_at(pattern, below + 8)
  claim @is_at(pattern, below)

  proof byte_is_found(self, pattern, level)
  table = byte_tables.by_level[level][@wanted]
  var byte = Int(table.guide[@rank >> table.shift])

  // A first correction is too common to branch on, and a second is rare.
  byte += Int(table.starts[byte + 1] <= @rank)
  while table.starts[byte + 1] <= @rank {
    decreases 256 - byte

    byte += 1
  }

  @rank -= table.starts[byte]
  @wanted -= u64(byte.count_ones())
  @found |= u64(byte) << (low_bits + 8 * level)
}

// All the patterns of 16 bits, by size and then by rank, and where each size starts.
type LowTable { patterns: [u16; 1 << low_bits], starts: [u16; low_bits + 1] }
  claim every pattern in 0..1 << low_bits { is_listed(@patterns, @starts, u64(pattern)) }

const low_table = make_low_table()

// This runs as the program is built, so checking the table costs nothing later.
fn make_low_table() -> LowTable {
  var starts = [u16(0); low_bits + 1], patterns = [u16(0); 1 << low_bits]
  for size in 0..low_bits {
    starts[size + 1] = starts[size] +% u16.wrap(choose(low_bits, size))
  }

  var next = copy starts
  for pattern in 0..1 << low_bits {
    size = u16(pattern).count_ones()
    patterns[next[size]] = u16(pattern)
    next[size] +%= 1
  }

  var ranks = [u16(0); 1 << low_bits]
  for pattern in 0..1 << low_bits {
    invariant every done in 0..pattern { ranks[done] == rank_above(u64(done), 0) }
    invariant every done in 0..pattern { is_listed(patterns, starts, u64(done)) }

    size = u16(pattern).count_ones()
    top = max(u64(pattern).bit_width() - 1, 0)
    proof top_bit_splits(u16(pattern))
    number = if pattern == 0 { 0 } else { i128(choose(top, size)) + ranks[pattern ^ (1 << top)] }
    place = starts[size] + number
    if place >= 1 << low_bits or patterns[place] != pattern {
      panic("ranks put the patterns in order")
    }

    ranks[pattern] = u16(number)
  }

  LowTable { patterns, starts }
}

// What a pattern's high bits add to its rank, if it has `lower` more below them.
fn part_of_rank(bits: u64, lower: Count) -> i128 {
  claim result == rank_above(bits, lower), result < 1 << 64

  var part: u64 = 0, rest = bits
  while rest != 0 {
    invariant part + rank_above(rest, lower) == rank_above(bits, lower)
    decreases rest

    top = rest.bit_width() - 1
    size = Count.of(rest.count_ones() + lower) else panic("a pattern has at most 64 bits")
    proof choose_is_binomial(top, size)
    part = part.checked_add(choose(top, size)) else panic("a rank fits in 64 bits")
    rest ^= u64(1) << top
  }

  part
}

// Finds the top byte of a pattern that has a certain width and size.
data ByteTable {
  shift: Shift = 0,
  // For a rank's high bits, the first byte that the pattern could have.
  guide: [u8; 1 << guide_bits] = [0; 1 << guide_bits],
  // For each byte, the rank of the first pattern that has it or a larger one.
  starts: [u64; 257] = [0; 257],
}

type ByteTables { by_level: [[ByteTable; searched_bits + 1]; searched_bytes] }
  claim every level in 0..searched_bytes {
    every size in 0..low_bits + 8 * level + 9 {
      @by_level[level][size].is_for(low_bits + 8 * level, size)
    }
  }

const guide_bits = 9
const byte_tables = make_byte_tables()

fn make_byte_tables() -> ByteTables {
  ByteTables {
    by_level: [tables_above(low_bits), tables_above(low_bits + 8), tables_above(low_bits + 16)],
  }
}

fn tables_above(below: Count) -> [ByteTable; searched_bits + 1] {
  require below + 8 <= searched_bits
  claim every size in 0..below + 9 { result[size].is_for(below, size) }

  var tables = [ByteTable {}; searched_bits + 1]
  for size in 0..below + 9 {
    invariant every done in 0..size { tables[done].is_for(below, done) }

    tables[size] = make_byte_table(below, size)
  }

  tables
}

fn make_byte_table(below: Count, size: Count) -> ByteTable {
  require below + 8 <= searched_bits, size <= below + 8
  claim result.is_for(below, size)

  starts = byte_starts(below, size)
  last_rank = max(starts[256], 1) - 1
  shift = u8(max(last_rank.bit_width() - guide_bits, 0))
  var guide = [u8(0); 1 << guide_bits], byte = 0
  for high in 0..1 << guide_bits {
    // After the last pass, the shift could overflow.
    invariant 0 <= byte < 256, high == 1 << guide_bits or starts[byte] <= u64(high) <<% shift

    while byte < 255 and starts[byte + 1] <= u64(high) <<% shift {
      invariant 0 <= byte < 256, starts[byte] <= u64(high) <<% shift

      byte += 1
    }

    guide[high] = u8(byte)
  }

  ByteTable { shift, guide, starts }
}

fn byte_starts(below: Count, size: Count) -> [u64; 257] {
  require below + 8 <= searched_bits
  claim result[0] == 0,
    every byte in 0..256 { is_start(result[byte], result[byte + 1], below, size, byte) }

  var starts = [u64(0); 257]
  for byte in 0..256 {
    invariant starts[0] == 0,
      every done in 0..byte { is_start(starts[done], starts[done + 1], below, size, done) }

    lower = size - u64(byte).count_ones()
    ways = if lower < 0 { 0 } else { choose(below, lower) }
    proof if lower >= 0 { choose_is_binomial(below, lower) }
    if ways > 0 and starts[byte] != part_of_rank(u64(byte) <<% below, lower) {
      panic("ranks put the patterns in order")
    }

    starts[byte + 1] = starts[byte].checked_add(ways) else panic("a rank fits in 64 bits")
    prove is_start(starts[byte], starts[byte + 1], below, size, byte)
  }

  starts
}
