// Finds a subset from its rank, by tables.
//
// A *pattern* is a subset in which bit n stands for the card that has n of the pool's cards above
// it. Ranks put the patterns of one size in numerical order, whatever the size of the pool, so one
// set of tables serves every pool.
import ./cards { Count, Shift, SmallCount }
import ./subsets { choose }

// A pattern's low bits are looked up by their rank. Above those are some bytes, which are each
// found by a short search, and then bits that only a very large pool has.
const low_bits = 16
const searched_bytes = 3
const searched_bits = low_bits + 8 * searched_bytes

// For each lane, finds the pattern whose size and rank `wanted` gives, and passes it to `put`. No
// lane's pool has more than `width` cards.
pub inline fn find_patterns(
  width: SmallCount,
  lanes: Size,
  wanted: fn(Size) -> (SmallCount, u64),
  put: fn(Size, u64),
) {
  // The usual widths get loops of their own, which don't test the width.
  if width <= low_bits {
    for lane in 0..lanes { put(lane, pattern_at(low_bits, wanted(lane))) }
  } else if width <= low_bits + 8 {
    for lane in 0..lanes { put(lane, pattern_at(low_bits + 8, wanted(lane))) }
  } else {
    for lane in 0..lanes { put(lane, pattern_at(width, wanted(lane))) }
  }
}

inline fn pattern_at(width: SmallCount, size_and_rank: (SmallCount, u64)) -> u64 {
  var search = Search { wanted: size_and_rank.0, rank: size_and_rank.1 }
  if width > searched_bits { search = find_high_bits(width, search) }
  if width > low_bits + 16 { search.find_byte(2) }
  if width > low_bits + 8 { search.find_byte(1) }
  if width > low_bits { search.find_byte(0) }
  search.found | low_patterns[low_starts[search.wanted] + search.rank]
}

// The bits of a pattern that have been found, and the size and rank of the pattern below them.
data Search { found: u64 = 0, wanted: u64, rank: u64 }

fn find_high_bits(width: SmallCount, start: Search) -> Search {
  var search = start
  for bit in reverse searched_bits..Int(width) {
    // This is a mask, since a branch on a coin toss would be mispredicted.
    without = choose(bit, Int(search.wanted))
    is_set = search.rank >= without
    search.rank -= without & (u64(0) -% u64(is_set))
    search.wanted -= u64(is_set)
    search.found |= u64(is_set) << bit
  }

  search
}

inline fn Search.find_byte(edit self, level: Int) {
  table = byte_tables[level][@wanted]
  var byte = Int(table.guide[@rank >> table.shift])

  // A first correction is too common to branch on, and a second is rare.
  byte += Int(table.starts[byte + 1] <= @rank)
  while table.starts[byte + 1] <= @rank { byte += 1 }
  @rank -= table.starts[byte]
  @wanted -= u64(byte.count_ones())
  @found |= u64(byte) << (low_bits + 8 * level)
}

// All the patterns of 16 bits, by size and then by rank, and where each size starts.
const low_patterns = make_low_patterns()
const low_starts = make_low_starts()

fn make_low_starts() -> [u16; low_bits + 1] {
  var starts = [u16(0); low_bits + 1]
  for size in 0..low_bits {
    starts[size + 1] = starts[size] + u16(choose(low_bits, size))
  }

  starts
}

fn make_low_patterns() -> [u16; 1 << low_bits] {
  var patterns = [u16(0); 1 << low_bits], found = [0; low_bits + 1]
  for pattern in 0..1 << low_bits {
    size = pattern.count_ones()
    patterns[low_starts[size] + found[size]] = u16(pattern)
    found[size] += 1
  }

  patterns
}

// Finds the top byte of a pattern that has a certain width and size.
data ByteTable {
  shift: Shift = 0,
  // For a rank's high bits, the first byte that the pattern could have.
  guide: [u8; 1 << guide_bits] = [0; 1 << guide_bits],
  // For each byte, the rank of the first pattern that has it or a larger one.
  starts: [u64; 257] = [0; 257],
}

const guide_bits = 9
const byte_tables = make_byte_tables()

fn make_byte_tables() -> [[ByteTable; searched_bits + 1]; searched_bytes] {
  var tables = [[ByteTable {}; searched_bits + 1]; searched_bytes]
  for level in 0..searched_bytes {
    below = low_bits + 8 * level
    for size in 0..=below + 8 { tables[level][size] = make_byte_table(below, size) }
  }

  tables
}

fn make_byte_table(below: Count, size: Count) -> ByteTable {
  last_rank = choose(below + 8, size) - 1
  var table = ByteTable { shift: u8(max(last_rank.bit_width() - guide_bits, 0)) }
  for byte in 0..256 {
    size_below = size - byte.count_ones()
    table.starts[byte + 1] = table.starts[byte]
      + if size_below < 0 { 0 } else { choose(below, size_below) }
  }

  var byte = 0
  for high in 0..=Int(last_rank >> table.shift) {
    while table.starts[byte + 1] <= u64(high) << table.shift { byte += 1 }
    table.guide[high] = u8(byte)
  }

  table
}
