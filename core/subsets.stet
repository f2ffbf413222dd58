// Numbers the ways to choose some cards from a pool. A subset's rank is the sum, over its cards, of
// choose(the pool's cards above this one, the subset's cards from this one up).
//
// A *pattern* is a subset in which bit n stands for the card that has n of the pool's cards above
// it. Ranks put the patterns of one size in numerical order, whatever the size of the pool, so one
// set of tables serves every pool.
import u128 { U128 }
import ./cards { Cards, Count, SmallCount }

// Pascal's triangle. Its largest entry, choose(64, 32), is under 2^61.
const triangle = make_triangle()

fn make_triangle() -> [[u64; 65]; 65] {
  var rows = [[u64(0); 65]; 65]
  for n in 0..=64 {
    rows[n][0] = 1
    for k in 1..=n { rows[n][k] = rows[n - 1][k - 1] + rows[n - 1][k] }
  }

  rows
}

// The number of ways to choose k cards from n.
pub inline fn choose(n: Count, k: Count) -> u64 { triangle[n][k] }

// Returns the subset's rank among the pool's subsets of the same size.
pub fn rank_of(pool: Cards, subset: Cards) -> u64 {
  require subset & ~pool == 0

  var rank: u64 = 0, rest = subset
  while rest != 0 {
    above = ~(rest ^ (rest - 1))
    rank += choose((pool & above).count_ones(), rest.count_ones())
    rest &= above
  }

  rank
}

// A pattern's low bits are looked up by their rank. Above those are some bytes, which are each
// found by a short search, and then bits that only a very large pool has.
const low_bits = 16
const searched_bytes = 3
const searched_bits = low_bits + 8 * searched_bytes

// Returns the pattern of this size that has this rank. The pool has at most `width` cards.
pub inline fn pattern_at(width: SmallCount, size: SmallCount, rank: u64) -> u64 {
  if width <= low_bits { low_pattern_at(size, rank) } else { wide_pattern_at(width, size, rank) }
}

inline fn low_pattern_at(size: Int, rank: u64) -> u64 { low_patterns[low_starts[size] + Int(rank)] }

inline fn wide_pattern_at(width: SmallCount, size: SmallCount, rank: u64) -> u64 {
  var pattern: u64 = 0, wanted: Int = size, rest = rank
  for bit in reverse searched_bits..Int(width) {
    // This is a mask, since a branch on a coin toss would be mispredicted.
    without = choose(bit, wanted)
    is_set = rest >= without
    rest -= without & (u64(0) -% u64(is_set))
    wanted -= Int(is_set)
    pattern |= u64(is_set) << bit
  }

  for level in reverse 0..min((width - low_bits + 7) / 8, searched_bytes) {
    search = byte_searches[first_search(level) + wanted]
    var byte = Int(search.guide[Int(rest >> search.shift)])
    byte += Int(search.starts[byte + 1] <= rest)
    while search.starts[byte + 1] <= rest { byte += 1 }
    rest -= search.starts[byte]
    wanted -= byte.count_ones()
    pattern |= u64(byte) << (low_bits + 8 * level)
  }

  pattern | low_pattern_at(wanted, rest)
}

// All the patterns of 16 bits, by size and then by rank, and where each size starts.
const low_patterns = make_low_patterns()
const low_starts = make_low_starts()

fn make_low_starts() -> [u16; low_bits + 1] {
  var starts = [u16(0); low_bits + 1]
  for size in 0..low_bits {
    starts[size + 1] = starts[size] + u16(choose(low_bits, size))
  }

  starts
}

fn make_low_patterns() -> [u16; 1 << low_bits] {
  var patterns = [u16(0); 1 << low_bits], found = [0; low_bits + 1]
  for pattern in 0..1 << low_bits {
    size = pattern.count_ones()
    patterns[low_starts[size] + found[size]] = u16(pattern)
    found[size] += 1
  }

  patterns
}

// Finds the top byte of a pattern that has a certain width and size.
data ByteSearch {
  shift: Shift = 0,
  // For a rank's high bits, the first byte that the pattern could have. That or the next is nearly
  // always the one.
  guide: [u8; 1 << guide_bits] = [0; 1 << guide_bits],
  // For each byte, the rank of the first pattern that has it or a larger one.
  starts: [u64; 257] = [0; 257],
}

pub type Shift = u8 where it < 64

const guide_bits = 10
const byte_searches = make_byte_searches()

// Each level has a search for every size up to its width.
fn first_search(level: Int) -> Int { level * (low_bits + 4 * level + 5) }

fn make_byte_searches() -> List<ByteSearch> {
  var searches = List<ByteSearch>()
  for level in 0..searched_bytes {
    below = low_bits + 8 * level
    for size in 0..=below + 8 { searches.push(make_byte_search(below, size)) }
  }

  searches
}

fn make_byte_search(below: Count, size: Count) -> ByteSearch {
  last_rank = choose(below + 8, size) - 1
  var search = ByteSearch { shift: u8(max(last_rank.bit_width() - guide_bits, 0)) }
  for byte in 0..256 {
    size_below = size - byte.count_ones()
    search.starts[byte + 1] = search.starts[byte]
      + if size_below < 0 { 0 } else { choose(below, size_below) }
  }

  var byte = 0
  for high in 0..=Int(last_rank >> search.shift) {
    while search.starts[byte + 1] <= u64(high) << search.shift { byte += 1 }
    search.guide[high] = u8(byte)
  }

  search
}

// Returns choose(n, k), ready to divide by.
pub inline fn divisor_of(n: SmallCount, k: SmallCount) -> Divisor { divisors[n][k] }

// Divides by multiplying. The factor is 2^(63 + shift) / value, rounded up, and 2^shift is the
// first power of two that's at least the value, which makes it exact below 2^63 (Granlund and
// Montgomery).
pub data Divisor { value: u64 = 1, factor: u64 = 1 << 63, shift: Shift = 0 }

// Returns the quotient and the remainder of a number that's under 2^63.
pub inline fn Divisor.divide(self, number: u64) -> (u64, u64) {
  quotient = (2 * number).mul_high(@factor) >> @shift
  (quotient, number - quotient * @value)
}

// The same for any number. An i128's own `/` and `%` would each be a call.
pub inline fn Divisor.divide_wide(self, number: i128) -> (i128, u64) {
  require number >= 0

  U128 { high, low } = u128.wrap(number)
  (high_quotient, carry) = @divide(high)
  (low_quotient, remainder) = carry.div_wide(low, @value)
  (U128 { high: high_quotient, low: low_quotient }.wrap_to_i128(), remainder)
}

const divisors = make_divisors()

fn make_divisors() -> [[Divisor; 65]; 65] {
  var rows = [[Divisor {}; 65]; 65]
  for n in 0..=64 {
    for k in 0..=n {
      value = choose(n, k)
      shift = (value - 1).bit_width()
      factor = ((i128(1) << (63 + shift)) + value - 1) / value
      rows[n][k] = Divisor { value, factor: u64(factor), shift: u8(shift) }
    }
  }

  rows
}
