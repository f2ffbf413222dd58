// Draws a random index. The standard generator only draws below a 64-bit number.

must only panic explicitly

import random { Rng }
import u128 { U128 }

const max_narrow_bound: u64 = 1 << 63

// Returns a number from 0 to `bound - 1`, each equally likely.
pub fn below(edit rng: Rng, bound: i128) -> i128 {
  require bound >= 1
  claim 0 <= result < bound

  // A remainder would favor the small numbers. This draws just enough bits, and draws again if
  // they're too large, which happens less than half of the time.
  if bound <= max_narrow_bound { return narrow_below(edit rng, u64(bound)) }
  high_mask = mask_of_width(u128.wrap(bound - 1).high.bit_width())
  loop {
    number = U128 { high: rng.next() & high_mask, low: rng.next() }.wrap_to_i128()
    if 0 <= number < bound { return number }
  }
}

// The same, for a bound of at most 2^63.
pub inline fn narrow_below(edit rng: Rng, bound: u64) -> u64 {
  require 1 <= bound <= max_narrow_bound
  claim result < bound

  mask = mask_of_width((bound - 1).bit_width())
  loop {
    number = low_word(edit rng) & mask
    if number < bound { return number }
  }
}

// Draws what a call of `narrow_below` for each of the numbers would.
pub inline fn fill_below(edit rng: Rng, bound: u64, edit numbers: [u64]) {
  require 1 <= bound <= max_narrow_bound
  claim every number in numbers { number < bound }

  // A number that's too large is overwritten, since a branch on that would often be mispredicted.
  mask = mask_of_width((bound - 1).bit_width())
  var filled = 0
  while filled < numbers.size {
    invariant 0 <= filled <= numbers.size, every done in 0..filled { numbers[done] < bound }

    number = low_word(edit rng) & mask
    numbers[filled] = number
    filled += Int(number < bound)
  }
}

// The high word isn't needed, but skipping it would change the deals that a seed draws.
inline fn low_word(edit rng: Rng) -> u64 {
  _ = rng.next()
  rng.next()
}

inline fn mask_of_width(width: Int) -> u64 { (u64.max_value() >> 1) >> (63 - width) }
