// Draws a random index. The standard generator only draws below a 64-bit number.
import random { Rng }
import u128 { U128 }

// Returns a number from 0 to `bound - 1`, each equally likely.
pub fn below(edit rng: Rng, bound: i128) -> i128 {
  require bound >= 1
  claim 0 <= result < bound

  // A remainder would favor the small numbers. This draws just enough bits, and draws again if
  // they're too large, which happens less than half of the time.
  largest = u128.wrap(bound - 1)
  high_mask = mask_of_width(largest.high.bit_width())
  low_mask = if largest.high == 0 {
    mask_of_width(largest.low.bit_width())
  } else {
    u64.max_value()
  }

  loop {
    number = U128 { high: rng.next() & high_mask, low: rng.next() & low_mask }.wrap_to_i128()
    if 0 <= number < bound { return number }
  }
}

fn mask_of_width(width: Int) -> u64 {
  if width == 0 { 0 } else { u64.max_value() >> (64 - width) }
}
