// Draws a random index. The standard generator only draws below a 64-bit number.
part proofs/uniform

must only panic explicitly

import random { Rng }
import u128 { U128 }

// The least power of two that's at least the bound.
pub spec fn span_of(bound: Int) -> Int {
  opaque

  claim result >= bound, result > 0
  decreases max(bound, 0)

  if bound <= 1 { 1 } else { 2 * span_of((bound + 1) / 2) }
}

// One try at drawing a number, and the generator that it leaves.
spec data Try { number: Int, rng: Rng }

// The number is the low bits of the next two words. So if those are even, each number below the
// span is as likely as any other.
spec fn try_once(rng: Rng, bound: i128) -> Try {
  opaque
  var after = copy rng
  high = after.next()
  low = after.next()
  Try { number: (Int(high) * (1 << 64) + low) % span_of(bound), rng: after }
}

// The first of this many tries whose number is below the bound.
spec fn first_hit(rng: Rng, bound: i128, tries: Int) -> Try? {
  opaque
  if tries <= 0 { return none }
  tried = try_once(rng, bound)
  if tried.number < bound { tried } else { first_hit(tried.rng, bound, tries - 1) }
}

// The number is the first one tried that was below the bound, however many tries that took.
pub spec fn is_drawn(number: Int, bound: i128, was: Rng, now: Rng) -> Bool {
  opaque
  every tries: Size {
    if first_hit(was, bound, tries) is some(hit) { hit == Try { number, rng: now } }
  }
}

// The numbers were drawn one after another, each from the generator that the last one left.
pub spec fn are_drawn(numbers: [Int], bound: i128, was: Rng, now: Rng) -> Bool {
  opaque
  last = numbers.last() else return now == was
  any between: Rng {
    are_drawn(numbers[..numbers.size - 1], bound, was, between)
      and is_drawn(last, bound, between, now)
  }
}

const max_narrow_bound: u64 = 1 << 63

// Returns a number from 0 to `bound - 1`, each equally likely.
pub fn below(edit rng: Rng, bound: i128) -> i128 {
  require bound >= 1
  claim 0 <= result < bound, is_drawn(result, bound, old rng, rng)

  // A remainder would favor the small numbers. This draws just enough bits, and draws again if
  // they're too large, which happens less than half of the time.
  if bound <= max_narrow_bound { return narrow_below(edit rng, u64(bound)) }
  high_mask = mask_of_width(u128.wrap(bound - 1).high.bit_width())
  proof span_has_width(bound, 64 + u128.wrap(bound - 1).high.bit_width())
  loop {
    // Every try so far was too large.
    invariant has_missed(old rng, rng, bound)

    spec was = rng
    number = try_wide(edit rng, high_mask, proof_only(bound))
    proof try_is_made(old rng, was, rng, bound, number)
    if number < bound { return number }
  }
}

inline fn try_wide(edit rng: Rng, high_mask: u64, bound: ProofOnly<i128>) -> i128 {
  proved require high_mask < 1 << 63,
    (high_mask + 1) * (1 << 64) == span_of(bound),
    is_mask(high_mask)
  claim result >= 0, try_once(old rng, bound) == Try { number: Int(result), rng }

  (high, low) = (rng.next(), rng.next())
  proof wide_mask_is_remainder(high, low, high_mask)
  U128 { high: high & high_mask, low }.wrap_to_i128()
}

// The same, for a bound of at most 2^63.
pub inline fn narrow_below(edit rng: Rng, bound: u64) -> u64 {
  require 1 <= bound <= max_narrow_bound
  claim result < bound, is_drawn(result, bound, old rng, rng)

  mask = mask_of_width((bound - 1).bit_width())
  proof span_has_width(bound, (bound - 1).bit_width())
  loop {
    // Every try so far was too large.
    invariant has_missed(old rng, rng, bound)

    spec was = rng
    number = try_narrow(edit rng, mask, proof_only(bound))
    proof try_is_made(old rng, was, rng, bound, number)
    if number < bound { return number }
  }
}

// Draws what a call of `narrow_below` for each of the numbers would.
pub inline fn fill_below(edit rng: Rng, bound: u64, edit numbers: [u64]) {
  require 1 <= bound <= max_narrow_bound
  claim every number in numbers { number < bound }
  claim are_drawn(as_ints(numbers), bound, old rng, rng)

  // A number that's too large is overwritten, since a branch on that would often be mispredicted.
  mask = mask_of_width((bound - 1).bit_width())
  proof span_has_width(bound, (bound - 1).bit_width())
  var filled = 0
  spec var settled = rng
  while filled < numbers.size {
    // Only a number that's in range is passed over.
    invariant 0 <= filled <= numbers.size, every done in 0..filled { numbers[done] < bound }
    invariant are_drawn(as_ints(numbers[..filled]), bound, old rng, settled)

    // Every try since the last number that was kept has been too large.
    invariant has_missed(settled, rng, bound)

    spec (was, kept) = (rng, as_ints(numbers[..filled]))
    number = try_narrow(edit rng, mask, proof_only(bound))
    proof try_is_made(settled, was, rng, bound, number)
    numbers[filled] = number
    filled += Int(number < bound)
    prove as_ints(numbers[..filled]) == if number < bound { kept + [Int(number)] } else { kept }
    spec settled = if number < bound { rng } else { settled }
  }
}

// The high word isn't needed, but skipping it would change the deals that a seed draws.
inline fn try_narrow(edit rng: Rng, mask: u64, bound: ProofOnly<u64>) -> u64 {
  proved require mask + 1 == span_of(bound), is_mask(mask)
  claim try_once(old rng, bound) == Try { number: Int(result), rng }

  (_high, low) = (rng.next(), rng.next())
  proof mask_is_remainder(_high, low, mask)
  low & mask
}

inline fn mask_of_width(width: Int) -> u64 { (u64.max_value() >> 1) >> (63 - width) }

pub spec fn as_ints(numbers: [u64]) -> [Int] { numbers.map(number => Int(number)) }

spec fn is_mask(mask: u64) -> Bool { mask < 1 << 63 and mask == mask_of_width(mask.bit_width()) }

spec fn power_of_two(width: Int) -> Int {
  if width <= 0 {
    1
  } else if width < 64 {
    1 << width
  } else {
    (1 << 64) * (1 << min(width - 64, 63))
  }
}

// Drawing on from here gives what drawing from the first state would.
spec fn has_missed(first: Rng, rng: Rng, bound: i128) -> Bool {
  opaque
  every tries: Size {
    first_hit(first, bound, tries) is none or any fewer: Size {
      first_hit(rng, bound, fewer) == first_hit(first, bound, tries)
    }
  }
}
