part of uniform

proof fn span_has_width(bound: Int, width: Int) {
  require 0 <= width < 128,
    1 <= bound <= power_of_two(width),
    width == 0 or power_of_two(width - 1) < bound
  claim span_of(bound) == power_of_two(width)
  decreases width

  if width > 0 { span_has_width((bound + 1) / 2, width - 1) }
}

proof fn mask_splits(word: u64, mask: u64) {
  require is_mask(mask)

  width = mask.bit_width()
  claim word & mask <= mask,
    word == (word & mask) + (mask + 1) * (word >> width),
    (mask + 1) * (1 << (63 - width)) == 1 << 63

  prove mask == (1 << width) - 1 and word & mask == word % (1 << width)
}

proof fn mask_is_remainder(high: u64, low: u64, mask: u64) {
  require is_mask(mask)
  claim (Int(high) * (1 << 64) + low) % (mask + 1) == low & mask

  mask_splits(low, mask)
}

proof fn wide_mask_is_remainder(high: u64, low: u64, mask: u64) {
  require is_mask(mask)
  claim (Int(high) * (1 << 64) + low) % ((mask + 1) * (1 << 64))
    == Int(high & mask) * (1 << 64) + low

  mask_splits(high, mask)
}

proof fn try_is_made(first: Rng, was: Rng, now: Rng, bound: i128, number: i128) {
  require has_missed(first, was, bound),
    try_once(was, bound) == Try { number: Int(number), rng: now }
  claim if number < bound {
    is_drawn(number, bound, first, now)
  } else {
    has_missed(first, now, bound)
  }
}

pub proof fn one_more_is_drawn(
  numbers: [Int],
  number: Int,
  bound: i128,
  first: Rng,
  was: Rng,
  now: Rng,
) {
  claim if are_drawn(numbers, bound, first, was) and is_drawn(number, bound, was, now) {
    are_drawn(numbers + [number], bound, first, now)
  }
}

pub proof fn none_are_drawn(bound: i128, rng: Rng) { claim are_drawn([], bound, rng, rng) }

pub proof fn more_are_drawn(
  numbers: [Int],
  more: [Int],
  bound: i128,
  first: Rng,
  was: Rng,
  now: Rng,
) {
  require are_drawn(numbers, bound, first, was), are_drawn(more, bound, was, now)
  claim are_drawn(numbers + more, bound, first, now)
  decreases more.size

  if more.last() is some(last) {
    others = more[..more.size - 1]
    prove every between: Rng {
      if are_drawn(others, bound, was, between) and is_drawn(last, bound, between, now) {
        are_drawn(numbers + more, bound, first, now)
      }
    } by {
      more_are_drawn(numbers, others, bound, first, was, between)
    }
  }
}
