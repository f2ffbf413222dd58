part of spreading

spec fn is_entry(spread: Spread, bits: [u8; spread_count], byte: u64, subset: u64) -> Bool {
  subset & ~byte != 0
    or (gather(subset, byte) < 256 and bits[spread.first + gather(subset, byte)] == subset)
}

spec fn is_spread(spread: Spread, bits: [u8; spread_count], byte: u64) -> Bool {
  opaque
  spread.width == byte.count_ones()
    and spread.mask == (1 << spread.width) - 1
    and every subset in 0..256 { is_entry(spread, bits, byte, u64(subset)) }
}

proof fn lowest_bit_counts(mask: u64) {
  claim mask.count_ones() == (mask >> 1).count_ones() + Int(mask & 1 == 1)
}

pub proof fn gathered_fits(bits: u64, mask: u64) {
  claim fits_in(gather(bits, mask), mask.count_ones())
  decreases mask

  if mask != 0 {
    gathered_fits(bits >> 1, mask >> 1)
    lowest_bit_counts(mask)
    one_more_fits(gather(bits >> 1, mask >> 1), (mask >> 1).count_ones(), bits)
  }
}

proof fn one_more_fits(higher: u64, width: Int, bits: u64) {
  require 0 <= width <= 64, fits_in(higher, width)
  claim fits_in((higher <<% 1) | (bits & 1), width + 1) by bits
}

// Gathering goes bit by bit.
pub proof fn gathering_joins(a: u64, b: u64, both: u64, mask: u64) {
  require (a | b) & mask == both & mask
  claim gather(both, mask) == gather(a, mask) | gather(b, mask)
  decreases mask

  if mask != 0 { gathering_joins(a >> 1, b >> 1, both >> 1, mask >> 1) }
}

pub proof fn gathering_nothing(bits: u64, mask: u64) {
  require bits & mask == 0
  claim gather(bits, mask) == 0
  decreases mask

  if mask != 0 { gathering_nothing(bits >> 1, mask >> 1) }
}

pub proof fn gathering_all(bits: u64, width: Int) {
  require 0 <= width <= 64
  claim gather(bits, low_mask(width)) == bits & low_mask(width)
  decreases width

  unfold gather(bits, low_mask(width))
  if width > 0 {
    prove low_mask(width) >> 1 == low_mask(width - 1) and low_mask(width) & 1 == 1 by bits
    gathering_all(bits >> 1, width - 1)
  }
}

proof fn shifts_add(low: u64, high: u64, width: Int, bit: u64) {
  require 0 <= width < 63
  claim ((low | (high <<% width)) <<% 1) | bit
    == ((low <<% 1) | bit) | (high <<% (width + 1)) by bits
}

pub proof fn low_bits_are_few(mask: u64, at: Int) {
  require 0 <= at <= 64
  claim (mask & low_mask(at)).count_ones() <= at, low_mask(at).count_ones() == at
}

// The bits from `at` up are gathered above the others.
pub proof fn gathering_splits(bits: u64, mask: u64, at: Int) {
  require 0 <= at < 64

  low = mask & low_mask(at)
  claim low.count_ones() <= at
  claim gather(bits, mask)
    == gather(bits, low) | (gather(bits >> at, mask >> at) <<% low.count_ones())

  decreases at

  if at > 0 {
    gathering_splits(bits >> 1, mask >> 1, at - 1)
    prove (mask >> 1) & low_mask(at - 1) == low >> 1 and low & 1 == mask & 1 by bits
    prove (bits >> 1) >> (at - 1) == bits >> at and (mask >> 1) >> (at - 1) == mask >> at by bits
    lowest_bit_counts(low)
    shifts_add(
      gather(bits >> 1, low >> 1),
      gather(bits >> at, mask >> at),
      (low >> 1).count_ones(),
      bits & 1,
    )
  }
}

// What one more bit of the mask adds.
pub proof fn gathering_grows(bits: u64, mask: u64, at: Int) {
  require 0 <= at < 64

  (low, more) = (mask & low_mask(at), mask & low_mask(at + 1))
  claim low.count_ones() <= at
  claim gather(bits, more)
    == gather(bits, low) | (u64(has_bit(bits, at) and has_bit(mask, at)) <<% low.count_ones())

  gathering_splits(bits, more, at)
  prove more & low_mask(at) == low and more >> at == u64(has_bit(mask, at)) by bits
  unfold gather(bits >> at, more >> at)
  unfold gather((bits >> at) >> 1, 0)
}

proof fn parts_come_apart(low: u64, high: u64, width: Int, high_width: Int) {
  require 0 <= width <= 8, 0 <= high_width <= 56, fits_in(low, width), fits_in(high, high_width)
  claim (low | (high <<% width)) & u64((1 << width) - 1) == low by bits
  claim (low | (high <<% width)) >> width == high by bits
}

proof fn byte_is_spread(gathered: u64, mask: u64, wanted: u64) {
  require spreads_to(gathered, mask, wanted)

  spread = spread_table.spreads[u8.wrap(mask)]
  claim spread_table.bits[spread.first + (gathered & spread.mask)] == wanted & mask & 255
  claim spreads_to(gathered >> spread.width, mask >> 8, wanted >> 8)

  spread_is_read(spread, spread_table.bits, gathered, mask, wanted)
}

proof fn spread_is_read(
  spread: Spread,
  bits: [u8; spread_count],
  gathered: u64,
  mask: u64,
  wanted: u64,
) {
  require spreads_to(gathered, mask, wanted), is_spread(spread, bits, mask & 255)
  claim bits[spread.first + (gathered & spread.mask)] == wanted & mask & 255
  claim spreads_to(gathered >> spread.width, mask >> 8, wanted >> 8)

  (byte, subset) = (mask & 255, wanted & mask & 255)
  unfold is_spread(spread, bits, byte)
  gathering_splits(wanted, mask, 8)
  gathering_joins(subset, subset, wanted, byte)
  gathered_fits(wanted, byte)
  parts_come_apart(
    gather(wanted, byte),
    gather(wanted >> 8, mask >> 8),
    byte.count_ones(),
    (mask >> 8).count_ones(),
  )
  prove gathered & spread.mask == gather(subset, byte)
}
