// Spreads the low bits of a word over the set bits of another, a byte at a time, by tables.
part proofs/spreading

must only panic explicitly

import ./patterns { fits_in, low_mask }

// The bits of a word that the mask has, moved down to lie side by side. Spreading undoes this.
pub spec fn gather(bits: u64, mask: u64) -> u64 {
  opaque

  decreases mask

  if mask == 0 { return 0 }
  higher = gather(bits >> 1, mask >> 1)
  if mask & 1 == 1 { (higher <<% 1) | (bits & 1) } else { higher }
}

// Whether spreading `gathered` over the mask gives the bits that are wanted there.
pub spec fn spreads_to(gathered: u64, mask: u64, wanted: u64) -> Bool {
  mask == 0 or gathered == gather(wanted, mask)
}

// Spreads as many bits as the mask's low byte has over that byte, and drops them from `gathered`.
pub inline fn spread_byte(edit gathered: u64, mask: u64, wanted: ProofOnly<u64>) -> u8 {
  proved require spreads_to(gathered, mask, wanted)
  claim result == wanted & mask & 255, spreads_to(gathered, mask >> 8, wanted >> 8)

  proof byte_is_spread(gathered, mask, wanted)
  spread = spread_table.spreads[u8.wrap(mask)]
  byte = spread_table.bits[spread.first + (gathered & spread.mask)]
  gathered >>= spread.width
  byte
}

// For a byte with `width` bits set, each way to spread that many low bits over them is in the
// table's `bits`, from `first` on.
data Spread { first: u16 where it <= spread_count - 256 = 0, mask: u8 = 0, width: Width = 0 }

type Width = u8 where it <= 8

// Each bit is out of the mask, set or clear, which makes 3^8.
const spread_count = 6561

type SpreadTable { spreads: [Spread; 256], bits: [u8; spread_count] }
  claim every byte in 0..256 { is_spread(@spreads[byte], @bits, u64(byte)) }

const spread_table = make_spread_table()

// This runs as the program is built, so checking the table costs nothing later.
fn make_spread_table() -> SpreadTable {
  var spreads = [Spread {}; 256], bits = [u8(0); spread_count], count = 0
  for byte in 0..256 {
    width = u8(byte).count_ones()
    if not (0 <= count <= spread_count - 256) { panic("the table has room for 3^8 spreads") }
    spreads[byte] = Spread { first: u16(count), mask: u8((1 << width) - 1), width: u8(width) }
    for subset in 0..=byte {
      if subset & byte == subset { bits[count + gather_byte(u8(subset), u8(byte))] = u8(subset) }
    }

    count += 1 << width
  }

  for byte in 0..256 {
    if not check_spread(spreads[byte], bits, u8(byte)) { panic("spreading undoes gathering") }
  }

  SpreadTable { spreads, bits }
}

fn check_spread(spread: Spread, bits: [u8; spread_count], byte: u8) -> Bool {
  claim if result { is_spread(spread, bits, byte) }

  for subset in 0..256 {
    invariant every done in 0..subset { is_entry(spread, bits, byte, u64(done)) }

    if u8(subset) & ~byte == 0 and bits[spread.first + gather_byte(u8(subset), byte)] != subset {
      return false
    }
  }

  spread.width == u64(byte).count_ones() and spread.mask == (1 << spread.width) - 1
}

fn gather_byte(bits: u8, mask: u8) -> u8 {
  claim result == gather(bits, mask)

  var gathered: u64 = 0
  for at in reverse 0..8 {
    invariant gathered == gather(u64(bits) >> at, u64(mask) >> at)

    prove (u64(bits) >> at) >> 1 == u64(bits) >> (at + 1)
      and (u64(mask) >> at) >> 1 == u64(mask) >> (at + 1)
    if (u64(mask) >> at) & 1 == 1 { gathered = (gathered <<% 1) | ((u64(bits) >> at) & 1) }
  }

  u8(gathered)
}
