// Gives each card of a group that offers a choice a *place*, which is a bit in a word. The groups
// lie end to end, the first at the top, with each one's lowest card highest.
part proofs/places

must only panic explicitly

import ./cards { Cards, counts_add, no_cards }
import ./holdings { Holdings }
import ./patterns { low_mask, pattern_of }
import ./spreading {
  gather, gathering_grows, gathering_all, low_bits_are_few, spread_byte, spreads_to,
}
import ./steps { Step, are_steps, is_step, progress_at, step_at }
import ./subsets { lowest_of, without_lowest }

// For each place, the cards in the places below it.
type Below = [Cards; 65]

// For one byte of places, the cards in each set of them.
pub type ByteCards = [Cards; 256]

pub type Places {
  // The cards that have places.
  pub readonly cards: Cards,
  below: Below,
  pub readonly tables: List<ByteCards> where it.size <= 8,
}
  claim are_places(@below, @cards)
  claim 8 * @tables.size >= @cards.count_ones()
  claim every byte, table in @tables { is_table(table, @below, @cards.count_ones(), byte, 8) }

// The places of any of these cards that have one.
pub spec fn Places.of(self, cards: Cards) -> u64 {
  opaque
  places_below(@below, cards, @cards.count_ones())
}

// The step's group lies just above the later ones, with its lowest card highest.
pub spec fn Places.lay_out(self, step: Step) -> Bool { is_laid_out(@below, @cards, step) }

// Gives places to some of the cards that the steps deal.
pub inline fn Places.new(
  holdings: Holdings,
  seating: [Size],
  steps: [Step],
  cards: Cards,
) -> Places {
  proved require are_steps(holdings, seating, steps), cards & ~holdings.contested == 0
  claim result.cards == cards, every step in steps { result.lay_out(step) }

  var below: Below = [0; 65], placed: Cards = 0
  for at, step in reverse steps {
    invariant are_placed_from(holdings, steps, at, below, placed, cards)

    spec (was, was_placed) = (below, placed)
    proof step_is_unplaced(holdings, seating, steps, at, below, placed, cards)
    if step.closes_group { place_group(step.group & cards, edit below, edit placed) }
    proof step_is_placed(holdings, seating, steps, at, was, was_placed, below, placed, cards)
  }

  proof unfold are_placed_from(holdings, steps, 0, below, placed, cards)
  prove placed == cards
  count = cards.count_ones()
  var tables = List.filled(count.ceil_div(8), [Cards(0); 256])
  for byte in 0..tables.size {
    invariant every done in 0..byte { is_table(tables[done], below, count, done, 8) }

    fill_table(below, cards, byte, edit tables[byte])
  }

  Places { cards, below, tables }
}

// Gives the next places to a group's cards, from the highest down.
inline fn place_group(group: Cards, edit below: Below, edit placed: Cards) {
  proved require are_places(below, placed), group & placed == 0
  claim placed == old placed | group, are_added(old below, old placed, below, placed, group)

  var rest = group
  while rest != 0 {
    invariant rest & ~group == 0,
      placed == old placed | (group & ~rest),
      is_above(group & ~rest, rest)
    decreases rest

    card = u64(1) << (rest.bit_width() - 1)
    proof card_is_added(old below, old placed, below, placed, group, rest)
    placed |= card
    below[placed.count_ones()] = placed
    rest &= card - 1
  }
}

inline fn fill_table(below: Below, cards: Cards, byte: Size, edit table: ByteCards) {
  require byte < 8
  spec count = cards.count_ones()

  proved require are_places(below, cards), table[0] == 0, 8 * byte < count
  claim is_table(table, below, count, byte, 8)

  bits = min(cards.count_ones() - 8 * byte, 8)
  for bit in 0..bits {
    place = 8 * byte + bit
    spec was = table
    join_card(below[place + 1] & ~below[place], table[..1 << bit], edit table[1 << bit..2 << bit])
    proof table_doubles(was, table, below, cards, byte, bit)
  }

  proof table_ends(table, below, cards, byte, bits)
}

inline fn join_card(card: Cards, sets: [Cards], edit joined: [Cards]) {
  require sets.size == joined.size
  claim every at, set in sets { joined[at] == set | card }

  for at, set in sets { joined[at] = set | card }
}

pub inline fn Places.find(self, cards: Cards) -> u64 {
  claim result == @of(cards)

  var places: u64 = 0
  for place in 0..@cards.count_ones() {
    invariant places == places_below(@below, cards, place)

    places |= u64(@below[place + 1] & ~@below[place] & cards != 0) << place
  }

  places
}

// Returns the cards that are in these places. The tables are passed in so that their number can be
// a constant.
pub inline fn Places.cards_at(
  self,
  tables: [ByteCards],
  places: u64,
  wanted: ProofOnly<Cards>,
) -> Cards {
  proved require tables == @tables, places == @of(wanted)
  claim result == wanted & @cards

  var cards: Cards = 0, rest = places
  proof bytes_start(self, wanted)
  for byte, table in tables {
    invariant rest == from_byte(places, byte), cards == wanted & @below_byte(byte)

    proof byte_has_cards(self, byte, wanted)
    cards |= table[u8.wrap(rest)]
    rest >>= 8
  }

  cards
}

// Spreads a hand's picks over the places of its pool, and returns the places and the cards picked.
pub inline fn Places.pick(
  self,
  tables: [ByteCards],
  pool: u64,
  picks: u64,
  wanted: ProofOnly<Cards>,
) -> (u64, Cards) {
  require tables.size <= 8
  spec all = @of(wanted)

  proved require tables == @tables, all & ~pool == 0, spreads_to(picks, pool, all)
  claim result.0 == all, result.1 == wanted & @cards

  var places: u64 = 0, cards: Cards = 0, unused = picks, rest = pool
  proof bytes_start(self, wanted)
  for byte, table in tables {
    invariant rest == from_byte(pool, byte), spreads_to(unused, rest, from_byte(all, byte))
    invariant places == all & low_mask(8 * byte), cards == wanted & @below_byte(byte)

    proof byte_has_cards(self, byte, wanted)
    proof byte_has_places(@of(wanted), pool, byte)
    picked = spread_byte(edit unused, rest, proof_only(from_byte(@of(wanted), byte)))
    places |= u64(picked) << (8 * byte)
    cards |= table[picked]
    rest >>= 8
  }

  (places, cards)
}
