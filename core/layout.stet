// Turns the patterns that an index chose into cards, a byte at a time.
//
// The groups that offer a choice of cards are laid end to end in a word, the first at the top, with
// each one's lowest card highest. A hand's *picks* are its patterns for those groups, end to end in
// the same way. So they have a bit for each place that the hands before it left.
import ./cards { Cards, lowest, only }
import ./graph { Graph, Stage }
import ./plan { Seat }

// What a hand does, once the hands before it have had their turns.
data Turn { seat: Seat = 0, picks_from_places: u64 = 0, gets_rest_of: Cards = 0 }

pub type Layout {
  turns: List<Turn>,
  // For each byte of places, the cards in each set of them.
  cards_in: List<[Cards; 256]> where it.size <= 8,
  // The cards that have places.
  pub readonly cards: Cards,
}

pub simd fn Layout.new(graph: Graph) -> Layout {
  var cards: Cards = 0
  for stage in graph.stages {
    if stage.role is :picks { cards |= stage.step.group }
  }

  var turns = List.filled(graph.known.size, Turn {})
  var card_at = [Cards(0); 64], unplaced = cards.count_ones(), places: u64 = 0
  for Stage { step, role, .. } in graph.stages {
    if step.opens_group {
      places = 0
      var rest = step.group & cards
      while rest != 0 {
        unplaced -= 1
        card_at[unplaced] = only(lowest(rest))
        places |= u64(1) << unplaced
        rest &= rest - 1
      }
    }

    edit turn = turns[graph.hands[step.seat]]
    turn.seat = step.seat
    if role is :picks { turn.picks_from_places |= places }
    if role is :takes_pool { turn.gets_rest_of |= step.group }
    if step.last_seat is some(seat) { turns[graph.hands[seat]].gets_rest_of |= step.group }
  }

  var cards_in = List.filled(cards.count_ones().ceil_div(8), [Cards(0); 256])
  for byte, edit table in cards_in {
    for bit in 0..min(cards.count_ones() - 8 * byte, 8) {
      card = card_at[8 * byte + bit]
      join_card(card, table[..1 << bit], edit table[1 << bit..2 << bit])
    }
  }

  Layout { turns, cards_in, cards }
}

inline fn join_card(card: Cards, sets: [Cards], edit joined: [Cards]) {
  require sets.size == joined.size

  for at, set in sets { joined[at] = set | card }
}

pub fn Layout.byte_count(self) -> Size { @cards_in.size }

// Returns the cards that are in these places.
inline fn cards_at(cards_in: [[Cards; 256]], places: u64) -> Cards {
  var cards: Cards = 0, rest = places
  for table in cards_in {
    cards |= table[u8.wrap(rest)]
    rest >>= 8
  }

  cards
}

// Spreads a hand's picks over the places of its pool, and returns the places and the cards picked.
inline fn pick(cards_in: [[Cards; 256]], pool: u64, picks: u64) -> (u64, Cards) {
  var places: u64 = 0, cards: Cards = 0, unused = picks
  for byte, table in cards_in {
    spread = spreads[u8.wrap(pool >> (8 * byte))]
    picked = spread_bits[spread.first + (unused & spread.mask)]
    unused >>= spread.width
    places |= u64(picked) << (8 * byte)
    cards |= table[picked]
  }

  (places, cards)
}

pub inline fn Layout.three_hands<bytes>(self, first_picks: u64, second_picks: u64) -> [Cards; 3] {
  (turns, cards_in) = (@turns[..3], @cards_in[..bytes])
  first = turns[0].gets_rest_of | cards_at(cards_in, first_picks)
  (_, picked) = pick(cards_in, turns[1].picks_from_places & ~first_picks, second_picks)
  second = (turns[1].gets_rest_of & ~first) | picked
  [first, second, turns[2].gets_rest_of & ~(first | second)]
}

// Gives each hand the cards that its seat's picks stand for, and those that `others` has for it.
// With `is_first_in_place`, hand 0's picks have a bit for every place, and not just for those that
// it picks from.
pub inline fn Layout.write_deal(
  self,
  picks: fn(Size, Seat) -> u64,
  is_first_in_place: Bool,
  others: fn(Size) -> Cards,
  edit deal: [Cards],
) {
  require deal.size == @turns.size

  if deal.is_empty() { return }
  var taken_places: u64 = 0, taken: Cards = 0
  if is_first_in_place {
    taken_places = picks(0, 0)
    taken = @turns[0].gets_rest_of | cards_at(@cards_in, taken_places)
    deal[0] = others(0) | taken
  }

  last = deal.size - 1
  for hand in Int(is_first_in_place)..last {
    turn = @turns[hand]
    var cards = turn.gets_rest_of & ~taken
    if turn.picks_from_places != 0 {
      (places, picked) =
        pick(@cards_in, turn.picks_from_places & ~taken_places, picks(hand, turn.seat))
      taken_places |= places
      cards |= picked
    }

    taken |= cards
    deal[hand] = others(hand) | cards
  }

  deal[last] = others(last) | (@turns[last].gets_rest_of & ~taken)
}

// For a byte with `width` bits set, each way to spread that many low bits over them is in
// `spread_bits`, from `first` on.
data Spread { first: u16 where it <= spread_count - 256 = 0, mask: u8 = 0, width: Width = 0 }

type Width = u8 where it <= 8

// Each bit is out of the pool, picked or left, which makes 3^8.
const spread_count = 6561
const spreads = make_spreads()
const spread_bits = make_spread_bits()

fn make_spreads() -> [Spread; 256] {
  var all = [Spread {}; 256], first = 0
  for byte in 0..256 {
    width = byte.count_ones()
    all[byte] = Spread { first: u16(first), mask: u8((1 << width) - 1), width: u8(width) }
    first += 1 << width
  }

  all
}

fn make_spread_bits() -> [u8; spread_count] {
  var all = [u8(0); spread_count], count = 0
  for byte in 0..256 {
    for subset in 0..=byte {
      if subset & byte != subset { continue }
      all[count] = u8(subset)
      count += 1
    }
  }

  all
}
