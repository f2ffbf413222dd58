// Turns the patterns that an index chose into cards, a byte at a time.
//
// Each card of a group that offers a choice has a *place*, which is a bit in a word. The groups lie
// end to end, the first at the top, with each one's lowest card highest. A hand's *picks* are its
// patterns for those groups, end to end in the same way, so they have a bit for each place that the
// hands before it left. Hand 0's have a bit for every place, even in a group that it doesn't pick
// from, and so are ready to use.
import ./cards { Cards, lowest, only }
import ./graph { Graph, Stage }
import ./spreading { spread_byte }
import ./steps { Seat }

// What a hand does, once the hands before it have had their turns.
data Turn { seat: Seat = 0, picks_from_places: u64 = 0, gets_rest_of: Cards = 0 }

pub type Layout {
  turns: List<Turn>,
  // For each byte of places, the cards in each set of them.
  cards_in: List<[Cards; 256]> where it.size <= 8,
  // The cards that have places.
  pub readonly cards: Cards,
}

pub simd fn Layout.new(graph: Graph) -> Layout {
  var cards: Cards = 0
  for stage in graph.stages {
    if stage.role is :picks { cards |= stage.step.group }
  }

  var turns = List.filled(graph.paths.holdings.known.size, Turn {})
  var card_at = [Cards(0); 64], unplaced = cards.count_ones(), places: u64 = 0
  for Stage { step, role, .. } in graph.stages {
    if step.opens_group() {
      places = 0
      var rest = step.group & cards
      while rest != 0 {
        unplaced -= 1
        card_at[unplaced] = only(lowest(rest))
        places |= u64(1) << unplaced
        rest &= rest - 1
      }
    }

    edit turn = turns[step.hand]
    turn.seat = step.seat
    if role is :picks { turn.picks_from_places |= places }
    if role is :takes_pool { turn.gets_rest_of |= step.group }
    if step.last_hand is some(hand) { turns[hand].gets_rest_of |= step.group }
  }

  var cards_in = List.filled(cards.count_ones().ceil_div(8), [Cards(0); 256])
  for byte, edit table in cards_in {
    for bit in 0..min(cards.count_ones() - 8 * byte, 8) {
      card = card_at[8 * byte + bit]
      join_card(card, table[..1 << bit], edit table[1 << bit..2 << bit])
    }
  }

  Layout { turns, cards_in, cards }
}

inline fn join_card(card: Cards, sets: [Cards], edit joined: [Cards]) {
  require sets.size == joined.size

  for at, set in sets { joined[at] = set | card }
}

// Writes deals end to end. Each hand gets the cards that its seat's picks stand for, and those that
// `others` has for that lane and hand.
pub inline fn Layout.write_deals<seats, max_lanes>(
  self,
  lanes: Size,
  picks: [[u64; max_lanes]; seats],
  others: fn(Size, Size) -> Cards,
  edit deals: [Cards],
) {
  require lanes <= max_lanes, deals.size == lanes * @turns.size

  // Most games hide three hands, so those get copies of the code whose loops are unrolled.
  match (@turns.size, @cards_in.size) {
    (3, 1) => @write_three_hands(1, lanes, picks, others, edit deals)
    (3, 2) => @write_three_hands(2, lanes, picks, others, edit deals)
    (3, 3) => @write_three_hands(3, lanes, picks, others, edit deals)
    (3, 4) => @write_three_hands(4, lanes, picks, others, edit deals)
    (3, 5) => @write_three_hands(5, lanes, picks, others, edit deals)
    else => @write_any_hands(lanes, picks, others, edit deals)
  }
}

inline fn Layout.write_three_hands<seats, max_lanes>(
  self,
  bytes: Size,
  lanes: Size,
  picks: [[u64; max_lanes]; seats],
  others: fn(Size, Size) -> Cards,
  edit deals: [Cards],
) {
  cards_in = @cards_in[..bytes]
  (first_turn, second_turn, third_turn) = (@turns[0], @turns[1], @turns[2])
  for lane in 0..lanes {
    first_places = picks[first_turn.seat][lane] & first_turn.picks_from_places
    first = first_turn.gets_rest_of | cards_at(cards_in, first_places)
    pool = second_turn.picks_from_places & ~first_places
    (_, picked) = pick(cards_in, pool, picks[second_turn.seat][lane])
    second = (second_turn.gets_rest_of & ~first) | picked
    deals[3 * lane] = others(lane, 0) | first
    deals[3 * lane + 1] = others(lane, 1) | second
    deals[3 * lane + 2] = others(lane, 2) | (third_turn.gets_rest_of & ~(first | second))
  }
}

inline fn Layout.write_any_hands<seats, max_lanes>(
  self,
  lanes: Size,
  picks: [[u64; max_lanes]; seats],
  others: fn(Size, Size) -> Cards,
  edit deals: [Cards],
) {
  var taken_places = [u64(0); max_lanes], taken = [Cards(0); max_lanes]
  for hand, turn in @turns {
    for lane in 0..lanes {
      var cards = turn.gets_rest_of & ~taken[lane]
      if turn.picks_from_places != 0 {
        bits = picks[turn.seat][lane]
        (places, picked) = if hand == 0 {
          (bits, cards_at(@cards_in, bits))
        } else {
          pick(@cards_in, turn.picks_from_places & ~taken_places[lane], bits)
        }

        taken_places[lane] |= places
        cards |= picked
      }

      taken[lane] |= cards
      deals[lane * @turns.size + hand] = others(lane, hand) | cards
    }
  }
}

// Returns the cards that are in these places.
inline fn cards_at(cards_in: [[Cards; 256]], places: u64) -> Cards {
  var cards: Cards = 0, rest = places
  for table in cards_in {
    cards |= table[u8.wrap(rest)]
    rest >>= 8
  }

  cards
}

// Spreads a hand's picks over the places of its pool, and returns the places and the cards picked.
inline fn pick(cards_in: [[Cards; 256]], pool: u64, picks: u64) -> (u64, Cards) {
  require cards_in.size <= 8

  var places: u64 = 0, cards: Cards = 0, unused = picks
  for byte, table in cards_in {
    picked = spread_byte(edit unused, pool >> (8 * byte), proof_only(0))
    places |= u64(picked) << (8 * byte)
    cards |= table[picked]
  }

  (places, cards)
}
