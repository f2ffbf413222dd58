// Turns the patterns that an index chose into cards, a byte at a time.
//
// The groups that offer a choice of cards are laid end to end in a word, the first at the top, with
// each one's lowest card highest. A hand's *picks* are its patterns for those groups, end to end in
// the same way. So they have a bit for each place that the hands before it left.
import ./cards { Cards, lowest, only }
import ./graph { Graph, Stage }
import ./plan { Seat }

// A hand picks from some groups' places, and gets all that's left of some others.
data Round { seat: Seat, hand: Size, picks_from: u64 = 0, gets_rest_of: u64 = 0 }

pub type Layout {
  // The cards that each hand has in every deal.
  pub readonly certain: List<Cards>,
  // The hands that get any of the places, in order.
  rounds: List<Round>,
  // For each byte of places, the cards in each set of them.
  cards_in: List<[Cards; 256]>,
  places: u64,
  // The cards that have places.
  pub readonly cards: Cards,
  pub readonly first_seat: Seat,
}

pub fn Layout.new(graph: Graph) -> Layout {
  var certain = copy graph.known
  var rounds =
    List.filled_by(graph.hands.size, seat => Round { seat: u8(seat), hand: graph.hands[seat] })
  var cards: Cards = 0
  for stage in graph.stages {
    if stage.role is :picks { cards |= stage.step.group }
  }

  var card_at = [Cards(0); 64], unplaced = cards.count_ones(), places: u64 = 0, all_places: u64 = 0
  for Stage { step, role, .. } in graph.stages {
    if step.is_single_card { continue }
    if step.group & cards == 0 {
      // With no picks, the whole group goes to the first hand that takes any of it.
      if step.opens_group { places = step.group }
      if role is :takes_pool { certain[graph.hands[step.seat]] |= replace(edit places, 0) }
      if step.last_seat is some(seat) { certain[graph.hands[seat]] |= places }
      continue
    }

    if step.opens_group {
      places = 0
      var rest = step.group
      while rest != 0 {
        unplaced -= 1
        card_at[unplaced] = only(lowest(rest))
        places |= u64(1) << unplaced
        rest &= rest - 1
      }

      all_places |= places
    }

    if role is :picks { rounds[step.seat].picks_from |= places }
    if role is :takes_pool { rounds[step.seat].gets_rest_of |= places }
    if step.last_seat is some(seat) { rounds[seat].gets_rest_of |= places }
  }

  rounds.retain(round => round.picks_from | round.gets_rest_of != 0)
  var cards_in = List.filled(cards.count_ones().ceil_div(8), [Cards(0); 256])
  for byte, edit table in cards_in {
    for bit in 0..min(cards.count_ones() - 8 * byte, 8) {
      for lower in 0..1 << bit {
        table[(1 << bit) + lower] = table[lower] | card_at[8 * byte + bit]
      }
    }
  }

  Layout {
    certain,
    rounds,
    cards_in,
    places: all_places,
    cards,
    first_seat: rounds.first()?.seat else 0,
  }
}

// Adds the cards that each seat's picks stand for to its hand. With `is_first_in_place`, the first
// seat's picks have a bit for every place, and not just for those that it picks from.
pub inline fn Layout.add_cards(self, picks: [u64], is_first_in_place: Bool, edit deal: [Cards]) {
  last = @rounds.last() else return
  var free = @places, cards_left = @cards, done = 0
  if is_first_in_place {
    first = @rounds[0]
    var places = picks[first.seat] | first.gets_rest_of, cards: Cards = 0
    free &= ~places
    for table in @cards_in {
      cards |= table[u8.wrap(places)]
      places >>= 8
    }

    cards_left &= ~cards
    deal[first.hand] |= cards
    done = 1
  }

  for round in @rounds[done..@rounds.size - 1] {
    var pool = free & round.picks_from, bits = picks[round.seat]
    var taken = free & round.gets_rest_of, cards: Cards = 0
    for byte, table in @cards_in {
      Spread { first, mask, width } = spreads[u8.wrap(pool)]
      taken |= u64(spread_bits[first + Int(bits & mask)]) << (8 * byte)
      cards |= table[u8.wrap(taken >> (8 * byte))]
      pool >>= 8
      bits >>= width
    }

    free &= ~taken
    cards_left &= ~cards
    deal[round.hand] |= cards
  }

  deal[last.hand] |= cards_left
}

// For a byte with `width` bits set, each way to spread that many low bits over them is in
// `spread_bits`, from `first` on.
data Spread { first: u16 = 0, mask: u8 = 0, width: Width = 0 }

type Width = u8 where it <= 8

const spreads = make_spreads()
const spread_bits = make_spread_bits()

fn make_spreads() -> [Spread; 256] {
  var all = [Spread {}; 256], first = 0
  for byte in 0..256 {
    width = byte.count_ones()
    all[byte] = Spread { first: u16(first), mask: u8((1 << width) - 1), width: u8(width) }
    first += 1 << width
  }

  all
}

fn make_spread_bits() -> List<u8> {
  var all = List<u8>()
  for byte in 0..256 {
    for subset in 0..=byte {
      if subset & byte == subset { all.push(u8(subset)) }
    }
  }

  all
}
