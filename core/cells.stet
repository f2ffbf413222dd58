// Keeps deals end to end in one list, in which a *cell* is one hand of one deal.
part proofs/cells

must only panic explicitly

import ./cards { Cards }

pub spec fn cell(deals: [Cards], hands: Int, lane: Int, hand: Int) -> Cards {
  opaque
  at = lane * hands + hand
  if 0 <= at < deals.size { deals[at] } else { 0 }
}

pub spec fn has_lane(deals: [Cards], hands: Int, lane: Int) -> Bool {
  lane * hands + hands <= deals.size
}

// The list has this deal in this lane.
pub spec fn is_in_lane(deals: [Cards], lane: Int, deal: [Cards]) -> Bool {
  every hand, held in deal { cell(deals, deal.size, lane, hand) == held }
}

pub inline fn get(deals: [Cards], hands: Size, lane: Size, hand: Size) -> Cards {
  proved require hand < hands, has_lane(deals, hands, lane)
  claim result == cell(deals, hands, lane, hand)

  deals[lane * hands + hand]
}

pub inline fn put(edit deals: [Cards], hands: Size, lane: Size, hand: Size, cards: Cards) {
  proved require hand < hands, has_lane(deals, hands, lane)
  claim cell(deals, hands, lane, hand) == cards
  claim every other_lane: Size {
    every other in 0..hands {
      (other_lane == lane and other == hand)
        or cell(deals, hands, other_lane, other) == cell(old deals, hands, other_lane, other)
    }
  }

  deals[lane * hands + hand] = cards
}

// The deal that's in a lane.
pub spec fn deal_in(deals: [Cards], hands: Int, lane: Int) -> [Cards] {
  opaque
  first = lane * hands
  if 0 <= first <= first + hands <= deals.size { deals[first..first + hands] } else { [] }
}
