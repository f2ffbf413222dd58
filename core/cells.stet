// Keeps deals end to end in one list, in which a *cell* is one hand of one deal.
part proofs/cells

must only panic explicitly

import ./cards { Cards }

pub spec fn cell(deals: [Cards], hand_count: Int, lane: Int, hand: Int) -> Cards {
  opaque
  at = lane * hand_count + hand
  if 0 <= at < deals.size { deals[at] } else { 0 }
}

pub spec fn has_lane(deals: [Cards], hand_count: Int, lane: Int) -> Bool {
  lane * hand_count + hand_count <= deals.size
}

// The list has this deal in this lane.
pub spec fn is_in_lane(deals: [Cards], lane: Int, deal: [Cards]) -> Bool {
  every hand, held in deal { cell(deals, deal.size, lane, hand) == held }
}

pub inline fn get(deals: [Cards], hand_count: Size, lane: Size, hand: Size) -> Cards {
  proved require hand < hand_count, has_lane(deals, hand_count, lane)
  claim result == cell(deals, hand_count, lane, hand)

  deals[lane * hand_count + hand]
}

pub inline fn put(edit deals: [Cards], hand_count: Size, lane: Size, hand: Size, cards: Cards) {
  proved require hand < hand_count, has_lane(deals, hand_count, lane)
  claim cell(deals, hand_count, lane, hand) == cards
  claim every other_lane: Size {
    every other in 0..hand_count {
      (other_lane == lane and other == hand)
        or cell(deals, hand_count, other_lane, other)
          == cell(old deals, hand_count, other_lane, other)
    }
  }

  deals[lane * hand_count + hand] = cards
}

// The deal that's in a lane.
pub spec fn deal_in(deals: [Cards], hand_count: Int, lane: Int) -> [Cards] {
  opaque
  first = lane * hand_count
  if 0 <= first <= first + hand_count <= deals.size { deals[first..first + hand_count] } else { [] }
}
