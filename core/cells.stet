// Keeps deals end to end in one list, in which a *cell* is one hand of one deal.

must only panic explicitly

import ./cards { Cards }

pub spec fn cell(deals: [Cards], hands: Int, lane: Int, hand: Int) -> Cards {
  opaque
  at = lane * hands + hand
  if 0 <= at < deals.size { deals[at] } else { 0 }
}

pub spec fn has_lane(deals: [Cards], hands: Int, lane: Int) -> Bool {
  lane * hands + hands <= deals.size
}

// The list has this deal in this lane.
pub spec fn is_in_lane(deals: [Cards], lane: Int, deal: [Cards]) -> Bool {
  every hand, held in deal { cell(deals, deal.size, lane, hand) == held }
}

pub inline fn get(deals: [Cards], hands: Size, lane: Size, hand: Size) -> Cards {
  proved require hand < hands, has_lane(deals, hands, lane)
  claim result == cell(deals, hands, lane, hand)

  deals[lane * hands + hand]
}

pub inline fn put(edit deals: [Cards], hands: Size, lane: Size, hand: Size, cards: Cards) {
  proved require hand < hands, has_lane(deals, hands, lane)
  claim cell(deals, hands, lane, hand) == cards
  claim every other_lane: Size {
    every other in 0..hands {
      (other_lane == lane and other == hand)
        or cell(deals, hands, other_lane, other) == cell(old deals, hands, other_lane, other)
    }
  }

  deals[lane * hands + hand] = cards
}

// The deal that's in a lane.
pub spec fn deal_in(deals: [Cards], hands: Int, lane: Int) -> [Cards] {
  opaque
  first = lane * hands
  if 0 <= first <= first + hands <= deals.size { deals[first..first + hands] } else { [] }
}

pub proof fn lane_has_deal(deals: [Cards], lanes: Int, lane: Int, deal: [Cards]) {
  require 0 <= lane < lanes, deals.size == lanes * deal.size
  claim is_in_lane(deals, lane, deal) == (deal_in(deals, deal.size, lane) == deal)
}

pub proof fn chunks_are_lanes(deals: [Cards], hands: Size, lanes: Size) {
  require hands > 0, deals.size == lanes * hands, deals.size <= Size.max_items()

  chunks = deals.chunks(hands).remaining()
  claim chunks.size == lanes
  claim every lane in 0..lanes { chunks[lane] == deal_in(deals, hands, lane) }

  chunks_are_full(deals, hands, lanes)
}

proof fn chunks_are_full(deals: [Cards], hands: Size, lanes: Size) {
  require hands > 0, deals.size == lanes * hands, deals.size <= Size.max_items()
  claim every chunk in deals.chunks(hands).remaining() { chunk.size == hands }
  decreases lanes

  if lanes > 0 { chunks_are_full(deals[hands..], hands, lanes - 1) }
}

// Writing a block of lanes leaves the earlier ones as they were.
pub proof fn block_is_written(was: [Cards], now: [Cards], hands: Size, first: Size, lanes: Size) {
  (start, end) = (first * hands, (first + lanes) * hands)

  require start <= end <= now.size,
    was.size == now.size,
    every at in 0..start { now[at] == was[at] }

  claim every lane in 0..first { deal_in(now, hands, lane) == deal_in(was, hands, lane) }
  claim every lane in first..first + lanes {
    deal_in(now, hands, lane) == deal_in(now[start..end], hands, lane - first)
  }
}
