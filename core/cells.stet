// Keeps deals end to end in one list, in which a *cell* is one hand of one deal.

must only panic explicitly

import ./cards { Cards }

pub spec fn cell(deals: [Cards], hands: Int, lane: Int, hand: Int) -> Cards {
  opaque
  at = lane * hands + hand
  if 0 <= at < deals.size { deals[at] } else { 0 }
}

pub spec fn has_lane(deals: [Cards], hands: Int, lane: Int) -> Bool {
  lane * hands + hands <= deals.size
}

// The list has this deal in this lane.
pub spec fn is_in_lane(deals: [Cards], lane: Int, deal: [Cards]) -> Bool {
  every hand, held in deal { cell(deals, deal.size, lane, hand) == held }
}

pub inline fn get(deals: [Cards], hands: Size, lane: Size, hand: Size) -> Cards {
  proved require hand < hands, has_lane(deals, hands, lane)
  claim result == cell(deals, hands, lane, hand)

  proof unfold cell(deals, hands, lane, hand)
  deals[lane * hands + hand]
}

pub inline fn put(edit deals: [Cards], hands: Size, lane: Size, hand: Size, cards: Cards) {
  proved require hand < hands, has_lane(deals, hands, lane)
  claim cell(deals, hands, lane, hand) == cards
  claim every other_lane: Size {
    every other in 0..hands {
      (other_lane == lane and other == hand)
        or cell(deals, hands, other_lane, other) == cell(old deals, hands, other_lane, other)
    }
  }

  deals[lane * hands + hand] = cards
  proof unfold cell(deals, hands, lane, hand)
  prove every other_lane: Size {
    every other in 0..hands {
      (other_lane == lane and other == hand)
        or cell(deals, hands, other_lane, other) == cell(old deals, hands, other_lane, other)
    }
  } by {
    cells_differ(hands, lane, hand, other_lane, other)
    unfold cell(deals, hands, other_lane, other)
    unfold cell(old deals, hands, other_lane, other)
  }
}

proof fn cells_differ(hands: Int, lane: Int, hand: Int, other_lane: Int, other: Int) {
  require 0 <= hand < hands, 0 <= other < hands
  claim (lane == other_lane and hand == other) or lane * hands + hand != other_lane * hands + other

  lanes_are_apart(hands, lane, other_lane)
  lanes_are_apart(hands, other_lane, lane)
}

pub proof fn lanes_are_apart(hands: Int, lane: Int, later: Int) {
  require hands >= 0
  claim if lane < later { lane * hands + hands <= later * hands }
}

// The deal that's in a lane.
pub spec fn deal_in(deals: [Cards], hands: Int, lane: Int) -> [Cards] {
  opaque
  first = lane * hands
  if 0 <= first <= first + hands <= deals.size { deals[first..first + hands] } else { [] }
}

pub proof fn lane_has_deal(deals: [Cards], lanes: Int, lane: Int, deal: [Cards]) {
  require 0 <= lane < lanes, deals.size == lanes * deal.size
  claim is_in_lane(deals, lane, deal) == (deal_in(deals, deal.size, lane) == deal)

  lanes_are_apart(deal.size, lane, lanes)
  lanes_are_apart(deal.size, -1, lane)
  unfold deal_in(deals, deal.size, lane)
  prove every hand in 0..deal.size {
    cell(deals, deal.size, lane, hand) == deal_in(deals, deal.size, lane)[hand]
  } by {
    unfold cell(deals, deal.size, lane, hand)
  }
}

pub proof fn only_lane_has_deal(deals: [Cards], deal: [Cards]) {
  require deals.size == deal.size, is_in_lane(deals, 0, deal)
  claim deals == deal

  lane_has_deal(deals, 1, 0, deal)
  unfold deal_in(deals, deal.size, 0)
}

// Writing a block of lanes leaves the earlier ones as they were.
pub proof fn block_is_written(was: [Cards], now: [Cards], hands: Size, first: Size, lanes: Size) {
  (start, end) = (first * hands, (first + lanes) * hands)

  require start <= end <= now.size,
    was.size == now.size,
    every at in 0..start { now[at] == was[at] }

  claim every lane in 0..first { deal_in(now, hands, lane) == deal_in(was, hands, lane) }
  claim every lane in first..first + lanes {
    deal_in(now, hands, lane) == deal_in(now[start..end], hands, lane - first)
  }

  prove every lane in 0..first { deal_in(now, hands, lane) == deal_in(was, hands, lane) } by {
    lanes_are_apart(hands, lane, first)
    unfold deal_in(now, hands, lane)
    unfold deal_in(was, hands, lane)
  }

  prove every lane in first..first + lanes {
    deal_in(now, hands, lane) == deal_in(now[start..end], hands, lane - first)
  } by {
    lanes_are_apart(hands, lane, first + lanes)
    lanes_are_apart(hands, first - 1, lane)
    prove (lane - first) * hands == lane * hands - start
    unfold deal_in(now, hands, lane)
    unfold deal_in(now[start..end], hands, lane - first)
  }
}
