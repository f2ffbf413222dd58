// Keeps deals end to end in one list, in which a *cell* is one hand of one deal.
import ./cards { Cards }

pub spec fn cell(deals: [Cards], hands: Int, lane: Int, hand: Int) -> Cards {
  opaque
  at = lane * hands + hand
  if 0 <= at < deals.size { deals[at] } else { 0 }
}

// The list has this deal in this lane.
pub spec fn is_in_lane(deals: [Cards], lane: Int, deal: [Cards]) -> Bool {
  every hand, held in deal { cell(deals, deal.size, lane, hand) == held }
}

pub inline fn get(deals: [Cards], hands: Size, lane: Size, hand: Size) -> Cards {
  claim result == cell(deals, hands, lane, hand)

  proof unfold cell(deals, hands, lane, hand)
  deals[lane * hands + hand]
}

pub inline fn put(edit deals: [Cards], hands: Size, lane: Size, hand: Size, cards: Cards) {
  proved require hand < hands
  claim cell(deals, hands, lane, hand) == cards
  claim every other_lane: Size {
    every other in 0..hands {
      (other_lane == lane and other == hand)
        or cell(deals, hands, other_lane, other) == cell(old deals, hands, other_lane, other)
    }
  }

  deals[lane * hands + hand] = cards
  proof unfold cell(deals, hands, lane, hand)
  prove every other_lane: Size {
    every other in 0..hands {
      (other_lane == lane and other == hand)
        or cell(deals, hands, other_lane, other) == cell(old deals, hands, other_lane, other)
    }
  } by {
    cells_differ(hands, lane, hand, other_lane, other)
    unfold cell(deals, hands, other_lane, other)
    unfold cell(old deals, hands, other_lane, other)
  }
}

proof fn cells_differ(hands: Int, lane: Int, hand: Int, other_lane: Int, other: Int) {
  require 0 <= hand < hands, 0 <= other < hands
  claim (lane == other_lane and hand == other) or lane * hands + hand != other_lane * hands + other

  lanes_are_apart(hands, lane, other_lane)
  lanes_are_apart(hands, other_lane, lane)
}

pub proof fn lanes_are_apart(hands: Int, lane: Int, later: Int) {
  require hands >= 0
  claim if lane < later { lane * hands + hands <= later * hands }
}
