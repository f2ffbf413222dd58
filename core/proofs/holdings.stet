part of holdings

pub proof fn misses_held_before(deal: [Cards], hand: Int, cards: Cards) {
  require 0 <= hand <= deal.size
  claim (held_before(deal, hand) & cards == 0)
    == every other in 0..hand { deal[other] & cards == 0 }

  if hand > 0 { misses_held_before(deal, hand - 1, cards) }
}

pub proof fn held_before_is_union(deal: [Cards], hand: Int) {
  require 0 <= hand <= deal.size
  claim held_before(deal, hand) == evidence.union(deal[..hand])

  if hand > 0 { held_before_is_union(deal, hand - 1) }
}
