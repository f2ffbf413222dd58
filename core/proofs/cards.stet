part of cards

pub proof fn within_both(a: Cards, b: Cards, all: Cards) {
  require (a | b) & ~all == 0
  claim a & ~all == 0, b & ~all == 0
}

pub proof fn counts_add(a: Cards, b: Cards, both: Cards) {
  require a & b == 0, a | b == both
  claim both.count_ones() == a.count_ones() + b.count_ones()
}

pub proof fn no_cards(cards: Cards) { claim (cards.count_ones() == 0) == (cards == 0) }
