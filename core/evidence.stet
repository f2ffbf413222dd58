// What is known about the hidden hands, as masks and count limits, and what it means for a deal to
// fit that. A deal is a set of cards for each hand.
import ./cards { Card, Cards, Count }

// A hand has exactly `size` cards, and all of them are among `possible`.
pub data Hand { size: Count, possible: Cards }

// Of `cards`, the hand holds from `at_least` to `at_most`.
pub data Limit { hand: Size, cards: Cards, at_least: Count, at_most: Count }

pub type Evidence {
  pub readonly unseen: Cards,
  pub readonly hands: List<Hand>,
  pub readonly limits: List<Limit>,
}
  claim every limit in @limits { limit.hand < @hands.size }

// Why no deal fits.
pub type Contradiction = sizes_do_not_add_up | card_is_not_hidden(Card)

Contradiction is Shown {
  fn text(self) -> Text {
    match self {
      :sizes_do_not_add_up => "the hands' sizes don't add up to the number of unseen cards"
      :card_is_not_hidden(card) => "card {card} isn't one of the unseen cards"
    }
  }
}

// Starts with nothing known but the sizes of the hidden hands. A stock or a kitty is a hand too.
pub fn Evidence.new(unseen: Cards, hand_sizes: [Count]) -> Evidence fails Contradiction {
  claim fails == (hand_sizes.sum() != unseen.count_ones())
  claim if succeeds {
    result.unseen == unseen
      and result.limits.is_empty()
      and result.hands.size == hand_sizes.size
      and every hand, size in hand_sizes { result.hands[hand] == Hand { size, possible: unseen } }
  }

  if hand_sizes.sum(size => Int(size)) != unseen.count_ones() { fail :sizes_do_not_add_up }
  Evidence { unseen, hands: hand_sizes.map(size => Hand { size, possible: unseen }), limits: [] }
}

// Records that a hand has none of these cards, as when it fails to follow suit.
pub fn Evidence.lacks(edit self, hand: Size, cards: Cards) {
  require hand < @hands.size
  claim every deal: List<Cards> {
    @fits(deal) == ((old self).fits(deal) and deal[hand] & cards == 0)
  }

  @hands[hand].possible &= ~cards
}

// Records that a hand has all of these cards, as when they were passed to it.
pub fn Evidence.holds(edit self, hand: Size, cards: Cards) fails Contradiction {
  require hand < @hands.size
  claim fails == (cards & ~(old @unseen) != 0)
  claim if fails { identical(self, old self) }
  claim if succeeds {
    every deal: List<Cards> {
      @fits(deal) == ((old self).fits(deal) and deal[hand] & cards == cards)
    }
  }

  seen = cards & ~@unseen
  if seen != 0 { fail :card_is_not_hidden(seen.trailing_zeros()) }
  for other in 0..@hands.size {
    if other != hand { @hands[other].possible &= ~cards }
  }

  prove every deal: List<Cards> {
    if @fits(deal) { deal[hand] & cards == cards }
  } by {
    if @fits(deal) { held_by_elimination(deal, hand, cards) }
  }
}

// Records how many of these cards a hand has now, as when a bid promises five or six trumps. Cards
// that have already been seen don't count.
pub fn Evidence.holds_between(
  edit self,
  hand: Size,
  cards: Cards,
  at_least: Count,
  at_most: Count,
) {
  require hand < @hands.size
  claim every deal: List<Cards> {
    @fits(deal)
      == ((old self).fits(deal) and at_least <= (deal[hand] & cards).count_ones() <= at_most)
  }

  prove every held: Cards {
    if held & ~@unseen == 0 { held & (cards & @unseen) == held & cards }
  }

  @limits.push(Limit { hand, cards: cards & @unseen, at_least, at_most })
}

// Whether a deal fits all of the evidence.
pub fn Evidence.allows(self, deal: [Cards]) -> Bool {
  claim result == @fits(deal)

  if deal.size != @hands.size { return false }
  var dealt: Cards = 0
  for at, held in deal {
    invariant dealt == union(deal[..at])

    proof misses_union(deal[..at], held)
    if held & dealt != 0 or not @hands[at].accepts(held) { return false }
    dealt |= held
  }

  dealt == @unseen and @limits.all(limit => limit.accepts(deal[limit.hand]))
}

fn Hand.accepts(self, held: Cards) -> Bool { held & ~@possible == 0 and held.count_ones() == @size }

fn Limit.accepts(self, held: Cards) -> Bool {
  @at_least <= (held & @cards).count_ones() <= @at_most
}

// What it means for a deal to fit. The claims above are written in these terms.
pub spec fn Evidence.fits(self, deal: [Cards]) -> Bool {
  deal.size == @hands.size
    and places_each_once(deal, @unseen)
    and (every at, held in deal {
      held & ~@hands[at].possible == 0 and held.count_ones() == @hands[at].size
    })
    and every limit in @limits {
      limit.hand < deal.size
        and limit.at_least <= (deal[limit.hand] & limit.cards).count_ones() <= limit.at_most
    }
}

// No two hands share a card, and together they have the unseen cards and no others.
pub spec fn places_each_once(deal: [Cards], unseen: Cards) -> Bool {
  (every a in 0..deal.size {
    every b in 0..a { deal[a] & deal[b] == 0 }
  }) and union(deal) == unseen
}

pub spec fn union(deal: [Cards]) -> Cards {
  claim every held in deal { held & ~result == 0 }

  last = deal.last() else return 0
  union(deal[..deal.size - 1]) | last
}

// A set of cards misses the union just if it misses every hand.
proof fn misses_union(deal: [Cards], cards: Cards) {
  claim (union(deal) & cards == 0) == every held in deal { held & cards == 0 }

  if deal.size > 0 { misses_union(deal[..deal.size - 1], cards) }
}

// Cards that no other hand has are all in this one.
proof fn held_by_elimination(deal: [Cards], hand: Size, cards: Cards) {
  require hand < deal.size, cards & ~union(deal) == 0
  require every other, held in deal { other == hand or held & cards == 0 }
  claim deal[hand] & cards == cards

  misses_union(deal, cards & ~deal[hand])
}
