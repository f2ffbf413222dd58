// Which hands may hold which cards, once the cards that have only one possible owner are set aside.
part proofs/holdings

must only panic explicitly

import ./cards { Cards, lowest }
import ./evidence {
  Contradiction, Evidence, Hand, held_by_elimination, obeys, obeys_points, places_each_once,
}
import ./scales { Points, Scale }

pub data Holdings {
  // The cards that had more than one possible owner.
  contested: Cards,
  // For each hand, the cards that no other hand can hold, and the contested ones that it may hold.
  known: List<Cards>,
  open: List<Cards>,
} where known.size == open.size

// Fails if no hand can hold some card. What's left for a deal to meet is the hands' sizes and the
// limits.
pub fn find_holdings(evidence: Evidence) -> Holdings fails Contradiction {
  claim if succeeds {
    result.is_sound() and result.known.size == evidence.hands.size
  }

  claim every deal: List<Cards> {
    evidence.fits(deal) == (succeeds and result.admits(deal) and has_counts(evidence, deal))
  }

  // Full hands are left out of other cards first, which may leave a card with one owner or none.
  possible = evidence.reaches()
  var owned: Cards = 0, contested: Cards = 0
  for at, cards in possible {
    invariant owned == held_before(possible, at)
    invariant owned & ~evidence.unseen == 0, contested & ~evidence.unseen == 0
    invariant every a in 0..at { possible[a] & ~owned == 0 }
    invariant every a in 0..at {
      every b in 0..a { possible[a] & possible[b] & ~contested == 0 }
    }

    contested |= owned & cards
    owned |= cards
  }

  unowned = evidence.unseen & ~owned
  prove every deal: List<Cards> {
    if evidence.fits(deal) { unowned == 0 }
  } by {
    placed_has_owners(possible, evidence.unseen, deal)
  }

  if unowned != 0 { fail :card_has_no_owner(lowest(unowned)) }
  holdings = Holdings {
    contested,
    known: possible.map(cards => cards & ~contested),
    open: possible.map(cards => cards & contested),
  }

  prove every deal: List<Cards> {
    evidence.fits(deal) == (holdings.admits(deal) and has_counts(evidence, deal))
  } by {
    fitting_is_admitted(evidence, possible, holdings, deal)
  }

  holdings
}

// The deal meets the hands' sizes and every limit.
pub spec fn has_counts(evidence: Evidence, deal: [Cards]) -> Bool {
  has_sizes(deal, evidence.hands)
    and obeys(deal, evidence.limits)
    and obeys_points(deal, evidence.point_limits)
}

pub spec fn has_sizes(deal: [Cards], hands: [Hand]) -> Bool {
  every at, hand in hands { held_by(deal, at).count_ones() == hand.size }
}

// What a hand's size or one of its limits asks of the contested cards that it may hold. Each card
// adds its worth to the limit's count, or 1 if there's no scale.
pub data OpenLimit {
  hand: Size,
  cards: Cards,
  at_least: Points,
  at_most: Points,
  scale: Scale? = none,
}

// What those of these cards that the limit is on add to its count.
pub inline fn OpenLimit.count(self, cards: Cards) -> Points {
  claim result == weigh(@scale, @cards & cards)

  if @scale is some(scale) { scale.points(@cards & cards) } else { (@cards & cards).count_ones() }
}

pub inline fn OpenLimit.total(self) -> Points {
  claim result == weigh(@scale, @cards)

  @count(@cards)
}

pub spec fn weigh(scale: Scale?, cards: Cards) -> Int {
  opaque

  claim 0 <= result <= 2000, cards != 0 or result == 0
  claim if scale is none { result == cards.count_ones() }

  if scale is some(worths) { worths.points(cards) } else { cards.count_ones() }
}

pub spec fn Holdings.is_sound(self) -> Bool {
  every hand in 0..@known.size {
    @known[hand] & @contested == 0 and @open[hand] & ~@contested == 0
  }
}

// Each hand has its known cards, and each contested card is in one hand that may hold it.
pub spec fn Holdings.admits(self, deal: [Cards]) -> Bool {
  deal.size == @known.size
    and (every a in 0..deal.size {
      every b in 0..a { deal[a] & deal[b] & @contested == 0 }
    })
    and @contested & ~held_before(deal, deal.size) == 0
    and every hand in 0..deal.size {
      deal[hand] & ~@contested == @known[hand] and deal[hand] & @contested & ~@open[hand] == 0
    }
}

// All the cards of the hands that come before this one.
pub spec fn held_before(deal: [Cards], hand: Int) -> Cards {
  if hand <= 0 { 0 } else { held_before(deal, hand - 1) | held_by(deal, hand - 1) }
}

pub spec fn held_by(deal: [Cards], hand: Int) -> Cards {
  if 0 <= hand < deal.size { deal[hand] } else { 0 }
}

pub spec fn is_met(limit: OpenLimit, held: Cards) -> Bool {
  limit.at_least <= weigh(limit.scale, held & limit.cards) <= limit.at_most
}

pub spec fn meets(deal: [Cards], limits: [OpenLimit]) -> Bool {
  every limit in limits { is_met(limit, held_by(deal, limit.hand)) }
}

// Each limit is on cards that its hand may hold, which each add to its count, and there are enough
// of them.
pub spec fn Holdings.has_room_for(self, limits: [OpenLimit]) -> Bool {
  every limit in limits {
    limit.hand < @open.size
      and limit.cards & ~@open[limit.hand] == 0
      and all_count(limit.scale, limit.cards)
      and limit.at_least <= weigh(limit.scale, limit.cards)
  }
}

pub spec fn all_count(scale: Scale?, cards: Cards) -> Bool {
  if scale is some(worths) { cards & ~worths.scoring() == 0 }
}
