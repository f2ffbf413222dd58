// Sorts the unseen cards into those whose owner is known, and groups of the rest. No evidence tells
// two cards of a group apart, so a count only has to follow how many of them each hand gets.
import ./cards { Cards, lowest }
import ./evidence { Contradiction, Evidence, Limit }

pub data Grouping {
  // For each hand, the cards that no other hand can hold.
  known: List<Cards>,
  // Each group has at least two possible owners.
  groups: List<Cards>,
  // What the groups' cards still have to meet. Each hand's size is one of these.
  limits: List<Limit>,
}

// Fails if one card, one hand or one limit is enough to show that no deal fits.
pub fn group_cards(evidence: Evidence) -> Grouping fails Contradiction {
  var owned: Cards = 0, contested: Cards = 0
  for hand in evidence.hands {
    contested |= owned & hand.possible
    owned |= hand.possible
  }

  if owned != evidence.unseen { fail :card_has_no_owner(lowest(evidence.unseen & ~owned)) }

  limits = open_limits(evidence, contested)
  Grouping {
    known: evidence.hands.map(hand => hand.possible & ~contested),
    groups: split(contested, limits),
    limits,
  }
}

fn open_limits(evidence: Evidence, contested: Cards) -> List<Limit> fails Contradiction {
  var limits = List<Limit>()
  for at, hand in evidence.hands {
    size = Limit { hand: at, cards: hand.possible, at_least: hand.size, at_most: hand.size }
    limits.push(narrow(size, hand.possible, contested) else fail :hand_size_cannot_be_met(at))
  }

  for limit in evidence.limits {
    hand = evidence.hands[limit.hand]
    var open = narrow(limit, hand.possible, contested) else fail :limit_cannot_be_met(limit)
    if limit.at_least > hand.size { fail :limit_cannot_be_met(limit) }

    // The hand's size already enforces such a maximum.
    if limit.at_most >= hand.size { open.at_most = open.cards.count_ones() }
    limits.push(open)
  }

  // A limit that every deal meets would only split groups for nothing.
  limits.retain(limit => limit.at_least > 0 or limit.at_most < limit.cards.count_ones())
  limits
}

// Returns what a limit asks of the contested cards that its hand may hold, or none if they can't
// meet it.
fn narrow(limit: Limit, possible: Cards, contested: Cards) -> Limit? {
  known = (limit.cards & possible & ~contested).count_ones()
  cards = limit.cards & possible & contested
  at_least = max(limit.at_least - known, 0)
  at_most = min(limit.at_most - known, cards.count_ones())
  if at_least > at_most { return none }
  Limit { hand: limit.hand, cards, at_least, at_most }
}

// Splits the cards into the fewest parts that are each wholly inside or outside every limit.
fn split(cards: Cards, limits: [Limit]) -> List<Cards> {
  var parts: List<Cards> = if cards == 0 { [] } else { [cards] }
  for limit in limits {
    for at in 0..parts.size {
      inside = parts[at] & limit.cards
      if inside != 0 and inside != parts[at] {
        parts[at] &= ~inside
        parts.push(inside)
      }
    }
  }

  parts
}
