// The terms that the claims on Evidence are written in. Nothing here is compiled.
part of evidence

// What it means for a deal to fit.
pub spec fn Evidence.fits(self, deal: [Cards]) -> Bool {
  deal.size == @hands.size
    and places_each_once(deal, @unseen)
    and (every at, held in deal {
      held & ~@hands[at].possible == 0 and held.count_ones() == @hands[at].size
    })
    and obeys(deal, @limits)
    and obeys_points(deal, @point_limits)
}

pub spec fn obeys(deal: [Cards], limits: [Limit]) -> Bool {
  every limit in limits {
    limit.hand < deal.size and is_obeyed(limit, deal[limit.hand])
  }
}

pub spec fn is_obeyed(limit: Limit, held: Cards) -> Bool {
  limit.at_least <= (held & limit.cards).count_ones() <= limit.at_most
}

pub spec fn obeys_points(deal: [Cards], limits: [PointLimit]) -> Bool {
  every limit in limits {
    limit.hand < deal.size and is_in_range(limit, deal[limit.hand])
  }
}

pub spec fn is_in_range(limit: PointLimit, held: Cards) -> Bool {
  opaque
  limit.at_least <= limit.scale.points(held) <= limit.at_most
}

// Any other card is worth nothing.
pub spec fn scores_only(scale: Scale, cards: Cards) -> Bool {
  opaque
  scale.scoring() & ~cards == 0
}

// Two limits on the same hand and cards leave no number between them.
pub spec fn have_clash(limits: [Limit]) -> Bool {
  any a in limits {
    any b in limits {
      a.hand == b.hand and a.cards == b.cards and a.at_least > b.at_most
    }
  }
}

// So do two point limits on the same hand and scale, or one by itself.
pub spec fn have_point_clash(limits: [PointLimit]) -> Bool {
  any a in limits {
    any b in limits {
      a.hand == b.hand and a.scale == b.scale and a.at_least > b.at_most
    }
  }
}

// The deals that fit `fewer` are just those that fit `more` and have the card in the hand, with
// that card taken out.
pub spec fn is_without(fewer: Evidence, more: Evidence, hand: Size, card: Card) -> Bool {
  every deal: List<Cards> {
    fewer.fits(deal)
      == (hand < deal.size
        and not has(deal[hand], card)
        and more.fits(deal.with_item_at(hand, deal[hand] | only(card))))
  }
}

// What a hand was dealt, if it holds these cards now. The claims on `new`, `play` and `receive`
// show that this is what it had when the evidence began.
pub spec fn Evidence.as_dealt(self, hand: Size, held: Cards) -> Cards {
  require hand < @shown.size

  (held & @unmoved) | @shown[hand]
}

// Each hand was dealt the same cards, whether it's seen with the card in `hand` or without.
pub spec fn is_dealt_alike(fewer: Evidence, more: Evidence, hand: Size, card: Card) -> Bool {
  opaque
  fewer.shown.size == more.shown.size and every at in 0..fewer.shown.size {
    every held: Cards {
      if not has(held, card) {
        fewer.as_dealt(at, held)
          == more.as_dealt(at, if at == hand { held | only(card) } else { held })
      }
    }
  }
}

// The two agree on which cards have moved, and on who was dealt them.
pub spec fn has_same_past(a: Evidence, b: Evidence) -> Bool {
  a.unmoved == b.unmoved and a.shown == b.shown
}

// No two hands share a card, and together they have the unseen cards and no others.
pub spec fn places_each_once(deal: [Cards], unseen: Cards) -> Bool {
  (every a in 0..deal.size {
    every b in 0..a { deal[a] & deal[b] == 0 }
  }) and union(deal) == unseen
}

pub spec fn union(deal: [Cards]) -> Cards {
  claim every held in deal { held & ~result == 0 }

  last = deal.last() else return 0
  union(deal[..deal.size - 1]) | last
}
