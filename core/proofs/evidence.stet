part of evidence

// Of the other cards, none may be held by two hands.
pub spec fn are_apart_outside(hands: [Hand], contested: Cards) -> Bool {
  every a in 0..hands.size {
    every b in 0..a { hands[a].possible & hands[b].possible & ~contested == 0 }
  }
}

// A set of cards misses the union just if it misses every hand.
proof fn misses_union(deal: [Cards], cards: Cards) {
  claim (union(deal) & cards == 0) == every held in deal { held & cards == 0 }

  if deal.size > 0 { misses_union(deal[..deal.size - 1], cards) }
}

// Cards that no other hand has are all in this one.
pub proof fn held_by_elimination(deal: [Cards], hand: Size, cards: Cards) {
  require hand < deal.size, cards & ~union(deal) == 0
  require every other, held in deal { other == hand or held & cards == 0 }
  claim deal[hand] & cards == cards

  misses_union(deal, cards & ~deal[hand])
}

proof fn only_owner_holds(known: Evidence, hand: Size, cards: Cards, deal: [Cards]) {
  require hand < known.hands.size, cards & ~known.unseen == 0, known.fits(deal)
  require every other, each in known.hands { other == hand or each.possible & cards == 0 }
  claim deal[hand] & cards == cards

  prove every other, held in deal { other == hand or held & cards == 0 } by {
    prove held & ~known.hands[other].possible == 0
  }

  held_by_elimination(deal, hand, cards)
}

proof fn only_owner_has(known: Evidence, hand: Size, card: Card) {
  require hand < known.hands.size, only(card) & ~known.unseen == 0
  require every other, each in known.hands { other == hand or each.possible & only(card) == 0 }
  claim every deal: List<Cards> {
    if known.fits(deal) { has(deal[hand], card) }
  } by {
    if known.fits(deal) { only_owner_holds(known, hand, only(card), deal) }
  }
}

// A hand has the cards that no other may hold, so if those fill it, it has no others.
proof fn fitting_is_in_reach(known: Evidence, contested: Cards) {
  require are_apart_outside(known.hands, contested)
  claim every deal: List<Cards> {
    if known.fits(deal) {
      every hand, held in deal { held & ~known.hands[hand].reach(contested) == 0 }
    }
  } by {
    if known.fits(deal) {
      prove every hand, held in deal { held & ~known.hands[hand].reach(contested) == 0 } by {
        hand_is_in_reach(known, contested, deal, hand)
      }
    }
  }
}

proof fn hand_is_in_reach(known: Evidence, contested: Cards, deal: [Cards], hand: Size) {
  require are_apart_outside(known.hands, contested), known.fits(deal), hand < deal.size
  claim deal[hand] & ~known.hands[hand].reach(contested) == 0

  own = known.hands[hand].possible & ~contested
  prove every other, held in deal {
    if other != hand { held & own == 0 }
  } by {
    prove known.hands[hand].possible & known.hands[other].possible & ~contested == 0
  }

  held_by_elimination(deal, hand, own)
  cards.no_cards(deal[hand] & ~own)
}

proof fn union_gains(deal: [Cards], hand: Size, cards: Cards) {
  require hand < deal.size
  claim union(deal.with_item_at(hand, deal[hand] | cards)) == union(deal) | cards

  if hand < deal.size - 1 { union_gains(deal[..deal.size - 1], hand, cards) }
}

proof fn count_gains(held: Cards, card: Card) {
  require not has(held, card)
  claim (held | only(card)).count_ones() == held.count_ones() + 1
}

proof fn masks_of_one_card(cards: Cards, card: Card) {
  claim has(cards, card) == (cards & only(card) != 0)
  claim has(cards, card) == (only(card) & ~cards == 0)
}

proof fn stays_within(cards: Cards, unseen: Cards, moved: Cards) {
  require cards & ~unseen == 0
  claim cards & ~(unseen | moved) == 0, (cards | moved) & ~(unseen | moved) == 0
  claim (cards & ~moved) & ~(unseen & ~moved) == 0
}

proof fn placing_gains(deal: [Cards], unseen: Cards, hand: Size, added: Cards) {
  require hand < deal.size, deal[hand] & added == 0, unseen & added == 0
  claim places_each_once(deal, unseen)
    == places_each_once(deal.with_item_at(hand, deal[hand] | added), unseen | added)

  larger = deal.with_item_at(hand, deal[hand] | added)
  union_gains(deal, hand, added)
  misses_union(deal, added)
  if places_each_once(deal, unseen) {
    prove every held in deal { held & added == 0 }
    prove every held in deal { held & (deal[hand] | added) == held & deal[hand] }
  } else if places_each_once(larger, unseen | added) {
    prove every at, held in deal { at == hand or held & (deal[hand] | added) == 0 }
    prove every at, held in deal { at == hand or held & deal[hand] == 0 }
    prove every held in deal { held & added == 0 }
  }
}

// `fewer` is the same limit as `more`, for a hand that has given up the card.
spec fn limit_is_without(fewer: Limit, more: Limit, hand: Size, card: Card) -> Bool {
  counted = Int(more.hand == hand and has(more.cards, card))
  fewer.hand == more.hand
    and fewer.cards == more.cards & ~only(card)
    and fewer.at_least == max(more.at_least - counted, 0)
    and fewer.at_most == more.at_most - counted
}

// And likewise for a point limit.
spec fn points_are_without(fewer: PointLimit, more: PointLimit, hand: Size, card: Card) -> Bool {
  opaque
  counted = if more.hand == hand { more.scale.worth(card) } else { 0 }
  fewer.hand == more.hand
    and fewer.scale == more.scale.within(~only(card))
    and fewer.at_least == max(more.at_least - counted, 0)
    and fewer.at_most == more.at_most - counted
}

spec fn fields_are_without(fewer: Evidence, more: Evidence, hand: Size, card: Card) -> Bool {
  not has(fewer.unseen, card)
    and more.unseen == fewer.unseen | only(card)
    and hand < more.hands.size == fewer.hands.size
    and has(more.hands[hand].possible, card)
    and (every at, each in fewer.hands {
      each.possible == more.hands[at].possible & ~only(card)
        and each.size == more.hands[at].size - Int(at == hand)
    })
    and more.point_limits.size == fewer.point_limits.size
    and (every at, limit in fewer.point_limits {
      limit.hand == more.point_limits[at].hand < fewer.hands.size
        and points_are_without(limit, more.point_limits[at], hand, card)
    })
    and more.limits.size == fewer.limits.size
    and every at, limit in fewer.limits {
      limit.hand < fewer.hands.size and limit_is_without(limit, more.limits[at], hand, card)
    }
}

proof fn shown_stay_apart(shown: [Cards], unmoved: Cards, hand: Size, moved: Cards) {
  require hand < shown.size, every cards in shown { cards & unmoved == 0 }
  claim every cards in shown.with_item_at(hand, shown[hand] | (unmoved & moved)) {
    cards & (unmoved & ~moved) == 0
  }
}

proof fn card_is_shown(fewer: Evidence, more: Evidence, hand: Size, card: Card) {
  require hand < more.shown.size, fewer.unmoved == more.unmoved & ~only(card)
  require fewer.shown
    == more.shown.with_item_at(hand, more.shown[hand] | (more.unmoved & only(card)))
  claim is_dealt_alike(fewer, more, hand, card)

  prove every held: Cards {
    if not has(held, card) {
      held & fewer.unmoved == held & more.unmoved
        and (held & fewer.unmoved) | fewer.shown[hand]
          == ((held | only(card)) & more.unmoved) | more.shown[hand]
    }
  }
}

proof fn one_card_apart(fewer: Evidence, more: Evidence, hand: Size, card: Card) {
  require fields_are_without(fewer, more, hand, card)
  claim is_without(fewer, more, hand, card)

  prove every deal: List<Cards> {
    if hand < deal.size and not has(deal[hand], card) {
      fewer.fits(deal) == more.fits(deal.with_item_at(hand, deal[hand] | only(card)))
    }
  } by {
    if hand < deal.size and not has(deal[hand], card) { deal_gains(fewer, more, hand, card, deal) }
  }
}

proof fn deal_gains(fewer: Evidence, more: Evidence, hand: Size, card: Card, deal: [Cards]) {
  require fields_are_without(fewer, more, hand, card), hand < deal.size, not has(deal[hand], card)
  claim fewer.fits(deal) == more.fits(deal.with_item_at(hand, deal[hand] | only(card)))

  larger = deal.with_item_at(hand, deal[hand] | only(card))
  placing_gains(deal, fewer.unseen, hand, only(card))
  if deal.size == fewer.hands.size and places_each_once(deal, fewer.unseen) {
    prove every held in deal { not has(held, card) }
    prove every at, held in deal {
      fewer.hands[at].accepts(held) == more.hands[at].accepts(larger[at])
    } by {
      hand_gains(fewer.hands[at], more.hands[at], at == hand, card, held)
    }

    prove every at, limit in fewer.limits {
      limit.accepts(deal[limit.hand]) == more.limits[at].accepts(larger[limit.hand])
    } by {
      limit_gains(limit, more.limits[at], hand, card, deal[limit.hand])
    }

    prove every at, limit in fewer.point_limits {
      is_in_range(limit, deal[limit.hand]) == is_in_range(more.point_limits[at], larger[limit.hand])
    } by {
      point_limit_gains(limit, more.point_limits[at], hand, card, deal[limit.hand])
    }
  }
}

proof fn hand_gains(fewer: Hand, more: Hand, is_holder: Bool, card: Card, held: Cards) {
  require fewer.possible == more.possible & ~only(card), fewer.size == more.size - Int(is_holder)
  require not has(held, card), not is_holder or has(more.possible, card)
  claim fewer.accepts(held) == more.accepts(if is_holder { held | only(card) } else { held })

  masks_of_one_card(held, card)
  masks_of_one_card(more.possible, card)
  count_gains(held, card)
}

proof fn limit_gains(fewer: Limit, more: Limit, hand: Size, card: Card, held: Cards) {
  require limit_is_without(fewer, more, hand, card), not has(held, card)
  claim fewer.accepts(held)
    == more.accepts(if more.hand == hand { held | only(card) } else { held })

  prove held & fewer.cards == held & more.cards
  prove (held | only(card)) & more.cards
    == if has(more.cards, card) { (held & more.cards) | only(card) } else { held & more.cards }

  count_gains(held & more.cards, card)
}

proof fn point_limit_gains(
  fewer: PointLimit,
  more: PointLimit,
  hand: Size,
  card: Card,
  held: Cards,
) {
  require points_are_without(fewer, more, hand, card), not has(held, card)
  claim is_in_range(fewer, held)
    == is_in_range(more, if more.hand == hand { held | only(card) } else { held })

  scales.points_within(more.scale, ~only(card), held, held)
  scales.points_gain(more.scale, held, card)
}

// A card that had been seen counts toward no point limit.
proof fn seen_is_worthless(limit: PointLimit, unseen: Cards, hand: Size, card: Card) {
  require scores_only(limit.scale, unseen), not has(unseen, card)
  claim points_are_without(limit, limit, hand, card), scores_only(limit.scale, unseen | only(card))

  scales.scoring_within(limit.scale, ~only(card))
}

// No card of a hand is worth more than the hand's maximum.
proof fn held_card_is_in_range(limits: [PointLimit], deal: [Cards], hand: Size, card: Card) {
  require obeys_points(deal, limits), hand < deal.size, has(deal[hand], card)
  claim every limit in limits {
    limit.hand != hand or limit.scale.worth(card) <= limit.at_most
  } by {
    card_is_in_range(limit, card, deal[hand])
  }
}

proof fn card_is_in_range(limit: PointLimit, card: Card, held: Cards) {
  require has(held, card)
  claim if is_in_range(limit, held) { limit.scale.worth(card) <= limit.at_most }

  prove (held & ~only(card)) | only(card) == held

  scales.points_gain(limit.scale, held & ~only(card), card)
}
