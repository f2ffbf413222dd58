part of grouping

// The hand may no longer hold the cards, and its limits no longer count them.
spec fn is_barred(was: Grouping, now: Grouping, hand: Size, barred: Cards) -> Bool {
  now.groups == was.groups
    and now.holdings.contested == was.holdings.contested
    and now.holdings.known == was.holdings.known
    and hand < was.holdings.open.size
    and now.holdings.open == was.holdings.open.with_item_at(hand, was.holdings.open[hand] & ~barred)
    and now.limits.size == was.limits.size
    and every at, limit in was.limits {
      now.limits[at]
        == if limit.hand == hand {
          OpenLimit { ..limit, cards: limit.cards & ~barred }
        } else {
          limit
        }
    }
}

proof fn barring_keeps_deals(was: Grouping, now: Grouping, at: Size, deal: [Cards]) {
  require was.holdings.is_sound(), was.holdings.has_room_for(was.limits), at < was.limits.size
  require was.limits[at].at_most == 0,
    is_barred(was, now, was.limits[at].hand, was.limits[at].cards)
  claim was.accepts(deal) == now.accepts(deal)

  OpenLimit { hand, cards: barred, .. } = was.limits[at]
  held = held_by(deal, hand)
  holdings.no_weight(was.limits[at].scale, barred, held)
  if held & barred == 0 {
    prove every other, limit in was.limits {
      is_met(limit, held_by(deal, limit.hand))
        == is_met(now.limits[other], held_by(deal, limit.hand))
    } by {
      prove limit.hand != hand or held & limit.cards == held & (limit.cards & ~barred)
    }

    prove (held & was.holdings.contested & ~was.holdings.open[hand] == 0)
      == (held & was.holdings.contested & ~now.holdings.open[hand] == 0)
  } else {
    prove not is_met(was.limits[at], held)
    prove held & now.holdings.contested & ~now.holdings.open[hand] != 0
  }
}

proof fn barring_is_sound(was: Grouping, now: Grouping, at: Size) {
  require was.is_sound(), are_by_hand(was.limits), at < was.limits.size
  require is_barred(was, now, was.limits[at].hand, was.limits[at].cards)
  require every limit in now.limits { limit.at_least <= weigh(limit.scale, limit.cards) }
  claim now.is_sound(), are_by_hand(now.limits)

  OpenLimit { hand, cards: barred, .. } = was.limits[at]
  prove now.holdings.is_sound()
  prove every other, limit in now.limits {
    limit.hand < now.holdings.open.size
      and limit.cards & ~now.holdings.open[limit.hand] == 0
      and holdings.all_count(limit.scale, limit.cards)
  } by {
    fewer_have_room(was.limits[other], was.holdings.open[limit.hand], barred)
  }

  prove every other, limit in now.limits { tells_none_apart(limit, was.groups) } by {
    difference_splits_none(was.limits[other].cards, barred, was.groups)
  }
}

proof fn fewer_have_room(limit: OpenLimit, open: Cards, barred: Cards) {
  require limit.cards & ~open == 0, holdings.all_count(limit.scale, limit.cards)
  claim (limit.cards & ~barred) & ~(open & ~barred) == 0
  claim holdings.all_count(limit.scale, limit.cards & ~barred)
}

proof fn too_few_are_unmet(limits: [OpenLimit], deal: [Cards]) {
  require any limit in limits { limit.at_least > weigh(limit.scale, limit.cards) }
  claim not meets(deal, limits)

  prove every limit in limits {
    weigh(limit.scale, held_by(deal, limit.hand) & limit.cards) <= weigh(limit.scale, limit.cards)
  } by {
    holdings.part_weighs_less(limit.scale, limit.cards, held_by(deal, limit.hand))
  }
}

proof fn difference_splits_none(cards: Cards, barred: Cards, groups: [Cards]) {
  require splits_none(cards, groups), splits_none(barred, groups)
  claim splits_none(cards & ~barred, groups)
}
