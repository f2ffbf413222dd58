part of holdings

pub proof fn misses_held_before(deal: [Cards], hand: Int, cards: Cards) {
  require 0 <= hand <= deal.size
  claim (held_before(deal, hand) & cards == 0)
    == every other in 0..hand { deal[other] & cards == 0 }

  if hand > 0 {
    misses_held_before(deal, hand - 1, cards)
    misses_both(held_before(deal, hand - 1), deal[hand - 1], held_before(deal, hand), cards)
  }
}

proof fn misses_both(a: Cards, b: Cards, both: Cards, cards: Cards) {
  require both == a | b
  claim (both & cards == 0) == (a & cards == 0 and b & cards == 0)
}

pub proof fn held_before_is_union(deal: [Cards], hand: Int) {
  require 0 <= hand <= deal.size
  claim held_before(deal, hand) == evidence.union(deal[..hand])

  if hand > 0 { held_before_is_union(deal, hand - 1) }
}

pub proof fn weights_add(scale: Scale?, a: Cards, b: Cards, both: Cards) {
  require a & b == 0, a | b == both
  claim weigh(scale, both) == weigh(scale, a) + weigh(scale, b)

  if scale is some(worths) { scales.points_add(worths, a, b, both) }
}

pub proof fn part_weighs_less(scale: Scale?, counted: Cards, held: Cards) {
  claim weigh(scale, held & counted) <= weigh(scale, counted)

  weights_add(scale, held & counted, ~held & counted, counted)
}

pub proof fn no_weight(scale: Scale?, counted: Cards, held: Cards) {
  require all_count(scale, counted)
  claim (weigh(scale, held & counted) == 0) == (held & counted == 0)

  if scale is some(worths) { scales.no_points(worths, held & counted) }
}

// Each hand may hold its possible cards and nothing else, and together those are the unseen ones.
spec fn are_holdings_of(holdings: Holdings, possible: [Cards], unseen: Cards) -> Bool {
  holdings.known.size == possible.size
    and holdings.contested & ~unseen == 0
    and held_before(possible, possible.size) == unseen
    and (every at, cards in possible {
      holdings.known[at] == cards & ~holdings.contested
        and holdings.open[at] == cards & holdings.contested
    })
    and every a in 0..possible.size {
      every b in 0..a { possible[a] & possible[b] & ~holdings.contested == 0 }
    }
}

// Each unseen card is in one hand, which may hold it.
spec fn is_placed(possible: [Cards], unseen: Cards, deal: [Cards]) -> Bool {
  deal.size == possible.size
    and places_each_once(deal, unseen)
    and every at, held in deal { held & ~possible[at] == 0 }
}

spec fn is_between(possible: Cards, contested: Cards, held: Cards) -> Bool {
  held & ~possible == 0 and possible & ~contested & ~held == 0
}

proof fn placed_is_admitted(possible: [Cards], unseen: Cards, holdings: Holdings, deal: [Cards]) {
  require are_holdings_of(holdings, possible, unseen), is_placed(possible, unseen, deal)
  claim holdings.admits(deal)

  held_before_is_union(deal, deal.size)
  prove every hand in 0..deal.size { holdings.known[hand] & ~deal[hand] == 0 } by {
    known_is_held(possible, unseen, holdings, deal, hand)
  }
}

proof fn known_is_held(
  possible: [Cards],
  unseen: Cards,
  holdings: Holdings,
  deal: [Cards],
  hand: Size,
) {
  require are_holdings_of(holdings, possible, unseen),
    is_placed(possible, unseen, deal),
    hand < deal.size
  claim holdings.known[hand] & ~deal[hand] == 0

  prove every other, held in deal {
    if other != hand { held & holdings.known[hand] == 0 }
  } by {
    known_is_exclusive(possible, unseen, holdings, hand, other, held)
  }

  misses_held_before(possible, possible.size, ~unseen)
  held_by_elimination(deal, hand, holdings.known[hand])
}

proof fn known_is_exclusive(
  possible: [Cards],
  unseen: Cards,
  holdings: Holdings,
  hand: Size,
  other: Size,
  held: Cards,
) {
  require are_holdings_of(holdings, possible, unseen), hand < possible.size, other < possible.size
  require hand != other, held & ~possible[other] == 0
  claim held & holdings.known[hand] == 0

  prove possible[hand] & possible[other] & ~holdings.contested == 0
}

proof fn admitted_are_apart(
  possible: [Cards],
  unseen: Cards,
  holdings: Holdings,
  deal: [Cards],
  a: Size,
  b: Size,
) {
  require are_holdings_of(holdings, possible, unseen), holdings.admits(deal), b < a < deal.size
  claim deal[a] & deal[b] == 0

  known_is_exclusive(possible, unseen, holdings, b, a, deal[a])
}

proof fn admitted_is_placed(possible: [Cards], unseen: Cards, holdings: Holdings, deal: [Cards]) {
  require are_holdings_of(holdings, possible, unseen), holdings.admits(deal)
  claim is_placed(possible, unseen, deal)

  prove every a in 0..deal.size {
    every b in 0..a { deal[a] & deal[b] == 0 }
  } by {
    admitted_are_apart(possible, unseen, holdings, deal, a, b)
  }

  held_before_is_union(deal, deal.size)
  union_is_between(possible, holdings.contested, deal, deal.size)
}

proof fn union_is_between(possible: [Cards], contested: Cards, deal: [Cards], hand: Int) {
  require 0 <= hand <= deal.size == possible.size
  require every at in 0..deal.size { is_between(possible[at], contested, deal[at]) }
  claim is_between(held_before(possible, hand), contested, held_before(deal, hand))

  if hand > 0 {
    union_is_between(possible, contested, deal, hand - 1)
    both_are_between(
      held_before(possible, hand - 1),
      possible[hand - 1],
      contested,
      held_before(deal, hand - 1),
      deal[hand - 1],
    )
  }
}

proof fn both_are_between(a: Cards, b: Cards, contested: Cards, a_held: Cards, b_held: Cards) {
  require is_between(a, contested, a_held), is_between(b, contested, b_held)
  claim is_between(a | b, contested, a_held | b_held)
}

proof fn fitting_is_admitted(
  known: Evidence,
  possible: [Cards],
  holdings: Holdings,
  deal: [Cards],
) {
  require are_holdings_of(holdings, possible, known.unseen), possible.size == known.hands.size
  require every hand, cards in possible { cards & ~known.hands[hand].possible == 0 }
  require not known.fits(deal) or is_placed(possible, known.unseen, deal)
  claim known.fits(deal) == (holdings.admits(deal) and has_counts(known, deal))

  if known.fits(deal) { placed_is_admitted(possible, known.unseen, holdings, deal) }
  if holdings.admits(deal) { admitted_is_placed(possible, known.unseen, holdings, deal) }
}

proof fn placed_has_owners(possible: [Cards], unseen: Cards, deal: [Cards]) {
  require is_placed(possible, unseen, deal)
  claim unseen & ~held_before(possible, deal.size) == 0

  missing = unseen & ~held_before(possible, deal.size)
  misses_held_before(possible, deal.size, missing)
  prove every at in 0..deal.size { deal[at] & missing == 0 }

  misses_held_before(deal, deal.size, missing)
  held_before_is_union(deal, deal.size)
}
