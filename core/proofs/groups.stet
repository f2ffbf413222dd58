part of groups

// Each hand may hold what the evidence says that it may, and nothing else.
spec fn are_holdings_of(holdings: Holdings, evidence: Evidence) -> Bool {
  holdings.known.size == evidence.hands.size
    and holdings.contested & ~evidence.unseen == 0
    and held_before(possible_cards(evidence), evidence.hands.size) == evidence.unseen
    and (every at, hand in evidence.hands {
      holdings.known[at] == hand.possible & ~holdings.contested
        and holdings.open[at] == hand.possible & holdings.contested
    })
    and every a in 0..evidence.hands.size {
      every b in 0..a {
        evidence.hands[a].possible & evidence.hands[b].possible & ~holdings.contested == 0
      }
    }
}

spec fn possible_cards(evidence: Evidence) -> [Cards] { evidence.hands.map(hand => hand.possible) }

// The deal fits, apart from the hands' sizes and the limits.
spec fn is_placed(evidence: Evidence, deal: [Cards]) -> Bool {
  deal.size == evidence.hands.size
    and places_each_once(deal, evidence.unseen)
    and every at, held in deal { held & ~evidence.hands[at].possible == 0 }
}

// Each hand has the cards that only it can hold, and none that it can't.
spec fn is_within(evidence: Evidence, contested: Cards, deal: [Cards]) -> Bool {
  deal.size == evidence.hands.size
    and every at, hand in evidence.hands { is_between(hand.possible, contested, deal[at]) }
}

spec fn is_between(possible: Cards, contested: Cards, held: Cards) -> Bool {
  held & ~possible == 0 and possible & ~contested & ~held == 0
}

spec fn has_sizes(deal: [Cards], hands: [Hand]) -> Bool {
  every at, hand in hands { held_by(deal, at).count_ones() == hand.size }
}

proof fn placed_is_admitted(evidence: Evidence, holdings: Holdings, deal: [Cards]) {
  require are_holdings_of(holdings, evidence), is_placed(evidence, deal)
  claim holdings.admits(deal)

  held_before_is_union(deal, deal.size)
  prove every hand in 0..deal.size { holdings.known[hand] & ~deal[hand] == 0 } by {
    known_is_held(evidence, holdings, deal, hand)
  }
}

proof fn known_is_held(evidence: Evidence, holdings: Holdings, deal: [Cards], hand: Size) {
  require are_holdings_of(holdings, evidence), is_placed(evidence, deal), hand < deal.size
  claim holdings.known[hand] & ~deal[hand] == 0

  prove every other, held in deal {
    if other != hand { held & holdings.known[hand] == 0 }
  } by {
    known_is_exclusive(evidence, holdings, hand, other, held)
  }

  held_by_elimination(deal, hand, holdings.known[hand])
}

proof fn known_is_exclusive(
  evidence: Evidence,
  holdings: Holdings,
  hand: Size,
  other: Size,
  held: Cards,
) {
  require are_holdings_of(holdings, evidence),
    hand < evidence.hands.size,
    other < evidence.hands.size
  require hand != other, held & ~evidence.hands[other].possible == 0
  claim held & holdings.known[hand] == 0

  prove evidence.hands[hand].possible & evidence.hands[other].possible & ~holdings.contested == 0
}

proof fn admitted_are_apart(
  evidence: Evidence,
  holdings: Holdings,
  deal: [Cards],
  a: Size,
  b: Size,
) {
  require are_holdings_of(holdings, evidence), holdings.admits(deal), b < a < deal.size
  claim deal[a] & deal[b] == 0

  known_is_exclusive(evidence, holdings, b, a, deal[a])
}

proof fn admitted_is_placed(evidence: Evidence, holdings: Holdings, deal: [Cards]) {
  require are_holdings_of(holdings, evidence), holdings.admits(deal)
  claim is_placed(evidence, deal), is_within(evidence, holdings.contested, deal)

  possible = possible_cards(evidence)
  prove every a in 0..deal.size {
    every b in 0..a { deal[a] & deal[b] == 0 }
  } by {
    admitted_are_apart(evidence, holdings, deal, a, b)
  }

  held_before_is_union(deal, deal.size)
  union_is_between(possible, holdings.contested, deal, deal.size)
}

proof fn union_is_between(possible: [Cards], contested: Cards, deal: [Cards], hand: Int) {
  require 0 <= hand <= deal.size == possible.size
  require every at in 0..deal.size { is_between(possible[at], contested, deal[at]) }
  claim is_between(held_before(possible, hand), contested, held_before(deal, hand))

  if hand > 0 {
    union_is_between(possible, contested, deal, hand - 1)
    both_are_between(
      held_before(possible, hand - 1),
      possible[hand - 1],
      contested,
      held_before(deal, hand - 1),
      deal[hand - 1],
    )
  }
}

proof fn both_are_between(a: Cards, b: Cards, contested: Cards, a_held: Cards, b_held: Cards) {
  require is_between(a, contested, a_held), is_between(b, contested, b_held)
  claim is_between(a | b, contested, a_held | b_held)
}

proof fn split_keeps_partition(groups: [Cards], all: Cards, at: Size, inside: Cards) {
  require is_partition(groups, all), at < groups.size
  require inside != 0, inside != groups[at], inside & ~groups[at] == 0
  claim is_partition(groups.with_item_at(at, groups[at] & ~inside) + [inside], all)

  prove (groups[at] & ~inside) + inside == groups[at]
  prove inside & ~all == 0 and (groups[at] & ~inside) & ~all == 0
  prove every other in 0..groups.size {
    if other != at {
      groups[other] & inside == 0 and groups[other] & (groups[at] & ~inside) == 0
    }
  }
}

proof fn fitting_is_admitted(evidence: Evidence, holdings: Holdings, deal: [Cards]) {
  require are_holdings_of(holdings, evidence)
  claim evidence.fits(deal)
    == (holdings.admits(deal)
      and has_sizes(deal, evidence.hands)
      and obeys(deal, evidence.limits)
      and obeys_points(deal, evidence.point_limits))
  claim if holdings.admits(deal) { is_within(evidence, holdings.contested, deal) }

  if is_placed(evidence, deal) { placed_is_admitted(evidence, holdings, deal) }
  if holdings.admits(deal) { admitted_is_placed(evidence, holdings, deal) }
}

proof fn fitting_has_owners(evidence: Evidence, deal: [Cards]) {
  require evidence.fits(deal)
  claim evidence.unseen & ~held_before(possible_cards(evidence), deal.size) == 0

  missing = evidence.unseen & ~held_before(possible_cards(evidence), deal.size)
  misses_held_before(possible_cards(evidence), deal.size, missing)
  prove every at in 0..deal.size { deal[at] & missing == 0 } by {
    prove possible_cards(evidence)[at] & missing == 0
  }

  misses_held_before(deal, deal.size, missing)
  held_before_is_union(deal, deal.size)
}

spec fn is_open(limit: OpenLimit, hand: Size, open: Cards) -> Bool {
  limit.hand == hand
    and limit.cards & ~open == 0
    and all_count(limit.scale, limit.cards)
    and limit.at_least <= weigh(limit.scale, limit.cards)
}

// A hand's points are those of its known cards and of its contested ones.
proof fn points_are_split(scale: Scale, possible: Cards, contested: Cards, held: Cards) {
  require is_between(possible, contested, held)

  (known, open) = (possible & ~contested, possible & contested)
  part = scale.within(open)
  claim scale.points(held) == scale.points(known) + part.points(held & open)
  claim weigh(part, held & part.scoring()) == part.points(held & open)
  claim part.points(open) == part.points(held & open) + part.points(open & ~held)
  claim (held & open).count_ones() == held.count_ones() - known.count_ones()
  claim (open & ~held).count_ones() == possible.count_ones() - held.count_ones()

  scales.points_add(scale, known, held & open, held)
  scales.points_add(part, held & open, open & ~held, open)
  scales.points_within(scale, open, held & open, held & open)
  scales.points_within(scale, open, held, held & open)
  scales.only_scoring_count(part, held, held & part.scoring())
}

proof fn open_is_total(scale: Scale, open: Cards) {
  part = scale.within(open)
  claim weigh(part, part.scoring()) == part.points(open),
    part.points(u64.max_value()) == part.points(open)

  scales.only_scoring_count(part, open, part.scoring())
  scales.only_scoring_count(part, u64.max_value(), part.scoring())
}
