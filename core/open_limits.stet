// Turns the hands' sizes and the recorded limits into what they ask of the contested cards, and
// names the hand or the limit that's at fault if one can't be met.
part proofs/open_limits

must only panic explicitly

import ./cards { Cards, Count }
import ./evidence {
  Contradiction, Evidence, Limit, PointLimit, have_clash, have_point_clash, is_in_range, is_obeyed,
  obeys, obeys_points,
}
import ./holdings {
  Holdings, OpenLimit, all_count, has_counts, has_sizes, held_by, is_met, meets, weigh,
}
import ./limits { combine_open, combine_points, combine_recorded }
import ./scales { Scale }

// Sizes are blamed first, then limits on numbers of cards, and then points. limits.stet says why
// limits are combined twice.
pub fn open_limits(evidence: Evidence, holdings: Holdings) -> List<OpenLimit> fails Contradiction {
  proved require holdings.is_sound(), holdings.known.size == evidence.hands.size
  claim if succeeds { holdings.has_room_for(result) }
  claim if have_clash(evidence.limits) or have_point_clash(evidence.point_limits) { fails }
  claim every deal: List<Cards> {
    if holdings.admits(deal) {
      has_counts(evidence, deal) == (succeeds and meets(deal, result))
    }
  }

  prove every deal: List<Cards> {
    if holdings.admits(deal) { is_within(holdings, deal) }
  }

  var limits = sizes_and_limits(evidence, holdings)
  add_point_limits(evidence, holdings, edit limits)
  combined = combine_open(limits)
  if combined.any(limit => limit.at_least > limit.at_most) { fail :no_deal_fits }
  combined
}

// One hand's part of the holdings.
data Holding { known: Cards, open: Cards }

fn holding_of(holdings: Holdings, hand: Size) -> Holding {
  require hand < holdings.known.size

  Holding { known: holdings.known[hand], open: holdings.open[hand] }
}

fn Holding.possible(self) -> Cards { @known | @open }

fn sizes_and_limits(evidence: Evidence, holdings: Holdings) -> List<OpenLimit> fails Contradiction {
  proved require holdings.known.size == evidence.hands.size
  claim if succeeds { holdings.has_room_for(result) }
  claim if have_clash(evidence.limits) { fails }
  claim every deal: List<Cards> {
    if is_within(holdings, deal) {
      (has_sizes(deal, evidence.hands) and obeys(deal, evidence.limits))
        == (succeeds and meets(deal, result))
    }
  }

  combined = combine_recorded(evidence.limits)
  var limits = List<OpenLimit>()
  limits.reserve(evidence.hands.size + combined.size)
  for at, hand in evidence.hands {
    invariant every deal: List<Cards> {
      if is_within(holdings, deal) { has_sizes(deal, evidence.hands[..at]) == meets(deal, limits) }
    }

    size = open_size(at, hand.size, holding_of(holdings, at)) else fail :hand_size_cannot_be_met(at)
    add_limit(edit limits, size)
  }

  for at, limit in combined {
    invariant every done in combined[..at] { done.at_least <= done.at_most }
    invariant every deal: List<Cards> {
      if is_within(holdings, deal) {
        (has_sizes(deal, evidence.hands) and obeys(deal, combined[..at])) == meets(deal, limits)
      }
    }

    open = open_limit(limit, evidence.hands[limit.hand].size, holding_of(holdings, limit.hand))
      else fail :limit_cannot_be_met(limit)
    add_limit(edit limits, open)
  }

  limits
}

fn add_point_limits(evidence: Evidence, holdings: Holdings, edit limits: List<OpenLimit>)
    fails Contradiction {
  proved require holdings.known.size == evidence.hands.size, holdings.has_room_for(limits)
  claim if succeeds { holdings.has_room_for(limits) }
  claim if have_point_clash(evidence.point_limits) { fails }
  claim every deal: List<Cards> {
    if is_within(holdings, deal) and has_sizes(deal, evidence.hands) {
      (meets(deal, old limits) and obeys_points(deal, evidence.point_limits))
        == (succeeds and meets(deal, limits))
    }
  }

  combined = combine_points(evidence.point_limits)
  for at, limit in combined {
    invariant every deal: List<Cards> {
      if is_within(holdings, deal) and has_sizes(deal, evidence.hands) {
        (meets(deal, old limits) and obeys_points(deal, combined[..at])) == meets(deal, limits)
      }
    }

    open = open_point_limit(
      limit,
      evidence.hands[limit.hand].size,
      holding_of(holdings, limit.hand),
    ) else fail :point_limit_cannot_be_met(limit)
    add_limit(edit limits, open)
  }
}

// A limit that every deal meets would only split groups for nothing.
fn add_limit(edit limits: List<OpenLimit>, limit: OpenLimit) {
  claim limits == old limits or limits == old limits + [limit]
  claim every deal: List<Cards> {
    meets(deal, limits) == (meets(deal, old limits) and is_met(limit, held_by(deal, limit.hand)))
  }

  prove every held: Cards {
    weigh(limit.scale, held & limit.cards) <= weigh(limit.scale, limit.cards)
  } by {
    holdings.part_weighs_less(limit.scale, limit.cards, held)
  }

  if limit.at_least > 0 or limit.at_most < limit.total() { limits.push(limit) }
}

fn open_size(hand: Size, size: Count, holding: Holding) -> OpenLimit? {
  claim if result is some(open) { is_open(open, hand, holding.open) }
  claim every held: Cards {
    if holding.permits(held) {
      (held.count_ones() == size) == (result is some(open) and is_met(open, held))
    }
  }

  narrow(Limit { hand, cards: holding.possible(), at_least: size, at_most: size }, holding)
}

fn open_limit(limit: Limit, size: Count, holding: Holding) -> OpenLimit? {
  claim if limit.at_least > limit.at_most { result is none }
  claim if result is some(open) { is_open(open, limit.hand, holding.open) }
  claim every held: Cards {
    if holding.permits(held) and held.count_ones() == size {
      is_obeyed(limit, held) == (result is some(open) and is_met(open, held))
    }
  }

  if not can_fill_hand(limit, size, holding) { return none }

  // The hand's size already enforces a maximum that only leaves room for its other known cards.
  others = (holding.known & ~limit.cards).count_ones()
  at_most: Count = if limit.at_most + others >= size { 64 } else { limit.at_most }
  narrow(Limit { ..limit, at_most }, holding)
}

// Whether the cards outside a limit can make up the rest of its hand. That has to include any of
// them that no other hand can hold.
fn can_fill_hand(limit: Limit, size: Count, holding: Holding) -> Bool {
  claim every held: Cards {
    if holding.permits(held) and held.count_ones() == size { result or not is_obeyed(limit, held) }
  }

  others = holding.possible() & ~limit.cards
  prove every held: Cards {
    if holding.permits(held) {
      held.count_ones() == (held & limit.cards).count_ones() + (held & others).count_ones()
    }
  }

  limit.at_least + (holding.known & ~limit.cards).count_ones() <= size
    and size <= limit.at_most + others.count_ones()
}

// Returns what a limit asks of the contested cards that its hand may hold, or none if they can't
// meet it.
fn narrow(limit: Limit, holding: Holding) -> OpenLimit? {
  claim if result is some(open) { is_open(open, limit.hand, holding.open) }
  claim every held: Cards {
    if holding.permits(held) {
      is_obeyed(limit, held) == (result is some(open) and is_met(open, held))
    }
  }

  known = (limit.cards & holding.known).count_ones()
  cards = limit.cards & holding.open
  prove every held: Cards {
    if holding.permits(held) {
      (held & limit.cards).count_ones() == known + (held & cards).count_ones()
    }
  }

  at_least = max(limit.at_least - known, 0)
  at_most = min(limit.at_most - known, cards.count_ones())
  if at_least > at_most { return none }
  OpenLimit { hand: limit.hand, cards, at_least, at_most }
}

// Returns what a point limit asks of the contested cards that its hand may hold, or none if they
// can't meet it.
fn open_point_limit(limit: PointLimit, size: Count, holding: Holding) -> OpenLimit? {
  claim if limit.at_least > limit.at_most { result is none }
  claim if result is some(open) { is_open(open, limit.hand, holding.open) }
  claim every held: Cards {
    if holding.permits(held) and held.count_ones() == size {
      is_in_range(limit, held) == (result is some(open) and is_met(open, held))
    }
  }

  Holding { known, open } = holding
  scale = limit.scale.within(open)
  (known_points, total) = (limit.scale.points(known), scale.points(open))
  (at_least, at_most) = (limit.at_least - known_points, limit.at_most - known_points)

  // The hand has the least when the cards that it doesn't get have the most.
  most = scale.most_points(try Count.of(size - known.count_ones()))
  least = total - scale.most_points(try Count.of(holding.possible().count_ones() - size))
  prove every held: Cards {
    if holding.permits(held) and held.count_ones() == size {
      limit.scale.points(held) == known_points + weigh(scale, held & scale.scoring())
        and least <= weigh(scale, held & scale.scoring()) <= min(most, total)
    }
  } by {
    points_are_split(limit.scale, holding, held)
    prove scale.points(open & ~held) <= total - least
  }

  proof scales.scoring_within(limit.scale, open)
  proof open_is_total(limit.scale, open)
  prove weigh(scale, scale.scoring()) == total and most <= total
  if max(at_least, least) > min(at_most, most) { return none }

  // The hand's size already enforces an end that's beyond those.
  OpenLimit {
    hand: limit.hand,
    cards: scale.scoring(),
    at_least: if at_least <= least { 0 } else { at_least },
    at_most: if at_most >= most { total } else { at_most },
    scale,
  }
}
