// Sorts the unseen cards into those whose owner is known, and groups of the rest. No evidence tells
// two cards of a group apart, so a count only has to follow how many of them each hand gets.
part proofs/groups

must only panic explicitly

import ./cards { Cards, Count, lowest }
import ./evidence {
  Contradiction, Evidence, Hand, Limit, PointLimit, have_clash, have_point_clash,
  held_by_elimination, is_in_range, is_obeyed, obeys, obeys_points, places_each_once,
}
import ./holdings {
  Holdings, OpenLimit, held_before, held_before_is_union, held_by, is_met, meets, weigh, all_count,
  misses_held_before,
}
import ./limits { combine_open, combine_points, combine_recorded }
import ./scales { Scale }

pub data Grouping {
  holdings: Holdings,
  // Each group has at least two possible owners.
  groups: List<Cards>,
  // What the groups' cards still have to meet. Each hand's size is one of these.
  limits: List<OpenLimit>,
}

pub spec fn Grouping.accepts(self, deal: [Cards]) -> Bool {
  @holdings.admits(deal) and meets(deal, @limits)
}

// The groups share out the contested cards, and no fact tells two cards of a group apart.
pub spec fn Grouping.is_sound(self) -> Bool {
  @holdings.is_sound()
    and @holdings.has_room_for(@limits)
    and is_partition(@groups, @holdings.contested)
    and (every open in @holdings.open { splits_none(open, @groups) })
    and every limit in @limits { tells_none_apart(limit, @groups) }
}

pub spec fn is_partition(groups: [Cards], cards: Cards) -> Bool {
  opaque
  groups.sum() == cards
    and (every group in groups { group != 0 and group & ~cards == 0 })
    and every a in 0..groups.size {
      every b in 0..groups.size { a == b or groups[a] & groups[b] == 0 }
    }
}

pub spec fn splits_none(cards: Cards, groups: [Cards]) -> Bool {
  every group in groups { is_whole(cards, group) }
}

// The cards include all of the group or none of it.
pub spec fn is_whole(cards: Cards, group: Cards) -> Bool {
  cards & group == 0 or group & ~cards == 0
}

pub spec fn tells_none_apart(limit: OpenLimit, groups: [Cards]) -> Bool {
  splits_none(limit.cards, groups)
    and if limit.scale is some(scale) {
      every digit in scale.digits { splits_none(digit, groups) }
    }
}

// Fails if one card, one hand or one limit is enough to show that no deal fits.
pub fn group_cards(evidence: Evidence) -> Grouping fails Contradiction {
  claim if succeeds {
    result.is_sound() and result.holdings.known.size == evidence.hands.size
  }

  claim every deal: List<Cards> { evidence.fits(deal) == (succeeds and result.accepts(deal)) }
  claim if have_clash(evidence.limits) or have_point_clash(evidence.point_limits) { fails }

  holdings = find_holdings(evidence)
  prove every deal: List<Cards> {
    evidence.fits(deal)
        == (holdings.admits(deal)
          and has_sizes(deal, evidence.hands)
          and obeys(deal, evidence.limits)
          and obeys_points(deal, evidence.point_limits))
      and if holdings.admits(deal) { is_within(evidence, holdings.contested, deal) }
  } by {
    fitting_is_admitted(evidence, holdings, deal)
  }

  var limits = open_limits(evidence, holdings)
  add_point_limits(evidence, holdings, edit limits)
  limits = combine_open(limits)
  if limits.any(limit => limit.at_least > limit.at_most) { fail :no_deal_fits }

  var groups: List<Cards> = if holdings.contested == 0 { [] } else { [holdings.contested] }
  for at, open in holdings.open {
    invariant is_partition(groups, holdings.contested)
    invariant every done in 0..at { splits_none(holdings.open[done], groups) }

    split(edit groups, open)
  }

  for at, limit in limits {
    invariant is_partition(groups, holdings.contested)
    invariant every open in holdings.open { splits_none(open, groups) }
    invariant every done in 0..at { tells_none_apart(limits[done], groups) }

    split(edit groups, limit.cards)
    if limit.scale is some(scale) { split_by_worth(edit groups, scale) }
  }

  Grouping { holdings, groups, limits }
}

fn find_holdings(evidence: Evidence) -> Holdings fails Contradiction {
  claim if succeeds { are_holdings_of(result, evidence) and result.is_sound() }
  claim if fails {
    every deal: List<Cards> { not evidence.fits(deal) }
  }

  var owned: Cards = 0
  for at, hand in evidence.hands {
    invariant owned == held_before(possible_cards(evidence), at)
    invariant owned & ~evidence.unseen == 0

    owned |= hand.possible
  }

  unowned = evidence.unseen & ~owned
  prove every deal: List<Cards> {
    if evidence.fits(deal) { unowned == 0 }
  } by {
    fitting_has_owners(evidence, deal)
  }

  if unowned != 0 { fail :card_has_no_owner(lowest(unowned)) }
  contested = evidence.contested()
  Holdings {
    contested,
    known: evidence.hands.map(hand => hand.possible & ~contested),
    open: evidence.hands.map(hand => hand.possible & contested),
  }
}

fn open_limits(evidence: Evidence, holdings: Holdings) -> List<OpenLimit> fails Contradiction {
  proved require are_holdings_of(holdings, evidence)
  claim if succeeds { holdings.has_room_for(result) }
  claim if have_clash(evidence.limits) { fails }
  claim every deal: List<Cards> {
    if is_within(evidence, holdings.contested, deal) {
      (has_sizes(deal, evidence.hands) and obeys(deal, evidence.limits))
        == (succeeds and meets(deal, result))
    }
  }

  contested = holdings.contested
  combined = combine_recorded(evidence.limits)
  var limits = List<OpenLimit>()
  limits.reserve(evidence.hands.size + combined.size)
  for at, hand in evidence.hands {
    invariant every deal: List<Cards> {
      if is_within(evidence, contested, deal) {
        has_sizes(deal, evidence.hands[..at]) == meets(deal, limits)
      }
    }

    add_limit(edit limits, open_size(at, hand, contested) else fail :hand_size_cannot_be_met(at))
  }

  for at, limit in combined {
    invariant every done in combined[..at] { done.at_least <= done.at_most }
    invariant every deal: List<Cards> {
      if is_within(evidence, contested, deal) {
        (has_sizes(deal, evidence.hands) and obeys(deal, combined[..at])) == meets(deal, limits)
      }
    }

    hand = evidence.hands[limit.hand]
    add_limit(edit limits, open_limit(limit, hand, contested) else fail :limit_cannot_be_met(limit))
  }

  limits
}

fn add_point_limits(evidence: Evidence, holdings: Holdings, edit limits: List<OpenLimit>)
    fails Contradiction {
  proved require are_holdings_of(holdings, evidence), holdings.has_room_for(limits)
  claim if succeeds { holdings.has_room_for(limits) }
  claim if have_point_clash(evidence.point_limits) { fails }
  claim every deal: List<Cards> {
    if is_within(evidence, holdings.contested, deal) and has_sizes(deal, evidence.hands) {
      (meets(deal, old limits) and obeys_points(deal, evidence.point_limits))
        == (succeeds and meets(deal, limits))
    }
  }

  combined = combine_points(evidence.point_limits)
  for at, limit in combined {
    invariant every deal: List<Cards> {
      if is_within(evidence, holdings.contested, deal) and has_sizes(deal, evidence.hands) {
        (meets(deal, old limits) and obeys_points(deal, combined[..at])) == meets(deal, limits)
      }
    }

    open = open_point_limit(limit, evidence.hands[limit.hand], holdings.contested)
      else fail :point_limit_cannot_be_met(limit)
    add_limit(edit limits, open)
  }
}

// A limit that every deal meets would only split groups for nothing.
fn add_limit(edit limits: List<OpenLimit>, limit: OpenLimit) {
  claim limits == old limits or limits == old limits + [limit]
  claim every deal: List<Cards> {
    meets(deal, limits) == (meets(deal, old limits) and is_met(limit, held_by(deal, limit.hand)))
  }

  prove every held: Cards {
    weigh(limit.scale, held & limit.cards) <= weigh(limit.scale, limit.cards)
  } by {
    holdings.part_weighs_less(limit.scale, limit.cards, held)
  }

  if limit.at_least > 0 or limit.at_most < limit.total() { limits.push(limit) }
}

fn open_size(at: Size, hand: Hand, contested: Cards) -> OpenLimit? {
  claim if result is some(open) { is_open(open, at, hand.possible & contested) }
  claim every held: Cards {
    if is_between(hand.possible, contested, held) {
      (held.count_ones() == hand.size) == (result is some(open) and is_met(open, held))
    }
  }

  size = Limit { hand: at, cards: hand.possible, at_least: hand.size, at_most: hand.size }
  narrow(size, hand.possible, contested)
}

fn open_limit(limit: Limit, hand: Hand, contested: Cards) -> OpenLimit? {
  claim if limit.at_least > limit.at_most { result is none }
  claim if result is some(open) { is_open(open, limit.hand, hand.possible & contested) }
  claim every held: Cards {
    if is_between(hand.possible, contested, held) and held.count_ones() == hand.size {
      is_obeyed(limit, held) == (result is some(open) and is_met(open, held))
    }
  }

  if not can_fill_hand(limit, hand, contested) { return none }

  // The hand's size already enforces a maximum that only leaves room for its other known cards.
  others = (hand.possible & ~contested & ~limit.cards).count_ones()
  at_most: Count = if limit.at_most + others >= hand.size { 64 } else { limit.at_most }
  narrow(Limit { ..limit, at_most }, hand.possible, contested)
}

// Whether the cards outside a limit can make up the rest of its hand. That has to include any of
// them that no other hand can hold.
fn can_fill_hand(limit: Limit, hand: Hand, contested: Cards) -> Bool {
  claim every held: Cards {
    if is_between(hand.possible, contested, held) and held.count_ones() == hand.size {
      result or not is_obeyed(limit, held)
    }
  }

  others = hand.possible & ~limit.cards
  prove every held: Cards {
    if is_between(hand.possible, contested, held) {
      held.count_ones() == (held & limit.cards).count_ones() + (held & others).count_ones()
    }
  }

  limit.at_least + (others & ~contested).count_ones() <= hand.size
    and hand.size <= limit.at_most + others.count_ones()
}

// Returns what a limit asks of the contested cards that its hand may hold, or none if they can't
// meet it.
fn narrow(limit: Limit, possible: Cards, contested: Cards) -> OpenLimit? {
  claim if result is some(open) { is_open(open, limit.hand, possible & contested) }
  claim every held: Cards {
    if is_between(possible, contested, held) {
      is_obeyed(limit, held) == (result is some(open) and is_met(open, held))
    }
  }

  known = (limit.cards & possible & ~contested).count_ones()
  cards = limit.cards & possible & contested
  prove every held: Cards {
    if is_between(possible, contested, held) {
      (held & limit.cards).count_ones() == known + (held & cards).count_ones()
    }
  }

  at_least = max(limit.at_least - known, 0)
  at_most = min(limit.at_most - known, cards.count_ones())
  if at_least > at_most { return none }
  OpenLimit { hand: limit.hand, cards, at_least, at_most }
}

// Returns what a point limit asks of the contested cards that its hand may hold, or none if they
// can't meet it.
fn open_point_limit(limit: PointLimit, hand: Hand, contested: Cards) -> OpenLimit? {
  claim if limit.at_least > limit.at_most { result is none }
  claim if result is some(open) { is_open(open, limit.hand, hand.possible & contested) }
  claim every held: Cards {
    if is_between(hand.possible, contested, held) and held.count_ones() == hand.size {
      is_in_range(limit, held) == (result is some(open) and is_met(open, held))
    }
  }

  (known, open) = (hand.possible & ~contested, hand.possible & contested)
  scale = limit.scale.within(open)
  (known_points, total) = (limit.scale.points(known), scale.points(open))
  (at_least, at_most) = (limit.at_least - known_points, limit.at_most - known_points)

  // The hand has the least when the cards that it doesn't get have the most.
  most = scale.most_points(try Count.of(hand.size - known.count_ones()))
  least = total - scale.most_points(try Count.of(hand.possible.count_ones() - hand.size))
  prove every held: Cards {
    if is_between(hand.possible, contested, held) and held.count_ones() == hand.size {
      limit.scale.points(held) == known_points + weigh(scale, held & scale.scoring())
        and least <= weigh(scale, held & scale.scoring()) <= min(most, total)
    }
  } by {
    points_are_split(limit.scale, hand.possible, contested, held)
    prove scale.points(open & ~held) <= total - least
  }

  proof scales.scoring_within(limit.scale, open)
  proof open_is_total(limit.scale, open)
  prove weigh(scale, scale.scoring()) == total and most <= total
  if max(at_least, least) > min(at_most, most) { return none }

  // The hand's size already enforces an end that's beyond those.
  OpenLimit {
    hand: limit.hand,
    cards: scale.scoring(),
    at_least: if at_least <= least { 0 } else { at_least },
    at_most: if at_most >= most { total } else { at_most },
    scale,
  }
}

fn split_by_worth(edit groups: List<Cards>, scale: Scale) {
  claim every all: Cards {
    if is_partition(old groups, all) { is_partition(groups, all) }
  }

  claim every digit in scale.digits { splits_none(digit, groups) }
  claim every other: Cards {
    if splits_none(other, old groups) { splits_none(other, groups) }
  }

  for digit in scale.digits { split(edit groups, digit) }
}

// Splits each group that's partly inside the cards and partly outside.
fn split(edit groups: List<Cards>, cards: Cards) {
  claim every all: Cards {
    if is_partition(old groups, all) { is_partition(groups, all) }
  }

  claim splits_none(cards, groups)
  claim every other: Cards {
    if splits_none(other, old groups) { splits_none(other, groups) }
  }

  count = groups.size
  for at in 0..count {
    invariant count <= groups.size
    invariant every all: Cards {
      if is_partition(old groups, all) { is_partition(groups, all) }
    }

    invariant every other: Cards {
      if splits_none(other, old groups) { splits_none(other, groups) }
    }

    invariant every done in 0..groups.size { at <= done < count or is_whole(cards, groups[done]) }

    inside = groups[at] & cards
    if inside != 0 and inside != groups[at] {
      prove every all: Cards {
        if is_partition(groups, all) {
          is_partition(groups.with_item_at(at, groups[at] & ~inside) + [inside], all)
        }
      } by {
        split_keeps_partition(groups, all, at, inside)
      }

      groups[at] &= ~inside
      groups.push(inside)
    }
  }
}
