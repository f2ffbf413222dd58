// What is known about the hidden hands, as masks and limits, and what it means for a deal to
// fit that. A deal is a set of cards for each hand.
part meaning, proofs/evidence

must only panic explicitly

import ./cards { Card, Cards, Count, has, lowest, only }
import ./scales { Points, Scale }

// A hand has exactly `size` cards, and all of them are among `possible`.
pub data Hand { size: Count, possible: Cards }

// Of `cards`, the hand holds from `at_least` to `at_most`.
pub data Limit { hand: Size, cards: Cards, at_least: Count, at_most: Count }

// The hand has from `at_least` to `at_most` points. Only the cards that have been unseen ever since
// the limit was recorded are worth anything on its scale.
pub data PointLimit { hand: Size, scale: Scale, at_least: Points, at_most: Points }

pub type Evidence {
  pub readonly unseen: Cards,
  pub readonly hands: List<Hand>,
  pub readonly limits: List<Limit>,
  pub readonly point_limits: List<PointLimit> = [],
  // The cards that have been unseen all along, and so are still in the hands they were dealt to.
  pub readonly unmoved: Cards,
  // For each hand, the cards that it was dealt and has played since.
  pub readonly shown: List<Cards>,
}
  claim every hand in @hands { hand.possible & ~@unseen == 0 }
  claim every limit in @limits { limit.hand < @hands.size and limit.cards & ~@unseen == 0 }
  claim every limit in @point_limits {
    limit.hand < @hands.size and scores_only(limit.scale, @unseen)
  }

  claim @shown.size == @hands.size, @unmoved & ~@unseen == 0
  claim every cards in @shown { cards & @unmoved == 0 }

// Why no deal fits.
pub type Contradiction =
  | sizes_do_not_add_up
  | card_is_not_hidden(Card)
  | card_is_still_hidden(Card)
  | hand_cannot_hold(Size, Card)
  | card_has_no_owner(Card)
  | hand_size_cannot_be_met(Size)
  | limit_cannot_be_met(Limit)
  | point_limit_cannot_be_met(PointLimit)
  | no_deal_fits

Contradiction is Shown {
  fn text(self) -> Text {
    match self {
      :sizes_do_not_add_up => "the hands' sizes don't add up to the number of unseen cards"
      :card_is_not_hidden(card) => "card {card} isn't one of the unseen cards"
      :card_is_still_hidden(card) => "card {card} is already in a hidden hand"
      :hand_cannot_hold(hand, card) => "hand {hand} is known not to hold card {card}"
      :card_has_no_owner(card) => "no hand can hold card {card}"
      :hand_size_cannot_be_met(hand) => "hand {hand} can't have the right number of cards"
      :limit_cannot_be_met(Limit { hand, cards, at_least, at_most }) =>
        "hand {hand} can't hold from {at_least} to {at_most} of the cards 0x{cards.hex(1)}"
      :point_limit_cannot_be_met(PointLimit { hand, at_least, at_most, .. }) =>
        "hand {hand} can't have from {at_least} to {at_most} points"
      :no_deal_fits => "no deal fits all of the evidence at once"
    }
  }
}

// Starts with nothing known but the sizes of the hidden hands. A stock or a kitty is a hand too.
pub fn Evidence.new(unseen: Cards, hand_sizes: [Int]) -> Evidence fails Contradiction {
  claim succeeds
    == (hand_sizes.all(size => 0 <= size <= 64) and hand_sizes.sum() == unseen.count_ones())
  claim if succeeds {
    every deal: List<Cards> {
      result.fits(deal)
        == (deal.size == hand_sizes.size
          and places_each_once(deal, unseen)
          and every at, held in deal { held.count_ones() == hand_sizes[at] })
    }
  }

  claim if succeeds {
    result.unmoved == unseen and every cards in result.shown { cards == 0 }
  }

  if hand_sizes.find_where(size => not (0 <= size <= 64)) is some(hand) {
    fail :hand_size_cannot_be_met(hand)
  }

  if hand_sizes.sum() != unseen.count_ones() { fail :sizes_do_not_add_up }
  Evidence {
    unseen,
    hands: hand_sizes.map(size => Hand { size, possible: unseen }),
    limits: [],
    unmoved: unseen,
    shown: List.filled(hand_sizes.size, Cards(0)),
  }
}

// Records that a hand has none of these cards, as when it fails to follow suit.
pub fn Evidence.lacks(edit self, hand: Size, cards: Cards) {
  require hand < @hands.size
  claim has_same_past(self, old self)
  claim every deal: List<Cards> {
    @fits(deal) == ((old self).fits(deal) and deal[hand] & cards == 0)
  }

  @hands[hand].possible &= ~cards
}

// Records that a hand has all of these cards, as when they were passed to it. If `play` would
// refuse one of them, so does this, and it records none.
pub fn Evidence.holds(edit self, hand: Size, cards: Cards) fails Contradiction {
  require hand < @hands.size
  claim has_same_past(self, old self)
  claim fails == any card in 0..64 { has(cards, card) and (old self).rules_out(hand, card) }
  claim if fails { identical(self, old self) }
  claim if fails {
    every deal: List<Cards> {
      if @fits(deal) { deal[hand] & cards != cards }
    }
  }

  claim if succeeds {
    every deal: List<Cards> {
      @fits(deal) == ((old self).fits(deal) and deal[hand] & cards == cards)
    }
  }

  seen = cards & ~@unseen
  if seen != 0 { fail :card_is_not_hidden(lowest(seen)) }
  for card in 0..64 {
    if has(cards, card) and @rules_out(hand, card) { fail :hand_cannot_hold(hand, card) }
  }

  for other in 0..@hands.size {
    invariant every done in 0..other { done == hand or @hands[done].possible & cards == 0 }

    if other != hand { @hands[other].possible &= ~cards }
  }

  prove every deal: List<Cards> {
    if @fits(deal) { deal[hand] & cards == cards }
  } by {
    if @fits(deal) { only_owner_holds(self, hand, cards, deal) }
  }
}

// Records how many of these cards a hand has now, as when a bid promises five or six trumps. Cards
// that have already been seen don't count. Limits on the same hand and cards act as one.
pub fn Evidence.holds_between(
  edit self,
  hand: Size,
  cards: Cards,
  at_least: Count,
  at_most: Count,
) {
  require hand < @hands.size
  claim has_same_past(self, old self)
  claim every deal: List<Cards> {
    @fits(deal)
      == ((old self).fits(deal) and at_least <= (deal[hand] & cards).count_ones() <= at_most)
  }

  prove every held: Cards {
    if held & ~@unseen == 0 { held & (cards & @unseen) == held & cards }
  }

  @limits.push(Limit { hand, cards: cards & @unseen, at_least, at_most })
}

// Records how many points a hand has now, as when a bid promises 15 to 17. Cards that have already
// been seen don't count. For no maximum, pass 2000. Limits on the same hand act as one if their
// scales agree on every unseen card.
pub fn Evidence.has_points(edit self, hand: Size, scale: Scale, at_least: Points, at_most: Points) {
  require hand < @hands.size
  claim has_same_past(self, old self)
  claim every deal: List<Cards> {
    @fits(deal) == ((old self).fits(deal) and at_least <= scale.points(deal[hand]) <= at_most)
  }

  prove every held: Cards {
    if held & ~@unseen == 0 { scale.within(@unseen).points(held) == scale.points(held) }
  } by {
    scales.points_within(scale, @unseen, held, held)
  }

  @point_limits.push(PointLimit { hand, scale: scale.within(@unseen), at_least, at_most })
}

// Records how many of these cards a hand had when the evidence began, as when its signals show that
// it started with five hearts. Those that it has played since are subtracted for you.
pub fn Evidence.was_dealt_between(
  edit self,
  hand: Size,
  cards: Cards,
  at_least: Count,
  at_most: Count,
) {
  require hand < @hands.size
  claim has_same_past(self, old self)
  claim every deal: List<Cards> {
    @fits(deal)
      == ((old self).fits(deal)
        and at_least <= (@as_dealt(hand, deal[hand]) & cards).count_ones() <= at_most)
  }

  // Each card that it was dealt has either never moved or been shown, and not both.
  prove every held: Cards {
    (@as_dealt(hand, held) & cards).count_ones()
      == (held & (cards & @unmoved)).count_ones() + (@shown[hand] & cards).count_ones()
  }

  (least, most) = range_left(at_least, at_most, (@shown[hand] & cards).count_ones())
  @holds_between(hand, cards & @unmoved, least, most)
}

// Records how many points a hand had when the evidence began, as when it passed and so started with
// at most 11. Those that it has played since are subtracted for you.
pub fn Evidence.was_dealt_points(
  edit self,
  hand: Size,
  scale: Scale,
  at_least: Points,
  at_most: Points,
) {
  require hand < @hands.size
  claim has_same_past(self, old self)
  claim every deal: List<Cards> {
    @fits(deal)
      == ((old self).fits(deal)
        and at_least <= scale.points(@as_dealt(hand, deal[hand])) <= at_most)
  }

  prove every held: Cards {
    scale.points(@as_dealt(hand, held))
      == scale.within(@unmoved).points(held) + scale.points(@shown[hand])
  } by {
    scales.points_within(scale, @unmoved, held, held & @unmoved)
    scales.points_add(scale, held & @unmoved, @shown[hand], @as_dealt(hand, held))
  }

  (least, most) = range_left(at_least, at_most, scale.points(@shown[hand]))
  @has_points(hand, scale.within(@unmoved), least, most)
}

// What the rest of a hand has to have, if the whole was in a range and this much has been played.
// If that's already too much, the range is empty, since a maximum of 0 would let deals fit.
fn range_left(at_least: Points, at_most: Points, played: Points) -> (Points, Points) {
  if played > at_most { return (1, 0) }
  (max(at_least - played, 0), at_most - played)
}

// Records that a card has left a hand face up. It counts toward what the hand had promised, so one
// that had at least five trumps and plays one has at least four, and likewise with points.
pub fn Evidence.play(edit self, hand: Size, card: Card) fails Contradiction {
  require hand < @hands.size
  claim fails == (old self).rules_out(hand, card)
  claim if fails { identical(self, old self) }
  claim if fails {
    every deal: List<Cards> {
      if @fits(deal) { not has(deal[hand], card) }
    }
  }

  claim if succeeds { is_without(self, old self, hand, card) }
  claim if succeeds { is_dealt_alike(self, old self, hand, card) }

  if not has(@unseen, card) { fail :card_is_not_hidden(card) }
  if @rules_out(hand, card) { fail :hand_cannot_hold(hand, card) }

  // Each mask stays within the unseen cards. Importers would have to search long for that.
  prove every limit in @limits { (limit.cards & ~only(card)) & ~(@unseen & ~only(card)) == 0 } by {
    stays_within(limit.cards, @unseen, only(card))
  }

  proof shown_stay_apart(@shown, @unmoved, hand, only(card))
  @shown[hand] |= @unmoved & only(card)
  @unmoved &= ~only(card)
  @unseen &= ~only(card)
  @hands[hand].size -= 1
  for edit each in @hands { each.possible &= ~only(card) }
  for edit limit in @limits {
    if limit.hand == hand and has(limit.cards, card) {
      if limit.at_least > 0 { limit.at_least -= 1 }
      limit.at_most -= 1
    }

    limit.cards &= ~only(card)
  }

  for edit limit in @point_limits { limit.remove(hand, card) }

  proof one_card_apart(self, old self, hand, card)
  proof card_is_shown(self, old self, hand, card)
}

// Records that a card has gone into a hand face up, as when it's taken from a discard pile. What
// was known of the hand until now applies only to its other cards.
pub fn Evidence.receive(edit self, hand: Size, card: Card) fails Contradiction {
  require hand < @hands.size
  claim fails == has(old @unseen, card)
  claim if fails { identical(self, old self) }
  claim if succeeds { is_without(old self, self, hand, card) }
  claim if succeeds { is_dealt_alike(old self, self, hand, card) }
  claim if succeeds {
    every deal: List<Cards> {
      if @fits(deal) { has(deal[hand], card) }
    }
  }

  if has(@unseen, card) { fail :card_is_still_hidden(card) }
  proof masks_of_one_card(@unseen, card)
  prove every each in @hands {
    each.possible & ~only(card) == each.possible
      and (each.possible | only(card)) & ~only(card) == each.possible
  }

  prove every limit in @limits {
    limit.cards & ~only(card) == limit.cards and not has(limit.cards, card)
  }

  prove every limit in @point_limits {
    points_are_without(limit, limit, hand, card) and scores_only(limit.scale, @unseen | only(card))
  } by {
    seen_is_worthless(limit, @unseen, hand, card)
  }

  // As in `play`, each mask stays within the unseen cards.
  prove every each in @hands {
    each.possible & ~(@unseen | only(card)) == 0
      and (each.possible | only(card)) & ~(@unseen | only(card)) == 0
  } by {
    stays_within(each.possible, @unseen, only(card))
  }

  prove every limit in @limits { limit.cards & ~(@unseen | only(card)) == 0 } by {
    stays_within(limit.cards, @unseen, only(card))
  }

  @unseen |= only(card)
  @hands[hand].size =
    Count.of(@hands[hand].size + 1) else panic("the hands have only the unseen cards")
  @hands[hand].possible |= only(card)
  proof one_card_apart(old self, self, hand, card)
  proof only_owner_has(self, hand, card)
}

// Whether some one fact says that the hand can't have the card, or it's full without it.
fn Evidence.rules_out(self, hand: Size, card: Card) -> Bool {
  require hand < @hands.size
  claim if result {
    every deal: List<Cards> {
      if @fits(deal) { not has(deal[hand], card) }
    }
  }

  prove every deal: List<Cards> {
    if @fits(deal) and has(deal[hand], card) {
      every limit in @point_limits {
        limit.hand != hand or limit.scale.worth(card) <= limit.at_most
      }
    }
  } by {
    held_card_is_in_range(@point_limits, deal, hand, card)
  }

  contested = @contested()
  proof fitting_is_in_reach(self, contested)

  // Without this step, the proof takes a long search, which importers have to repeat.
  prove every held: Cards {
    every cards: Cards {
      if has(held, card) and has(cards, card) {
        (held & cards).count_ones() > 0 and held.count_ones() > 0
      }
    }
  }

  @hands[hand].size == 0
    or not has(@hands[hand].reach(contested), card)
    or @limits.any(limit => limit.hand == hand and limit.at_most == 0 and has(limit.cards, card))
    or @point_limits.any(limit => limit.hand == hand and limit.scale.worth(card) > limit.at_most)
}

// The cards that more than one hand may hold.
fn Evidence.contested(self) -> Cards {
  claim result & ~@unseen == 0, are_apart_outside(@hands, result)

  var owned: Cards = 0, contested: Cards = 0
  for at, hand in @hands {
    invariant every a in 0..at { @hands[a].possible & ~owned == 0 }
    invariant every a in 0..at {
      every b in 0..a { @hands[a].possible & @hands[b].possible & ~contested == 0 }
    }

    contested |= owned & hand.possible
    owned |= hand.possible
  }

  contested
}

// The cards that the hand may hold. It's full if it has as many as its size that no other hand may
// hold, and then it has no room for a contested one.
fn Hand.reach(self, contested: Cards) -> Cards {
  known = @possible & ~contested
  if known.count_ones() == @size { known } else { @possible }
}

// The cards that each hand may hold, given that a full one lacks all but its own.
internal fn Evidence.reaches(self) -> List<Cards> {
  claim result.size == @hands.size
  claim every hand, cards in result { cards & ~@hands[hand].possible == 0 }
  claim every deal: List<Cards> {
    if @fits(deal) {
      every hand, held in deal { held & ~result[hand] == 0 }
    }
  }

  contested = @contested()
  proof fitting_is_in_reach(self, contested)
  @hands.map(hand => hand.reach(contested))
}

// Whether a deal fits all of the evidence.
pub fn Evidence.allows(self, deal: [Cards]) -> Bool {
  claim result == @fits(deal)

  if deal.size != @hands.size { return false }
  var dealt: Cards = 0
  for at, held in deal {
    invariant dealt == union(deal[..at])

    proof misses_union(deal[..at], held)
    if held & dealt != 0 or not @hands[at].accepts(held) { return false }
    dealt |= held
  }

  dealt == @unseen
    and @limits.all(limit => limit.accepts(deal[limit.hand]))
    and @point_limits.all(limit => limit.accepts(deal[limit.hand]))
}

fn Hand.accepts(self, held: Cards) -> Bool { held & ~@possible == 0 and held.count_ones() == @size }

fn Limit.accepts(self, held: Cards) -> Bool {
  @at_least <= (held & @cards).count_ones() <= @at_most
}

fn PointLimit.accepts(self, held: Cards) -> Bool {
  claim result == is_in_range(self, held)

  @at_least <= @scale.points(held) <= @at_most
}

// Takes the card off the scale, and its points off the range if it was the limit's hand that had
// it.
fn PointLimit.remove(edit self, hand: Size, card: Card) {
  require @hand != hand or @scale.worth(card) <= @at_most
  claim @hand == old @hand, points_are_without(self, old self, hand, card)
  claim every unseen: Cards {
    if scores_only(old @scale, unseen) { scores_only(@scale, unseen & ~only(card)) }
  }

  if @hand == hand {
    worth = @scale.worth(card)
    @at_least = max(@at_least - worth, 0)
    @at_most -= worth
  }

  @scale = @scale.within(~only(card))
}
