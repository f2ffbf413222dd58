// Laws in a player's words. This file is only here for its proofs.
import ./core/cards { Card, Cards, Count, has, only }
import ./core/evidence { Contradiction, Evidence, has_same_past, union }
import ./core/scales { Points, Scale }
import ./deals { Deals }

// These two make the count exact, since they pair the deals that fit with the numbers below it.
pub proof fn a_deal_that_fits_has_an_index(fitting: Deals, deal: List<Cards>) {
  require fitting.evidence.allows(deal)
  claim if fitting.index_of(deal) returns found {
    found is some(index)
      and 0 <= index < fitting.count()
      and if fitting.at(index) returns same { same == deal }
  }
}

pub proof fn each_index_has_its_own_deal(fitting: Deals, index: i128) {
  require 0 <= index < fitting.count()
  claim if fitting.at(index) returns deal {
    fitting.evidence.fits(deal) and if fitting.index_of(deal) returns found { found == index }
  }
}

// These hold of every deal that the package returns, since each one fits its evidence.
// No card is lost, and none that has been seen turns up again.
pub proof fn a_card_is_dealt_just_if_unseen(known: Evidence, deal: [Cards], card: Card) {
  require known.allows(deal)
  claim has(known.unseen, card) == any held in deal { has(held, card) }

  union_has(deal, card)
}

pub proof fn no_card_is_in_two_hands(known: Evidence, deal: [Cards], card: Card, a: Size, b: Size) {
  require known.allows(deal), a < deal.size, b < deal.size
  claim if has(deal[a], card) and has(deal[b], card) { a == b }
}

// The points that the claims speak of are the sum of what each card is worth.
pub proof fn points_add_up(scale: Scale, held: Cards, card: Card) {
  require not has(held, card)
  claim scale.points(0) == 0,
    scale.points(held | only(card)) == scale.points(held) + scale.worth(card)

  scales.points_gain(scale, held, card)
}

// When the evidence begins, each hand has just what it was dealt.
pub proof fn a_hand_begins_as_dealt(unseen: Cards, sizes: [Int], deal: List<Cards>) {
  claim if Evidence.new(unseen, sizes) returns known {
    if known.fits(deal) {
      every hand, held in deal { known.as_dealt(hand, held) == held }
    }
  }
}

// Until a card has moved, a limit on what a hand was dealt leaves the very evidence that one on the
// hand as it is would, and so the same indexes and draws.
pub fn cards_are_alike_at_first(
  known: Evidence,
  hand: Size,
  cards: Cards,
  at_least: Count,
  at_most: Count,
) -> ProofOnly<Bool> {
  require hand < known.hands.size, known.unmoved == known.unseen, known.shown[hand] == 0
  claim result

  var dealt = copy known, now = copy known
  dealt.was_dealt_between(hand, cards, at_least, at_most)
  now.holds_between(hand, cards, at_least, at_most)
  proof_only(identical(dealt, now))
}

pub fn points_are_alike_at_first(
  known: Evidence,
  hand: Size,
  scale: Scale,
  at_least: Points,
  at_most: Points,
) -> ProofOnly<Bool> {
  require hand < known.hands.size, known.unmoved == known.unseen, known.shown[hand] == 0
  claim result

  var dealt = copy known, now = copy known
  dealt.was_dealt_points(hand, scale, at_least, at_most)
  now.has_points(hand, scale, at_least, at_most)
  proof scales.within_twice(scale, known.unseen)
  proof_only(identical(dealt, now))
}

// A limit on what a hand was dealt, of either kind.
pub type Dealt = cards(Cards, Count, Count) | points(Scale, Points, Points)

spec fn is_true_of(limit: Dealt, dealt: Cards) -> Bool {
  opaque
  match limit {
    :cards(cards, at_least, at_most) => at_least <= (dealt & cards).count_ones() <= at_most
    :points(scale, at_least, at_most) => at_least <= scale.points(dealt) <= at_most
  }
}

fn record(edit known: Evidence, hand: Size, limit: Dealt) {
  require hand < known.hands.size
  claim has_same_past(known, old known)
  claim every deal: List<Cards> {
    known.fits(deal)
      == ((old known).fits(deal) and is_true_of(limit, known.as_dealt(hand, deal[hand])))
  }

  match limit {
    :cards(cards, at_least, at_most) => known.was_dealt_between(hand, cards, at_least, at_most)
    :points(scale, at_least, at_most) => known.was_dealt_points(hand, scale, at_least, at_most)
  }
}

// The same deals fit whether it's recorded before a card is played or after.
pub fn it_can_wait_for_a_play(
  known: Evidence,
  hand: Size,
  limit: Dealt,
  player: Size,
  card: Card,
  deal: List<Cards>,
) -> ProofOnly<Bool> fails Contradiction {
  require hand < known.hands.size, player < known.hands.size, deal.size == known.hands.size
  claim if succeeds { result }

  var early = copy known, late = copy known
  record(edit early, hand, limit)
  early.play(player, card)
  late.play(player, card)
  spec before = deal.with_item_at(player, deal[player] | only(card))
  prove if late.fits(deal) { not has(deal[hand], card) }
  prove if late.fits(deal) {
    late.as_dealt(hand, deal[hand]) == known.as_dealt(hand, before[hand])
  }

  record(edit late, hand, limit)
  proof_only(early.fits(deal) == late.fits(deal))
}

// And likewise when a card is received.
pub fn it_can_wait_for_a_pickup(
  known: Evidence,
  hand: Size,
  limit: Dealt,
  taker: Size,
  card: Card,
  deal: List<Cards>,
) -> ProofOnly<Bool> fails Contradiction {
  require hand < known.hands.size, taker < known.hands.size, deal.size == known.hands.size
  claim if succeeds { result }

  var early = copy known, late = copy known
  record(edit early, hand, limit)
  early.receive(taker, card)
  late.receive(taker, card)
  spec before = deal.with_item_at(taker, deal[taker] & ~only(card))
  prove if has(deal[taker], card) {
    before.with_item_at(taker, before[taker] | only(card)) == deal
  }

  prove not has(before[taker], card)
  prove if has(deal[taker], card) {
    early.fits(deal)
      == (known.fits(before) and is_true_of(limit, known.as_dealt(hand, before[hand])))
  }

  prove late.as_dealt(hand, deal[hand]) == known.as_dealt(hand, before[hand])
  record(edit late, hand, limit)
  proof_only(early.fits(deal) == late.fits(deal))
}

proof fn union_has(deal: [Cards], card: Card) {
  claim has(union(deal), card) == any held in deal { has(held, card) }

  if deal.size > 0 { union_has(deal[..deal.size - 1], card) }
}
