// What a contradiction names as being at fault.
import deals { Card, Cards, Contradiction, Deals, Evidence, Limit, PointLimit, Scale, TooLarge }
import random { Rng }
import ./models/plain_evidence { acting_limits, possible }

// Twelve cards in three hands. Each hexadecimal digit of a mask is a suit.
fn three_suits() -> Evidence { Evidence.new(0xfff, [4, 4, 4]) }

test "a limit is named if it leaves a hand too few other cards" {
  var evidence = three_suits()
  evidence.lacks(0, 0x0ff)
  evidence.holds_between(0, 0xf00, 2, 3)
  expect Deals.new(evidence) fails :limit_cannot_be_met(Limit { hand: 0, cards: 0xf00, .. })
}

test "a limit is named if passed cards leave no room for it" {
  var evidence = three_suits()
  evidence.holds(0, 0x003)
  evidence.holds_between(0, 0xf00, 3, 4)
  expect Deals.new(evidence) fails :limit_cannot_be_met(Limit { hand: 0, cards: 0xf00, .. })
}

test "a card is named if limits keep it out of every hand" {
  var evidence = three_suits()
  for hand in 0..3 { evidence.holds_between(hand, 0x010, 0, 0) }
  expect Deals.new(evidence) fails :card_has_no_owner(4)
}

test "a limit that can't be met isn't taken for a table that's too small" {
  deck = u64.max_value()
  var evidence = Evidence.new(deck, [8; 8])
  evidence.holds_between(0, 0x5555_5555_5555_5555, 0, 3)
  evidence.holds_between(7, 0xffff, 0, 3)
  evidence.holds_between(7, deck, 0, 7)
  expect Deals.new(evidence) fails :limit_cannot_be_met(Limit { hand: 7, at_most: 7, .. })
}

const small_deck: Cards = 0b11_1111

// This is what `holds` records, but it's never refused.
fn bar_from_others(edit evidence: Evidence, hand: Size, cards: Cards) {
  for other in 0..evidence.hands.size {
    if other != hand { evidence.lacks(other, cards) }
  }
}

// The facts needn't be true of any deal.
fn any_small_evidence(edit rng: Rng) -> Evidence {
  var sizes = List.filled(rng.between(2, 4), 0)
  for _ in 0..small_deck.count_ones() { sizes[rng.below(sizes.size)] += 1 }

  var evidence = Evidence.new(small_deck, sizes)
  for _ in 0..rng.between(1, 5) {
    (hand, cards) = (rng.below(sizes.size), rng.next() & small_deck)
    match rng.below(6) {
      0 => evidence.lacks(hand, cards & rng.next())
      1 => bar_from_others(edit evidence, hand, cards & rng.next())
      2 => evidence.holds_between(hand, cards & rng.next(), 0, 0)
      else => evidence.holds_between(hand, cards, rng.below(3), rng.between(1, 3))
    }
  }

  evidence
}

// Every set of cards that the hand could hold if there were no limits.
fn holdable(evidence: Evidence, hand: Size) -> List<Cards> {
  var elsewhere: Cards = 0
  for other in 0..evidence.hands.size {
    if other != hand { elsewhere |= possible(evidence, other) }
  }

  own = possible(evidence, hand)
  List.filled_by(Int(small_deck) + 1, held => Cards(held)).filter(held => {
    held.count_ones() == evidence.hands[hand].size
      and held & ~own == 0
      and own & ~held & ~elsewhere == 0
  })
}

// Those that meet the hand's own limits among these.
fn meeting(evidence: Evidence, hand: Size, limits: [Limit]) -> List<Cards> {
  own = limits.filter(limit => limit.hand == hand)
  holdable(evidence, hand).filter(held => {
    own.all(limit => limit.at_least <= (held & limit.cards).count_ones() <= limit.at_most)
  })
}

fn every_hand(evidence: Evidence) -> List<Int> { List.filled_by(evidence.hands.size, hand => hand) }

fn is_barred(evidence: Evidence, hand: Size, card: Card) -> Bool {
  var open = if evidence.hands[hand].size == 0 { 0 } else { possible(evidence, hand) }
  for limit in evidence.limits {
    if limit.hand == hand and limit.at_most == 0 { open &= ~limit.cards }
  }

  (open >> card) & 1 == 0
}

fn expect_no_culprit(evidence: Evidence) {
  hands = every_hand(evidence)
  for hand in hands { expect not holdable(evidence, hand).is_empty() }
  for limit in acting_limits(evidence) {
    expect not meeting(evidence, limit.hand, [limit]).is_empty()
  }

  // Limits of one hand that clash have no one culprit, and may be found before a card that has.
  limits_clash = hands.any(hand => meeting(evidence, hand, evidence.limits).is_empty())
  for card in 0..small_deck.count_ones() {
    expect hands.any(hand => (possible(evidence, hand) >> card) & 1 == 1)
    expect limits_clash or not hands.all(hand => is_barred(evidence, hand, card))
  }
}

fn expect_fair_blame(evidence: Evidence, reason: Contradiction) {
  match reason {
    :card_has_no_owner(card) => {
      for hand in every_hand(evidence) {
        expect meeting(evidence, hand, evidence.limits).all(held => (held >> card) & 1 == 0)
      }
    }
    :hand_size_cannot_be_met(hand) => { expect holdable(evidence, hand).is_empty() }
    :limit_cannot_be_met(limit) => {
      expect acting_limits(evidence).has(limit)
        and meeting(evidence, limit.hand, [limit]).is_empty()
    }
    else => {
      expect reason is :no_deal_fits
      expect_no_culprit(evidence)
    }
  }
}

test "a card, a hand or a limit is named just if it's at fault, however small the table" (
  seed: u64,
) {
  var rng = random.new(seed)
  for _ in 0..20 {
    evidence = any_small_evidence(edit rng)
    _ = Deals.new(evidence, max_table_size: [0, 10_000][rng.below(2)]) catch failure {
      match failure {
        Contradiction(reason) => expect_fair_blame(evidence, reason)
        TooLarge(_) => expect_no_culprit(evidence)
      }
    }
  }
}

// The points of each set of cards that the hand could hold if there were no limits.
fn holdable_points(evidence: Evidence, hand: Size, worths: [Int]) -> List<Int> {
  holdable(evidence, hand)
    .map(held => List.filled_by(worths.size, card => worths[card] * Int((held >> card) & 1)).sum())
}

test "a point limit is named just if its range is empty or out of the hand's reach" (seed: u64) {
  var rng = random.new(seed)
  for _ in 0..20 {
    var evidence = any_small_evidence(edit rng)
    _ = Deals.new(evidence) catch _ { continue }
    (hand, worths) = (rng.below(evidence.hands.size), List.filled_by(6, _ => rng.below(32)))
    points = holdable_points(evidence, hand, worths).sorted()
    (least, most) = (points[0], points[points.size - 1])
    ends = [0, max(least - 1, 0), least, (least + most) / 2, most, most + 1, 2000]
    (at_least, at_most) = (ends[rng.below(ends.size)], ends[rng.below(ends.size)])
    limit = PointLimit { hand, scale: Scale.new(worths), at_least, at_most }
    evidence.has_points(hand, limit.scale, at_least, at_most)

    var named: PointLimit? = none
    _ = Deals.new(evidence, max_table_size: 0) catch failure {
      if failure is Contradiction(:point_limit_cannot_be_met(blamed)) { named = blamed }
    }

    is_at_fault = at_least > at_most or at_most < least or at_least > most
    expect named == if is_at_fault { some(limit) } else { none }
  }
}
