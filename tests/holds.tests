// What `holds` refuses at once, and what it leaves to `Deals.new`.
import deals { Card, Cards, Contradiction, Deals, Evidence }
import random

fn three_hands_of_two() -> Evidence { Evidence.new(0b11_1111, [2, 2, 2]) }

test "a card that the hand is known to lack is refused, and nothing is recorded" {
  var lacked = three_hands_of_two(), limited = three_hands_of_two(), passed = three_hands_of_two()
  lacked.lacks(0, 0b10)
  limited.holds_between(0, 0b10, 0, 0)
  passed.holds(1, 0b10)

  (known, count) = each((lacked, 60), (limited, 60), (passed, 30))
  var evidence = copy known
  expect evidence.holds(0, 0b11) fails :hand_cannot_hold(0, 1)
  expect evidence.holds(0, 0b100_0010) fails :card_is_not_hidden(6)
  expect Deals.new(evidence).count() == count
}

test "more cards than the hand has room for are left to Deals.new" {
  var evidence = three_hands_of_two()
  evidence.holds(0, 0b111)
  expect Deals.new(evidence) fails :hand_size_cannot_be_met(0)
}

fn refusal_to_play(take evidence: Evidence, hand: Size, card: Card) -> Contradiction? {
  evidence.play(hand, card) catch reason { return reason }
  none
}

// A card that isn't unseen comes before one that the hand can't hold, and then the lowest is named.
fn expected_refusal(evidence: Evidence, hand: Size, cards: Cards) -> Contradiction? {
  listed = List.filled_by(64, card => card).filter(card => (cards >> card) & 1 == 1)
  refusals = listed.filter_map(card => refusal_to_play(evidence, hand, card))
  refusals.first_where(reason => reason is :card_is_not_hidden(_)) else refusals.first()
}

// The facts needn't be true of any deal, and hands may be empty.
test "holds refuses just the cards that play would, and then changes nothing" (seed: u64) {
  var rng = random.new(seed), sizes = [0, 0, 0]
  deck: Cards = 0xf000_0000_0000_000f
  for _ in 0..8 { sizes[rng.below(3)] += 1 }

  var evidence = Evidence.new(deck, sizes)
  for _ in 0..30 {
    (hand, cards) = (rng.below(3), rng.next() & rng.next() & deck)
    card = (rng.below(8) + 60) % 64
    match rng.below(8) {
      0 => evidence.lacks(hand, cards)
      1 => evidence.holds_between(hand, cards, rng.below(2), rng.below(3))
      2 => evidence.play(hand, card) catch _ {}
      3 => evidence.receive(hand, card) catch _ {}
      else => {
        var after = copy evidence
        if expected_refusal(evidence, hand, cards) is some(expected) {
          expect after.holds(hand, cards) fails reason and reason == expected
          expect after == evidence
        } else {
          after.holds(hand, cards)
          if rng.chance(0.2) { evidence = after }
        }
      }
    }
  }
}
