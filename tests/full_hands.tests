// A hand is full if it's known to have as many cards as its size, and then it lacks all the others.
import deals { Deals, Evidence, Limit, PointLimit }
import random
import deals/standard { card, cards, high_card_points, spades }
import ./models/plain_evidence { possible }
import ./positions { bridge_position }

const dummy = "8S 7S 6S AH 9H 2H KD 9D 3D AC 8C 4C 2C"

fn with_dummy() -> Evidence {
  var evidence = bridge_position()
  evidence.holds(2, cards(dummy))
  evidence
}

test "the dummy can play its own cards, and can't play or hold any other" {
  var evidence = with_dummy()
  if each(false, true) { evidence.play(2, card("8S")) }
  before = copy evidence
  expect evidence.play(2, card("KS")) fails reason
    and "{reason}" == "hand 2 is known not to hold card 50"
  expect evidence.holds(2, cards("KS")) fails :hand_cannot_hold(2, 50)
  expect evidence == before and Deals.new(evidence).count() == 10_400_600
}

test "the count and the odds are the same with the dummy as without it and its cards" {
  seated = with_dummy()
  absent = Evidence.new(seated.unseen & ~cards(dummy), [13, 13])
  var evidence = copy each(seated, absent)
  evidence.lacks(1, spades)
  fitting = Deals.new(evidence)
  expect fitting.count() == 27_132 and fitting.odds().ways(0, card("QH")) == 8568
}

test "a limit that the dummy's cards make impossible is named" {
  var points = with_dummy()
  points.lacks(1, spades)
  var length = copy points
  points.has_points(0, high_card_points, 0, 5)
  expect Deals.new(points) fails :point_limit_cannot_be_met(PointLimit {
    hand: 0,
    at_least: 0,
    at_most: 5,
    ..,
  })

  length.holds_between(0, spades, 5, 6)
  expect Deals.new(length) fails :limit_cannot_be_met(Limit {
    hand: 0,
    at_least: 5,
    at_most: 6,
    ..,
  })
}

test "a hand stays full as it plays a card and receives another" {
  var evidence = Evidence.new(0b11_1111, [2, 2, 2])
  evidence.holds(0, 0b11)
  evidence.play(0, 0)
  evidence.receive(1, 0)
  evidence.play(1, 2)
  evidence.receive(0, 2)
  expect Deals.new(evidence).count() == 3
  expect evidence.play(0, 3) fails :hand_cannot_hold(0, 3)
  expect Deals.new(evidence).count() == 3
}

// Hands fill up in every way, and the facts needn't be true of any deal.
test "a card is refused just if the hand is empty, lacks it, or is full without it" (seed: u64) {
  var rng = random.new(seed), sizes = List.filled(rng.between(2, 4), 0)
  for _ in 0..6 { sizes[rng.below(sizes.size)] += 1 }

  var evidence = Evidence.new(0b11_1111, sizes)
  for _ in 0..40 {
    (hand, number, before) = (rng.below(sizes.size), rng.below(7), copy evidence)
    one = u64(1) << number
    may_hold = evidence.hands[hand].size > 0 and possible(evidence, hand) & one != 0
    match rng.below(5) {
      0 => evidence.lacks(hand, one)
      1 => evidence.receive(hand, number) catch _ {}
      kind => {
        (if kind == 2 { evidence.play(hand, number) } else { evidence.holds(hand, one) }) catch _ {
          expect not may_hold and evidence == before
          continue
        }

        expect may_hold
      }
    }
  }
}
