// A hand is full if it's known to have as many cards as its size, and then it lacks all the others.
import deals { Contradiction, Deals, Evidence, Limit, PointLimit }
import deals/standard { card, cards, deck, high_card_points, spades }

fn with_dummy() -> Evidence {
  var evidence = Evidence.new(deck & ~cards("AS 9S 4S KH 8H 3H QD 7D 5D 2D JC 6C 3C"), [13, 13, 13])
  evidence.holds(2, cards("8S 7S 6S AH 9H 2H KD 9D 3D AC 8C 4C 2C"))
  evidence
}

test "the dummy can play its own cards, and can't play or hold any other" {
  var evidence = with_dummy()
  if each(false, true) { evidence.play(2, card("8S")) }
  before = copy evidence
  expect evidence.play(2, card("KS")) fails reason
    and "{reason}" == "hand 2 is known not to hold card 50"
  expect evidence.holds(2, cards("KS")) fails :hand_cannot_hold(2, 50)
  expect evidence == before and Deals.new(evidence).count() == 10_400_600
}

test "a limit that the dummy's cards make impossible is named" {
  var points = with_dummy()
  points.lacks(1, spades)
  var length = copy points
  points.has_points(0, high_card_points, 0, 5)
  expect Deals.new(points) fails :point_limit_cannot_be_met(PointLimit {
    hand: 0,
    at_least: 0,
    at_most: 5,
    ..,
  })

  length.holds_between(0, spades, 5, 6)
  expect Deals.new(length) fails :limit_cannot_be_met(Limit {
    hand: 0,
    at_least: 5,
    at_most: 6,
    ..,
  })
}

test "a hand stays full as it plays a card and receives another" {
  var evidence = Evidence.new(0b11_1111, [2, 2, 2])
  evidence.holds(0, 0b11)
  evidence.play(0, 0)
  evidence.receive(1, 0)
  evidence.play(1, 2)
  evidence.receive(0, 2)
  expect Deals.new(evidence).count() == 3
  expect evidence.play(0, 3) fails :hand_cannot_hold(0, 3)
  expect Deals.new(evidence).count() == 3
}
