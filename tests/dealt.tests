// Limits on what a hand was dealt, recorded after cards have moved.
import deals { Contradiction, Deals, Evidence, Limit, PointLimit }
import sim
import tasks
import deals/standard { card, hearts, high_card_points, spades }
import ./answers { first_draws, first_hands }
import ./positions { bridge_position, by_number, two_hands_of_three }

const two_tricks = ["AH 2H 4H", "AD 3D 4D"]

fn play_tricks(edit evidence: Evidence, tricks: [Str]) {
  for trick in tricks {
    for hand, name in trick.words().list() { evidence.play(hand, card(name)) }
  }
}

test "before any play, a limit on what was dealt is the same as one on the hand as it is" {
  var dealt = bridge_position(), now = bridge_position()
  dealt.was_dealt_between(2, spades, 5, 6)
  now.holds_between(2, spades, 5, 6)
  (fitting, expected) = (Deals.new(dealt), Deals.new(now))
  expect fitting.count() == 14_658_442_766_604_000
  expect fitting.at(123_456_789) == expected.at(123_456_789)
  expect first_draws(fitting, 100) == first_draws(expected, 100)
}

test "a card that the hand has played counts toward what it was dealt" {
  var evidence = two_hands_of_three()
  evidence.play(0, 0)
  evidence.was_dealt_between(0, 0b111, 2, 3)
  expect first_hands(evidence)
    == [0b00_0110, 0b00_1010, 0b00_1100, 0b01_0010, 0b01_0100, 0b10_0010, 0b10_0100]
}

test "a card counts once, for the hand that first had it, wherever it goes next" {
  var evidence = two_hands_of_three()
  evidence.play(0, 0)
  taker = each(0, 1)
  evidence.receive(taker, 0)
  if each(false, true) { evidence.play(taker, 0) }
  evidence.was_dealt_between(0, 0b111, 1, 1)
  evidence.was_dealt_between(1, 0b111, 2, 2)
  expect first_hands(evidence).map(held => held & ~1) == [0b01_1000, 0b10_1000, 0b11_0000]
}

test "a card that had been seen at the start was dealt to no one" {
  var evidence = two_hands_of_three()
  evidence.receive(0, 6)
  if each(false, true) { evidence.play(0, 6) }
  evidence.was_dealt_between(0, 0b100_0001, 0, 0)
  expect Deals.new(evidence).count() == 10
}

test "a limit on what was dealt joins one on the same unseen cards, and is named by what's left" {
  var evidence = two_hands_of_three()
  evidence.play(0, 0)
  evidence.was_dealt_between(0, 0b111, 1, 2)
  evidence.holds_between(0, 0b110, 2, 2)
  expect Deals.new(evidence, max_table_size: 0) fails :limit_cannot_be_met(limit)
    and limit == Limit { hand: 0, cards: 0b110, at_least: 2, at_most: 1 }
}

test "no deal fits if the hand has already played more cards than the maximum" {
  var evidence = two_hands_of_three()
  evidence.play(0, 0)
  evidence.play(0, 1)
  evidence.was_dealt_between(0, each(0b011, 0b111), 0, each(0, 1))
  if each(false, true) { evidence.play(0, 3) }
  expect Deals.new(evidence, max_table_size: 0) fails :limit_cannot_be_met(Limit {
    hand: 0,
    at_least: 1,
    at_most: 0,
    ..,
  })
}

test "a hand or a number of cards that's out of range panics, even if play would bring it in" {
  (hand, at_least, at_most) = each((2, 0, 0), (0, -1, 1), (0, 65, 1), (0, 0, -1), (0, 0, 65))
  var played = two_hands_of_three()
  played.play(0, 0)
  sim.allow_panics(1)
  expect tasks.isolated(() => {
    var evidence = copy played
    evidence.was_dealt_between(hand, 0b111, at_least, at_most)
  }) fails tasks.StopReport { .. }
}

test "a hand that passed and has played two aces can't have a third" {
  var dealt = bridge_position()
  play_tricks(edit dealt, two_tricks)
  var now = copy dealt
  dealt.was_dealt_points(0, high_card_points, 0, 11)
  fitting = Deals.new(dealt)
  expect fitting.count() == 15_480_892_884_912
  expect fitting.odds().ways(0, card("KC")) == 807_060_766_512
  expect fitting.odds().ways(0, card("AC")) == 0

  now.has_points(0, high_card_points, 0, 11)
  expect Deals.new(now).count() == 122_904_750_121_608
}

test "limits on what was dealt give the same figures before, between and after two tricks" {
  played = each(0..=2)
  var evidence = bridge_position()
  play_tricks(edit evidence, two_tricks[..played])
  evidence.was_dealt_points(0, high_card_points, 0, 11)
  evidence.was_dealt_between(1, hearts, 5, 6)
  play_tricks(edit evidence, two_tricks[played..])
  fitting = Deals.new(evidence)
  expect fitting.count() == 1_946_310_069_132
  expect fitting.odds().ways(1, card("QH")) == 1_380_927_819_570
}

test "points that a hand plays come off what it was dealt, before the limit or after it" {
  var evidence = two_hands_of_three()
  evidence.play(0, 5)
  evidence.was_dealt_points(0, by_number, 6, 8)
  expect first_hands(evidence) == [0b0011, 0b0101, 0b0110, 0b1001]
  evidence.play(0, 1)
  expect first_hands(evidence) == [0b001, 0b100]
}

test "points that another hand played weren't dealt to this one, even if it picks the card up" {
  var evidence = two_hands_of_three()
  evidence.play(1, 5)
  moves = each(0..=2)
  if moves >= 1 { evidence.receive(0, 5) }
  if moves == 2 { evidence.play(0, 5) }
  evidence.was_dealt_points(0, by_number, 6, 8)
  expect first_hands(evidence).map(held => held & 0b1_1111)
    == [0b0_1110, 0b1_0101, 0b1_0110, 0b1_1001, 0b1_1010]
}

test "a limit on the points dealt joins one on the same scale, and is named by what's left" {
  var agreeing = two_hands_of_three()
  agreeing.play(0, 5)
  agreeing.was_dealt_points(0, by_number, 6, 8)
  var clashing = copy agreeing
  agreeing.has_points(0, by_number, 3, 8)
  expect first_hands(agreeing) == [0b0110, 0b1001]
  clashing.has_points(0, by_number, 4, 8)
  expect Deals.new(clashing, max_table_size: 0) fails Contradiction(reason)
    and "{reason}" == "hand 0 can't have from 4 to 3 points"
}

test "no deal fits if the hand has already played more points than the maximum" {
  var just = Evidence.new(0b11_1111, [2, 4])
  just.play(0, 5)
  var over = copy just
  just.was_dealt_points(0, by_number, 0, 5)
  expect first_hands(just) == [0b1]
  over.was_dealt_points(0, by_number, 0, each(0, 4))
  if each(false, true) { over.play(0, 0) }
  expect Deals.new(over, max_table_size: 0) fails :point_limit_cannot_be_met(PointLimit {
    hand: 0,
    at_least: 1,
    at_most: 0,
    ..,
  })
}

test "a hand or a number of points that's out of range panics, even if play would bring it in" {
  (hand, at_least, at_most) = each((2, 0, 0), (0, -1, 9), (0, 2001, 9), (0, 0, -1), (0, 0, 2001))
  var played = two_hands_of_three()
  played.play(0, 5)
  sim.allow_panics(1)
  expect tasks.isolated(() => {
    var evidence = copy played
    evidence.was_dealt_points(hand, by_number, at_least, at_most)
  }) fails tasks.StopReport { .. }
}
