// It doesn't matter when a limit is recorded, how often, or what looser ones are recorded beside
// it. These are worked cases, and random_repeats.tests tries the same on random games.
import deals { Contradiction, Deals, Evidence, Limit, default_max_table_size }
import deals/standard { card, clubs, hearts, high_card_points, spades }
import ./answers { answers, expect_alike }
import ./positions {
  aces, balanced, bridge_position, four_hands, kings, queens, two_hands_of_three,
}

fn with_aces_and_kings(times: Int) -> Evidence {
  var evidence = balanced(four_hands())
  for _ in 0..times {
    evidence.holds_between(0, aces, 2, 3)
    evidence.holds_between(2, kings, 1, 2)
  }

  evidence
}

test "limits that are recorded again and again give the same deals" {
  once = answers(with_aces_and_kings(1))
  expect once.count == 1_443_849_586_546_602_731_348_160_000
  expect answers(with_aces_and_kings(each(10, 10_000))) == once
}

test "a range can be narrowed in steps" {
  var evidence = balanced(four_hands())
  for (at_least, at_most) in [(0, 3), (1, 4), (1, 3), (0, 2), (1, 2)] {
    for hand, cards in [aces, aces, kings, kings] {
      evidence.holds_between(hand, cards, at_least, at_most)
    }
  }

  expect Deals.new(evidence).count() == 1_483_860_279_137_545_077_531_840_000
}

test "ranges with no number in common are named, even in a game that's too large to count" {
  var evidence = balanced(four_hands())
  for hand in 0..4 {
    for below_ace in 0..6 { evidence.holds_between(hand, aces >> below_ace, 0, 2) }
  }

  evidence.holds_between(1, spades, 6, 7)
  expect Deals.new(evidence) fails :limit_cannot_be_met(Limit { hand: 1, cards, .. })
    and cards == spades
}

// Six cards in two hands, with a limit on how many of the lowest three are in hand 0.
fn with_low_cards(at_least: Int, at_most: Int) -> Evidence {
  var evidence = two_hands_of_three()
  evidence.holds_between(0, 0b111, at_least, at_most)
  evidence
}

test "a second range narrows the first only if it's on the same hand" {
  var evidence = with_low_cards(1, 2)
  expect Deals.new(evidence).count() == 18

  (hand, in_hand_0) = each((0, 2), (1, 1))
  evidence.holds_between(hand, 0b111, 2, 3)
  fitting = Deals.new(evidence)
  expect fitting.count() == 9
  for index in 0..9 {
    expect (fitting.at(index)[0] & 0b111).count_ones() == in_hand_0
  }
}

test "a limit that's recorded again after a play is about the hand as it is now" {
  var evidence = with_low_cards(1, 2)
  evidence.play(0, 0)
  expect Deals.new(evidence).count() == 9
  evidence.holds_between(0, 0b111, 1, 2)
  expect Deals.new(evidence).count() == 6
}

test "limits whose cards become the same through play act as one" {
  var agreeing = with_low_cards(1, 2), clashing = with_low_cards(2, 2)
  agreeing.holds_between(0, 0b11, 0, 1)
  agreeing.play(1, 2)
  expect Deals.new(agreeing).count() == 6

  clashing.holds_between(0, 0b11, 0, 1)
  clashing.play(1, 2)
  expect Deals.new(clashing) fails :limit_cannot_be_met(Limit { hand: 0, cards: 0b11, .. })
}

fn with_queens_dealt(moment: Int) -> Evidence {
  var evidence = balanced(four_hands())
  if moment == 0 { evidence.was_dealt_between(1, queens, 1, 3) }
  for (hand, rank) in [(0, kings), (1, kings), (1, aces), (2, aces), (3, queens)] {
    evidence.holds_between(hand, rank, 0, 1)
  }

  if moment == 1 { evidence.was_dealt_between(1, queens, 1, 3) }
  for hand, name in ["2C", "3C", "4C", "5C"] { evidence.play(hand, card(name)) }
  if moment == 2 { evidence.was_dealt_between(1, queens, 1, 3) }
  evidence
}

test "a limit gives the same deals before other limits, after them and after a trick" {
  set_time_limit(120s)
  early = answers(with_queens_dealt(0))
  expect early.count == 7_180_684_972_491_963_982_770_000
  for moment in 1..=2 { expect answers(with_queens_dealt(moment)) == early }
}

test "a limit of 0 to 64 that's narrowed later changes no index or draw" {
  var plain = bridge_position(), padded = bridge_position()
  padded.holds_between(1, hearts, 0, 64)
  for (hand, suit) in [(2, spades), (1, hearts)] {
    plain.holds_between(hand, suit, 5, 6)
    padded.holds_between(hand, suit, 5, 6)
  }

  expect answers(plain).count == 3_519_072_570_494_880
  expect answers(padded) == answers(plain)
}

test "a limit of 0 to 64 that's narrowed later doesn't get the evidence refused" {
  set_time_limit(120s)
  var evidence = four_hands()
  if each(false, true) { evidence.holds_between(0, queens, 0, 64) }
  evidence = balanced(evidence)
  evidence.holds_between(1, kings, 2, 2)
  evidence.holds_between(3, aces, 1, 1)
  evidence.holds_between(0, aces, 1, 3)
  evidence.holds_between(2, queens, 0, 1)
  evidence.holds_between(0, queens, 0, 1)
  evidence.holds_between(0, kings, 1, 2)
  expect Deals.new(evidence).count() == 155_691_413_011_757_666_206_800_000
}

test "limits that are repeated after a card was passed give the same deals" {
  set_time_limit(120s)
  var evidence = balanced(four_hands())
  evidence.holds_between(0, kings, 0, 1)
  evidence.holds_between(1, kings, 1, 2)
  evidence.holds_between(1, aces, 1, 3)
  evidence.holds_between(2, aces, 1, 2)
  evidence.holds_between(3, queens, 1, 3)
  evidence.holds_between(3, aces, 1, 2)
  evidence.play(1, card("AC"))
  evidence.receive(3, card("AC"))
  once = answers(evidence)
  expect once.count == 209_729_792_761_048_270_465_020_000

  for hand in [0, 2] { evidence.holds_between(hand, clubs, 2, 5) }
  expect answers(evidence) == once
  evidence.holds_between(3, clubs, 3, 6)
  expect answers(evidence) == once
}

test "a range that's narrowed after a card was passed needs the table of one limit" {
  (taker, extra) = each((0, 1), (2, 0))
  var once = bridge_position(), twice = bridge_position()
  once.holds_between(0, spades, 3, 4)
  once.has_points(0, high_card_points, 10, 12)
  twice.holds_between(0, spades, 3, 6)
  twice.has_points(0, high_card_points, 10, 17)
  once.receive(taker, card("AS"))
  twice.receive(taker, card("AS"))
  twice.holds_between(0, spades, 1 + extra, 4 + extra)
  twice.has_points(0, high_card_points, 5 + 4 * extra, 12 + 4 * extra)
  expect answers(twice) == answers(once)
  expect_alike(twice, once)
}

test "limits that clash are named as one, unless only one of them counts a received card" {
  (counted, message) = each(
    (0b100_0111, "no deal fits all of the evidence at once"),
    (0b000_0111, "hand 0 can't hold from 2 to 1 of the cards 0x7"),
  )

  var evidence = with_low_cards(0, 1)
  evidence.receive(1, 6)
  evidence.holds_between(0, u64(counted), 2, 3)
  expect Deals.new(evidence, each(0, default_max_table_size)) fails Contradiction(reason)
    and "{reason}" == message
}

test "a limit gives the same deals whether or not it counts a suit that the hand lacks" {
  var plain = bridge_position()
  plain.lacks(1, clubs)
  var wider = copy plain
  plain.holds_between(1, hearts, 5, 6)
  wider.holds_between(1, hearts | clubs, 5, 6)
  expect answers(plain).count == 308_150_474_486_400
  expect answers(wider) == answers(plain)
}
