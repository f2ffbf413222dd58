// It doesn't matter when a limit is recorded, or what looser ones were recorded beside it.
import deals { Cards, Deals, Evidence }
import random
import deals/standard { card, cards, clubs, deck, diamonds, hearts, spades }

const aces: Cards = 0x8_0040_0200_1000
const kings: Cards = aces >> 1
const queens: Cards = aces >> 2

fn four_hands() -> Evidence { Evidence.new(deck, [13, 13, 13, 13]) }

fn balanced(take evidence: Evidence) -> Evidence {
  for hand in 0..4 {
    for suit in [clubs, diamonds, hearts, spades] { evidence.holds_between(hand, suit, 2, 5) }
  }

  evidence
}

// The count, the first deal and the first 100 draws from seed 1, in the default table.
fn answers(evidence: Evidence) -> (i128, List<Cards>, List<List<Cards>>) {
  fitting = Deals.new(evidence)
  var rng = random.new(1)
  (fitting.count(), fitting.at(0), List.filled_by(100, _ => fitting.draw(edit rng)))
}

fn with_queens_dealt(moment: Int) -> Evidence {
  var evidence = balanced(four_hands())
  if moment == 0 { evidence.was_dealt_between(1, queens, 1, 3) }
  for (hand, rank) in [(0, kings), (1, kings), (1, aces), (2, aces), (3, queens)] {
    evidence.holds_between(hand, rank, 0, 1)
  }

  if moment == 1 { evidence.was_dealt_between(1, queens, 1, 3) }
  for hand, name in ["2C", "3C", "4C", "5C"] { evidence.play(hand, card(name)) }
  if moment == 2 { evidence.was_dealt_between(1, queens, 1, 3) }
  evidence
}

test "a limit gives the same deals before other limits, after them and after a trick" {
  set_time_limit(120s)
  early = answers(with_queens_dealt(0))
  expect early.0 == 7_180_684_972_491_963_982_770_000
  for moment in 1..=2 { expect answers(with_queens_dealt(moment)) == early }
}

test "a limit of 0 to 64 that's narrowed later changes no index or draw" {
  var plain = Evidence.new(deck & ~cards("AS 9S 4S KH 8H 3H QD 7D 5D 2D JC 6C 3C"), [13, 13, 13])
  var padded = copy plain
  padded.holds_between(1, hearts, 0, 64)
  for (hand, suit) in [(2, spades), (1, hearts)] {
    plain.holds_between(hand, suit, 5, 6)
    padded.holds_between(hand, suit, 5, 6)
  }

  expect answers(plain).0 == 3_519_072_570_494_880
  expect answers(padded) == answers(plain)
}

test "nor does it get the evidence refused" {
  set_time_limit(120s)
  var evidence = four_hands()
  if each(false, true) { evidence.holds_between(0, queens, 0, 64) }
  evidence = balanced(evidence)
  evidence.holds_between(1, kings, 2, 2)
  evidence.holds_between(3, aces, 1, 1)
  evidence.holds_between(0, aces, 1, 3)
  evidence.holds_between(2, queens, 0, 1)
  evidence.holds_between(0, queens, 0, 1)
  evidence.holds_between(0, kings, 1, 2)
  expect Deals.new(evidence).count() == 155_691_413_011_757_666_206_800_000
}
