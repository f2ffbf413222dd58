// It doesn't matter when a limit is recorded, or what looser ones were recorded beside it.
import deals { Cards, Deals, Evidence, Scale, TooLarge }
import random { Rng }
import deals/standard { card, clubs, hearts, high_card_points, spades }
import ./positions { aces, balanced, bridge_position, four_hands, kings, queens }

// The count, the first deal and the first 100 draws from seed 1, in the default table.
fn answers(evidence: Evidence) -> (i128, List<Cards>, List<List<Cards>>) {
  fitting = Deals.new(evidence)
  var rng = random.new(1)
  (fitting.count(), fitting.at(0), List.filled_by(100, _ => fitting.draw(edit rng)))
}

fn with_queens_dealt(moment: Int) -> Evidence {
  var evidence = balanced(four_hands())
  if moment == 0 { evidence.was_dealt_between(1, queens, 1, 3) }
  for (hand, rank) in [(0, kings), (1, kings), (1, aces), (2, aces), (3, queens)] {
    evidence.holds_between(hand, rank, 0, 1)
  }

  if moment == 1 { evidence.was_dealt_between(1, queens, 1, 3) }
  for hand, name in ["2C", "3C", "4C", "5C"] { evidence.play(hand, card(name)) }
  if moment == 2 { evidence.was_dealt_between(1, queens, 1, 3) }
  evidence
}

test "a limit gives the same deals before other limits, after them and after a trick" {
  set_time_limit(120s)
  early = answers(with_queens_dealt(0))
  expect early.0 == 7_180_684_972_491_963_982_770_000
  for moment in 1..=2 { expect answers(with_queens_dealt(moment)) == early }
}

test "a limit of 0 to 64 that's narrowed later changes no index or draw" {
  var plain = bridge_position(), padded = bridge_position()
  padded.holds_between(1, hearts, 0, 64)
  for (hand, suit) in [(2, spades), (1, hearts)] {
    plain.holds_between(hand, suit, 5, 6)
    padded.holds_between(hand, suit, 5, 6)
  }

  expect answers(plain).0 == 3_519_072_570_494_880
  expect answers(padded) == answers(plain)
}

test "nor does it get the evidence refused" {
  set_time_limit(120s)
  var evidence = four_hands()
  if each(false, true) { evidence.holds_between(0, queens, 0, 64) }
  evidence = balanced(evidence)
  evidence.holds_between(1, kings, 2, 2)
  evidence.holds_between(3, aces, 1, 1)
  evidence.holds_between(0, aces, 1, 3)
  evidence.holds_between(2, queens, 0, 1)
  evidence.holds_between(0, queens, 0, 1)
  evidence.holds_between(0, kings, 1, 2)
  expect Deals.new(evidence).count() == 155_691_413_011_757_666_206_800_000
}

test "limits that are repeated after a card was passed give the same deals" {
  set_time_limit(120s)
  var evidence = balanced(four_hands())
  evidence.holds_between(0, kings, 0, 1)
  evidence.holds_between(1, kings, 1, 2)
  evidence.holds_between(1, aces, 1, 3)
  evidence.holds_between(2, aces, 1, 2)
  evidence.holds_between(3, queens, 1, 3)
  evidence.holds_between(3, aces, 1, 2)
  evidence.play(1, card("AC"))
  evidence.receive(3, card("AC"))
  once = answers(evidence)
  expect once.0 == 209_729_792_761_048_270_465_020_000

  for hand in [0, 2] { evidence.holds_between(hand, clubs, 2, 5) }
  expect answers(evidence) == once
  evidence.holds_between(3, clubs, 3, 6)
  expect answers(evidence) == once
}

test "a range that's narrowed after a card was passed needs the table of one limit" {
  (taker, extra) = each((0, 1), (2, 0))
  var once = bridge_position(), twice = bridge_position()
  once.holds_between(0, spades, 3, 4)
  once.has_points(0, high_card_points, 10, 12)
  twice.holds_between(0, spades, 3, 6)
  twice.has_points(0, high_card_points, 10, 17)
  once.receive(taker, card("AS"))
  twice.receive(taker, card("AS"))
  twice.holds_between(0, spades, 1 + extra, 4 + extra)
  twice.has_points(0, high_card_points, 5 + 4 * extra, 12 + 4 * extra)
  expect answers(twice) == answers(once)
  expect smallest_table(twice) == smallest_table(once)
}

const card_count = 12

// A range of how many of some cards a hand has, or of its points.
data Promise { hand: Int, measure: Measure, at_least: Int, at_most: Int }

type Measure = cards(Cards) | points(Scale)

fn Measure.of(self, held: Cards) -> Int {
  match self {
    :cards(counted) => (held & counted).count_ones()
    :points(scale) => scale.points(held)
  }
}

fn true_promises(edit rng: Rng, real: [Cards]) -> List<Promise> {
  var measures = List.filled_by(4, _ => Measure.cards(rng.next()))
  if rng.chance(0.5) {
    for _ in 0..2 {
      measures.push(:points(Scale.new(List.filled_by(card_count, _ => rng.below(4)))))
    }
  }

  List.filled_by(rng.between(1, 8), _ => {
    (hand, measure) = (rng.below(real.size), measures[rng.below(measures.size)])
    held = measure.of(real[hand])
    Promise { hand, measure, at_least: max(held - rng.below(3), 0), at_most: held + rng.below(3) }
  })
}

fn Promise.loosened(self, edit rng: Rng) -> Promise {
  if rng.chance(0.3) { return Promise { ..self, at_least: 0, at_most: 64 } }
  Promise { ..self, at_least: max(@at_least - rng.below(2), 0), at_most: @at_most + rng.below(2) }
}

fn record_dealt(edit evidence: Evidence, promise: Promise) {
  Promise { hand, measure, at_least, at_most } = promise
  match measure {
    :cards(counted) => evidence.was_dealt_between(hand, counted, at_least, at_most)
    :points(scale) => evidence.was_dealt_points(hand, scale, at_least, at_most)
  }
}

// Records the same promise of the hand as it is, which has gained this much since it was dealt.
fn record_now(edit evidence: Evidence, promise: Promise, gain: Int) {
  (at_least, at_most) = (max(promise.at_least + gain, 0), min(promise.at_most + gain, 64))
  match promise.measure {
    :cards(counted) => evidence.holds_between(promise.hand, counted, at_least, at_most)
    :points(scale) => evidence.has_points(promise.hand, scale, at_least, at_most)
  }
}

// Some hand plays a card, and then it's often passed to a hand. Every player is told.
fn move_a_card(edit rng: Rng, edit real: [Cards], edit players: [Evidence]) {
  (hand, number) = (rng.below(real.size), rng.below(card_count))
  if (real[hand] >> number) & 1 == 0 { return }
  real[hand] &= ~(u64(1) << number)
  for edit evidence in players { evidence.play(hand, number) }
  if rng.chance(0.5) {
    taker = rng.below(real.size)
    real[taker] |= u64(1) << number
    for edit evidence in players { evidence.receive(taker, number) }
  }
}

fn fits_table(evidence: Evidence, max_table_size: Int) -> Bool {
  _ = Deals.new(evidence, max_table_size) catch TooLarge(_) { return false }
  true
}

fn smallest_table(evidence: Evidence) -> Int {
  var too_small = -1, enough = 1 << 16
  while enough - too_small > 1 {
    middle = (too_small + enough) / 2
    if fits_table(evidence, middle) { enough = middle } else { too_small = middle }
  }

  enough
}

fn expect_alike(evidence: Evidence, expected: Evidence) {
  expect answers(evidence) == answers(expected)
  (odds, expected_odds) = (Deals.new(evidence).odds(), Deals.new(expected).odds())
  for hand in 0..evidence.hands.size {
    for number in 0..card_count {
      expect odds.ways(hand, number) == expected_odds.ways(hand, number)
    }
  }

  expect smallest_table(evidence) == smallest_table(expected)
}

fn compare_players(edit rng: Rng) {
  var dealt = List.filled(rng.between(2, 4), Cards(0))
  for number in 0..card_count { dealt[rng.below(dealt.size)] |= u64(1) << number }

  // One player records each promise once, at the start.
  promises = true_promises(edit rng, dealt)
  var players = List.filled(2, Evidence.new(dealt.sum(), dealt.map(held => held.count_ones())))
  for promise in promises { record_dealt(edit players[0], promise) }

  // The other records them in any order as cards move, among repeats and looser ones.
  var waiting = copy promises, real = copy dealt
  for promise in promises {
    for _ in 0..rng.below(3) { waiting.push(promise.loosened(edit rng)) }
  }

  rng.shuffle(edit waiting)
  for promise in waiting {
    move_a_card(edit rng, edit real, edit players)
    gain = promise.measure.of(real[promise.hand]) - promise.measure.of(dealt[promise.hand])
    if rng.chance(0.5) {
      record_dealt(edit players[1], promise)
    } else {
      record_now(edit players[1], promise, gain)
    }
  }

  expect_alike(players[1], players[0])
}

test "the same limits give the same deals in the same table, however they're recorded" (seed: u64) {
  var rng = random.new(seed)
  for _ in 0..3 { compare_players(edit rng) }
}
