// Random games, in which it mustn't matter when a limit is recorded, how often, or what looser ones
// are recorded beside it.
import deals { Card, Cards, Deals, Evidence, Limit, PointLimit, Scale }
import random { Rng }
import ./answers { expect_alike }
import ./models/plain_evidence { acting_limits }

const card_count = 12

// A range of how many of some cards a hand has, or of its points.
data Promise { hand: Int, measure: Measure, at_least: Int, at_most: Int }

type Measure = cards(Cards) | points(Scale)

fn Measure.of(self, held: Cards) -> Int {
  match self {
    :cards(counted) => (held & counted).count_ones()
    :points(scale) => scale.points(held)
  }
}

fn Measure.changed_at(self, changed: Card) -> Measure {
  match self {
    :cards(counted) => :cards(counted ^ (u64(1) << changed))
    :points(scale) => :points(Scale.new(List.filled_by(64, card => if card == changed {
      31
    } else {
      scale.worth(card)
    })))
  }
}

fn true_promises(edit rng: Rng, real: [Cards]) -> List<Promise> {
  var measures = List.filled_by(4, _ => Measure.cards(rng.next()))
  if rng.chance(0.5) {
    for _ in 0..2 {
      measures.push(:points(Scale.new(List.filled_by(card_count, _ => rng.below(4)))))
    }
  }

  List.filled_by(rng.between(1, 8), _ => {
    (hand, measure) = (rng.below(real.size), measures[rng.below(measures.size)])
    held = measure.of(real[hand])
    Promise { hand, measure, at_least: max(held - rng.below(3), 0), at_most: held + rng.below(3) }
  })
}

fn Promise.loosened(self, edit rng: Rng) -> Promise {
  if rng.chance(0.3) { return Promise { ..self, at_least: 0, at_most: 64 } }
  Promise { ..self, at_least: max(@at_least - rng.below(2), 0), at_most: @at_most + rng.below(2) }
}

fn record_dealt(edit evidence: Evidence, promise: Promise) {
  Promise { hand, measure, at_least, at_most } = promise
  match measure {
    :cards(counted) => evidence.was_dealt_between(hand, counted, at_least, at_most)
    :points(scale) => evidence.was_dealt_points(hand, scale, at_least, at_most)
  }
}

// Records the same promise of the hand as it is, which has gained this much since it was dealt.
fn record_now(edit evidence: Evidence, promise: Promise, gain: Int = 0) {
  (at_least, at_most) = (max(promise.at_least + gain, 0), min(promise.at_most + gain, 64))
  match promise.measure {
    :cards(counted) => evidence.holds_between(promise.hand, counted, at_least, at_most)
    :points(scale) => evidence.has_points(promise.hand, scale, at_least, at_most)
  }
}

// Some hand plays a card, and then it's often passed to a hand. Every player is told.
fn move_a_card(edit rng: Rng, edit real: [Cards], edit players: [Evidence]) {
  (hand, number) = (rng.below(real.size), rng.below(card_count))
  if (real[hand] >> number) & 1 == 0 { return }
  real[hand] &= ~(u64(1) << number)
  for edit evidence in players { evidence.play(hand, number) }
  if rng.chance(0.5) {
    taker = rng.below(real.size)
    real[taker] |= u64(1) << number
    for edit evidence in players { evidence.receive(taker, number) }
  }
}

fn compare_players(edit rng: Rng) {
  var dealt = List.filled(rng.between(2, 4), Cards(0))
  for number in 0..card_count { dealt[rng.below(dealt.size)] |= u64(1) << number }

  // One player records each promise once, at the start.
  promises = true_promises(edit rng, dealt)
  var players = List.filled(2, Evidence.new(dealt.sum(), dealt.map(held => held.count_ones())))
  for promise in promises { record_dealt(edit players[0], promise) }

  // The other records them in any order as cards move, among repeats and looser ones.
  var waiting = copy promises, real = copy dealt
  for promise in promises {
    for _ in 0..rng.below(3) { waiting.push(promise.loosened(edit rng)) }
  }

  rng.shuffle(edit waiting)
  for promise in waiting {
    move_a_card(edit rng, edit real, edit players)
    gain = promise.measure.of(real[promise.hand]) - promise.measure.of(dealt[promise.hand])
    if rng.chance(0.5) {
      record_dealt(edit players[1], promise)
    } else {
      record_now(edit players[1], promise, gain)
    }
  }

  expect Deals.new(players[0], max_table_size: 100_000).index_of(real) is not none
  expect_alike(players[1], players[0])
}

test "the same limits give the same deals in the same table, however they're recorded" (seed: u64) {
  var rng = random.new(seed)
  for _ in 0..3 { compare_players(edit rng) }
}

// Ten cards in three hands. The limits are on a few measures that differ by a card, so that plays
// make more of them the same. Most are true of one real deal, and each end is less than `slack`
// from the truth.
fn any_game(edit rng: Rng, measures: [Measure], slack: Int) -> Evidence {
  var real = List.filled(3, Cards(0))
  for card in 0..10 { real[rng.below(3)] |= u64(1) << card }

  var evidence = Evidence.new(0x3ff, real.map(held => held.count_ones()))
  for _ in 0..rng.below(30) {
    (hand, card) = (rng.below(3), rng.below(10))
    if (real[hand] >> card) & 1 == 1 {
      evidence.play(hand, card) catch :hand_cannot_hold(_, _) { break }
      real[hand] &= ~(u64(1) << card)
      continue
    }

    var measure = measures[rng.below(measures.size)]
    if rng.chance(0.3) { measure = measure.changed_at(card) }
    held = measure.of(real[hand]) + Int(rng.chance(0.05))
    (at_least, at_most) = (max(held - rng.below(slack), 0), held + rng.below(slack))
    record_now(edit evidence, Promise { hand, measure, at_least, at_most })
  }

  evidence
}

fn sets_of_cards(edit rng: Rng) -> List<Measure> {
  List.filled_by(2, _ => Measure.cards(rng.next()))
}

fn scales_of_points(edit rng: Rng) -> List<Measure> {
  List.filled_by(2, _ => Measure.points(Scale.new(List.filled_by(10, _ => rng.below(5)))))
}

fn only_sizes(evidence: Evidence) -> Evidence {
  Evidence.new(evidence.unseen, evidence.hands.map(hand => Int(hand.size)))
}

test "limits give what one for each hand and set of cards would, in a table of any size" (
  seed: u64,
) {
  var rng = random.new(seed)
  evidence = any_game(edit rng, sets_of_cards(edit rng), slack: 3)
  var once = only_sizes(evidence)
  for limit in acting_limits(evidence) {
    once.holds_between(limit.hand, limit.cards, limit.at_least, limit.at_most)
  }

  expect_alike(evidence, once)
}

test "saying again what's known, or less, changes nothing" (seed: u64) {
  var rng = random.new(seed)
  evidence = any_game(edit rng, sets_of_cards(edit rng), slack: 3)
  var repeated = copy evidence
  for _ in 0..rng.between(1, 200) {
    Limit { hand, cards, at_least, at_most } = rng.choice(evidence.limits) else return
    (fewer, more) = (max(at_least - rng.below(2), 0), at_most + rng.below(2))
    repeated.holds_between(hand, cards | ~evidence.unseen, fewer, more)
  }

  expect_alike(repeated, evidence)
}

fn unseen_worths(evidence: Evidence, limit: PointLimit) -> List<Int> {
  List.filled_by(10, card => Int(limit.scale.worth(card)) * Int((evidence.unseen >> card) & 1))
}

test "point limits give what one for each hand and scale would, in a table of any size" (
  seed: u64,
) {
  var rng = random.new(seed)
  evidence = any_game(edit rng, scales_of_points(edit rng), slack: 5)
  var once = only_sizes(evidence)
  for (hand, worths), alike in evidence.point_limits.group_by(
    limit => (limit.hand, unseen_worths(evidence, limit))
  ) {
    at_least = try alike.map(limit => limit.at_least).max()
    once.has_points(hand, Scale.new(worths), at_least, try alike.map(limit => limit.at_most).min())
  }

  expect_alike(evidence, once)
}

test "a point limit that adds nothing changes nothing, wherever it's recorded" (seed: u64) {
  var rng = random.new(seed)
  evidence = any_game(edit rng, scales_of_points(edit rng), slack: 5)
  var padded = only_sizes(evidence)
  padded.has_points(rng.below(3), Scale.new(List.filled_by(64, _ => rng.below(32))), 0, 2000)
  for limit in evidence.point_limits {
    PointLimit { hand, scale, at_least, at_most } = try rng.choice(evidence.point_limits)
    padded.has_points(hand, scale, max(at_least - rng.below(3), 0), at_most + rng.below(3))
    padded.has_points(limit.hand, limit.scale, limit.at_least, limit.at_most)
  }

  expect_alike(padded, evidence)
}
