// Limits on the same hand and the same unseen cards act as one, and so do point limits whose
// scales agree on those.
import deals { Cards, Deals, Evidence, Limit, PointLimit, Scale }
import random { Rng }
import deals/standard { spades }
import ./answers { first_draws }
import ./models/plain_evidence { acting_limits }
import ./positions { aces, balanced, four_hands, kings, two_hands_of_three }

fn with_aces_and_kings(times: Int) -> Deals {
  var evidence = balanced(four_hands())
  for _ in 0..times {
    evidence.holds_between(0, aces, 2, 3)
    evidence.holds_between(2, kings, 1, 2)
  }

  Deals.new(evidence)
}

test "limits that are recorded again and again give the same deals" {
  (once, repeated) = (with_aces_and_kings(1), with_aces_and_kings(each(10, 10_000)))
  expect once.count() == 1_443_849_586_546_602_731_348_160_000
  expect repeated.count() == once.count()
  expect repeated.at(123_456_789) == once.at(123_456_789)
  expect first_draws(repeated, 100) == first_draws(once, 100)
}

test "a range can be narrowed in steps" {
  var evidence = balanced(four_hands())
  for (at_least, at_most) in [(0, 3), (1, 4), (1, 3), (0, 2), (1, 2)] {
    for hand, cards in [aces, aces, kings, kings] {
      evidence.holds_between(hand, cards, at_least, at_most)
    }
  }

  expect Deals.new(evidence).count() == 1_483_860_279_137_545_077_531_840_000
}

test "ranges with no number in common are named, even in a game that's too large to count" {
  var evidence = balanced(four_hands())
  for hand in 0..4 {
    for below_ace in 0..6 { evidence.holds_between(hand, aces >> below_ace, 0, 2) }
  }

  evidence.holds_between(1, spades, 6, 7)
  expect Deals.new(evidence) fails :limit_cannot_be_met(Limit { hand: 1, cards, .. })
    and cards == spades
}

// Six cards in two hands, with a limit on how many of the lowest three are in hand 0.
fn with_low_cards(at_least: Int, at_most: Int) -> Evidence {
  var evidence = two_hands_of_three()
  evidence.holds_between(0, 0b111, at_least, at_most)
  evidence
}

test "a second range narrows the first only if it's on the same hand" {
  var evidence = with_low_cards(1, 2)
  expect Deals.new(evidence).count() == 18

  (hand, in_hand_0) = each((0, 2), (1, 1))
  evidence.holds_between(hand, 0b111, 2, 3)
  fitting = Deals.new(evidence)
  expect fitting.count() == 9
  for index in 0..9 {
    expect (fitting.at(index)[0] & 0b111).count_ones() == in_hand_0
  }
}

test "a limit that's recorded again after a play is about the hand as it is now" {
  var evidence = with_low_cards(1, 2)
  evidence.play(0, 0)
  expect Deals.new(evidence).count() == 9
  evidence.holds_between(0, 0b111, 1, 2)
  expect Deals.new(evidence).count() == 6
}

test "limits whose cards become the same through play act as one" {
  var agreeing = with_low_cards(1, 2), clashing = with_low_cards(2, 2)
  agreeing.holds_between(0, 0b11, 0, 1)
  agreeing.play(1, 2)
  expect Deals.new(agreeing).count() == 6

  clashing.holds_between(0, 0b11, 0, 1)
  clashing.play(1, 2)
  expect Deals.new(clashing) fails :limit_cannot_be_met(Limit { hand: 0, cards: 0b11, .. })
}

// Ten cards in three hands. The limits are on a few sets that differ by a card, so that plays make
// more of them the same. Most are true of one real deal.
fn any_game(edit rng: Rng) -> Evidence {
  var real = List.filled(3, Cards(0))
  for card in 0..10 { real[rng.below(3)] |= u64(1) << card }

  var evidence = Evidence.new(0x3ff, real.map(held => held.count_ones()))
  sets = [rng.next(), rng.next()]
  for _ in 0..rng.below(30) {
    (hand, card) = (rng.below(3), u64(1) << rng.below(10))
    if real[hand] & card != 0 {
      evidence.play(hand, card.trailing_zeros()) catch :hand_cannot_hold(_, _) { break }
      real[hand] &= ~card
      continue
    }

    cards = sets[rng.below(2)] ^ if rng.chance(0.3) { card } else { 0 }
    held = (real[hand] & cards).count_ones() + Int(rng.chance(0.05))
    evidence.holds_between(hand, cards, max(held - rng.below(3), 0), held + rng.below(3))
  }

  evidence
}

// The failure, or else the count, a deal by its index and some draws, for tables of several sizes.
fn outcomes(evidence: Evidence) -> List<Text> {
  [0, 5, 10, 20, 40, 80, 160, 100_000].map(max_table_size => {
    fitting = Deals.new(evidence, max_table_size) catch failure { return "{failure}" }
    "{fitting.count()} {fitting.at(fitting.count() / 2)} {first_draws(fitting, 3)}"
  })
}

test "limits give what one for each hand and set of cards would, in a table of any size" (
  seed: u64,
) {
  var rng = random.new(seed)
  evidence = any_game(edit rng)
  var once = Evidence.new(evidence.unseen, evidence.hands.map(hand => Int(hand.size)))
  for limit in acting_limits(evidence) {
    once.holds_between(limit.hand, limit.cards, limit.at_least, limit.at_most)
  }

  expect outcomes(evidence) == outcomes(once)
}

test "saying again what's known, or less, changes nothing" (seed: u64) {
  var rng = random.new(seed)
  evidence = any_game(edit rng)
  var repeated = copy evidence
  for _ in 0..rng.between(1, 200) {
    Limit { hand, cards, at_least, at_most } = rng.choice(evidence.limits) else return
    (fewer, more) = (max(at_least - rng.below(2), 0), at_most + rng.below(2))
    repeated.holds_between(hand, cards | ~evidence.unseen, fewer, more)
  }

  expect outcomes(repeated) == outcomes(evidence)
}

// The like with points, on two scales and on others that differ from them in one card.
fn any_game_of_points(edit rng: Rng) -> Evidence {
  var real = List.filled(3, Cards(0))
  for card in 0..10 { real[rng.below(3)] |= u64(1) << card }

  var evidence = Evidence.new(0x3ff, real.map(held => held.count_ones()))
  scales = List.filled_by(2, _ => List.filled_by(10, _ => rng.below(5)))
  for _ in 0..rng.below(30) {
    (hand, card) = (rng.below(3), rng.below(10))
    if (real[hand] >> card) & 1 == 1 {
      evidence.play(hand, card) catch :hand_cannot_hold(_, _) { break }
      real[hand] &= ~(u64(1) << card)
      continue
    }

    var worths = copy scales[rng.below(2)]
    if rng.chance(0.3) { worths[card] = 31 }
    scale = Scale.new(worths)
    held = scale.points(real[hand]) + Int(rng.chance(0.05))
    evidence.has_points(hand, scale, max(held - rng.below(5), 0), held + rng.below(5))
  }

  evidence
}

fn unseen_worths(evidence: Evidence, limit: PointLimit) -> List<Int> {
  List.filled_by(10, card => Int(limit.scale.worth(card)) * Int((evidence.unseen >> card) & 1))
}

fn only_sizes(evidence: Evidence) -> Evidence {
  Evidence.new(evidence.unseen, evidence.hands.map(hand => Int(hand.size)))
}

test "point limits give what one for each hand and scale would, in a table of any size" (
  seed: u64,
) {
  var rng = random.new(seed)
  evidence = any_game_of_points(edit rng)
  var once = only_sizes(evidence)
  for (hand, worths), alike in evidence.point_limits.group_by(
    limit => (limit.hand, unseen_worths(evidence, limit))
  ) {
    at_least = try alike.map(limit => limit.at_least).max()
    once.has_points(hand, Scale.new(worths), at_least, try alike.map(limit => limit.at_most).min())
  }

  expect outcomes(evidence) == outcomes(once)
}

test "a point limit that adds nothing changes nothing, wherever it's recorded" (seed: u64) {
  var rng = random.new(seed)
  evidence = any_game_of_points(edit rng)
  var padded = only_sizes(evidence)
  padded.has_points(rng.below(3), Scale.new(List.filled_by(64, _ => rng.below(32))), 0, 2000)
  for limit in evidence.point_limits {
    PointLimit { hand, scale, at_least, at_most } = try rng.choice(evidence.point_limits)
    padded.has_points(hand, scale, max(at_least - rng.below(3), 0), at_most + rng.below(3))
    padded.has_points(limit.hand, limit.scale, limit.at_least, limit.at_most)
  }

  expect outcomes(padded) == outcomes(evidence)
}
