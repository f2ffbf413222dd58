// Compares the package with the plain numbering, on random evidence that's true of one real deal.
import deals { Cards, Deals, Evidence }
import random { Rng }
import ./models/plain_numbering { Numbering }

// Deals cards from all over the mask to random hands, some of which may get none.
fn any_deal(edit rng: Rng, hand_count: Int, card_count: Int) -> List<Cards> {
  var deal = List.filled(hand_count, Cards(0))
  for card in rng.sample(List.filled_by(64, card => card), card_count) {
    deal[rng.below(hand_count)] |= u64(1) << card
  }

  deal
}

// Each fact is about one of the sets, and so more sets make more groups.
fn true_evidence(edit rng: Rng, real: [Cards], sets: [Cards], fact_count: Int) -> Evidence {
  var evidence = Evidence.new(real.sum(), real.map(held => held.count_ones()))
  for _ in 0..fact_count {
    hand = rng.below(real.size)
    cards = sets[rng.below(sets.size)]
    held = (real[hand] & cards).count_ones()
    match rng.below(8) {
      0 => evidence.holds(hand, real[hand] & cards & rng.next())
      1 | 2 if held == 0 => evidence.lacks(hand, cards)
      3 => evidence.holds_between(hand, cards, min(held, 1), 64)
      else => evidence.holds_between(
        hand,
        cards,
        max(held - rng.below(3), 0),
        min(held + rng.below(3), 64),
      )
    }
  }

  evidence
}

fn compare(edit rng: Rng, evidence: Evidence) {
  fitting = Deals.new(evidence)
  var plain = Numbering.new(evidence)
  expect fitting.count() == plain.count()
  for index in [0, fitting.count() / 2, fitting.count() - 1] {
    expect fitting.at(index) == plain.at(index)
    expect fitting.index_of(plain.at(index)) == index
  }

  var plain_rng = copy rng, deal = fitting.at(0)
  for _ in 0..8 {
    fitting.draw_into(edit rng, edit deal)
    expect deal == plain.draw(edit plain_rng)
  }

  expect fitting.draw(edit rng) == plain.draw(edit plain_rng)
  expect rng.next() == plain_rng.next()
  compare_many(edit rng, fitting, [1, 5, 128, 131][rng.below(4)])
}

fn compare_many(edit rng: Rng, fitting: Deals, count: Int) {
  hand_count = fitting.evidence.hands.size
  var single_rng = copy rng, many = List.filled(count * hand_count, u64.max_value())
  fitting.draw_many(edit rng, edit many)
  for deal in many.chunks(hand_count) { expect deal == fitting.draw(edit single_rng) }
  expect rng.next() == single_rng.next()
}

test "a few large groups match the plain numbering" (seed: u64) {
  var rng = random.new(seed)
  real = any_deal(edit rng, rng.between(2, 4), rng.between(0, 64))
  sets = [rng.next() & rng.next() & rng.next()]
  compare(edit rng, true_evidence(edit rng, real, sets, rng.below(5)))
}

test "suits that ranks cut across match the plain numbering" (seed: u64) {
  var rng = random.new(seed)
  real = any_deal(edit rng, 3, rng.between(6, 30))
  suit: Cards = 0xffff
  sets = [suit, suit << 16, suit << 32, suit << 48, 0x0003_0003_0003_0003]
  compare(edit rng, true_evidence(edit rng, real, sets, rng.below(24)))
}

test "many small hands with limits on a few cards match the plain numbering" (seed: u64) {
  var rng = random.new(seed)
  real = any_deal(edit rng, rng.between(3, 7), rng.between(4, 11))
  sets = List.filled_by(6, _ => rng.next() & rng.next())
  compare(edit rng, true_evidence(edit rng, real, sets, rng.below(24)))
}

test "counts of over 64 bits in several groups match the plain numbering" (seed: u64) {
  var rng = random.new(seed)
  real = any_deal(edit rng, 4, 64)
  var evidence = true_evidence(edit rng, real, [], 0)
  for cards in [u64(0xf), 0xf0] {
    hand = rng.below(4)
    evidence.holds_between(hand, cards, 0, min((real[hand] & cards).count_ones() + 2, 4))
  }

  compare(edit rng, evidence)
}

test "9, 12 or 70 hands, of which some are empty, match the plain numbering" (seed: u64) {
  var rng = random.new(seed)
  real = any_deal(edit rng, [9, 12, 70][rng.below(3)], rng.between(6, 11))
  sets = List.filled_by(2, _ => rng.next() & rng.next())
  compare(edit rng, true_evidence(edit rng, real, sets, rng.below(8)))
}

test "thousands of ways to share the groups out match the plain numbering" (seed: u64) {
  var rng = random.new(seed)
  real = any_deal(edit rng, 3, 40)
  var evidence = true_evidence(edit rng, real, [], 0)
  for row in 0..8 {
    cards = u64(0xff) << (8 * row)
    evidence.holds_between(row % 3, cards, min((real[row % 3] & cards).count_ones(), 1), 64)
  }

  compare(edit rng, evidence)
}
