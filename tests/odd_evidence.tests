// Counting and the odds still have guards, so this gives them evidence that no game would: up to 64
// cards, lopsided or empty hands, and facts that needn't be true of any deal.
import deals { Cards, Deals, Evidence, Scale }
import random { Rng }

fn any_cards(edit rng: Rng) -> Cards {
  match rng.below(6) {
    0 => u64.max_value()
    1 => u64(1) << rng.below(64)
    2 => ~(u64(1) << rng.below(64))
    3 => rng.next()
    else => rng.next() & rng.next() & rng.next()
  }
}

fn any_odd_evidence(edit rng: Rng) -> Evidence {
  unseen = any_cards(edit rng)
  var sizes = List.filled([1, 2, 3, 4, 9, 70][rng.below(6)], 0)
  (largest, bias) = (rng.below(sizes.size), rng.float())
  for _ in 0..unseen.count_ones() {
    sizes[if rng.chance(bias) { largest } else { rng.below(sizes.size) }] += 1
  }

  var evidence = Evidence.new(unseen, sizes)
  for _ in 0..rng.below(6) {
    (hand, cards) = (rng.below(sizes.size), any_cards(edit rng))
    held = rng.between(0, min(sizes[hand], (cards & unseen).count_ones()))
    match rng.below(4) {
      0 => evidence.lacks(hand, cards & rng.next() & rng.next())
      1 => evidence.holds_between(hand, cards, 0, held)
      2 => evidence.holds_between(hand, cards, held, held)
      else => evidence.holds_between(hand, cards, held, 64)
    }
  }

  evidence
}

fn add_any_points(edit rng: Rng, edit evidence: Evidence) {
  (hand, scoring) = (rng.below(evidence.hands.size), any_cards(edit rng))
  (lowest, kinds) = [(1, 1), (31, 1), (30, 2), (0, 32)][rng.below(4)]
  scale =
    Scale.new(List.filled_by(64, card => (lowest + rng.below(kinds)) * Int((scoring >> card) & 1)))
  share =
    scale.points(evidence.unseen) * evidence.hands[hand].size / max(evidence.unseen.count_ones(), 1)
  evidence.has_points(
    hand,
    scale,
    [0, share][rng.below(2)],
    [share, min(share + 31, 2000), 2000][rng.below(3)],
  )
}

fn refuse_or_count(edit rng: Rng, evidence: Evidence) {
  fitting = Deals.new(evidence, max_table_size: 5000) catch _ { return }
  odds = fitting.odds()
  for card in 0..64 {
    ways = List.filled_by(evidence.hands.size, hand => odds.ways(hand, card))
    expect ways.sum() == if (evidence.unseen >> card) & 1 == 1 { odds.total } else { 0 }
  }

  expect fitting.index_of(fitting.draw(edit rng)) is not none
}

test "odd evidence is refused or counted, and never panics" (seed: u64) {
  var rng = random.new(seed)
  for _ in 0..5 { refuse_or_count(edit rng, any_odd_evidence(edit rng)) }
}

test "odd evidence with points is refused or counted, and never panics" (seed: u64) {
  var rng = random.new(seed)
  for _ in 0..5 {
    var evidence = any_odd_evidence(edit rng)
    for _ in 0..rng.between(1, 3) { add_any_points(edit rng, edit evidence) }
    refuse_or_count(edit rng, evidence)
  }
}
