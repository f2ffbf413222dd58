// Points in bridge and Skat, at full size and in the default table.
import deals { Deals, Evidence, PointLimit, Scale }
import random
import deals/standard { card, cards, deck, hearts, high_card_points, spades }
import ./answers { first_draws }
import ./positions { bridge_position, four_hands, suits }

fn open_one_no_trump(edit evidence: Evidence) {
  evidence.has_points(0, high_card_points, 15, 17)
  for suit in suits { evidence.holds_between(0, suit, 2, 5) }
}

test "a range of points gives the same deals however often it's recorded" {
  var evidence = bridge_position()
  evidence.has_points(0, high_card_points, 15, 17)
  once = Deals.new(evidence)
  expect once.count() == 8_254_225_265_832_000
  expect once.odds().ways(0, card("KS")) == 4_289_349_824_214_000

  for _ in 1..10_000 { evidence.has_points(0, high_card_points, 15, 17) }
  repeated = Deals.new(evidence)
  expect repeated.count() == once.count()
  expect repeated.at(123_456_789) == once.at(123_456_789)
  expect first_draws(repeated, 100) == first_draws(once, 100)
}

fn auction() -> Evidence {
  var evidence = bridge_position()
  open_one_no_trump(edit evidence)
  evidence.has_points(1, high_card_points, 8, 11)
  evidence.holds_between(1, spades, 5, 6)
  evidence.has_points(2, high_card_points, 0, 7)
  evidence.holds_between(2, hearts, 5, 7)
  evidence
}

// A later version may number the deals otherwise, but shouldn't by accident.
test "an index and a seed give the auction's recorded deals" {
  fitting = Deals.new(auction())
  expect fitting.count() == 97_653_020_748_241
  expect fitting.at(123_456_789).map(standard.text) == [
    "JS TS 8S 7S 7H 6H 4H AD KD AC KC TC 2C",
    "KS QS 6S 5S 3S 2S AH TH QC 9C 8C 5C 4C",
    "QH JH 9H 5H 2H JD TD 9D 8D 6D 4D 3D 7C",
  ]
  expect first_draws(fitting, 1)[0].map(standard.text) == [
    "JS TS 7S AH QH TH 6H AD TD 9D 4D AC 9C",
    "KS QS 8S 5S 2S JH JD 8D 6D 3D KC TC 7C",
    "6S 3S 9H 7H 5H 4H 2H KD QC 8C 5C 4C 2C",
  ]
}

test "an auction gives each hand points and suits, and a play takes points off" {
  var evidence = auction()
  fitting = Deals.new(evidence)
  odds = fitting.odds()
  expect fitting.count() == 97_653_020_748_241
  expect [0, 1, 2].map(hand => odds.ways(hand, card("AH")))
    == [61_736_221_128_484, 17_462_812_036_894, 18_453_987_582_863]

  evidence.play(0, card("AH"))
  after = Deals.new(evidence)
  expect after.count() == 61_736_221_128_484
  var rng = random.new(1), many = List.filled(1000 * 3, u64(0))
  after.draw_many(edit rng, edit many)
  expect many == first_draws(after, 1000).flat_map(deal => deal)
  for deal in many.chunks(3) {
    expect 11 <= high_card_points.points(deal[0]) <= 13
    expect after.index_of(deal) is some(index) and after.at(index) == deal
  }
}

test "a bid can be counted with all four hands hidden" {
  set_time_limit(120s)
  var evidence = four_hands()
  open_one_no_trump(edit evidence)
  expect Deals.new(evidence).count() == 3_184_694_668_070_957_212_549_459_200
}

test "13 cards can have 37 points, but not 38" {
  var most = four_hands(), more = copy most
  most.has_points(0, high_card_points, 37, 2000)
  expect Deals.new(most).count() == 337_912_392_291_465_600
  more.has_points(0, high_card_points, 38, 2000)
  expect Deals.new(more, max_table_size: 0) fails :point_limit_cannot_be_met(PointLimit {
    hand: 0,
    at_least: 38,
    ..,
  })
}

// Searches for the auction that needs the largest table found these. The first is about the worst
// for the present order of groups. The last needs twice the default table if the order is left to
// the estimate alone.
test "wide ranges on three hands fit in half of the default table" {
  set_time_limit(120s)
  (mine, points, lengths) = each(
    (
      "9S 8S 3S 9H 4H 3H 9D 6D 2D TC 9C 8C 3C",
      [(10, 24), (10, 24), (10, 25)],
      [
        [(0, 13), (1, 6), (1, 6), (0, 9)],
        [(0, 13), (1, 6), (1, 6), (0, 13)],
        [(0, 13), (1, 6), (2, 6), (0, 9)],
      ],
    ),
    (
      "9S 8S 6S 3S 2S 9H 2H 6D 3D 7C 5C 3C 2C",
      [(10, 25), (10, 24), (10, 24)],
      [
        [(1, 5), (0, 13), (2, 13), (0, 13)],
        [(0, 6), (0, 10), (2, 6), (0, 13)],
        [(1, 5), (0, 13), (2, 6), (0, 11)],
      ],
    ),
    (
      "8S 9H 8H 7H 6H 2H TD 8D 7D 6D 4D 9C 4C",
      [(10, 24), (9, 23), (6, 2000)],
      [
        [(0, 13), (0, 11), (0, 13), (0, 13)],
        [(0, 11), (2, 4), (1, 4), (0, 10)],
        [(2, 6), (0, 13), (0, 11), (0, 13)],
      ],
    ),
  )

  var evidence = Evidence.new(deck & ~cards(mine), [13, 13, 13])
  for hand in 0..3 {
    evidence.has_points(hand, high_card_points, points[hand].0, points[hand].1)
    for at, suit in suits {
      evidence.holds_between(hand, suit, lengths[hand][at].0, lengths[hand][at].1)
    }
  }

  expect evidence.allows(Deals.new(evidence, max_table_size: 5_000_000).at(0))
}

// Skat has the standard deck's cards from seven to ace.
const skat_points: Scale =
  Scale.new(List.filled_by(52, card => [0, 0, 0, 0, 0, 0, 0, 0, 10, 2, 3, 4, 11][card % 13]))

fn skat_position() -> Evidence {
  skat_deck = suits.sum(suit => suit & (suit << 5))
  Evidence.new(skat_deck & ~cards("JC JS AH TH KH 9H 7H AD 8D 7C"), [10, 10, 2])
}

test "Skat has a scale of its own" {
  var evidence = skat_position()
  evidence.has_points(2, skat_points, 20, 2000)
  expect Deals.new(evidence).count() == 1_847_560
  evidence.has_points(0, skat_points, 0, 20)
  expect Deals.new(evidence).count() == 237_143
}

test "two cards can't have more points than two aces" {
  var evidence = skat_position()
  evidence.has_points(2, skat_points, 23, 2000)
  expect Deals.new(evidence) fails :point_limit_cannot_be_met(PointLimit {
    hand: 2,
    at_least: 23,
    ..,
  })
}
