// Counts that are known from elsewhere, and the edges of what can be counted.
import big { Integer }
import deals { Deals, Evidence, Scale, TooLarge }
import random
import ./positions { aces, balanced, four_hands, kings }

fn fresh(hand_sizes: [Int]) -> Evidence {
  size = hand_sizes.sum()
  Evidence.new(if size == 0 { 0 } else { u64.max_value() >> (64 - size) }, hand_sizes)
}

fn suit(number: Int) -> u64 { u64(0x1fff) << (13 * number) }

test "the numbers of deals in bridge and skat" {
  expect Deals.new(fresh([13, 13, 13, 13])).count() == 53_644_737_765_488_792_839_237_440_000
  expect Deals.new(fresh([10, 10, 10, 2])).count() == 2_753_294_408_504_640
}

test "the number of bridge hands with the shape 4-3-3-3" {
  var evidence = fresh([13, 39])
  for number in 0..4 { evidence.holds_between(0, suit(number), 3, 4) }
  expect Deals.new(evidence).count() == 66_905_856_160
}

test "there's one way to deal no cards, or to deal to one hand" {
  expect Deals.new(fresh([])).count() == 1
  expect Deals.new(fresh([0, 0])).count() == 1
  expect Deals.new(fresh([64])).count() == 1
  expect Deals.new(fresh([0, 64, 0])).count() == 1
}

test "voids that are each possible can be impossible together" {
  var evidence = fresh([13, 13, 13, 13])
  for hand in 0..3 { evidence.lacks(hand, suit(0) & 0x7f) }
  evidence.holds_between(3, suit(1), 7, 13)
  expect Deals.new(evidence) fails :limit_cannot_be_met(limit) and limit == evidence.limits[0]

  var crowded = fresh([13, 13, 13, 13])
  for hand in 0..2 { crowded.lacks(hand, ~suit(0)) }
  expect Deals.new(crowded) fails :no_deal_fits
}

test "two hands can't both have most of the trumps" {
  var evidence = fresh([13, 13, 13])
  evidence.holds_between(0, suit(0), 7, 13)
  evidence.holds_between(2, suit(0), 7, 13)
  expect Deals.new(evidence) fails :no_deal_fits
}

test "a count is exact up to 2^127, and refused from there on" {
  expect Deals.new(fresh([1; 33])).count() == 8_683_317_618_811_886_495_518_194_401_280_000_000
  expect Deals.new(fresh([1; 34])) fails :too_many_deals
  expect Deals.new(fresh([1; 64])) fails :too_many_deals
}

test "52 cards can be counted in six even hands, but not in seven" {
  expect Deals.new(fresh([9, 9, 9, 9, 8, 8])).count()
    == 2_861_246_100_668_616_857_297_559_123_666_000_000
  expect Deals.new(fresh([8, 8, 8, 7, 7, 7, 7])) fails TooLarge(reason)
    and "{reason}" == "2^127 or more deals fit the evidence"
}

test "a count is refused if only the sum of its parts is too large" {
  // These hands can be dealt in about 1.15 * 2^127 ways, and under half have any one share of a
  // suit.
  var evidence = fresh([24, 14, 12, 7, 7])
  evidence.holds_between(0, suit(0), 1, 12)
  expect Deals.new(evidence) fails :too_many_deals
}

fn choose(n: Int, k: Int) -> Integer {
  var ways: i128 = if 0 <= k <= n { 1 } else { 0 }
  for taken in 0..k { ways = ways * (n - taken) / (taken + 1) }
  Integer.from_i128(ways)
}

// The deals in which one hand has at most so many of the first suit.
fn count_by_formula(sizes: [Int], hand: Size, at_most: Int) -> Integer {
  var count = Integer.from_int(0), left = sizes.sum() - sizes[hand]
  for held in 0..=at_most {
    count = count.add(choose(13, held).mul(choose(sizes.sum() - 13, sizes[hand] - held)))
  }

  for other, size in sizes {
    if other == hand { continue }
    count = count.mul(choose(left, size))
    left -= size
  }

  count
}

test "a deck that grows a card at a time is counted until 2^127 deals fit, and then refused" (
  seed: u64,
) {
  var rng = random.new(seed)
  var sizes = List.filled(rng.between(6, 7), 3)
  (hand, at_most) = (rng.below(sizes.size), rng.below(3))
  while sizes.sum() <= 64 {
    var evidence = fresh(sizes)
    evidence.holds_between(hand, suit(0), 0, at_most)
    count = count_by_formula(sizes, hand, at_most).to_i128() else {
      expect Deals.new(evidence) fails :too_many_deals
      return
    }

    if count > 1 << 123 { expect Deals.new(evidence).count() == count }
    sizes[rng.below(sizes.size)] += 1
  }
}

// The plain suit is dealt first, in the three ways that can be finished.
test "a table that's too large is refused, and not approximated" {
  var evidence = fresh([13, 13])
  evidence.holds_between(0, suit(0), 5, 7)
  expect Deals.new(evidence, max_table_size: 5) fails :table_is_full(5)
  expect Deals.new(evidence, max_table_size: 6).count() == 1287 * 1287 + 2 * 1716 * 1716
}

// A limit only takes room if its cards are in several groups, so another limit splits the suit. The
// 400 limits all say that hand 0 has 5 to 7 of the suit, each on a scale of its own.
test "the room that many limits take counts toward the table's size" {
  var evidence = fresh([13, 13, 13])
  evidence.holds(2, suit(2))
  evidence.lacks(2, ~suit(2))
  evidence.holds_between(0, 1, 1, 1)
  count = 495 * 1287 + (792 + 924) * 1716
  for number in 0..400 {
    (first, other) = (1 + number % 20, 1 + number / 20)
    scale = Scale.new([first] + List.filled(12, other))
    evidence.has_points(0, scale, first + 4 * other, first + 6 * other)
    if number == 0 {
      expect Deals.new(evidence, max_table_size: 20).count() == count
    }
  }

  expect Deals.new(evidence, max_table_size: 20) fails :table_is_full(20)
  expect Deals.new(evidence).count() == count
}

// If the aces and kings of every suit were dealt first, this would overflow the default table.
test "limits on ranks can cut across limits on every suit" {
  var evidence = balanced(four_hands())
  evidence.holds_between(2, kings, 1, 2)
  before = Deals.new(evidence).count()

  // A hand has either fewer than two aces, or two or more.
  var few = copy evidence, many = copy evidence
  few.holds_between(0, aces, 0, 1)
  many.holds_between(0, aces, 2, 4)
  expect Deals.new(few).count() + Deals.new(many).count() == before
}
