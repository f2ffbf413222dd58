// A hand's points, in a game that's small enough to list.
import deals { Cards, Contradiction, Deals, Evidence, PointLimit, Scale }
import sim
import tasks
import ./answers { first_hands }
import ./positions { by_number, two_hands_of_three }

// Six cards in two hands of three, and a range for the first hand's points.
fn with_points(at_least: Int, at_most: Int) -> Evidence {
  var evidence = two_hands_of_three()
  evidence.has_points(0, by_number, at_least, at_most)
  evidence
}

test "a range of points includes both of its ends" {
  evidence = with_points(6, 8)
  expect Deals.new(evidence).count() == 9
  (held, fits) = each((0b00_1101, false), (0b00_1110, true), (0b01_1010, true), (0b01_1100, false))
  deal = [Cards(held), 0b11_1111 & ~Cards(held)]
  expect evidence.allows(deal) == fits
  expect (Deals.new(evidence).index_of(deal) is not none) == fits
}

test "a card that's played comes off both ends, and a new range is about the hand as it is" {
  var evidence = with_points(6, 8)
  evidence.play(0, 5)
  expect first_hands(evidence) == [0b0011, 0b0101, 0b0110, 0b1001]
  evidence.has_points(0, by_number, 3, 8)
  expect first_hands(evidence) == [0b0110, 0b1001]
}

test "a minimum of points stops at 0 when a card that's worth more is played" {
  var evidence = with_points(4, 2000)
  evidence.play(0, 5)
  expect evidence.point_limits[0].at_least == 0 and evidence.point_limits[0].at_most == 1995
  expect Deals.new(evidence).count() == 10
}

test "a card that's received counts toward later ranges, but never toward earlier ones" {
  var evidence = with_points(6, 8)
  evidence.play(1, 5)
  evidence.receive(0, 5)
  expect Deals.new(evidence).count() == 5

  var played = copy evidence
  played.play(0, 5)
  expect Deals.new(played).count() == 5

  evidence.has_points(0, by_number, 0, 11)
  expect first_hands(evidence) == [0b10_1110, 0b11_0101]
}

test "a card that alone is worth more than the maximum is refused, and nothing changes" {
  var evidence = with_points(0, 4)
  expect evidence.play(0, 5) fails :hand_cannot_hold(0, 5)
  expect evidence.holds(0, each(0b10_0000, 0b10_0001)) fails :hand_cannot_hold(0, 5)
  expect evidence == with_points(0, 4)
  expect Deals.new(evidence).count() == 2
}

test "a card that's held is only refused for its own worth, and the rest is left to Deals.new" {
  var evidence = with_points(0, 4)
  evidence.holds(0, 0b1_0000)
  expect Deals.new(evidence, max_table_size: 0) fails :point_limit_cannot_be_met(PointLimit {
    hand: 0,
    at_least: 0,
    at_most: 4,
    ..,
  })
}

test "a second range on the same scale narrows the first, and is named with it if they clash" {
  var agreeing = with_points(6, 8), clashing = with_points(6, 8)
  agreeing.has_points(0, by_number, 8, 12)
  expect Deals.new(agreeing).count() == 3
  clashing.has_points(0, by_number, 9, 12)
  expect Deals.new(clashing, max_table_size: 0) fails :point_limit_cannot_be_met(PointLimit {
    hand: 0,
    at_least: 9,
    at_most: 8,
    ..,
  })
}

test "scales that only differ on cards that have been seen are the same" {
  var evidence = with_points(6, 7)
  evidence.has_points(0, Scale.new([0, 1, 2, 3, 4, 9, 31]), 8, 12)
  expect first_hands(evidence) == [0b10_0011, 0b10_0101]
  evidence.play(1, 5)
  expect Deals.new(evidence, max_table_size: 0) fails :point_limit_cannot_be_met(PointLimit {
    hand: 0,
    at_least: 8,
    at_most: 7,
    ..,
  })
}

test "each hand may have a range, and on more than one scale" {
  var both_hands = with_points(6, 8), two_scales = with_points(6, 8)
  both_hands.has_points(1, by_number, 0, 6)
  expect Deals.new(both_hands) fails Contradiction(_)
  two_scales.has_points(0, Scale.new([3, 2, 1]), 3, 4)
  expect Deals.new(two_scales).count() == 7
}

test "the largest totals are followed exactly" {
  var evidence = Evidence.new(u64.max_value(), [62, 2])
  evidence.has_points(0, Scale.new(List.filled_by(64, card => 31 - card / 62)), 1921, 1921)
  expect Deals.new(evidence).count() == 62 * 2
}

test "has_points panics on a hand or an end that's out of range" {
  (hand, at_least, at_most) = each((2, 0, 0), (0, -1, 0), (0, 2001, 0), (0, 0, -1), (0, 0, 2001))
  sim.allow_panics(1)
  expect tasks.isolated(() => {
    var evidence = with_points(6, 8) catch _ { return }
    evidence.has_points(hand, by_number, at_least, at_most)
  }) fails tasks.StopReport { .. }
}
