import deals { Deals, Evidence }

// Bridge players know this as the law of vacant places.
test "a defender with six of seven hearts holds the missing queen 7 times in 19" {
  hearts: u64 = 0x7f
  queen = 20
  var evidence = Evidence.new((1 << 26) - 1, [13, 13])
  evidence.holds_between(0, hearts, 6, 6)
  odds = Deals.new(evidence).odds()
  expect odds.ways(0, queen) * 19 == odds.total * 7
  expect odds.ways(1, queen) * 19 == odds.total * 12
  expect odds.ways(0, 3) * 7 == odds.total * 6
  expect (odds.chance(0, queen) - 7.0 / 19.0).abs() < 1e-15
}

test "a passed card is certain, and a card that's been seen is in no hand" {
  var evidence = Evidence.new(0b1111, [2, 2])
  evidence.holds(1, 0b0100)
  odds = Deals.new(evidence).odds()
  expect odds.chance(1, 2) == 1.0 and odds.chance(0, 2) == 0.0
  expect odds.ways(0, 4) == 0 and odds.ways(1, 63) == 0
}

test "odds are exact where the count nearly fills an i128" {
  // These hands can be dealt in about 0.99 * 2^127 ways.
  sizes = [24, 14, 12, 8, 6]
  odds = Deals.new(Evidence.new(u64.max_value(), sizes)).odds()
  expect odds.total > 1 << 126
  for hand, size in sizes {
    expect odds.ways(hand, 63) == odds.total.mul_div(size, 64, :down)
  }
}
