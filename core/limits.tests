fn recorded(hand: Size, cards: Cards, at_least: Count, at_most: Count) -> Limit {
  Limit { hand, cards, at_least, at_most }
}

test "recorded limits are combined in the place of the first that has their subject" {
  limits = [recorded(1, 0xf, 1, 4), recorded(0, 0xf, 0, 3), recorded(1, 0xf, 0, 2)]
  expect combine_recorded(limits) == [recorded(1, 0xf, 1, 2), recorded(0, 0xf, 0, 3)]
}

test "point limits are combined, and sorted by hand and scale" {
  high = PointLimit { hand: 0, scale: Scale.new([0, 1]), at_least: 1, at_most: 9 }
  low = PointLimit { ..high, scale: Scale.new([1]) }
  other = PointLimit { ..low, hand: 1 }
  expect combine_points([other, high, low, PointLimit { ..high, at_least: 0, at_most: 5 }])
    == [low, PointLimit { ..high, at_most: 5 }, other]
}

test "open limits are combined by subject, and counted with the size first and points last" {
  size = OpenLimit { hand: 0, cards: 0xff, at_least: 2, at_most: 2 }
  high = OpenLimit { hand: 0, cards: 0xf0, at_least: 0, at_most: 1 }
  points = OpenLimit { ..high, at_least: 3, at_most: 4, scale: Scale.new([0, 0, 0, 0, 1, 2, 3, 4]) }
  low = OpenLimit { ..size, cards: 0x0f }
  var limits = combine_open([low, points, high, OpenLimit { ..low, at_least: 1 }, size])
  expect limits == [size, high, points, low]
  sort_for_counting(edit limits)
  expect limits == [size, low, high, points]
}
