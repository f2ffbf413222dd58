import ./scales { Scale }

test "a limit's groups are kept together" {
  var groups: List<Cards> = [0x001, 0x010, 0x00e, 0x0e0]
  limits =
    [0x00f, 0x0f0].map(cards => OpenLimit { hand: 0, cards: u64(cards), at_least: 2, at_most: 2 })
  order_groups(edit groups, limits, [0x0ff])
  expect groups == [0x001, 0x00e, 0x010, 0x0e0]
}

test "a suit is finished before the next is begun, though a limit on aces crosses them" {
  var groups: List<Cards> = [0x80, 0x08, 0x70, 0x07], limits = List<OpenLimit>()
  for hand in 0..2 {
    limits.push(OpenLimit { hand, cards: 0xff, at_least: 4, at_most: 4 })
    for cards in [u64(0x0f), 0xf0] {
      limits.push(OpenLimit { hand, cards, at_least: 1, at_most: 3 })
    }
  }

  limits.push(OpenLimit { hand: 0, cards: 0x88, at_least: 1, at_most: 1 })
  order_groups(edit groups, limits, [0xff, 0xff])
  expect groups == [0x08, 0x07, 0x80, 0x70]
}

test "a counter has one value before its cards and after them, and one for all that settle it" {
  limit = OpenLimit { hand: 0, cards: 0xff, at_least: 1, at_most: 8 }
  expect distinct_counts(limit, 0) == 1 and distinct_counts(limit, 0xff) == 1
  expect distinct_counts(limit, 0x0f) == 2
  expect distinct_counts(OpenLimit { ..limit, at_most: 3 }, 0x0f) == 4
}

test "points don't part a limit's groups, which go from the cheapest up" {
  var groups: List<Cards> = [0x08, 0x80, 0x04, 0x40, 0x03, 0x30]
  suits =
    [0x0f, 0xf0].map(cards => OpenLimit { hand: 0, cards: u64(cards), at_least: 1, at_most: 3 })
  scale = Scale.new([0, 0, 1, 2, 0, 0, 1, 2])
  order_groups(
    edit groups,
    suits + [OpenLimit { hand: 0, cards: 0xcc, at_least: 2, at_most: 4, scale }],
    [0xff],
  )
  expect groups == [0x03, 0x04, 0x08, 0x30, 0x40, 0x80]
}
