test "limits that overlap aren't added up" {
  limits = [0x0f, 0x3c, 0xc0].map(cards => OpenLimit {
    hand: 0,
    cards: u64(cards),
    at_least: 1,
    at_most: 1,
  })

  expect range_to_come(0xff, limits) == (2, 4)
  expect range_to_come(0xfe, limits) == (2, 4)
}
