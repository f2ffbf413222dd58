fn size_limit(hand: Size, cards: Cards, size: Count) -> Limit {
  Limit { hand, cards, at_least: size, at_most: size }
}

// Two suits of four cards. Hand 0 has three cards, of which one or more are of the low suit. Hand 1
// has three, and hand 2 has two, both of the low suit.
fn two_suits() -> Plan {
  plan(
    [0x0f, 0xf0],
    [
      size_limit(0, 0xff, 3),
      size_limit(1, 0xff, 3),
      size_limit(2, 0x0f, 2),
      Limit { hand: 0, cards: 0x0f, at_least: 1, at_most: 4 },
    ],
  )
}

fn Plan.owning_hands(self) -> List<List<Size>> {
  @groups.map(group => @owners[group.first_owner..group.end_owner].map(owner => @hands[owner.seat]))
}

fn Plan.first_shares(self, owner: Owner, states: [Row], group_size: Count) -> (Int, Int) {
  (fewest, most) = @shares(owner, states, group_size)
  (fewest[0], most[0])
}

test "a group's owners are the hands that may get some of it" {
  expect two_suits().owning_hands() == [[0, 1, 2], [0, 1]]

  barred =
    plan([0x0f, 0xf0], [size_limit(0, 0xff, 3), size_limit(1, 0xff, 5), size_limit(0, 0xf0, 0)])
  expect barred.owning_hands() == [[0, 1], [1]]
}

test "a share leaves every limit within reach, and each way through ends in the same state" {
  suits = two_suits()
  for first in 1..=2 {
    var state = [[u64(0); row_size]]
    shares = [first, 2 - first, 2, 3 - first, 1 + first]
    ranges = [(1, 3), (0, 3), (2, 2), (3 - first, 3 - first), (1 + first, 1 + first)]
    for at, owner in suits.owners {
      expect suits.first_shares(owner, state, 4) == ranges[at]
      suits.advance(owner, copy state, [i32(shares[at]); row_size], edit state)
    }

    expect state == [[0; row_size]]
  }
}

test "a share leaves room for what a hand's later limits ask, and no more than they allow" {
  trumps = Limit { hand: 0, cards: 0xff00, at_least: 2, at_most: 3 }
  suits = plan([0x00ff, 0xff00], [size_limit(0, 0xffff, 7), size_limit(1, 0xffff, 9), trumps])
  expect suits.first_shares(suits.owners[0], [[0; row_size]], 8) == (4, 5)
}

test "limits that overlap aren't added up" {
  limits = [0x0f, 0x3c, 0xc0].map(cards => size_limit(0, u64(cards), 1))
  expect range_to_come(0xff, limits) == (2, 4)
  expect range_to_come(0xfe, limits) == (2, 4)
}
