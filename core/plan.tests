import ./cards { Count }
import ./grouping { finished }
import ./scales { Scale }
import ./states { Row, row_size }

// Each hand may hold the cards that its limits are on.
fn plan_of(groups: [Cards], limits: [OpenLimit]) -> Plan {
  var open = List<Cards>()
  for limit in limits {
    open.grow_to(limit.hand + 1, 0)
    open[limit.hand] |= limit.cards
  }

  holdings = Holdings { contested: groups.sum(), known: List.filled(open.size, 0), open }
  plan(finished(Grouping { holdings, groups, limits }))
}

fn size_limit(hand: Size, cards: Cards, size: Count) -> OpenLimit {
  OpenLimit { hand, cards, at_least: size, at_most: size }
}

// Two suits of four cards. Hand 0 has three cards, of which one or more are of the low suit. Hand 1
// has three, and hand 2 has two, both of the low suit.
fn two_suits() -> Plan {
  plan_of(
    [0x0f, 0xf0],
    [
      size_limit(0, 0xff, 3),
      size_limit(1, 0xff, 3),
      size_limit(2, 0x0f, 2),
      OpenLimit { hand: 0, cards: 0x0f, at_least: 1, at_most: 4 },
    ],
  )
}

fn Plan.owning_hands(self) -> List<List<Size>> {
  openers = @steps.filter(step => step.opens_group())
  openers.map(step => @owners[step.first_owner..step.end_owner].map(owner => @seating[owner.seat]))
}

fn Plan.first_shares(self, group: Group, owner: Owner, states: [Row]) -> (Int, Int) {
  own = @counters[owner.first_counter..owner.end_counter]
  (fewest, most) = counters.shares(@terms, group, owner.hand, own, states)
  (fewest[0], most[0])
}

test "a group's owners are the hands that may get some of it" {
  expect two_suits().owning_hands() == [[0, 1, 2], [0, 1]]

  barred =
    plan_of([0x0f, 0xf0], [size_limit(0, 0xff, 3), size_limit(1, 0xff, 5), size_limit(0, 0xf0, 0)])
  expect barred.owning_hands() == [[0, 1], [1]]
}

test "a share leaves every limit within reach, and each way through ends in the same state" {
  suits = two_suits()
  for first in 1..=2 {
    var state = [[u64(0); row_size]]
    shares = [first, 2 - first, 2, 3 - first, 1 + first]
    ranges = [(1, 3), (0, 3), (2, 2), (3 - first, 3 - first), (1 + first, 1 + first)]
    for at, owner in suits.owners {
      group = if at < 3 {
        Group { cards: 0x0f, later: 0xf0 }
      } else {
        Group { cards: 0xf0, later: 0 }
      }

      expect suits.first_shares(group, owner, state) == ranges[at]
      own = suits.counters[owner.first_counter..owner.end_counter]
      taken = [i32(shares[at]); row_size]
      counters.advance(suits.terms, group, owner.hand, own, copy state, taken, edit state)
    }

    expect state == [[0; row_size]]
  }
}

test "a share leaves room for what a hand's later limits ask, and no more than they allow" {
  trumps = OpenLimit { hand: 0, cards: 0xff00, at_least: 2, at_most: 3 }
  suits = plan_of([0x00ff, 0xff00], [size_limit(0, 0xffff, 7), size_limit(1, 0xffff, 9), trumps])
  plain = Group { cards: 0x00ff, later: 0xff00 }
  expect suits.first_shares(plain, suits.owners[0], [[0; row_size]]) == (4, 5)
}

test "a share of cards with points is rounded so that it keeps the points in range" {
  // The first four cards are worth 3 each, and the others 1.
  scale = Scale.new([3, 3, 3, 3, 1, 1])
  (at_least, at_most, expected) = each((6, 8, (2, 2)), (5, 9, (1, 3)), (0, 2, (0, 0)))
  points = OpenLimit { hand: 0, cards: 0x3f, at_least, at_most, scale }
  scored =
    plan_of([0x0f, 0x30], [points, OpenLimit { hand: 1, cards: 0x3f, at_least: 1, at_most: 6 }])
  threes = Group { cards: 0x0f, later: 0x30 }
  expect scored.first_shares(threes, scored.owners[0], [[0; row_size]]) == expected
}
