import ./evidence { Limit }

// Twelve cards in three hands. Each hexadecimal digit of a mask is a suit.
fn three_suits() -> Evidence { Evidence.new(0xfff, [4, 4, 4]) }

fn groups_of(evidence: Evidence) -> List<(Cards, List<Int>)> {
  groups = group_cards(evidence).groups.sorted()
  groups.map(cards => (cards, [0, 1, 2].filter(hand => evidence.hands[hand].possible & cards != 0)))
}

test "cards with the same possible owners are one group" {
  var evidence = three_suits()
  expect groups_of(evidence) == [(0xfff, [0, 1, 2])]
  evidence.lacks(1, 0x00f)
  expect groups_of(evidence) == [(0x00f, [0, 2]), (0xff0, [0, 1, 2])]
}

test "a limit splits a group, unless every deal meets it" {
  var evidence = three_suits()
  evidence.holds_between(0, 0x0ff, 0, 4)
  expect groups_of(evidence) == [(0xfff, [0, 1, 2])]
  evidence.holds_between(0, 0x0ff, 0, 3)
  expect groups_of(evidence) == [(0x0ff, [0, 1, 2]), (0xf00, [0, 1, 2])]
}

test "a card with one possible owner is known, and counts toward that hand's limits" {
  var evidence = three_suits()
  evidence.holds(2, 0x003)
  evidence.holds_between(2, 0x00f, 3, 3)
  grouping = group_cards(evidence)
  expect grouping.holdings.known == [0, 0, 0x003]
  expect grouping.limits.has(OpenLimit { hand: 2, cards: 0xffc, at_least: 2, at_most: 2 })
  expect grouping.limits.has(OpenLimit { hand: 2, cards: 0x00c, at_least: 1, at_most: 1 })
}

test "a card has no owner if the hand that it was passed to lacks it" {
  var evidence = three_suits()
  evidence.holds(0, 0x010)
  evidence.lacks(0, 0x030)
  expect group_cards(evidence) fails :card_has_no_owner(4)
}

test "a hand can have too few cards or too many" {
  var few = three_suits(), many = three_suits()
  few.lacks(1, 0xff1)
  many.holds(2, 0x01f)
  expect group_cards(few) fails :hand_size_cannot_be_met(1)
  expect group_cards(many) fails :hand_size_cannot_be_met(2)
}

test "a limit that can't be met is named" {
  limit = each(
    Limit { hand: 0, cards: 0x00f, at_least: 1, at_most: 4 },
    Limit { hand: 1, cards: 0xfff, at_least: 5, at_most: 6 },
    Limit { hand: 1, cards: 0x0f0, at_least: 3, at_most: 2 },
    Limit { hand: 2, cards: 0xf00, at_least: 0, at_most: 1 },
  )

  var evidence = three_suits()
  evidence.lacks(0, 0x00f)
  evidence.holds(2, 0x300)
  evidence.holds_between(limit.hand, limit.cards, limit.at_least, limit.at_most)
  expect group_cards(evidence) fails :limit_cannot_be_met(named) and named == limit
}

// Does to groups and limits that were made by hand what `group_cards` does last.
pub fn finished(take grouping: Grouping) -> Grouping {
  sort_limits(edit grouping)
  remove_barred_cards(edit grouping)
  grouping
}
