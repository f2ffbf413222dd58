// What a contradiction names as being at fault.
import deals { Deals, Evidence, Limit }

// Twelve cards in three hands. Each hexadecimal digit of a mask is a suit.
fn three_suits() -> Evidence { Evidence.new(0xfff, [4, 4, 4]) }

test "a limit is named if it leaves a hand too few other cards" {
  var evidence = three_suits()
  evidence.lacks(0, 0x0ff)
  evidence.holds_between(0, 0xf00, 2, 3)
  expect Deals.new(evidence) fails :limit_cannot_be_met(Limit { hand: 0, cards: 0xf00, .. })
}

test "a limit is named if passed cards leave no room for it" {
  var evidence = three_suits()
  evidence.holds(0, 0x003)
  evidence.holds_between(0, 0xf00, 3, 4)
  expect Deals.new(evidence) fails :limit_cannot_be_met(Limit { hand: 0, cards: 0xf00, .. })
}

test "a card is named if limits keep it out of every hand" {
  var evidence = three_suits()
  for hand in 0..3 { evidence.holds_between(hand, 0x010, 0, 0) }
  expect Deals.new(evidence) fails :card_has_no_owner(4)
}

test "a limit that can't be met isn't taken for a table that's too small" {
  deck = u64.max_value()
  var evidence = Evidence.new(deck, [8; 8])
  evidence.holds_between(0, 0x5555_5555_5555_5555, 0, 3)
  evidence.holds_between(7, 0xffff, 0, 3)
  evidence.holds_between(7, deck, 0, 7)
  expect Deals.new(evidence) fails :limit_cannot_be_met(Limit { hand: 7, at_most: 7, .. })
}
