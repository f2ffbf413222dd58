// What `holds` refuses at once, and what it leaves to `Deals.new`.
import deals { Deals, Evidence }

fn six_cards() -> Evidence { Evidence.new(0b11_1111, [2, 2, 2]) }

test "a card that the hand is known to lack is refused, and nothing is recorded" {
  var lacked = six_cards(), limited = six_cards(), passed = six_cards()
  lacked.lacks(0, 0b10)
  limited.holds_between(0, 0b10, 0, 0)
  passed.holds(1, 0b10)

  (known, count) = each((lacked, 60), (limited, 60), (passed, 30))
  var evidence = copy known
  expect evidence.holds(0, 0b11) fails :hand_cannot_hold(0, 1)
  expect evidence.holds(0, 0b100_0010) fails :card_is_not_hidden(6)
  expect Deals.new(evidence).count() == count
}

test "more cards than the hand has room for are left to Deals.new" {
  var evidence = six_cards()
  evidence.holds(0, 0b111)
  expect Deals.new(evidence) fails :hand_size_cannot_be_met(0)
}
