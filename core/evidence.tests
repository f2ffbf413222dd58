// Four cards, in two hands of two.
fn small() -> Evidence { Evidence.new(0b1111, [2, 2]) }

test "the hands' sizes have to add up to the unseen cards" {
  expect Evidence.new(0b111, [2, 2]) fails :sizes_do_not_add_up
  expect Evidence.new(0b111, [1, 1]) fails :sizes_do_not_add_up
  expect Evidence.new(0b111, [4, -1]) fails :hand_size_cannot_be_met(1)
  expect Evidence.new(0b111, [Int.max_value(), 1]) fails :hand_size_cannot_be_met(0)
  expect Evidence.new(0, []).allows([])
}

test "a deal places each unseen card once, in hands of the right sizes" {
  expect small().allows([0b0101, 0b1010])
  expect not small().allows([0b0011, 0b0110])
  expect not small().allows([0b0011, 0b1_0100])
  expect not small().allows([0b0111, 0b1000])
  expect not small().allows([0b0011])
  expect not small().allows([0b0011, 0b1100, 0])
}

test "a hand can't have a card that it lacks" {
  var evidence = small()
  evidence.lacks(0, 0b1_0001)
  expect evidence.allows([0b0110, 0b1001])
  expect not evidence.allows([0b0011, 0b1100])
}

test "a card that was passed stays where it went" {
  var evidence = small()
  evidence.holds(1, 0b0001)
  expect evidence.allows([0b0110, 0b1001])
  expect not evidence.allows([0b0011, 0b1100])
  expect evidence.holds(0, 0b1_0010) fails :card_is_not_hidden(4)
}

test "a limit includes both of its ends" {
  var evidence = Evidence.new(0b11_1111, [3, 3])
  evidence.holds_between(0, 0b00_0111, 1, 2)
  expect not evidence.allows([0b11_1000, 0b00_0111])
  expect evidence.allows([0b11_0001, 0b00_1110])
  expect evidence.allows([0b10_0011, 0b01_1100])
  expect not evidence.allows([0b00_0111, 0b11_1000])
}

test "a card that's played counts toward a promise" {
  var evidence = Evidence.new(0b11_1111, [3, 3])
  evidence.holds_between(0, 0b00_0111, 1, 2)
  evidence.play(0, 0)
  expect evidence.allows([0b11_0000, 0b00_1110])
  expect evidence.allows([0b10_0010, 0b01_1100])
  expect not evidence.allows([0b00_0110, 0b11_1000])

  evidence.play(0, 1)
  expect evidence.play(0, 2) fails :hand_cannot_hold(0, 2)
}

test "a card that someone else plays doesn't count toward a hand's promise" {
  var evidence = small()
  evidence.holds_between(0, 0b0011, 1, 2)
  evidence.play(1, 0)
  expect evidence.allows([0b0110, 0b1000])
  expect not evidence.allows([0b1100, 0b0010])
}

test "a revoke is reported, and so is a card that's played twice or from an empty hand" {
  var evidence = small()
  evidence.lacks(0, 0b0001)
  expect evidence.play(0, 0) fails :hand_cannot_hold(0, 0)
  evidence.play(1, 0)
  expect evidence.play(1, 0) fails :card_is_not_hidden(0)
  evidence.play(1, 1)
  expect evidence.play(1, 2) fails :hand_cannot_hold(1, 2)
}

test "a hand that lacked a suit can pick one of its cards up" {
  var evidence = small()
  evidence.lacks(0, 0b1_0001)
  evidence.holds_between(0, 0b1_0010, 0, 0)
  evidence.receive(0, 4)
  expect evidence.allows([0b1_1100, 0b0_0011])
  expect evidence.receive(1, 4) fails :card_is_still_hidden(4)
}
