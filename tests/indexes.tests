import deals { Deals, Evidence }
import sim
import tasks

test "a deal that doesn't fit has no index" {
  var evidence = Evidence.new(0b1111, [2, 2])
  evidence.lacks(0, 0b0001)
  fitting = Deals.new(evidence)
  expect fitting.index_of([0b0110, 0b1001]) is not none
  expect fitting.index_of([0b0011, 0b1100]) is none
  expect fitting.index_of([0b0110, 0b0011]) is none
  expect fitting.index_of([0b0110]) is none
}

test "the only deal of no cards, and of one hand" {
  expect Deals.new(Evidence.new(0, [])).at(0).is_empty()
  expect Deals.new(Evidence.new(0b101, [0, 2])).at(0) == [0, 0b101]
}

test "indexes near the ends of the largest counts come back" {
  for sizes in [List.filled(4, 16), List.filled(2, 32), List.filled(33, 1)] {
    fitting = Deals.new(Evidence.new(u64.max_value() >> (64 - sizes.sum()), sizes))
    last = fitting.count() - 1
    for index in [0, 1, last / 3, last / 2, last - 1, last] {
      expect fitting.index_of(fitting.at(index)) == index
    }
  }
}

test "64 hands can each need a card, with an empty hand between each two" {
  var evidence = Evidence.new(u64.max_value(), List.filled_by(128, hand => hand % 2))
  for seat in 0..64 { evidence.lacks(2 * seat + 1, ~(u64(0b11) << (seat / 2 * 2))) }
  fitting = Deals.new(evidence)
  expect fitting.count() == 1 << 32
  expect fitting.odds().ways(127, 63) == 1 << 31
  for index in [0, 1, 0x1234_5678, fitting.count() - 1] {
    expect fitting.index_of(fitting.at(index)) == index
  }
}

test "a hand can receive the whole deck" {
  var evidence = Evidence.new(0, [0, 0])
  for card in 0..64 { evidence.receive(1, card) }
  expect Deals.new(evidence).at(0) == [0, u64.max_value()]
}

test "the last index has a deal, and an index past either end panics" {
  fitting = Deals.new(Evidence.new(0b1111, [2, 2]))
  expect fitting.count() == 6 and fitting.index_of(fitting.at(5)) == 5
  index = each(6, -1)
  sim.allow_panics(1)
  expect tasks.isolated(() => fitting.at(index)) fails tasks.StopReport { .. }
}

test "deals that have been counted don't change with later evidence" {
  var evidence = Evidence.new(0b1111, [2, 2])
  earlier = Deals.new(evidence)
  evidence.lacks(0, 0b0001)
  expect earlier.count() == 6 and earlier.index_of([0b0011, 0b1100]) is not none
  expect Deals.new(evidence).count() == 3
}
