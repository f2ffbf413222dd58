import ./groups { Group }

fn size_limit(hand: Size, cards: Cards, size: Count) -> Limit {
  Limit { hand, cards, at_least: size, at_most: size }
}

// Two suits of four cards. Hand 0 has three cards, of which one or more are of the low suit. Hand 1
// has three, and hand 2 has two, both of the low suit.
fn two_suits() -> Plan {
  plan(Grouping {
    known: [0, 0, 0],
    groups: [Group { cards: 0x0f, owners: [0, 1, 2] }, Group { cards: 0xf0, owners: [0, 1] }],
    limits: [
      size_limit(0, 0xff, 3),
      size_limit(1, 0xff, 3),
      size_limit(2, 0x0f, 2),
      Limit { hand: 0, cards: 0x0f, at_least: 1, at_most: 4 },
    ],
  })
}

test "a group's last owner needs no step of its own" {
  steps = two_suits().steps
  expect steps.map(step => step.hand) == [0, 1, 0]
  expect steps.map(step => step.last_hand) == [none, 2, 1]
  expect steps.map(step => step.opens_group) == [true, false, true]
}

test "a share leaves every limit within reach, and each way through ends in the same state" {
  steps = two_suits().steps
  var ends = Set<u64>()
  for first in 1..=2 {
    var state = [u64(0)]
    expect steps[0].shares(state, 4) == (1, 3)
    steps[0].advance(edit state, 4, first)
    expect steps[1].shares(state, 4 - first) == (2 - first, 2 - first)
    steps[1].advance(edit state, 4 - first, 2 - first)
    expect steps[2].shares(state, 4) == (3 - first, 3 - first)
    steps[2].advance(edit state, 4, 3 - first)
    ends.add(state[0])
  }

  expect ends.size == 1
}

test "fields don't overlap, however many there are" (sizes: List<Count>) {
  counts = sizes + sizes + sizes
  fields = pack(counts.map(size => size_limit(0, 0, size)))
  var state = List.filled(counts.size, u64(0))
  for at, field in fields { field.write(edit state, counts[at]) }
  expect fields.map(field => field.read(state)) == counts
}
