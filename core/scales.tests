import sim
import tasks

test "a set's points are the sum of what its cards are worth" (given: List<Worth>, held: Cards) {
  worths = given.first_items(64).map(worth => Int(worth))
  scale = Scale.new(worths)
  var sum = 0
  for card in 0..64 {
    expect scale.worth(card) == (worths.get(card) else 0)
    if has(held, card) { sum += scale.worth(card) }
  }

  expect scale.points(held) == sum
}

test "the most that any cards are worth is below the largest maximum" {
  expect Scale.new([31; 64]).points(u64.max_value()) == 1984
}

test "a worth that's out of range panics, and so does a 65th card" {
  worths: List<Int> = each([1, -1], [1, 32], List.filled(65, 0))
  sim.allow_panics(1)
  expect tasks.isolated(() => Scale.new(worths)) fails tasks.StopReport { .. }
}

test "the most points are those of the best cards" (given: List<Worth>, count: Count) {
  worths = given.first_items(64).map(worth => Int(worth))
  expect Scale.new(worths).most_points(count) == worths.sorted().last_items(count).sum()
}
