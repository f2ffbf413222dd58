test "each sixth of the range is as likely as the others" {
  sixth = each(i128(1), 3, 1 << 61, 3 << 60, (1 << 62) + 1, 1 << 64, i128.max_value() / 6)
  var rng = random.new(1), seen = [0; 6]
  for _ in 0..6000 { seen[Int(below(edit rng, 6 * sixth) / sixth)] += 1 }

  // That's four standard deviations.
  expect seen.all(times => 885 <= times <= 1115)
}

test "the low bits of a large number are random too" {
  var rng = random.new(2), seen = [0; 6]
  for _ in 0..6000 { seen[Int(below(edit rng, (1 << 100) + 1) % 6)] += 1 }
  expect seen.all(times => 885 <= times <= 1115)
}

test "a range of one number" {
  var rng = random.new(3)
  expect below(edit rng, 1) == 0
}
