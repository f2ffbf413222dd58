test "each sixth of the range is as likely as the others" {
  sixth = each(i128(1), 3, 1 << 61, 3 << 60, (1 << 62) + 1, 1 << 64, i128.max_value() / 6)
  var rng = random.new(1), seen = [0; 6]
  for _ in 0..6000 { seen[Int(below(edit rng, 6 * sixth) / sixth)] += 1 }

  // That's four standard deviations.
  expect seen.all(times => 885 <= times <= 1115)
}

test "the low bits of a large number are random too" {
  var rng = random.new(2), seen = [0; 6]
  for _ in 0..6000 { seen[Int(below(edit rng, (1 << 100) + 1) % 6)] += 1 }
  expect seen.all(times => 885 <= times <= 1115)
}

test "a range of one number always draws that number" {
  var rng = random.new(3)
  expect below(edit rng, 1) == 0
}

// Takes as many bits as the largest number has from two words, until they make a number in range.
fn plain_below(edit rng: Rng, bound: i128) -> i128 {
  var mask: i128 = 0
  while mask < bound - 1 { mask = 2 * mask + 1 }
  loop {
    number = U128 { high: rng.next(), low: rng.next() }.wrap_to_i128() & mask
    if number < bound { return number }
  }
}

test "a seed draws the plain version's numbers, for bounds next to each power of two" {
  var rng = random.new(4), plain_rng = random.new(4)
  for power in 1..127 {
    for bound in [(i128(1) << power) - 1, i128(1) << power, (i128(1) << power) + 1] {
      for _ in 0..8 {
        expect below(edit rng, bound) == plain_below(edit plain_rng, bound)
      }
    }
  }
}
