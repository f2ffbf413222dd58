test choose {
  0, 0   => 1
  3, 4   => 0
  52, 5  => 2_598_960
  52, 13 => 635_013_559_600
  64, 32 => 1_832_624_140_942_590_534
}

test "dividing agrees with the operators" (high: u64, low: u64, by: u64) {
  number = U128 { high: high >> 1, low }.wrap_to_i128()
  for divisor in [by, high >> 1, by % 1000] {
    if divisor > 0 {
      expect divide(number, divisor) == (number / divisor, u64(number % divisor))
    }
  }
}
