test "dividing agrees with the operators" (high: u64, low: u64, by: u64) {
  number = U128 { high: high >> 1, low }.wrap_to_i128()
  for divisor in [by, high >> 1, by % 1000] {
    if divisor > 0 {
      expect divide(number, divisor) == (number / divisor, u64(number % divisor))
    }
  }
}
