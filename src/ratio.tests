fn ratio_of(numerator: Int, denominator: Int) -> Ratio { Totals { numerator, denominator }.ratio() }

test "a ratio is shown in lowest terms" {
  expect "{ratio_of(45, 50)}" == "9/10"
  expect "{ratio_of(-6, 4)}" == "-3/2"
  expect "{ratio_of(0, 7)}" == "0/1"
  expect "{ratio_of(-Int.max_value(), Int.max_value() - 1)}"
    == "-9223372036854775807/9223372036854775806"
}

test "ratios of the same value are equal" (numerator: i32, denominator: u16, factor: u16) {
  (below, times) = (Int(denominator) + 1, Int(factor) + 1)
  expect ratio_of(numerator * times, below * times) == ratio_of(numerator, below)
}

test "ratios that a float can't tell apart are still ordered" {
  huge = Int.max_value()
  (lower, higher) = (ratio_of(huge - 2, huge - 1), ratio_of(huge - 1, huge))
  expect lower.is_below(higher) and not higher.is_below(lower)
  expect not lower.is_below(lower)
  expect ratio_of(-huge, 1).is_below(ratio_of(-huge, huge))
}
