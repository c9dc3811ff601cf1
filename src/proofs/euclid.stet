// Why dividing by what Euclid's algorithm finds leaves a fraction of any size in lowest terms.
part of grade

spec fn common_divisor(a: Int, b: Int) -> Int {
  require a >= 0, b >= 0
  decreases b
  claim result >= 0 and if a > 0 or b > 0 { result > 0 } else { true }

  if b == 0 { a } else { common_divisor(b, a % b) }
}

proof fn remainder_is_under_half(n: Int, divisor: Int) {
  require 0 < divisor <= n
  claim 2 * (n % divisor) < n
}

proof fn common_divisor_reduces(a: Int, b: Int) {
  require a >= 0, b > 0
  decreases b

  spec divisor = common_divisor(a, b)
  claim a == a / divisor * divisor and b == b / divisor * divisor and b / divisor > 0
  claim is_in_lowest_terms(a / divisor, b / divisor)

  (whole, rest) = (a / b, a % b)
  if rest == 0 { return }

  common_divisor_reduces(b, rest)
  (below, left) = (b / divisor, rest / divisor)
  divides_exactly(a, whole * below + left, divisor)
  adding_a_whole_keeps_terms(whole, below, left)
}

proof fn divides_exactly(n: Int, times: Int, divisor: Int) {
  require divisor > 0, n == times * divisor
  claim n / divisor == times
}

// If below/left is in lowest terms, then so is whole + left/below.
proof fn adding_a_whole_keeps_terms(whole: Int, below: Int, left: Int) {
  require below > 0, left > 0, is_in_lowest_terms(below, left)

  spec above = whole * below + left
  claim is_in_lowest_terms(above, below)
}
