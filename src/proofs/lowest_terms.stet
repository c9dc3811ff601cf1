// Why dividing by the greatest common divisor leaves just one way to write each value.
part of ratio

proof fn dividing_by_gcd_reduces(a: Int, b: Int, gcd: Int) {
  require 0 < b <= Int.max_value(), gcd > 0, a % gcd == 0, b % gcd == 0
  require every d: Int {
    if d > 0 and a % d == 0 and b % d == 0 { gcd % d == 0 }
  }

  claim is_in_lowest_terms(a / gcd, b / gcd)

  // If d divided both, then d * gcd would be a greater common divisor.
  prove every d in 2..=b / gcd { (a / gcd) % d != 0 or (b / gcd) % d != 0 } by {
    if (a / gcd) % d == 0 and (b / gcd) % d == 0 {
      is_multiple(a, a / gcd / d, d * gcd)  // So d * gcd divides a.
      is_multiple(b, b / gcd / d, d * gcd)  // Likewise.
    }
  }
}

pub proof fn lowest_terms_are_unique(a: Int, b: Int, c: Int, d: Int) {
  require b > 0, d > 0, a * d == c * b, is_in_lowest_terms(a, b), is_in_lowest_terms(c, d)
  claim a == c and b == d

  factor = common_factor(a, b, c, d)
  is_multiple(c, a, factor)  // So the factor divides c.
  is_multiple(d, b, factor)  // Likewise.
  prove factor == 1          // Nothing greater divides both c and d.
}

// If c/d equals a/b, and that's in lowest terms, then c and d are the same multiple of a and b.
// This finds it by Euclid's algorithm, taking the same steps on both fractions.
spec fn common_factor(a: Int, b: Int, c: Int, d: Int) -> Int {
  opaque

  require b > 0, a * d == c * b, is_in_lowest_terms(a, b)
  decreases b
  claim c == result * a and d == result * b

  whole = a.floor_div(b)
  rest = a - whole * b
  prove 0 <= rest < b
  if rest == 0 {
    proof is_multiple(a, whole, b)
    prove b == 1
    return d
  }

  prove every divisor in 2..=rest { b % divisor != 0 or rest % divisor != 0 } by {
    if b % divisor == 0 and rest % divisor == 0 {
      is_multiple(a, whole * (b / divisor) + rest / divisor, divisor)
    }
  }

  common_factor(b, rest, d, c - whole * d)
}

proof fn is_multiple(n: Int, times: Int, divisor: Int) {
  require divisor > 0, n == times * divisor
  claim n % divisor == 0
}
