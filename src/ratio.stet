// Exact fractions. A product of two Ints always fits in an i128, so nothing here is rounded.
part proofs/lowest_terms

// A fraction as it was added up, such as 45 points out of 50.
pub data Totals { numerator: Int, denominator: Int }
  where numerator > Int.min_value() and denominator > 0

// A fraction in lowest terms, so `==` is true exactly when two have the same value.
pub type Ratio { pub readonly numerator: Int, pub readonly denominator: Int } where denominator > 0
  claim is_in_lowest_terms(@numerator, @denominator)

pub Ratio is Equal

pub Ratio is Shown {
  fn text(self) -> Text { "{@numerator}/{@denominator}" }
}

pub fn Totals.ratio(self) -> Ratio {
  claim result.numerator * @denominator == @numerator * result.denominator

  divisor = @numerator.gcd(@denominator)
  proof dividing_by_gcd_reduces(@numerator, @denominator, divisor)
  Ratio { numerator: @numerator / divisor, denominator: @denominator / divisor }
}

// Whether this ratio is less than the other, however small the difference is.
pub fn Ratio.is_below(self, other: Ratio) -> Bool {
  claim result == (@numerator * other.denominator < other.numerator * @denominator)

  i128(@numerator) * other.denominator < i128(other.numerator) * @denominator
}

// Callers compare ratios by `==`, which only looks at the two fields.
pub proof fn equal_values_are_equal_ratios(a: Ratio, b: Ratio) {
  claim (a == b) == (a.numerator * b.denominator == b.numerator * a.denominator)
  claim Int(a.is_below(b)) + Int(a == b) + Int(b.is_below(a)) == 1

  if a.numerator * b.denominator == b.numerator * a.denominator {
    lowest_terms_are_unique(a.numerator, a.denominator, b.numerator, b.denominator)
  }
}

// Whether nothing above 1 divides both numbers.
pub spec fn is_in_lowest_terms(numerator: Int, denominator: Int) -> Bool {
  every divisor in 2..=denominator { numerator % divisor != 0 or denominator % divisor != 0 }
}
