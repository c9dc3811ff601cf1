// Exact fractions. A product of two Ints always fits in an i128, so nothing here is rounded.

// A fraction as it was added up, such as 45 points out of 50.
pub data Totals { numerator: Int, denominator: Int }
  where numerator > Int.min_value() and denominator > 0

// A fraction in lowest terms, so `==` is true exactly when two have the same value.
pub type Ratio { pub readonly numerator: Int, pub readonly denominator: Int } where denominator > 0

pub Ratio is Equal

pub Ratio is Shown {
  fn text(self) -> Text { "{@numerator}/{@denominator}" }
}

pub fn Totals.ratio(self) -> Ratio {
  claim result.numerator * @denominator == @numerator * result.denominator

  divisor = @numerator.gcd(@denominator)
  Ratio { numerator: @numerator / divisor, denominator: @denominator / divisor }
}

// Whether this ratio is less than the other, however small the difference is.
pub fn Ratio.is_below(self, other: Ratio) -> Bool {
  claim result == (@numerator * other.denominator < other.numerator * @denominator)

  i128(@numerator) * other.denominator < i128(other.numerator) * @denominator
}
