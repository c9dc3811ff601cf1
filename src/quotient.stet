// Fractions as claims see them. Their parts have no limit, and are never compiled.

pub spec data Quotient { numerator: Int, denominator: Int }

pub spec fn Quotient.plus(self, other: Quotient) -> Quotient {
  opaque

  claim if @denominator > 0 and other.denominator > 0 { result.denominator > 0 }

  Quotient {
    numerator: @numerator * other.denominator + other.numerator * @denominator,
    denominator: @denominator * other.denominator,
  }
}

pub spec fn Quotient.divided_by(self, divisor: Int) -> Quotient {
  opaque

  claim if @denominator > 0 and divisor > 0 { result.denominator > 0 }

  Quotient { numerator: @numerator, denominator: @denominator * divisor }
}

// Where both denominators are positive, this is -1, 0 or 1 as the quotient is less than, equal to
// or greater than the other.
pub spec fn Quotient.compare(self, other: Quotient) -> Int {
  opaque

  claim -1 <= result <= 1

  (left, right) = (@numerator * other.denominator, other.numerator * @denominator)
  if left < right { -1 } else if left == right { 0 } else { 1 }
}
