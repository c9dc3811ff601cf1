// Exact fractions of any size. A sum of ratios has the product of their denominators below it,
// which soon outgrows an Int.
import big { Integer, Nat }

// A fraction as it was added up. Only those that a caller sees are put in lowest terms, which is
// slower than adding or comparing.
pub type Fraction { numerator: Integer, denominator: Integer }

// A fraction in lowest terms, so `==` is true exactly when two have the same value.
pub type Grade { pub readonly numerator: Integer, pub readonly denominator: Integer }

pub Grade is Equal

pub Grade is Shown {
  fn text(self) -> Text { "{@numerator}/{@denominator}" }
}

// Whether this grade is less than the other, however small the difference is.
pub fn Grade.is_below(self, other: Grade) -> Bool {
  @numerator.mul(other.denominator).compare(other.numerator.mul(@denominator)) < 0
}

pub fn Fraction.new(numerator: i128, denominator: Int) -> Fraction {
  Fraction { numerator: Integer.from_i128(numerator), denominator: Integer.from_int(denominator) }
}

pub fn Fraction.plus(self, other: Fraction) -> Fraction {
  Fraction {
    numerator: @numerator.mul(other.denominator).add(other.numerator.mul(@denominator)),
    denominator: @denominator.mul(other.denominator),
  }
}

pub fn Fraction.divided_by(self, divisor: i128) -> Fraction {
  Fraction { numerator: @numerator, denominator: @denominator.mul(Integer.from_i128(divisor)) }
}

// Returns -1, 0 or 1, as this fraction is less than, equal to or greater than the other.
pub fn Fraction.compare(self, other: Fraction) -> Int {
  @numerator.mul(other.denominator).compare(other.numerator.mul(@denominator))
}

pub fn Fraction.grade(self) -> Grade {
  divisor = gcd(@numerator.magnitude, @denominator.magnitude)
  above = @numerator.magnitude.div_rem(divisor) else never
  below = @denominator.magnitude.div_rem(divisor) else never
  Grade {
    numerator: Integer.from_sign_and_magnitude(@numerator.negative, above.quotient),
    denominator: below.quotient.to_integer(),
  }
}

// This is Euclid's algorithm. `Nat.gcd` makes no claim that a proof of lowest terms could use.
fn gcd(a: Nat, b: Nat) -> Nat {
  var larger = a, smaller = b
  while larger.div_rem(smaller) is some(division) {
    decreases smaller.value()

    larger = smaller
    smaller = division.remainder
  }

  larger
}
