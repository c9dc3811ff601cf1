// Exact fractions of any size. A sum of ratios has the product of their denominators below it,
// which soon outgrows an Int.
part proofs/euclid

import big { Integer, Nat }
import ./quotient { Quotient }
import ./ratio { is_in_lowest_terms }

// A fraction as it was added up. Only those that a caller sees are put in lowest terms, which is
// slower than adding or comparing.
pub type Fraction { numerator: Integer, denominator: Integer }
  claim @denominator.value() > 0

// A fraction in lowest terms, so `==` is true exactly when two have the same value.
pub type Grade { pub readonly numerator: Integer, pub readonly denominator: Integer }
  claim @denominator.value() > 0 and is_in_lowest_terms(@numerator.value(), @denominator.value())

pub Grade is Equal

pub Grade is Shown {
  fn text(self) -> Text { "{@numerator}/{@denominator}" }
}

// Whether this grade is less than the other, however small the difference is.
pub fn Grade.is_below(self, other: Grade) -> Bool {
  claim result
    == (@numerator.value() * other.denominator.value()
      < other.numerator.value() * @denominator.value())

  @numerator.mul(other.denominator).compare(other.numerator.mul(@denominator)) < 0
}

// Callers compare grades by `==`, which only looks at the two fields.
pub proof fn equal_values_are_equal_grades(a: Grade, b: Grade) {
  claim (a == b) == (value_of(a).compare(value_of(b)) == 0)
  claim Int(a.is_below(b)) + Int(a == b) + Int(b.is_below(a)) == 1

  a.numerator.equals_by_value(b.numerator)
  a.denominator.equals_by_value(b.denominator)
  (x, y) = (value_of(a), value_of(b))
  if x.compare(y) == 0 {
    ratio.lowest_terms_are_unique(x.numerator, x.denominator, y.numerator, y.denominator)
  }
}

pub fn Fraction.new(numerator: i128, denominator: Int) -> Fraction {
  proved require denominator > 0
  claim result.value() == Quotient { numerator, denominator }

  Fraction { numerator: Integer.from_i128(numerator), denominator: Integer.from_int(denominator) }
}

pub fn Fraction.plus(self, other: Fraction) -> Fraction {
  claim result.value() == @value().plus(other.value())

  Fraction {
    numerator: @numerator.mul(other.denominator).add(other.numerator.mul(@denominator)),
    denominator: @denominator.mul(other.denominator),
  }
}

pub fn Fraction.divided_by(self, divisor: i128) -> Fraction {
  proved require divisor > 0
  claim result.value() == @value().divided_by(divisor)

  Fraction { numerator: @numerator, denominator: @denominator.mul(Integer.from_i128(divisor)) }
}

// Returns -1, 0 or 1, as this fraction is less than, equal to or greater than the other.
pub fn Fraction.compare(self, other: Fraction) -> Int {
  claim -1 <= result <= 1
  claim result == @value().compare(other.value())

  @numerator.mul(other.denominator).compare(other.numerator.mul(@denominator))
}

pub fn Fraction.grade(self) -> Grade {
  claim value_of(result).compare(@value()) == 0

  divisor = gcd(@numerator.magnitude, @denominator.magnitude)
  above = @numerator.magnitude.div_rem(divisor) else never
  below = @denominator.magnitude.div_rem(divisor) else never
  proof common_divisor_reduces(@numerator.magnitude.value(), @denominator.value())
  Grade {
    numerator: Integer.from_sign_and_magnitude(@numerator.negative, above.quotient),
    denominator: below.quotient.to_integer(),
  }
}

// This is Euclid's algorithm. `Nat.gcd` makes no claim that a proof of lowest terms could use.
fn gcd(a: Nat, b: Nat) -> Nat {
  claim result.value() == common_divisor(a.value(), b.value())

  // Two steps at least halve the smaller number, so a round for each of its bits is enough. With a
  // `while`, users would be warned that the loop may not end.
  var larger = a, smaller = b
  for bits in reverse 0..b.bit_length() {
    invariant common_divisor(larger.value(), smaller.value())
      == common_divisor(a.value(), b.value())
    invariant smaller.value() < big.power(2, bits)

    first = larger.div_rem(smaller) else return larger
    second = smaller.div_rem(first.remainder) else return smaller
    proof remainder_is_under_half(smaller.value(), first.remainder.value())
    larger = first.remainder
    smaller = second.remainder
  }

  larger
}

pub spec fn Fraction.value(self) -> Quotient {
  claim result.denominator > 0

  Quotient { numerator: @numerator.value(), denominator: @denominator.value() }
}

pub spec fn value_of(grade: Grade) -> Quotient {
  claim result.denominator > 0

  Quotient { numerator: grade.numerator.value(), denominator: grade.denominator.value() }
}
