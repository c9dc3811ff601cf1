// Fractions as claims see them. Their parts have no limit, and are never compiled.

pub spec data Quotient { numerator: Int, denominator: Int }

pub spec fn Quotient.plus(self, other: Quotient) -> Quotient {
  opaque

  claim if @denominator > 0 and other.denominator > 0 { result.denominator > 0 }

  Quotient {
    numerator: @numerator * other.denominator + other.numerator * @denominator,
    denominator: @denominator * other.denominator,
  }
}

pub spec fn Quotient.divided_by(self, divisor: Int) -> Quotient {
  opaque

  claim if @denominator > 0 and divisor > 0 { result.denominator > 0 }

  Quotient { numerator: @numerator, denominator: @denominator * divisor }
}

// Where both denominators are positive, this is -1, 0 or 1 as the quotient is less than, equal to
// or greater than the other.
pub spec fn Quotient.compare(self, other: Quotient) -> Int {
  opaque

  claim -1 <= result <= 1

  (left, right) = (@numerator * other.denominator, other.numerator * @denominator)
  if left < right { -1 } else if left == right { 0 } else { 1 }
}

pub proof fn compare_is_symmetric(a: Quotient, b: Quotient) { claim a.compare(b) == -b.compare(a) }

// If `a` is at least `b`, and that's at least `c`, then `a` is at least `c`, and equals it only if
// all three are equal. Likewise for at most.
pub proof fn compare_is_transitive(a: Quotient, b: Quotient, c: Quotient) {
  require a.denominator > 0, b.denominator > 0, c.denominator > 0
  claim follows_from(a.compare(c), a.compare(b), b.compare(c))
}

pub proof fn adding_keeps_order(a: Quotient, b: Quotient, x: Quotient, y: Quotient) {
  require a.denominator > 0, b.denominator > 0, x.denominator > 0, y.denominator > 0
  claim follows_from(a.plus(x).compare(b.plus(y)), a.compare(b), x.compare(y))

  (first, second) = (a.denominator * b.denominator, x.denominator * y.denominator)
  prove lead(a.plus(x), b.plus(y)) == lead(a, b) * second + lead(x, y) * first
}

pub proof fn dividing_keeps_order(a: Quotient, b: Quotient, divisor: Int) {
  require divisor > 0
  claim a.divided_by(divisor).compare(b.divided_by(divisor)) == a.compare(b)
}

pub proof fn weighing_keeps_order(weight: Int, a: Quotient, b: Quotient) {
  require weight > 0

  spec heavy_a = Quotient { ..a, numerator: weight * a.numerator }
  spec heavy_b = Quotient { ..b, numerator: weight * b.numerator }
  spec order = heavy_a.compare(heavy_b)
  claim (order > 0) == (a.numerator * b.denominator > b.numerator * a.denominator)
  claim (order < 0) == (a.numerator * b.denominator < b.numerator * a.denominator)
}

// Whether a comparison goes the way that two others do, unless those go opposite ways.
pub spec fn follows_from(order: Int, first: Int, second: Int) -> Bool {
  if first == 0 { order == second } else { second == -first or order == first }
}

spec fn lead(a: Quotient, b: Quotient) -> Int {
  claim a.compare(b) == if result < 0 { -1 } else if result == 0 { 0 } else { 1 }

  a.numerator * b.denominator - b.numerator * a.denominator
}
