fn grade_of(numerator: Int, denominator: Int) -> Grade { Fraction(numerator, denominator).grade() }

test "a grade is shown in lowest terms" {
  expect "{grade_of(162, 200)}" == "81/100"
  expect "{grade_of(-6, 4)}" == "-3/2"
  expect "{grade_of(0, 7)}" == "0/1"
  expect "{Fraction(1, 6).plus(Fraction(-1, 2)).divided_by(2).grade()}" == "-1/6"
}

test "a grade's parts can outgrow an Int" {
  huge = Int.max_value()
  grade = Fraction(1, huge).plus(Fraction(1, huge - 1)).divided_by(i128(huge) * 2).grade()
  expect "{grade.numerator}" == "18446744073709551613"
  expect "{grade.denominator}" == "1569275433846670190278382621960039677191073366621019963388"
}

test "neighbors in the Fibonacci sequence, which take the most steps, are reduced" {
  var lower = 1, higher = 2
  while higher < Int.max_value() / 3 {
    expect "{grade_of(3 * lower, 3 * higher)}" == "{lower}/{higher}"
    (lower, higher) = (higher, lower + higher)
  }
}

test "grades of the same value are equal" (numerator: i32, denominator: u16, factor: u16) {
  (below, times) = (Int(denominator) + 1, Int(factor) + 1)
  expect grade_of(numerator * times, below * times) == grade_of(numerator, below)
}

test "grades that a float can't tell apart are still ordered" {
  huge = Int.max_value()
  (lower, higher) = (grade_of(huge - 2, huge - 1), grade_of(huge - 1, huge))
  expect lower.is_below(higher) and not higher.is_below(lower)
  expect not lower.is_below(lower)
  expect grade_of(-huge, 1).is_below(grade_of(-huge, huge))
}
