// A gradebook that drops two of a student's marks, first on total points and then in a course that
// weighs its categories. The final exam always counts, and only one of the quizzes may go.
import bestratio { Grade, Item, Limit, Ratio, Weight }
import big { Integer }

data Mark { name: Text, item: Item }

fn mark(name: Str, earned: Int, possible: Int, category: Str) -> Mark {
  is_protected = category == "final"
  Mark { name, item: Item { numerator: earned, denominator: possible, category, is_protected } }
}

// Rounds the exact value to the nearest tenth, with a half going away from zero. A float could land
// on the wrong side of a half. Rounding is only for show, since the choice was made on the exact
// fractions.
fn percent_of(numerator: Integer, denominator: Integer) -> Text {
  tenths = numerator.mul_int(1000).div_rounded(denominator, :half_up)
    else panic("a ratio and a grade have positive denominators")
  sign = if tenths.negative { "-" } else { "" }
  digits = tenths.magnitude.decimal().pad_start(2, '0')
  "{sign}{digits.first_bytes(digits.size - 1)}.{digits.last_bytes(1)}%"
}

fn percent(ratio: Ratio) -> Text {
  percent_of(Integer.from_int(ratio.numerator), Integer.from_int(ratio.denominator))
}

fn grade_percent(grade: Grade) -> Text { percent_of(grade.numerator, grade.denominator) }

fn show_weighted(marks: [Mark], limits: [Limit]) {
  items = marks.map(each => each.item)
  weights = [
    Weight { category: "quiz", weight: 40 },
    Weight { category: "project", weight: 20 },
    Weight { category: "final", weight: 40 },
  ]

  choice = bestratio.choose_weighted(items, weights, 2, limits)
  Console.print("Dropped: {choice.dropped.map(at => marks[at].name).join(", ")}")
  for score in choice.categories {
    points = "{score.numerator} of {score.denominator}, or {percent(score.ratio)}"
    Console.print("  {score.category}, with weight {score.weight}: {points}")
  }

  Console.print("Grade: {choice.grade}, or {grade_percent(choice.grade)}")
  for row in bestratio.ranges_weighted(items, weights, limits) {
    (lowest, highest) = (grade_percent(row.lowest), grade_percent(row.highest))
    Console.print("Dropping {row.drops}: {lowest} to {highest}")
  }
}

fn main() {
  marks = [
    mark("Quiz 1", 2, 10, "quiz"),
    mark("Quiz 2", 3, 10, "quiz"),
    mark("Quiz 3", 9, 10, "quiz"),
    mark("Essay", 55, 100, "project"),
    mark("Poster", 46, 50, "project"),
    mark("Final", 164, 200, "final"),
  ]

  items = marks.map(each => each.item)
  limits = [Limit { category: "quiz", at_most: 1 }]

  choice = bestratio.choose(items, 2, limits)
  Console.print("Dropped: {choice.dropped.map(at => marks[at].name).join(", ")}")
  Console.print("Grade: {choice.numerator} of {choice.denominator}, or {percent(choice.ratio)}")
  for row in bestratio.ranges(items, limits) {
    Console.print("Dropping {row.drops}: {percent(row.lowest)} to {percent(row.highest)}")
  }

  Console.print("\nIn a weighted course")
  show_weighted(marks, limits)
}
