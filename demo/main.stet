// A gradebook that drops two of a student's marks, first on total points and then in a course that
// weighs its categories. The final exam always counts, and only one of the quizzes may go.
import bestratio { Grade, Item, Limit, Ratio, Weight }

data Mark { name: Text, item: Item }

fn mark(name: Str, earned: Int, possible: Int, category: Str) -> Mark {
  is_protected = category == "final"
  Mark { name, item: Item { numerator: earned, denominator: possible, category, is_protected } }
}

// Rounding is only for show. The choice was made on the exact fractions.
fn percent(ratio: Ratio) -> Text {
  "{(100.0 * F64(ratio.numerator) / F64(ratio.denominator)).to_fixed(1)}%"
}

// A grade's parts can be too large for a float, so they're divided before they're converted.
fn grade_percent(grade: Grade) -> Text {
  share = grade.numerator.divide_to_float(grade.denominator)
    else panic("a grade is an average of ratios, which each fit in a float")
  "{(100.0 * share).to_fixed(1)}%"
}

fn show_weighted(marks: [Mark], limits: [Limit]) {
  items = marks.map(each => each.item)
  weights = [
    Weight { category: "quiz", weight: 40 },
    Weight { category: "project", weight: 20 },
    Weight { category: "final", weight: 40 },
  ]

  choice = bestratio.choose_weighted(items, weights, 2, limits)
  Console.print("Dropped: {choice.dropped.map(at => marks[at].name).join(", ")}")
  for score in choice.categories {
    points = "{score.numerator} of {score.denominator}, or {percent(score.ratio)}"
    Console.print("  {score.category}, with weight {score.weight}: {points}")
  }

  Console.print("Grade: {choice.grade}, or {grade_percent(choice.grade)}")
  for row in bestratio.ranges_weighted(items, weights, limits) {
    (lowest, highest) = (grade_percent(row.lowest), grade_percent(row.highest))
    Console.print("Dropping {row.drops}: {lowest} to {highest}")
  }
}

fn main() {
  marks = [
    mark("Quiz 1", 2, 10, "quiz"),
    mark("Quiz 2", 3, 10, "quiz"),
    mark("Quiz 3", 9, 10, "quiz"),
    mark("Essay", 55, 100, "project"),
    mark("Poster", 46, 50, "project"),
    mark("Final", 164, 200, "final"),
  ]

  items = marks.map(each => each.item)
  limits = [Limit { category: "quiz", at_most: 1 }]

  choice = bestratio.choose(items, 2, limits)
  Console.print("Dropped: {choice.dropped.map(at => marks[at].name).join(", ")}")
  Console.print("Grade: {choice.numerator} of {choice.denominator}, or {percent(choice.ratio)}")
  for row in bestratio.ranges(items, limits) {
    Console.print("Dropping {row.drops}: {percent(row.lowest)} to {percent(row.highest)}")
  }

  Console.print("\nIn a weighted course")
  show_weighted(marks, limits)
}
