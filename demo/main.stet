// A gradebook that drops two of a student's marks. The final exam always counts, and only one of
// the quizzes may go.
import bestratio { Item, Limit, Ratio }

data Mark { name: Text, item: Item }

fn mark(name: Str, earned: Int, possible: Int, category: Str) -> Mark {
  is_protected = category == "final"
  Mark { name, item: Item { numerator: earned, denominator: possible, category, is_protected } }
}

// Rounding is only for show. The choice was made on the exact fractions.
fn percent(ratio: Ratio) -> Text {
  "{(100.0 * F64(ratio.numerator) / F64(ratio.denominator)).to_fixed(1)}%"
}

fn main() {
  marks = [
    mark("Quiz 1", 2, 10, "quiz"),
    mark("Quiz 2", 3, 10, "quiz"),
    mark("Quiz 3", 9, 10, "quiz"),
    mark("Essay", 55, 100, "project"),
    mark("Poster", 46, 50, "project"),
    mark("Final", 164, 200, "final"),
  ]

  items = marks.map(each => each.item)
  limits = [Limit { category: "quiz", at_most: 1 }]

  choice = bestratio.choose(items, 2, limits)
  Console.print("Dropped: {choice.dropped.map(at => marks[at].name).join(", ")}")
  Console.print("Grade: {choice.numerator} of {choice.denominator}, or {percent(choice.ratio)}")
  for row in bestratio.ranges(items, limits) {
    Console.print("Dropping {row.drops}: {percent(row.lowest)} to {percent(row.highest)}")
  }
}
