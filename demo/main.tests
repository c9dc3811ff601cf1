import system { FakeLog, FakeStdout }

test "the essay is dropped, and not a second quiz" {
  var stdout = FakeStdout.new()
  code = with Console = edit stdout, Log = FakeLog.new() { main() }
  expect code == 0
  expect stdout.out.utf8_lossy().lines() == [
    "Dropped: Quiz 1, Essay",
    "Grade: 222 of 270, or 82.2%",
    "Dropping 0: 73.4% to 73.4%",
    "Dropping 1: 70.6% to 80.0%",
    "Dropping 2: 70.0% to 82.2%",
    "Dropping 3: 76.8% to 80.0%",
    "",
    "In a weighted course",
    "Dropped: Quiz 1, Essay",
    "  quiz, with weight 40: 12 of 20, or 60.0%",
    "  project, with weight 20: 46 of 50, or 92.0%",
    "  final, with weight 40: 164 of 200, or 82.0%",
    "Grade: 94/125, or 75.2%",
    "Dropping 0: 64.9% to 64.9%",
    "Dropping 1: 56.3% to 70.3%",
    "Dropping 2: 53.8% to 75.2%",
  ]
}

// How the demo shows a single item, as its category's ratio and as the grade.
fn both_ways(numerator: Int, denominator: Int) -> List<Text> {
  weights = [Weight { category: "", weight: 1 }]
  choice = bestratio.choose_weighted([Item { numerator, denominator }], weights, 0)
  [percent(choice.categories[0].ratio), grade_percent(choice.grade)]
}

test "a fraction shows as one percentage, with a half going away from zero" {
  (numerator, denominator, shown) = each(
    (51, 80, "63.8%"),
    (23, 80, "28.8%"),
    (41, 80, "51.3%"),
    (29, 400, "7.3%"),
    (-51, 80, "-63.8%"),
    (2, 3, "66.7%"),
    (637499999999999999, 1000000000000000000, "63.7%"),
    (-1, 2000, "-0.1%"),
    (-1, 2001, "0.0%"),
    (9223372036854775807, 1, "922337203685477580700.0%"),
  )

  expect both_ways(numerator, denominator) == [shown, shown]
}
