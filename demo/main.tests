import system { FakeLog, FakeStdout }

test "the essay is dropped, and not a second quiz" {
  var stdout = FakeStdout.new()
  code = with Console = edit stdout, Log = FakeLog.new() { main() }
  expect code == 0
  expect stdout.out.utf8_lossy().lines() == [
    "Dropped: Quiz 1, Essay",
    "Grade: 222 of 270, or 82.2%",
    "Dropping 0: 73.4% to 73.4%",
    "Dropping 1: 70.6% to 80.0%",
    "Dropping 2: 70.0% to 82.2%",
    "Dropping 3: 76.8% to 80.0%",
    "",
    "In a weighted course",
    "Dropped: Quiz 1, Essay",
    "  quiz, with weight 40: 12 of 20, or 60.0%",
    "  project, with weight 20: 46 of 50, or 92.0%",
    "  final, with weight 40: 164 of 200, or 82.0%",
    "Grade: 94/125, or 75.2%",
    "Dropping 0: 64.9% to 64.9%",
    "Dropping 1: 56.3% to 70.3%",
    "Dropping 2: 53.8% to 75.2%",
  ]
}

// How the demo shows a single item, as its category's ratio and as the grade.
fn both_ways(numerator: Int, denominator: Int) -> List<Text> {
  weights = [Weight { category: "", weight: 1 }]
  choice = bestratio.choose_weighted([Item { numerator, denominator }], weights, 0)
  [percent(choice.categories[0].ratio), grade_percent(choice.grade)]
}

test "a fraction shows as one percentage, with a half going away from zero" {
  (numerator, denominator, shown) = each(
    (51, 80, "63.8%"),
    (23, 80, "28.8%"),
    (41, 80, "51.3%"),
    (29, 400, "7.3%"),
    (-51, 80, "-63.8%"),
    (2, 3, "66.7%"),
    (637499999999999999, 1000000000000000000, "63.7%"),
    (-1, 2000, "-0.1%"),
    (-1, 2001, "0.0%"),
    (9223372036854775807, 1, "922337203685477580700.0%"),
  )

  expect both_ways(numerator, denominator) == [shown, shown]
}

// Reads the text back, and checks that it's less than half a tenth from the exact percentage, or
// just that far and on the side away from zero.
fn expect_nearest_tenth(shown: Str, numerator: Integer, denominator: Integer) {
  expect shown.ends_with("%") and shown.find('.') == shown.size - 3 and shown != "-0.0%"
  tenths = Integer.parse_decimal(shown.trim_suffix("%").replace(".", "")) else panic("no number")
  error = tenths.mul(denominator).sub(numerator.mul_int(1000))
  versus_half = error.abs().mul_int(2).compare(denominator)
  expect versus_half < 0 or (versus_half == 0 and error.sign() == numerator.sign())
}

fn expect_exact_percentages(items: [Item]) {
  weights = items.map(item => Weight { category: item.category, weight: 1 })
  choice = bestratio.choose_weighted(items, weights, 0)
  expect_nearest_tenth(
    grade_percent(choice.grade),
    choice.grade.numerator,
    choice.grade.denominator,
  )
  for score in choice.categories {
    (above, below) = (Integer.from_int(score.numerator), Integer.from_int(score.denominator))
    expect_nearest_tenth(percent(score.ratio), above, below)
  }
}

// Three of these add up to less than the limit on the totals.
data Score { numerator: Int, denominator: Int }
  where -(1 << 61) <= numerator <= 1 << 61 and 1 <= denominator <= 1 << 61

test "every percentage is the exact value to the nearest tenth" (scores: [Score; 3]) {
  expect_exact_percentages(List.filled_by(3, at => {
    Item { numerator: scores[at].numerator, denominator: scores[at].denominator, category: "{at}" }
  }))
}

// Generated fractions are seldom on a half, or closer to one than a float can tell.
test "so is one that's on a half, or just beside it" {
  scale = 1_000_000_000_000_000
  for halves in -2001..=2001 by 2 {
    for offset in -1..=1 {
      expect_exact_percentages([
        Item { numerator: halves * scale + offset, denominator: 2000 * scale },
      ])
    }
  }
}
