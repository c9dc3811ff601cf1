// Missed items, on cases that were worked out beforehand.
import bestratio { Goal, Item, Limit, choose, choose_weighted, ranges, ranges_weighted }
import ./helpers {
  course, item, missing, outcome, protecting, refusal_of, shown, syllabus, weighted_shown,
}

const marks: List<Item> = [
  item(20, 100, "essay"),
  item(0, 10, "quiz"),
  item(3, 20, "quiz"),
  item(80, 100, "essay"),
  item(9, 10, "quiz"),
]

test "a zero isn't missed unless it's marked so" { expect outcome(choose(marks, 1)) == "[0] 23/35" }

test "a missed item takes a drop, even if another drop would help more" {
  items = missing(marks, [1])
  choice = choose(items, 1, goal: each(Goal.all))
  expect outcome(choice) == "[1] 56/115" and choice.kept == [0, 2, 3, 4]
  expect choice.numerator == 112 and choice.denominator == 230
  expect outcome(choose(items, 2)) == "[0, 1] 46/65"
  expect outcome(choose(items, 2, goal: :lowest)) == "[1, 3] 16/65"
}

test "the table covers only the choices that drop the missed item" {
  items = missing(marks, [1])
  expect shown(ranges(items))
    == ["1: 56/115 to 56/115", "2: 16/65 to 46/65", "3: 23/120 to 89/110", "4: 3/20 to 9/10"]
  expect choose(items, 0) fails :too_few_drops(1)
}

test "a missed item counts as a drop from its category" {
  items = missing(marks, [1])
  expect outcome(choose(items, 3)) == "[0, 1, 2] 89/110"
  expect outcome(choose(items, 3, [Limit { category: "quiz", at_most: 1 }])) == "[0, 1, 3] 2/5"
  expect choose(items, 1, [Limit { category: "quiz", at_least: 1 }]).dropped == [1]
  expect choose(items, 1, [Limit { category: "essay", at_least: 1 }]) fails :too_few_drops(2)
}

test "each missed item takes a drop, whatever its score" {
  items = missing(marks, [1, 4])
  expect outcome(choose(items, 2)) == "[1, 4] 103/220"
  expect outcome(choose(items, 3)) == "[0, 1, 4] 83/120"
  expect choose(items, 1) fails :too_few_drops(2)
}

test "a tie among the remaining drops goes to the earlier item" {
  items = missing(List.filled(4, item(5, 10)), [2])
  expect outcome(choose(items, 2, goal: each(Goal.all))) == "[0, 2] 1/2"
}

test "a missed item is checked like any other" {
  first = item(5, 10)
  expect choose(missing([first, item(0, 0)], [1]), 1) fails :denominator_not_positive(1)

  huge = each(item(Int.max_value(), 1), item(0, Int.max_value()))
  expect choose(missing([first, huge], [1]), 1) fails :totals_too_large
}

test "a missed item that's protected is refused" {
  items = protecting(missing(marks, [1, 2, 4]), [0, 2, 4])
  expect choose(items, each(0..=5)) fails :missed_but_protected(2)
  expect ranges(items) fails :missed_but_protected(2)
  expect "{bestratio.Refusal.missed_but_protected(2)}"
    == "the item at position 2 is both missed and protected"
}

test "more missed items than a limit allows are refused" {
  limits = [Limit { category: "quiz", at_most: each(1, 0, Int.min_value()) }]
  expect choose(missing(marks, [1, 4]), 2, limits) fails :limit_cannot_be_met("quiz")
  expect ranges(missing(marks, [1, 4]), limits) fails :limit_cannot_be_met("quiz")
}

test "a whole category may be missed, but not every item" {
  expect outcome(choose(missing(marks, [1, 2, 4]), 3)) == "[1, 2, 4] 1/2"
  expect choose(missing(marks, [0, 1, 2, 3, 4]), each(4, 5)) fails :nothing_to_keep
  expect ranges(missing(marks, [1, 2, 4]), [
    Limit { category: "essay", at_least: 2 },
  ]) fails :nothing_to_keep
}

test "a missed item takes a drop in a weighted course" {
  items = missing(course, [0])
  one = choose_weighted(items, syllabus, 1, goal: each(Goal.all))
  expect one.dropped == [0] and "{one.grade}" == "39/50"
  expect one.categories.map(it => "{it.category}: {it.numerator} of {it.denominator}")
    == ["homework: 90 of 100", "exam: 75 of 100"]

  two = choose_weighted(items, syllabus, 2)
  expect two.dropped == [0, 2] and "{two.grade}" == "9/10"
}

test "the weighted table covers only the choices that drop the missed item" {
  items = missing(course, [0])
  expect weighted_shown(ranges_weighted(items, syllabus))
    == ["1: 39/50 to 39/50", "2: 33/50 to 9/10"]
  expect choose_weighted(items, syllabus, 0) fails :too_few_drops(1)
}

test "a missed item's category needs a weight" {
  items = missing(course, [0, 1][..each(1, 2)])
  expect choose_weighted(items, syllabus[1..], 1) fails :no_weight(0)
}

test "a weighted category whose items are all missed is refused" {
  expect choose_weighted(missing(course, [0, 2, 3]), syllabus, 3) fails :category_all_missed("exam")

  // It's the first by the order of the items, and not of the weights.
  expect ranges_weighted(
    missing(course, [0, 1, 2, 3]),
    syllabus.reversed(),
  ) fails :category_all_missed("homework")
}

test "the missed and protected items and the limits may leave nothing to choose" {
  items = [
    Item { ..item(0, 10, "quiz"), is_missed: true },
    item(7, 10, "quiz"),
    item(9, 10, "lab"),
    item(8, 10, "lab"),
    Item { ..item(30, 50, "exam"), is_protected: true },
    item(1, 20, "essay"),
  ]

  limits = [
    Limit { category: "quiz", at_most: 1 },
    Limit { category: "lab", at_least: 2 },
    Limit { category: "essay", at_most: 0 },
  ]

  expect shown(ranges(items, limits)) == ["3: 19/40 to 19/40"]
  choice = choose(items, 3, limits, each(Goal.all))
  expect choice.dropped == [0, 2, 3] and choice.numerator == 38 and choice.denominator == 80
  expect refusal_of(() => choose(items, 2, limits)) == "at least 3 of the items must be dropped"
  expect refusal_of(() => choose(items, 4, limits)) == "at most 3 of the items can be dropped"
}
