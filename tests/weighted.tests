// The weighted calls, on cases that were worked out beforehand.
import bestratio { Goal, Item, Limit, Weight, choose_weighted, ranges_weighted }
import ./helpers { course, item, listing, syllabus, weight, weighted_outcome, weighted_shown }

const even: List<Weight> = [weight("a", 1), weight("b", 1)]

test "the best drop for a weighted grade isn't the best on total points" {
  choice = choose_weighted(course, syllabus, 1)
  expect choice.kept == [0, 1, 3] and weighted_outcome(choice) == "[2] 81/100"
  expect listing(choice) == ["homework 20: 90 of 200, 9/20", "exam 80: 45 of 50, 9/10"]
  expect bestratio.choose(course, 1).dropped == [0]
  expect weighted_outcome(choose_weighted(course, syllabus, 1, goal: :lowest)) == "[3] 57/100"
}

test "a number of drops that would empty a category is refused" {
  expect choose_weighted(course, syllabus, each(3, Int.max_value())) fails :too_many_drops(2)
  expect choose_weighted(course, syllabus, each(-1, Int.min_value())) fails :too_few_drops(0)
}

test "protected items and limits apply to a weighted choice" {
  var guarded = copy course
  guarded[2].is_protected = true
  expect weighted_outcome(choose_weighted(guarded, syllabus, 1)) == "[0] 39/50"

  no_exams = [Limit { category: "exam", at_most: 0 }]
  expect weighted_outcome(choose_weighted(course, syllabus, 1, no_exams)) == "[0] 39/50"

  some_homework = [Limit { category: "homework", at_least: 1 }]
  expect choose_weighted(course, syllabus, 0, some_homework) fails :too_few_drops(1)
}

test "the best two drops needn't be in the category of the best one" {
  items = [
    item(0, 10, "a"),
    item(0, 10, "a"),
    item(10, 10, "a"),
    item(5, 10, "b"),
    item(9, 10, "b"),
  ]
  expect weighted_outcome(choose_weighted(items, even, 1)) == "[3] 37/60"
  expect weighted_outcome(choose_weighted(items, even, 2)) == "[0, 1] 17/20"
}

test "a category that has no items is left out of the grade and the list" {
  items = [item(6, 10, "quiz"), item(9, 10, "homework"), item(2, 10, "quiz")]
  weights = [weight("homework", 20), weight("quiz", 30), weight("exam", 50)]
  choice = choose_weighted(items, weights, 1)
  expect weighted_outcome(choice) == "[2] 18/25"
  expect listing(choice) == ["homework 20: 9 of 10, 9/10", "quiz 30: 6 of 10, 3/5"]
}

test "a tie goes by the order of the items, and not of the weights" {
  items = [item(9, 10, "a"), item(5, 10, "b"), item(5, 10, "a"), item(9, 10, "b")]
  weights = each(even, even.reversed())
  expect weighted_outcome(choose_weighted(items, weights, 1)) == "[1] 4/5"
  expect weighted_outcome(choose_weighted(items, weights, 1, goal: :lowest)) == "[0] 3/5"
}

test "a grade is exact even if it doesn't fit in Ints" {
  items = [item(0, 1, "a"), item(1, 10000000001, "a"), item(0, 1, "b"), item(1, 10000000000, "b")]

  best = choose_weighted(items, even, 1)
  expect weighted_outcome(best) == "[2] 10000000001/100000000020000000000"
  expect "{best.grade.numerator} {best.grade.denominator}" == "10000000001 100000000020000000000"

  rival = choose_weighted(items, even, 1, [Limit { category: "b", at_most: 0 }])
  expect weighted_outcome(rival) == "[0] 1/10000000001"
  expect rival.grade.is_below(best.grade) and rival.grade != best.grade
}

test "the weights may add up to more than an Int holds" {
  huge = Int.max_value()
  weights = [weight("homework", huge), weight("exam", huge)]
  expect weighted_outcome(choose_weighted(course, weights, 1)) == "[0] 33/40"

  items = [item(1 - huge, 1, "a"), item(-1, huge - 1, "b")]
  choice = choose_weighted(items, [weight("a", huge), weight("b", huge)], 0, goal: each(Goal.all))
  expect "{choice.grade}" == "-85070591730234615828950163710522949637/18446744073709551612"
}

test "faulty weights and limits are refused" {
  (homework, exam) = (syllabus[0], syllabus[1])
  expect choose_weighted(course, [homework, weight("Exam", 80)], 1) fails :no_weight(2)
  expect choose_weighted(course, [weight("homework", 0), exam], 1) fails :weight_not_positive(
    "homework"
  )
  expect choose_weighted(course, [homework, exam, weight("exam", 5)], 1) fails :repeated_weight(
    "exam"
  )
  expect choose_weighted(course, syllabus, 1, [
    Limit { category: "exam", at_least: 2 },
  ]) fails :limit_cannot_be_met("exam")
  expect choose_weighted([], syllabus, 1) fails :nothing_to_keep
}

fn long_course() -> List<Item> {
  List.filled_by(300, i => item(7 * i % 11, 10 + i % 7, "c{i % 10}"))
}

fn long_syllabus() -> List<Weight> { List.filled_by(10, i => weight("c{i}", i + 1)) }

test "sixty drops are shared among ten categories" {
  items = long_course()
  choice = choose_weighted(items, long_syllabus(), 60)
  taken = List.filled_by(10, i => choice.dropped.count(at => at % 10 == i))
  expect taken == [0, 0, 0, 0, 0, 0, 0, 2, 29, 29]
  expect listing(choice)[7..]
    == ["c7 8: 152 of 359, 152/359", "c8 9: 10 of 10, 1/1", "c9 10: 9 of 10, 9/10"]
  expect "{choice.grade}" == "6269288582547899197/10751495340724898760"
}

test "the weighted table has both ends for each permitted number of drops" {
  expect weighted_shown(ranges_weighted(course, syllabus))
    == ["0: 69/100 to 69/100", "1: 57/100 to 81/100", "2: 12/25 to 9/10"]
  expect weighted_shown(ranges_weighted(course, syllabus, [
    Limit { category: "homework", at_least: 1 },
  ])) == ["1: 3/5 to 39/50", "2: 12/25 to 9/10"]
}

test "the weighted table is refused when no number of drops would be accepted" {
  expect ranges_weighted([], syllabus) fails :nothing_to_keep
  expect ranges_weighted(course, even) fails :no_weight(0)
  expect ranges_weighted(course, syllabus, [
    Limit { category: "exam", at_least: 2 },
  ]) fails :limit_cannot_be_met("exam")
}

test "the table for 300 items goes on until each category has one left" {
  rows = ranges_weighted(long_course(), long_syllabus())
  expect rows.map(row => row.drops) == List.filled_by(291, drops => Size(drops))
  expect "{rows[60].highest}" == "6269288582547899197/10751495340724898760"
  expect rows[0].lowest == rows[0].highest and "{rows[290].lowest}" == "0/1"
}

test "when every choice ties, the earliest items go, whichever categories they're in" {
  items = ["a", "b", "a", "b", "a", "b"].map(category => item(1, 2, category))
  (weights, goal) = (each(even, even.reversed()), each(Goal.all))
  expect weighted_outcome(choose_weighted(items, weights, 3, [], goal)) == "[0, 1, 2] 1/2"
  expect weighted_outcome(choose_weighted(items, weights, 4, [], goal)) == "[0, 1, 2, 3] 1/2"

  limits = [Limit { category: "a", at_most: 1 }]
  expect weighted_outcome(choose_weighted(items, weights, 3, limits, goal)) == "[0, 1, 3] 1/2"
}

test "the drops are shared among categories that each have to lose an item" {
  items = [
    item(-5, 10),
    item(8, 10),
    Item { ..item(3, 20), is_missed: true },
    item(-2, 5, "lab"),
    Item { ..item(4, 5, "lab"), is_protected: true },
    item(1, 10, "lab"),
  ]

  (weights, limits) = ([weight("lab", 3), weight("", 1)], [Limit { category: "lab", at_least: 1 }])
  expect weighted_shown(ranges_weighted(items, weights, limits))
    == ["2: 3/16 to 23/80", "3: 1/40 to 51/80", "4: 19/40 to 4/5"]

  choice = choose_weighted(items, weights, 3, limits)
  expect choice.dropped == [2, 3, 5]
  expect listing(choice) == ["lab 3: 4 of 5, 4/5", " 1: 3 of 20, 3/20"]
  expect choose_weighted(items, weights, 3, limits, :lowest).dropped == [1, 2, 5]
}
