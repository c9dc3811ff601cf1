import ./tests/helpers { item, protecting, shown, term }

test "the lowest percentage isn't always the one to drop" {
  // The second has the lowest percentage, but the third weighs far more.
  choice = choose([item(80, 100), item(1, 20), item(20, 100)], 1)
  expect choice.kept == [0, 1] and choice.dropped == [2]
  expect choice.numerator == 81 and choice.denominator == 120 and "{choice.ratio}" == "27/40"
}

test "the best two to drop needn't include the best one" {
  items = [item(100, 100), item(42, 91), item(14, 55), item(3, 38)]
  expect choose(items, 1).dropped == [3]
  expect choose(items, 2).dropped == [1, 2]
}

test "the goal can be the lowest ratio" {
  expect choose([item(80, 100), item(1, 20), item(20, 100)], 1, goal: :lowest).dropped == [0]
}

test "numerators can be negative" {
  items = [item(-5, 1), item(-6, 10), item(-1, 1)]
  expect "{choose(items, 1).ratio}" == "-7/11"
  expect "{choose(items, 1, goal: :lowest).ratio}" == "-3/1"
}

test "a tie drops the earlier items" {
  items = [item(3, 6), item(50, 100), item(1, 2), item(2, 4)]
  expect choose(items, 2, goal: each(Goal.all)).dropped == [0, 1]
}

test "a difference too small for a float isn't a tie" {
  third = Int.max_value() / 3
  items = [item(third - 1, third), item(third - 2, third - 1), item(third - 3, third - 2)]
  expect choose(items, 2).kept == [0]
  expect choose(items.reversed(), 2, goal: :lowest).kept == [0]
}

test "the search goes on when a better choice's denominator is only 1 less" {
  // It reaches 15/4 and then 12/3. Only one more round sees that 4/1 ties, and drops earlier items.
  expect choose([item(12, 3), item(4, 1), item(15, 4), item(19, 7)], 3).kept == [1]
}

test "a number of drops that's out of range is refused" {
  items = [item(1, 2), item(3, 4)]
  expect choose(items, 0).kept == [0, 1]
  expect choose(items, each(-1, Int.min_value())) fails :too_few_drops(0)
  expect choose(items, each(2, 3, Int.max_value())) fails :too_many_drops(1)
  expect choose([], 0) fails :nothing_to_keep
}

test "a denominator that isn't positive is refused" {
  expect choose([item(1, 2), item(1, each(0, -1))], 1) fails :denominator_not_positive(1)
}

test "totals are accepted for as long as they fit in an Int" {
  huge = Int.max_value()
  expect choose([item(huge - 1, 1), item(-1, huge - 1)], 1).kept == [0]
  expect choose([item(1 - huge, huge - 1), item(-1, 1)], 0).numerator == -huge
  expect choose([item(huge, 1), item(-1, 1)], 1) fails :totals_too_large
  expect choose([item(1, huge), item(1, 1)], 1) fails :totals_too_large
  expect choose([item(Int.min_value(), 1)], 0) fails :totals_too_large
}

test "a category gives up no more than its limit" {
  limits = [Limit { category: "quiz", at_most: 1 }]
  expect choose(term, 2).dropped == [0, 1]
  expect choose(term, 2, limits).dropped == [0, 4]
  expect choose(term, 3, limits + [Limit { category: "", at_most: 0 }]).dropped == [0, 2, 3]
  expect choose(term, 4, [Limit { category: "lab", at_most: 0 }]) fails :too_many_drops(3)
}

test "a category gives up as many as it must, even if that hurts" {
  limits = [Limit { category: "lab", at_least: 1 }]
  expect choose(term, 2, limits).dropped == [0, 3]
  expect choose(term, 0, limits) fails :too_few_drops(1)
}

test "a limit that asks for nothing changes nothing" {
  limit = each(
    Limit { category: "exam", at_most: 0 },
    Limit { category: "quizzes", at_most: 0 },
    Limit { category: "quiz", at_least: Int.min_value(), at_most: Int.max_value() },
  )

  expect choose(term, 2, [limit]).dropped == [0, 1]
}

test "a bound that's left out of a limit doesn't bind" {
  items = List.filled(1000, item(1, 2))
  expect choose(items, 999, [Limit { category: "", at_least: 1 }]).kept == [999]
  expect choose(items, 0, [Limit { category: "", at_most: 1 }]).kept.size == 1000
  expect Limit { category: "" } == Limit { category: "", at_least: 0, at_most: none }
}

test "a limit that can't be met is refused" {
  limit = each(
    Limit { category: "quiz", at_least: 3 },
    Limit { category: "quiz", at_least: 2, at_most: 1 },
    Limit { category: "quiz", at_most: -1 },
    Limit { category: "exam", at_least: 1 },
  )

  expect choose(term, 3, [limit]) fails :limit_cannot_be_met(limit.category)
  expect choose(term[..2], 2, [Limit { category: "quiz", at_least: 2 }]) fails :nothing_to_keep
}

test "two limits on one category are refused" {
  limits = [Limit { category: "lab", at_least: 1 }, Limit { category: "lab", at_most: 1 }]
  expect choose(term, 1, limits) fails :repeated_limit("lab")
}

test "a protected item is kept, and counts toward the ratio" {
  choice = choose(protecting(term, [0]), 2)
  expect choice.dropped == [1, 4] and "{choice.ratio}" == "7/15"
}

test "a request that would have to drop a protected item is refused" {
  items = protecting(term, [0, 1])
  expect choose(items, 3).kept == [0, 1]
  expect choose(items, 4) fails :too_many_drops(3)
  expect choose(items, 1, [Limit { category: "quiz", at_least: 1 }]) fails :limit_cannot_be_met(
    "quiz"
  )
}

test "the table has both ends for each number of drops" {
  rows = ranges([item(80, 100), item(1, 20), item(20, 100)])
  expect shown(rows) == ["0: 101/220 to 101/220", "1: 7/40 to 27/40", "2: 1/20 to 4/5"]
}

test "the table leaves out the numbers of drops that aren't permitted" {
  limits = [Limit { category: "lab", at_least: 1, at_most: 1 }]
  expect shown(ranges(protecting(term, [0, 1]), limits)) == ["1: 7/20 to 3/8", "2: 3/10 to 1/3"]
}

test "the table is refused when no number of drops would be accepted" {
  expect ranges([]) fails :nothing_to_keep
  expect ranges([item(1, 0)]) fails :denominator_not_positive(0)
  expect ranges(term, [Limit { category: "lab", at_least: 3 }]) fails :limit_cannot_be_met("lab")
}

test "the number of drops that a refusal holds is accepted" {
  limits = [Limit { category: "quiz", at_least: 2 }, Limit { category: "lab", at_least: 1 }]
  expect choose(term, each(0, 2), limits) fails :too_few_drops(3)
  expect choose(term, 3, limits).dropped == [0, 1, 3]
  expect choose(term, 5, limits) fails :too_many_drops(4)
  expect choose(term, 4, limits).kept == [2]
}
