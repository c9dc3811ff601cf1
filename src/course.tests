import /tests/helpers { halves, halves_weights, item, weight }

fn course_of(items: [Item], weights: [Weight], limits: [Limit]) -> Course {
  Course(checks.check_weighted(items, weights, limits))
}

fn drop_range(items: [Item], limits: [Limit]) -> (Int, Int) {
  course = course_of(items, halves_weights, limits)
  (course.fewest, course.most)
}

test "the categories that have items come in the order of the weights" {
  categories = course_of(halves, halves_weights, []).categories
  expect categories.map(each => "{each.name} {each.weight} {each.positions}")
    == ["lab 20 [1, 3]", "quiz 30 [0, 2, 4]"]
}

test "each category keeps an item, which may be a protected one" {
  expect drop_range(halves, []) == (0, 3)
  expect drop_range(halves, [Limit { category: "quiz", at_least: 1, at_most: 1 }]) == (1, 2)

  items = halves + [Item { ..item(1, 2, "lab"), is_protected: true }]
  expect drop_range(items, [Limit { category: "lab", at_least: 2 }]) == (2, 4)
}

test "a limit may name a category that has no items, with or without a weight" {
  category = each("exam", "essay")
  expect drop_range(halves, [Limit { category, at_most: 0 }]) == (0, 3)
  expect drop_range(halves, [Limit { category, at_least: 1 }]) fails :limit_cannot_be_met(category)
}

test "an item with no category needs a weight too" {
  items = halves + [item(1, 2), item(1, 2, "essay")]
  expect course_of(items, halves_weights, []) fails :no_weight(5)
  expect course_of(items, halves_weights + [weight("", 1)], []) fails :no_weight(6)
}
