import bestratio { ranges_weighted }
import /tests/helpers { item, refusal_of, weight }

const term: List<Item> = [
  item(1, 2, "quiz"),
  item(1, 2, "lab"),
  item(1, 2, "quiz"),
  item(1, 2, "lab"),
  item(1, 2, "quiz"),
]

const syllabus: List<Weight> = [weight("lab", 20), weight("exam", 50), weight("quiz", 30)]

fn drop_range(items: [Item], limits: [Limit]) -> (Int, Int) {
  course = Course.new(items, syllabus, limits)
  (course.fewest, course.most)
}

test "the categories that have items come in the order of the weights" {
  categories = Course.new(term, syllabus, []).categories
  expect categories.map(each => "{each.name} {each.weight} {each.positions}")
    == ["lab 20 [1, 3]", "quiz 30 [0, 2, 4]"]
}

test "each category keeps an item, which may be a protected one" {
  expect drop_range(term, []) == (0, 3)
  expect drop_range(term, [Limit { category: "quiz", at_least: 1, at_most: 1 }]) == (1, 2)

  items = term + [Item { ..item(1, 2, "lab"), is_protected: true }]
  expect drop_range(items, [Limit { category: "lab", at_least: 2 }]) == (2, 4)
}

test "a limit may name a category that has no items, with or without a weight" {
  category = each("exam", "essay")
  expect drop_range(term, [Limit { category, at_most: 0 }]) == (0, 3)
  expect drop_range(term, [Limit { category, at_least: 1 }]) fails :limit_cannot_be_met(category)
}

test "the first limit that can't be met is refused, even if it would only empty its category" {
  (emptying, impossible) =
    (Limit { category: "quiz", at_least: 3 }, Limit { category: "lab", at_least: 3 })
  expect drop_range(term, [emptying, impossible]) fails :limit_cannot_be_met("quiz")
  expect drop_range(term, [impossible, emptying]) fails :limit_cannot_be_met("lab")
}

test "the first weight that's at fault is refused, even if its category has no items" {
  (zero, again) = (weight("essay", each(0, -1, Int.min_value())), weight("exam", 5))
  expect Course.new(term, syllabus + [zero, again], []) fails :weight_not_positive("essay")
  expect Course.new(term, syllabus + [again, zero], []) fails :repeated_weight("exam")
  expect Course.new(term, syllabus + [weight("exam", 0)], []) fails :weight_not_positive("exam")
}

test "an item with no category needs a weight too" {
  items = term + [item(1, 2), item(1, 2, "essay")]
  expect Course.new(items, syllabus, []) fails :no_weight(5)
  expect Course.new(items, syllabus + [weight("", 1)], []) fails :no_weight(6)
}

test "a weighted request with several faults is told of them in order" {
  (exam, lab) = (Limit { category: "exam", at_least: 1 }, Limit { category: "lab" })
  (limits, zero) = ([exam, lab, lab], weight("exam", 0))
  huge = Item { numerator: Int.max_value(), denominator: 1, category: "essay" }
  expect refusal_of(
    () => ranges_weighted([huge, huge, Item { ..huge, denominator: 0 }], [zero], limits)
  ) == "the denominator of the item at position 2 isn't positive"
  expect refusal_of(() => ranges_weighted([huge, item(1, 2, "lab")], [zero], limits))
    == "the denominators, or the numerators without their signs, add up to more than 2^63 - 1"
  expect refusal_of(() => ranges_weighted([huge], syllabus + [zero], limits))
    == `the weight of the category "exam" is not positive`
  expect refusal_of(() => ranges_weighted([huge], syllabus + syllabus, limits))
    == `the category "lab" has more than one weight`
  expect refusal_of(() => ranges_weighted([huge], syllabus, limits))
    == "the category of the item at position 0 has no weight"
  expect refusal_of(() => ranges_weighted([], syllabus, limits))
    == `the category "lab" has more than one limit`
  expect refusal_of(() => ranges_weighted([], syllabus, [exam]))
    == `the limit on the category "exam" can't be met`
  expect refusal_of(() => ranges_weighted([], syllabus, []))
    == "no item would be kept, so there is no ratio"
}
