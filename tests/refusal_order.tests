// Which refusal a request gets when it has several faults.
import bestratio { Item, Limit, choose, choose_weighted, ranges_weighted }
import ./capitals { for_exam }
import ./helpers {
  course, from_all, halves, halves_weights, item, keep_all, missing, protecting, refusal_of,
  refusals_of, scores, scores_weights, syllabus, term, weight,
}

test "a request with several faults is told of them in order" {
  exam = Limit { category: "exam", at_least: 1 }
  lab = Limit { category: "lab", at_least: 2 }
  huge = item(Int.max_value(), 1)
  expect refusal_of(() => choose([huge, huge, item(1, 0)], 9, [exam, exam]))
    == "the denominator of the item at position 2 isn't positive"
  expect refusal_of(() => choose([huge, huge], 9, [exam, exam]))
    == "the denominators, or the numerators without their signs, add up to more than 2^63 - 1"
  expect refusal_of(() => choose([], 9, [exam, exam]))
    == `the category "exam" has more than one limit`
  expect refusal_of(() => choose([], 9, [exam])) == `the limit on the category "exam" can't be met`
  expect refusal_of(() => choose([], 9, [])) == "no item would be kept, so there is no ratio"
  expect refusal_of(() => choose(term, 9, [lab])) == "at most 4 of the items can be dropped"
  expect refusal_of(() => choose(term, 1, [lab])) == "at least 2 of the items must be dropped"
}

test "a refusal names the first item or limit that's at fault" {
  expect choose([item(1, 2), item(1, 0), item(1, -1)], 1) fails :denominator_not_positive(1)

  repeats = ["exam", "quiz", "lab", "lab", "quiz"].map(category => Limit { category })
  expect choose(term, 1, repeats) fails :repeated_limit("lab")

  demands = ["quiz", "exam", "essay"].map(category => Limit { category, at_least: 1 })
  expect choose(term, 3, demands) fails :limit_cannot_be_met("exam")
}

test "the first limit with the wrong capitals is named" {
  limits = [Limit { category: "QUIZ", at_most: 1 }, Limit { category: "Exam", at_least: 1 }]
  expect refusals_of(scores, scores_weights, 1, limits)
    == from_all(`the limit on the category "QUIZ" matches an item only if capitals are ignored`)
}

test "capitals are refused after a repeated limit, and before any other fault that follows it" {
  expect refusals_of(scores, scores_weights, 1, [keep_all("Exam"), keep_all("Exam")])
    == from_all(`the category "Exam" has more than one limit`)
  expect refusals_of(scores, scores_weights, 1, [
    Limit { category: "quiz", at_least: 3 },
    keep_all("Exam"),
  ]) == from_all(for_exam)

  var items = copy scores
  items[0].is_missed = true
  items[0].is_protected = each(true, false)
  expect refusals_of(items, scores_weights, 1, [keep_all("Exam")]) == from_all(for_exam)
}

test "a weighted request with several faults is told of them in order" {
  (exam, lab) = (Limit { category: "exam", at_least: 1 }, Limit { category: "lab" })
  (weights, limits, zero) = (halves_weights, [exam, lab, lab], weight("exam", 0))
  huge = item(Int.max_value(), 1, "essay")
  faulty = [huge, huge, Item { ..huge, denominator: 0 }]
  expect refusal_of(() => ranges_weighted(faulty, [zero], limits))
    == "the denominator of the item at position 2 isn't positive"
  expect refusal_of(() => ranges_weighted([huge, item(1, 2, "lab")], [zero], limits))
    == "the denominators, or the numerators without their signs, add up to more than 2^63 - 1"
  expect refusal_of(() => ranges_weighted([huge], weights + [zero], limits))
    == `the weight of the category "exam" is not positive`
  expect refusal_of(() => ranges_weighted([huge], weights + weights, limits))
    == `the category "lab" has more than one weight`
  expect refusal_of(() => ranges_weighted([huge], weights, limits))
    == "the category of the item at position 0 has no weight"
  expect refusal_of(() => ranges_weighted([], weights, limits))
    == `the category "lab" has more than one limit`
  expect refusal_of(() => ranges_weighted([], weights, [exam]))
    == `the limit on the category "exam" can't be met`
  expect refusal_of(() => ranges_weighted([], weights, []))
    == "no item would be kept, so there is no ratio"
}

test "a weighted request with several faults in its missed items is told of them in order" {
  (once, twice) = ([keep_all("exam")], [keep_all("exam"), keep_all("exam")])
  (two_missed, three_missed) = (missing(course, [0, 3]), missing(course, [0, 1, 3]))
  clashing = protecting(three_missed, [3])
  expect refusal_of(() => choose_weighted(clashing, syllabus, 0, twice))
    == `the category "exam" has more than one limit`
  expect refusal_of(() => choose_weighted(clashing, syllabus, 0, once))
    == "the item at position 3 is both missed and protected"
  expect refusal_of(() => choose_weighted(three_missed, syllabus, 0, once))
    == `every item in the category "homework" is missed`
  expect refusal_of(() => choose_weighted(two_missed, syllabus, 0, once))
    == `the limit on the category "exam" can't be met`
  expect refusal_of(() => choose_weighted(two_missed, syllabus, 0))
    == "at least 2 of the items must be dropped"
}

test "the first weight that's at fault is refused, even if its category has no items" {
  (zero, again) = (weight("essay", each(0, -1, Int.min_value())), weight("exam", 5))
  weights = halves_weights
  expect ranges_weighted(halves, weights + [zero, again]) fails :weight_not_positive("essay")
  expect ranges_weighted(halves, weights + [again, zero]) fails :repeated_weight("exam")
  expect ranges_weighted(halves, weights + [weight("exam", 0)]) fails :weight_not_positive("exam")
}

test "the first limit that can't be met is refused, even if it would only empty its category" {
  emptying = Limit { category: "quiz", at_least: 3 }
  impossible = Limit { category: "lab", at_least: 3 }
  weights = halves_weights
  expect ranges_weighted(halves, weights, [emptying, impossible]) fails :limit_cannot_be_met("quiz")
  expect ranges_weighted(halves, weights, [impossible, emptying]) fails :limit_cannot_be_met("lab")
}
