// Limits that miss the items only by their capitals, on cases that were worked out beforehand.
import bestratio { Limit, choose, choose_weighted }
import ./helpers {
  from_all, item, keep_all, missing, outcome, refusals_of, scores, scores_weights, weight,
  weighted_outcome,
}

pub const for_exam = `the limit on the category "Exam" matches an item only if capitals are ignored`

test "a limit that misses the items only by its capitals is refused, whatever its numbers" {
  limit = each(
    keep_all("Exam"),
    Limit { category: "Exam" },
    Limit { category: "Exam", at_least: 1 },
    Limit { category: "Exam", at_most: -1 },
  )

  expect refusals_of(scores, scores_weights, 1, [limit]) == from_all(for_exam)
  expect outcome(choose(scores, 1, [keep_all("exam")])) == "[1] 49/110"
}

test "a limit that has an item of its own matches byte for byte" {
  var items = copy scores
  items[2].category = "Exam"
  expect outcome(choose(items, 1, [keep_all("Exam")])) == "[0] 7/10"

  items[2].is_protected = true
  expect outcome(choose(items, 1, [keep_all("Exam")])) == "[0] 7/10"
}

test "any other misspelling goes unnoticed" {
  expect outcome(choose(scores, 1, [keep_all("exams")])) == "[0] 7/10"

  var items = copy scores
  items[0].category = "éxam"
  expect outcome(choose(items, 1, [keep_all("Éxam")])) == "[0] 7/10"
}

test "the capitals of 16 limits are checked as those of 17 are" {
  units = List.filled_by(each(15, 16), n => keep_all("unit{n + 1}"))
  expect refusals_of(scores, scores_weights, 1, units + [keep_all("Exam")]) == from_all(for_exam)

  limits = units + [keep_all("exam")]
  expect outcome(choose(scores, 1, limits)) == "[1] 49/110"
  expect weighted_outcome(choose_weighted(scores, scores_weights, 1, limits)) == "[1] 3/5"
}

test "a missed item counts as an item of its category, whatever its capitals" {
  limits = [Limit { category: "Exam", at_most: 1 }]
  items = missing([item(40, 100, "exam"), item(5, 10, "quiz"), item(9, 10, "Exam")], [2])
  expect outcome(choose(items, 1, limits)) == "[2] 9/22"
  expect outcome(choose(items, 2, limits)) == "[0, 2] 1/2"
  expect refusals_of(missing(scores, [0]), scores_weights, 1, limits) == from_all(for_exam)
}

test "a limit's capitals aren't compared with a weight's" {
  weights = scores_weights + [weight("lab", 50)]
  expect weighted_outcome(choose_weighted(scores, weights, 1, [keep_all("Lab")])) == "[1] 3/5"
}
