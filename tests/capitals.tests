// Limits that miss the items only by their capitals, on cases that were worked out beforehand.
import bestratio { Item, Limit, Weight, choose }
import ./helpers { from_all, item, keep_all, outcome, refusals_of, weight }

const marks: List<Item> = [item(40, 100, "exam"), item(5, 10, "quiz"), item(9, 10, "quiz")]

const weights: List<Weight> = [weight("exam", 60), weight("quiz", 40)]

const for_exam = `the limit on the category "Exam" matches an item only if capitals are ignored`

test "a limit that misses the items only by its capitals is refused, whatever its numbers" {
  limit = each(
    keep_all("Exam"),
    Limit { category: "Exam" },
    Limit { category: "Exam", at_least: 1 },
    Limit { category: "Exam", at_most: -1 },
  )

  expect refusals_of(marks, weights, 1, [limit]) == from_all(for_exam)
  expect outcome(choose(marks, 1, [keep_all("exam")])) == "[1] 49/110"
}

test "the first limit with the wrong capitals is named" {
  limits = [Limit { category: "QUIZ", at_most: 1 }, Limit { category: "Exam", at_least: 1 }]
  expect refusals_of(marks, weights, 1, limits)
    == from_all(`the limit on the category "QUIZ" matches an item only if capitals are ignored`)
}

test "capitals are refused after a repeated limit, and before any other fault that follows it" {
  expect refusals_of(marks, weights, 1, [keep_all("Exam"), keep_all("Exam")])
    == from_all(`the category "Exam" has more than one limit`)
  expect refusals_of(marks, weights, 1, [Limit { category: "quiz", at_least: 3 }, keep_all("Exam")])
    == from_all(for_exam)

  var items = copy marks
  items[0].is_missed = true
  items[0].is_protected = each(true, false)
  expect refusals_of(items, weights, 1, [keep_all("Exam")]) == from_all(for_exam)
}

test "a limit that has an item of its own matches byte for byte" {
  var items = copy marks
  items[2].category = "Exam"
  expect outcome(choose(items, 1, [keep_all("Exam")])) == "[0] 7/10"

  items[2].is_protected = true
  expect outcome(choose(items, 1, [keep_all("Exam")])) == "[0] 7/10"
}

test "any other misspelling goes unnoticed" {
  expect outcome(choose(marks, 1, [keep_all("exams")])) == "[0] 7/10"

  var items = copy marks
  items[0].category = "éxam"
  expect outcome(choose(items, 1, [keep_all("Éxam")])) == "[0] 7/10"
}
