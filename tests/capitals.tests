// Limits that miss the items only by their capitals, on cases that were worked out beforehand.
import bestratio { Limit, choose }
import ./helpers { from_all, item, keep_all, outcome, refusals_of, scores, scores_weights }

pub const for_exam = `the limit on the category "Exam" matches an item only if capitals are ignored`

test "a limit that misses the items only by its capitals is refused, whatever its numbers" {
  limit = each(
    keep_all("Exam"),
    Limit { category: "Exam" },
    Limit { category: "Exam", at_least: 1 },
    Limit { category: "Exam", at_most: -1 },
  )

  expect refusals_of(scores, scores_weights, 1, [limit]) == from_all(for_exam)
  expect outcome(choose(scores, 1, [keep_all("exam")])) == "[1] 49/110"
}

test "a limit that has an item of its own matches byte for byte" {
  var items = copy scores
  items[2].category = "Exam"
  expect outcome(choose(items, 1, [keep_all("Exam")])) == "[0] 7/10"

  items[2].is_protected = true
  expect outcome(choose(items, 1, [keep_all("Exam")])) == "[0] 7/10"
}

test "any other misspelling goes unnoticed" {
  expect outcome(choose(scores, 1, [keep_all("exams")])) == "[0] 7/10"

  var items = copy scores
  items[0].category = "éxam"
  expect outcome(choose(items, 1, [keep_all("Éxam")])) == "[0] 7/10"
}
