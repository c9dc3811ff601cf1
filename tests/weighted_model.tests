// Compares the weighted calls with a model that tries every choice. It's written from the rules in
// README.md, and shares only the package's types.
import bestratio { Goal, Grade, Item, Limit, Refusal, Weight, choose_weighted, ranges_weighted }
import big { Integer }
import random
import ./generators {
  Bounds, Category, Few, Kind, Large, Small, huge, item_of, limits_of, most_items, seldom_extreme,
  spelled_request, spellings, with_misses, with_some_misses,
}
import ./model { respects, subsets }

data Score { category: Text, weight: Int, numerator: Int, denominator: Int }

data Outcome {
  kept: List<Size>,
  dropped: List<Size>,
  scores: List<Score>,
  // The grade, in any terms.
  above: Integer,
  below: Integer,
}

fn outcome_of(items: [Item], weights: [Weight], dropped: [Size]) -> Outcome {
  kept = List.filled_by(items.size, at => Size(at)).filter(at => not dropped.has(at))
  var scores = List<Score>()
  for each in weights {
    if not items.any(item => item.category == each.category) { continue }
    own = kept.map(at => items[at]).filter(item => item.category == each.category)
    numerator = own.sum(item => item.numerator)
    denominator = own.sum(item => item.denominator)
    scores.push(Score { category: each.category, weight: each.weight, numerator, denominator })
  }

  var above = Integer.from_int(0), below = Integer.from_int(1), total = Integer.from_int(0)
  for score in scores {
    above =
      above.mul_int(score.denominator).add(below.mul_int(score.weight).mul_int(score.numerator))
    below = below.mul_int(score.denominator)
    total = total.add_int(score.weight)
  }

  Outcome { kept, dropped, scores, above, below: below.mul(total) }
}

pub fn empties(items: [Item], dropped: [Size], category: Str) -> Bool {
  size = items.count(item => item.category == category)
  size > 0 and dropped.count(at => items[at].category == category) == size
}

fn permitted_drops(items: [Item], limits: [Limit]) -> List<List<Size>> {
  subsets(0, items.size).filter(dropped => {
    respects(items, limits, dropped)
      and not items.any(item => empties(items, dropped, item.category))
  })
}

// The first reason that no number of drops is accepted, if there is one.
fn first_fault(items: [Item], weights: [Weight], limits: [Limit]) -> Refusal? {
  unweighted = model.first_fault(items, limits)
  if unweighted is some(:denominator_not_positive(_) | :totals_too_large) { return unweighted }

  for at, each in weights {
    if each.weight < 1 { return :weight_not_positive(each.category) }
    if weights[..at].any(earlier => earlier.category == each.category) {
      return :repeated_weight(each.category)
    }
  }

  for at, item in items {
    if not weights.any(each => each.category == item.category) { return :no_weight(at) }
  }

  if unweighted is some(:repeated_limit(_) | :miscapitalized_limit(_) | :missed_but_protected(_)) {
    return unweighted
  }

  for item in items {
    if items.all(other => other.is_missed or other.category != item.category) {
      return :category_all_missed(item.category)
    }
  }

  for limit in limits {
    if permitted_drops(items, [limit]).is_empty() { return :limit_cannot_be_met(limit.category) }
  }

  if items.is_empty() { :nothing_to_keep } else { none }
}

fn first_best(outcomes: [Outcome], drops: Int, goal: Goal) -> Outcome? {
  var best: Outcome? = none
  for outcome in outcomes {
    if outcome.dropped.size != drops { continue }
    if best is some(so_far) {
      order = outcome.above.mul(so_far.below).compare(so_far.above.mul(outcome.below))
      if order != if goal == :highest { 1 } else { -1 } { continue }
    }

    best = outcome
  }

  best
}

fn has_grade(outcome: Outcome, grade: Grade) -> Bool {
  grade.numerator.mul(outcome.below) == outcome.above.mul(grade.denominator)
    and grade.denominator.sign() == 1
    and grade.numerator.magnitude.gcd(grade.denominator.magnitude).to_u64() == 1
}

fn expect_same_choice(choice: bestratio.WeightedChoice, best: Outcome) {
  expect choice.dropped == best.dropped and choice.kept == best.kept
  expect has_grade(best, choice.grade)
  expect choice.categories.size == best.scores.size
  for at, it in choice.categories {
    (numerator, denominator) = (it.numerator, it.denominator)
    expect best.scores[at]
      == Score { category: it.category, weight: it.weight, numerator, denominator }
    expect i128(it.ratio.numerator) * denominator == i128(numerator) * it.ratio.denominator
  }
}

// Tries the table, both goals and every number of drops, including too few and too many.
fn expect_agreement(items: [Item], weights: [Weight], limits: [Limit]) {
  if first_fault(items, weights, limits) is some(refusal) {
    expect ranges_weighted(items, weights, limits) fails refusal
    for drops in -1..=items.size {
      expect choose_weighted(items, weights, drops, limits) fails refusal
    }

    return
  }

  outcomes = permitted_drops(items, limits).map(dropped => outcome_of(items, weights, dropped))
  counts = Set.of(outcomes.map(outcome => outcome.dropped.size)).keys().sorted()
  (fewest, most) = (counts[0], counts[counts.size - 1])
  for goal in Goal.all {
    for drops in -1..=items.size {
      if first_best(outcomes, drops, goal) is some(best) {
        expect_same_choice(choose_weighted(items, weights, drops, limits, goal), best)
      } else {
        refusal: Refusal = if drops < fewest {
          :too_few_drops(fewest)
        } else {
          :too_many_drops(most)
        }

        expect choose_weighted(items, weights, drops, limits, goal) fails refusal
      }
    }
  }

  rows = ranges_weighted(items, weights, limits)
  expect rows.map(row => row.drops) == counts
  for row in rows {
    expect first_best(outcomes, row.drops, :lowest) is some(low) and has_grade(low, row.lowest)
    expect first_best(outcomes, row.drops, :highest) is some(high) and has_grade(high, row.highest)
  }
}

// With so few values, ties between categories are common.
type Light = Int where 1 <= it <= 2
type Heavy = Int where it >= 1

fn weights_of(quiz: Int, lab: Int, exam: Int) -> List<Weight> {
  [("quiz", quiz), ("lab", lab), ("exam", exam)].map(((category, weight)) => Weight {
    category,
    weight,
  })
}

test "small items and weights get the model's answers" (
  drawn: Few<(Small, Kind)>,
  amounts: [Light; 3],
  bounds: Map<Category, Bounds>,
  misses: [Bool; most_items],
) {
  items = drawn.map(((score, kind)) => item_of(score.numerator, score.denominator, kind))
  weights = weights_of(amounts[0], amounts[1], amounts[2])
  expect_agreement(items, weights, [])
  expect_agreement(items, weights.reversed(), limits_of(bounds))
  expect_agreement(with_misses(items, misses), weights, [])
  expect_agreement(with_misses(items, misses), weights.reversed(), limits_of(bounds))
}

test "items and weights of any size get the model's answers" (
  drawn: Few<(Large, Kind)>,
  amounts: [Heavy; 3],
  bounds: Map<Category, Bounds>,
  misses: [Bool; most_items],
) {
  items = drawn.map(((score, kind)) => item_of(score.numerator, score.denominator, kind))
  weights = weights_of(amounts[0], amounts[1], amounts[2])
  expect_agreement(items, weights, [])
  expect_agreement(items, weights.reversed(), limits_of(bounds))
  expect_agreement(with_misses(items, misses), weights, [])
  expect_agreement(with_misses(items, misses), weights.reversed(), limits_of(bounds))
}

// These cases are all as long as the model allows, and their limits can always be met until items
// are missed.
test "full weighted lists under tight limits get the model's answers" {
  var rng = random.new(1), misses = random.new(3)
  for _ in 0..300 {
    largest = [2, 3, 100, huge][rng.below(4)]
    var items = List<Item>()
    for _ in 0..most_items {
      kind = Kind { category: Category.all[rng.below(3)], is_protected: rng.below(8) == 0 }
      items.push(item_of(rng.below(largest), 1 + rng.below(largest - 1), kind))
    }

    var weights = weights_of(1 + rng.below(largest - 1), 1, 1 + rng.below(largest - 1))
    rng.shuffle(edit weights)

    var limits = List<Limit>()
    for category in ["quiz", "lab"].first_items(rng.below(3)) {
      droppable = items.count(item => item.category == category and not item.is_protected)
      at_least = rng.below(droppable / 2 + 1)
      limits.push(Limit { category, at_least, at_most: at_least + rng.below(3) })
    }

    expect_agreement(items, weights, limits)
    expect_agreement(with_some_misses(items, edit misses), weights, limits)
  }
}

// Each kind of fault is put in at random, so a request often has several, or one more than once.
test "faulty weighted requests get the model's refusals" {
  names = ["quiz", "lab", "exam", "essay", ""]
  var rng = random.new(2), misses = random.new(4)
  for _ in 0..2000 {
    var items = List<Item>()
    for _ in 0..rng.below(6) {
      kind = Kind { category: Category.all[rng.below(3)], is_protected: rng.below(6) == 0 }
      items.push(item_of(seldom_extreme(edit rng), seldom_extreme(edit rng), kind))
    }

    var weights = weights_of(1, 2, seldom_extreme(edit rng))[rng.below(5) / 4..].list()
    for _ in 0..rng.below(3) {
      weights.push(Weight { category: names[rng.below(5)], weight: seldom_extreme(edit rng) })
    }

    rng.shuffle(edit weights)

    var limits = List<Limit>()
    for _ in 0..rng.below(4) {
      at_most = if rng.below(2) == 0 { some(rng.below(5) - 1) } else { none }
      limits.push(Limit { category: names[rng.below(5)], at_least: rng.below(4) - 1, at_most })
    }

    expect_agreement(items, weights, limits)
    expect_agreement(with_some_misses(items, edit misses), weights, limits)
  }
}

test "weighted categories that are spelled nearly alike get the model's answers" {
  weights = spellings.map(category => Weight { category, weight: 1 })
  var rng = random.new(5)
  for _ in 0..2000 {
    (items, limits) = spelled_request(edit rng)
    expect_agreement(items, weights, limits)
  }
}
