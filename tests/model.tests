// Compares the package with a model that tries every choice. The model is written from the spec,
// and from README.md's list of refusals, and shares only the package's types.
import bestratio { Goal, Item, Limit, Refusal }
import random
import ./generators {
  Bounds, Category, Few, Kind, Large, Small, huge, item_of, limits_of, most_items, seldom_extreme,
  spelled_request, with_misses, with_some_misses,
}

data Outcome { kept: List<Size>, dropped: List<Size>, numerator: Int, denominator: Int }

// Every subset of the positions from `from` up to `size`. Those that have an earlier position come
// before those that lack it, which is the order that settles ties.
pub fn subsets(from: Size, size: Size) -> List<List<Size>> {
  if from >= size { return [[]] }
  rest = subsets(from + 1, size)
  first: List<Size> = [from]
  rest.map(subset => first + subset) + rest
}

fn outcome_of(items: [Item], dropped: [Size]) -> Outcome {
  kept = List.filled_by(items.size, at => Size(at)).filter(at => not dropped.has(at))
  Outcome {
    kept,
    dropped,
    numerator: kept.sum(at => items[at].numerator),
    denominator: kept.sum(at => items[at].denominator),
  }
}

// Whether a choice meets the limits, drops the missed items and keeps the protected ones, even if
// it keeps nothing else.
pub fn respects(items: [Item], limits: [Limit], dropped: [Size]) -> Bool {
  for limit in limits {
    count = dropped.count(at => items[at].category == limit.category)
    if count < limit.at_least { return false }
    if limit.at_most is some(most) and count > most { return false }
  }

  for at, item in items {
    if item.is_missed and not dropped.has(at) { return false }
  }

  not dropped.any(at => items[at].is_protected)
}

fn permitted_outcomes(items: [Item], limits: [Limit]) -> List<Outcome> {
  subsets(0, items.size)
    .filter(dropped => dropped.size < items.size and respects(items, limits, dropped))
    .map(dropped => outcome_of(items, dropped))
}

pub fn differ_only_in_capitals(a: Str, b: Str) -> Bool {
  if a.size != b.size { return false }
  for at, byte in a.bytes {
    (low, high) = (min(byte, b[at]), max(byte, b[at]))
    if low != high and not (low is 'A'..='Z' and high - low == 32) { return false }
  }

  true
}

// The first reason that no number of drops is accepted, if there is one.
pub fn first_fault(items: [Item], limits: [Limit]) -> Refusal? {
  var numerators = i128(0), denominators = i128(0)
  for at, item in items {
    if item.denominator < 1 { return :denominator_not_positive(at) }
    numerators += if item.numerator < 0 { -i128(item.numerator) } else { i128(item.numerator) }
    denominators += item.denominator
  }

  if numerators > Int.max_value() or denominators > Int.max_value() { return :totals_too_large }

  for at, limit in limits {
    if limits[..at].any(earlier => earlier.category == limit.category) {
      return :repeated_limit(limit.category)
    }
  }

  for limit in limits {
    if items.any(item => item.category == limit.category) { continue }
    if items.any(item => differ_only_in_capitals(item.category, limit.category)) {
      return :miscapitalized_limit(limit.category)
    }
  }

  for at, item in items {
    if item.is_missed and item.is_protected { return :missed_but_protected(at) }
  }

  choices = subsets(0, items.size)
  for limit in limits {
    if not choices.any(dropped => respects(items, [limit], dropped)) {
      return :limit_cannot_be_met(limit.category)
    }
  }

  if permitted_outcomes(items, limits).is_empty() { :nothing_to_keep } else { none }
}

// Why this number of drops is refused, when some others are permitted.
fn wrong_count(outcomes: [Outcome], drops: Int) -> Refusal {
  counts = outcomes.map(outcome => outcome.dropped.size).sorted()
  (fewest, most) = (counts[0], counts[counts.size - 1])
  if drops < fewest { return :too_few_drops(fewest) }
  if drops > most { :too_many_drops(most) } else { panic("the permitted numbers have a gap") }
}

fn is_above(a: Outcome, b: Outcome) -> Bool {
  i128(a.numerator) * b.denominator > i128(b.numerator) * a.denominator
}

fn first_best(outcomes: [Outcome], drops: Int, goal: Goal) -> Outcome? {
  var best: Outcome? = none
  for outcome in outcomes {
    if outcome.dropped.size != drops { continue }
    is_better = match (best, goal) {
      (none, _) => true
      (some(so_far), :highest) => is_above(outcome, so_far)
      (some(so_far), :lowest) => is_above(so_far, outcome)
    }

    if is_better { best = outcome }
  }

  best
}

fn has_ratio(outcome: Outcome, ratio: bestratio.Ratio) -> Bool {
  i128(ratio.numerator) * outcome.denominator == i128(outcome.numerator) * ratio.denominator
    and ratio.numerator.gcd(ratio.denominator) == 1
}

fn expect_agreement(items: [Item], limits: [Limit]) {
  if first_fault(items, limits) is some(refusal) {
    expect bestratio.ranges(items, limits) fails refusal
    for goal in Goal.all {
      for drops in -1..=items.size {
        expect bestratio.choose(items, drops, limits, goal) fails refusal
      }
    }

    return
  }

  outcomes = permitted_outcomes(items, limits)
  expect_same_choices(items, limits, outcomes)
  expect_same_table(items, limits, outcomes)
}

// Tries both goals and every number of drops, including one too few and one too many.
fn expect_same_choices(items: [Item], limits: [Limit], outcomes: [Outcome]) {
  for goal in Goal.all {
    for drops in -1..=items.size {
      best = first_best(outcomes, drops, goal) else {
        refusal = wrong_count(outcomes, drops)
        expect bestratio.choose(items, drops, limits, goal) fails refusal
        continue
      }

      choice = bestratio.choose(items, drops, limits, goal)
      expect choice.dropped == best.dropped and choice.kept == best.kept
      expect choice.numerator == best.numerator and choice.denominator == best.denominator
      expect has_ratio(best, choice.ratio)
    }
  }
}

fn expect_same_table(items: [Item], limits: [Limit], outcomes: [Outcome]) {
  rows = bestratio.ranges(items, limits)
  counts = Set.of(outcomes.map(outcome => outcome.dropped.size)).keys().sorted()
  expect rows.map(row => row.drops) == counts
  for row in rows {
    expect first_best(outcomes, row.drops, :lowest) is some(low) and has_ratio(low, row.lowest)
    expect first_best(outcomes, row.drops, :highest) is some(high) and has_ratio(high, row.highest)
  }
}

test "small items get the model's answers" (
  drawn: Few<(Small, Kind)>,
  bounds: Map<Category, Bounds>,
  misses: [Bool; most_items],
) {
  items = drawn.map(((score, kind)) => item_of(score.numerator, score.denominator, kind))
  expect_agreement(items, [])
  expect_agreement(items, limits_of(bounds))
  expect_agreement(with_misses(items, misses), [])
  expect_agreement(with_misses(items, misses), limits_of(bounds))
}

test "items of any size get the model's answers" (
  drawn: Few<(Large, Kind)>,
  bounds: Map<Category, Bounds>,
  misses: [Bool; most_items],
) {
  items = drawn.map(((score, kind)) => item_of(score.numerator, score.denominator, kind))
  expect_agreement(items, [])
  expect_agreement(items, limits_of(bounds))
  expect_agreement(with_misses(items, misses), [])
  expect_agreement(with_misses(items, misses), limits_of(bounds))
}

// Generated lists tend to be short, and generated limits often permit nothing. These cases are all
// as long as the model allows, and their limits can always be met until items are missed.
test "full lists under tight limits get the model's answers" {
  var rng = random.new(1), misses = random.new(3)
  for _ in 0..300 {
    largest = [2, 5, 100, huge][rng.below(4)]
    var items = List<Item>()
    for _ in 0..most_items {
      kind = Kind { category: Category.all[rng.below(3)], is_protected: rng.below(6) == 0 }
      items.push(item_of(rng.below(largest), 1 + rng.below(largest), kind))
    }

    var limits = List<Limit>()
    for category in ["quiz", "lab"] {
      droppable = items.count(item => item.category == category and not item.is_protected)
      at_least = rng.below(droppable / 2 + 1)
      limits.push(Limit { category, at_least, at_most: at_least + rng.below(3) })
    }

    expect_agreement(items, limits)
    expect_agreement(with_some_misses(items, edit misses), limits)
  }
}

// Each kind of fault is put in at random, so a request often has several, or one more than once.
test "faulty requests get the model's refusals" {
  var rng = random.new(2), misses = random.new(4)
  for _ in 0..1000 {
    var items = List<Item>()
    for _ in 0..rng.below(6) {
      kind = Kind { category: Category.all[rng.below(3)], is_protected: rng.below(6) == 0 }
      items.push(item_of(seldom_extreme(edit rng), seldom_extreme(edit rng), kind))
    }

    var limits = List<Limit>()
    for _ in 0..rng.below(5) {
      category = ["quiz", "lab", "exam", "essay", ""][rng.below(5)]
      at_most = if rng.below(2) == 0 { some(rng.below(5) - 1) } else { none }
      limits.push(Limit { category, at_least: rng.below(4) - 1, at_most })
    }

    expect_agreement(items, limits)
    expect_agreement(with_some_misses(items, edit misses), limits)
  }
}

test "categories that are spelled nearly alike get the model's answers" {
  var rng = random.new(5)
  for _ in 0..2000 {
    (items, limits) = spelled_request(edit rng)
    expect_agreement(items, limits)
  }
}
