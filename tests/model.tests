// Compares the package with a model that tries every choice. The model is written from the spec,
// and shares only the package's input types.
import bestratio { Goal, Item }

data Outcome { kept: List<Size>, dropped: List<Size>, numerator: Int, denominator: Int }

// Every subset of the positions from `from` up to `size`. Those that have an earlier position come
// before those that lack it, which is the order that settles ties.
fn subsets(from: Size, size: Size) -> List<List<Size>> {
  if from >= size { return [[]] }
  rest = subsets(from + 1, size)
  first: List<Size> = [from]
  rest.map(subset => first + subset) + rest
}

fn outcome_of(items: [Item], dropped: [Size]) -> Outcome {
  kept = List.filled_by(items.size, at => Size(at)).filter(at => not dropped.has(at))
  Outcome {
    kept,
    dropped,
    numerator: kept.sum(at => items[at].numerator),
    denominator: kept.sum(at => items[at].denominator),
  }
}

fn is_permitted(items: [Item], dropped: [Size]) -> Bool { dropped.size < items.size }

fn permitted_outcomes(items: [Item]) -> List<Outcome> {
  subsets(0, items.size)
    .filter(dropped => is_permitted(items, dropped))
    .map(dropped => outcome_of(items, dropped))
}

fn is_above(a: Outcome, b: Outcome) -> Bool {
  i128(a.numerator) * b.denominator > i128(b.numerator) * a.denominator
}

fn first_best(outcomes: [Outcome], drops: Int, goal: Goal) -> Outcome? {
  var best: Outcome? = none
  for outcome in outcomes {
    if outcome.dropped.size != drops { continue }
    is_better = match (best, goal) {
      (none, _) => true
      (some(so_far), :highest) => is_above(outcome, so_far)
      (some(so_far), :lowest) => is_above(so_far, outcome)
    }

    if is_better { best = outcome }
  }

  best
}

fn has_ratio(outcome: Outcome, ratio: bestratio.Ratio) -> Bool {
  i128(ratio.numerator) * outcome.denominator == i128(outcome.numerator) * ratio.denominator
    and ratio.numerator.gcd(ratio.denominator) == 1
}

// Tries both goals and every number of drops, including one too few and one too many.
fn expect_agreement(items: [Item]) {
  outcomes = permitted_outcomes(items)
  for goal in Goal.all {
    for drops in -1..=items.size {
      best = first_best(outcomes, drops, goal) else {
        expect bestratio.choose(items, drops, goal: goal) fails _
        continue
      }

      choice = bestratio.choose(items, drops, goal: goal)
      expect choice.dropped == best.dropped and choice.kept == best.kept
      expect choice.numerator == best.numerator and choice.denominator == best.denominator
      expect has_ratio(best, choice.ratio)
    }
  }
}

// The model's time doubles with each item, and the sum of eight of these has to fit in an Int.
const most_items = 8
const huge = Int.max_value() / most_items

// With so few values, ties are common.
data Small { numerator: Int, denominator: Int } where -2 <= numerator <= 4 and 1 <= denominator <= 4

data Large { numerator: Int, denominator: Int }
  where -huge <= numerator <= huge and 1 <= denominator <= huge

type Few<T> = List<T> where it.size <= most_items

test "small items get the model's answers" (drawn: Few<Small>) {
  expect_agreement(drawn.map(it => Item { numerator: it.numerator, denominator: it.denominator }))
}

test "items of any size get the model's answers" (drawn: Few<Large>) {
  expect_agreement(drawn.map(it => Item { numerator: it.numerator, denominator: it.denominator }))
}
