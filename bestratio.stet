// Chooses which items to drop so that the ratio of two totals is as high or as low as possible,
// or so that a grade that weighs its categories is.

pub module

must not panic
must terminate

import ./src/checks { CheckedItems }
import ./src/course { Course }
import ./src/grade
import ./src/quotas { Quotas }
import ./src/ratio
import ./src/request
import ./src/rules { are_ascending, count_dropped, is_extreme, is_permitted, is_preferred }
import ./src/search { Search }
import ./src/sharing
import ./src/span { Span }
import ./src/weighted_rules as weighted

pub type Item = request.Item
pub type Limit = request.Limit
pub type Weight = request.Weight
pub type Goal = request.Goal
pub type Refusal = request.Refusal
pub type Ratio = ratio.Ratio
pub type Grade = grade.Grade

pub data Choice {
  // Positions in the list of items, counted from 0, in ascending order.
  kept: List<Size>,
  dropped: List<Size>,
  // The totals of the kept items, and the same fraction in lowest terms.
  numerator: Int,
  denominator: Int,
  ratio: Ratio,
}

// The two ends of what can be reached with one number of drops.
pub data Range { drops: Size, lowest: Ratio, highest: Ratio }

pub data WeightedChoice {
  // Positions in the list of items, counted from 0, in ascending order.
  kept: List<Size>,
  dropped: List<Size>,
  grade: Grade,
  // There's one for each category that has items, in the order of the weights.
  categories: List<CategoryScore>,
}

// The totals of a category's kept items, and the same fraction in lowest terms.
pub data CategoryScore {
  category: Text,
  weight: Int,
  numerator: Int,
  denominator: Int,
  ratio: Ratio,
}

pub data WeightedRange { drops: Size, lowest: Grade, highest: Grade }

// Drops exactly `drops` of the items, so that the ratio of the others is the best for the goal.
// Every missed item takes one of those drops. Where equally good choices first differ, the result
// is the one that drops that item.
pub fn choose(items: [Item], drops: Int, limits: [Limit] = [], goal: Goal = :highest) -> Choice
    fails Refusal {
  claim terminates

  // A request is refused only if its input is invalid, or no permitted choice has that many drops.
  claim if succeeds { rules.is_valid_input(items, limits) }
  claim if fails and rules.is_valid_input(items, limits) {
    every other: List<Bool> {
      if is_permitted(items, limits, other) { count_dropped(other) != drops }
    }
  }

  // No limit is ignored for its capitals.
  claim if succeeds { rules.have_matching_capitals(items, limits) }

  // A refusal names the first fault in the items or the limits, unless it's for the number of
  // drops.
  claim if fails refusal {
    refusal is :too_few_drops(_) | :too_many_drops(_)
      or rules.is_first_fault(items, limits, refusal)
  }

  // Those refusals hold the nearest number that would be accepted.
  claim if fails :too_few_drops(fewest) {
    rules.is_valid_input(items, limits)
      and drops < fewest
      and rules.can_drop(items, limits, fewest)
      and every other: List<Bool> {
        if is_permitted(items, limits, other) { count_dropped(other) >= fewest }
      }
  }

  claim if fails :too_many_drops(most) {
    rules.is_valid_input(items, limits)
      and drops > most
      and rules.can_drop(items, limits, most)
      and every other: List<Bool> {
        if is_permitted(items, limits, other) { count_dropped(other) <= most }
      }
  }

  // The choice is permitted. No other that's permitted has a better ratio, or wins a tie with it.
  claim if succeeds {
    is_dropped = rules.flags_at(result.dropped, items.size)
    is_permitted(items, limits, is_dropped) and every other: List<Bool> {
      if is_permitted(items, limits, other) and count_dropped(other) == drops {
        is_preferred(items, goal, is_dropped, other)
      }
    }
  }

  // Exactly the requested number is dropped, and each item is in just one of the two lists.
  claim if succeeds {
    result.dropped.size == drops
      and are_ascending(result.dropped, items.size)
      and are_ascending(result.kept, items.size)
      and every at in 0..items.size { result.kept.has(at) != result.dropped.has(at) }
  }

  // Nobody loses a protected item, or is left with nothing.
  claim if succeeds {
    result.kept.size > 0 and not result.dropped.any(at => items[at].is_protected)
  }

  // A missed item never counts against anybody.
  claim if succeeds { not result.kept.any(at => items[at].is_missed) }

  // The totals and the ratio are exactly those of the kept items.
  claim if succeeds {
    result.numerator == result.kept.sum(at => items[at].numerator)
      and result.denominator == result.kept.sum(at => items[at].denominator)
      and result.ratio.numerator * result.denominator == result.numerator * result.ratio.denominator
  }

  (checked, groups) = checks.check_plain(items, limits)
  quotas = Quotas(groups)
  proof quotas.has_a_choice(quotas.fewest)
  proof quotas.has_a_choice(quotas.most)
  checks.check_drops(drops, quotas.fewest, quotas.most)

  best = Search(checked, quotas).best(drops, goal, search.no_guess)
  (is_dropped, totals) = (quotas.flags(best.picks), best.totals)
  (kept, dropped) = kept_and_dropped(is_dropped, drops)
  prove rules.flags_at(dropped, items.size) == is_dropped
  proof search.kept_positions_add_up(items, is_dropped, kept)
  Choice {
    kept,
    dropped,
    numerator: totals.numerator,
    denominator: totals.denominator,
    ratio: totals.ratio(),
  }
}

// Returns a row for each number of drops that's permitted, from the fewest to the most. Each row
// takes about as long as a call of `choose` on just the items that are open to choice.
pub fn ranges(items: [Item], limits: [Limit] = []) -> List<Range> fails Refusal {
  claim terminates

  // The table is refused only if its input is invalid, or no choice at all is permitted.
  claim if succeeds { rules.is_valid_input(items, limits) }
  claim if fails and rules.is_valid_input(items, limits) {
    every other: List<Bool> { not is_permitted(items, limits, other) }
  }

  // No limit is ignored for its capitals.
  claim if succeeds { rules.have_matching_capitals(items, limits) }

  // A refusal names the first fault in the items or the limits.
  claim if fails refusal { rules.is_first_fault(items, limits, refusal) }

  // The rows count up by one, and every permitted choice has a row for its number of drops.
  claim if succeeds {
    result.size > 0
      and (every at, row in result { row.drops == result[0].drops + at })
      and every other: List<Bool> {
        if is_permitted(items, limits, other) {
          0 <= count_dropped(other) - result[0].drops < result.size
        }
      }
  }

  // Each ratio is reached by a permitted choice, and none goes past it.
  claim if succeeds {
    every row in result {
      is_extreme(items, limits, row.drops, :lowest, row.lowest)
        and is_extreme(items, limits, row.drops, :highest, row.highest)
    }
  }

  (checked, groups) = checks.check_plain(items, limits)
  quotas = Quotas(groups)
  prepared = Search(checked, quotas)

  // One more drop seldom moves a ratio far, so each search starts from the row before.
  var rows = List<Range>(), low = search.no_guess, high = search.no_guess
  for drops in quotas.fewest..quotas.most + 1 {
    invariant rows.size == drops - quotas.fewest
    invariant every at, row in rows { row.drops == quotas.fewest + at }

    // The rows so far hold the true ends.
    invariant every row in rows {
      is_extreme(items, limits, row.drops, :lowest, row.lowest)
        and is_extreme(items, limits, row.drops, :highest, row.highest)
    }

    for_lowest = prepared.best(drops, :lowest, low)
    for_highest = prepared.best(drops, :highest, high)
    low = for_lowest.totals
    high = for_highest.totals
    row = Range { drops, lowest: low.ratio(), highest: high.ratio() }
    proof search.best_choice_has_extreme_ratio(
      items,
      limits,
      :lowest,
      quotas.flags_for(for_lowest.picks),
      row.lowest,
    )
    proof search.best_choice_has_extreme_ratio(
      items,
      limits,
      :highest,
      quotas.flags_for(for_highest.picks),
      row.highest,
    )
    rows.push(row)
  }

  rows
}

// Drops exactly `drops` of the items, from any categories, so that the weighted grade of the others
// is the best for the goal. Every category that has items keeps one. Missed items and ties go as in
// `choose`.
pub fn choose_weighted(
  items: [Item],
  weights: [Weight],
  drops: Int,
  limits: [Limit] = [],
  goal: Goal = :highest,
) -> WeightedChoice fails Refusal {
  claim terminates

  // A request is refused only if its input is invalid, or no permitted choice has that many drops.
  claim if succeeds { weighted.is_valid_input(items, weights, limits) }
  claim if fails and weighted.is_valid_input(items, weights, limits) {
    every other: List<Bool> {
      if weighted.is_permitted(items, limits, other) { count_dropped(other) != drops }
    }
  }

  // No limit is ignored for its capitals.
  claim if succeeds { rules.have_matching_capitals(items, limits) }

  // A refusal names the first fault in the request, unless it's for the number of drops.
  claim if fails refusal {
    refusal is :too_few_drops(_) | :too_many_drops(_)
      or weighted.is_first_fault(items, weights, limits, refusal)
  }

  // Those refusals hold the nearest number that would be accepted.
  claim if fails :too_few_drops(fewest) {
    weighted.is_valid_input(items, weights, limits)
      and drops < fewest
      and weighted.can_drop(items, limits, fewest)
      and every other: List<Bool> {
        if weighted.is_permitted(items, limits, other) { count_dropped(other) >= fewest }
      }
  }

  claim if fails :too_many_drops(most) {
    weighted.is_valid_input(items, weights, limits)
      and drops > most
      and weighted.can_drop(items, limits, most)
      and every other: List<Bool> {
        if weighted.is_permitted(items, limits, other) { count_dropped(other) <= most }
      }
  }

  // The choice is permitted, and has exactly the grade that's told. No other that's permitted has a
  // better grade, or wins a tie with it.
  claim if succeeds {
    is_dropped = rules.flags_at(result.dropped, items.size)
    weighted.is_permitted(items, limits, is_dropped)
      and weighted.has_grade(items, weights, is_dropped, result.grade)
      and every other: List<Bool> {
        if weighted.is_permitted(items, limits, other) and count_dropped(other) == drops {
          weighted.is_preferred(items, weights, goal, is_dropped, other)
        }
      }
  }

  // Exactly the requested number is dropped, and each item is in just one of the two lists.
  claim if succeeds {
    result.dropped.size == drops
      and are_ascending(result.dropped, items.size)
      and are_ascending(result.kept, items.size)
      and every at in 0..items.size { result.kept.has(at) != result.dropped.has(at) }
  }

  // Nobody loses a protected item, or the whole of a category.
  claim if succeeds {
    not result.dropped.any(at => items[at].is_protected) and every item in items {
      any at in result.kept { items[at].category == item.category }
    }
  }

  // A missed item never counts against anybody.
  claim if succeeds { not result.kept.any(at => items[at].is_missed) }

  // Each category that has items is listed, in the order of the weights, with what it keeps.
  claim if succeeds {
    present = weighted.counted(items, weights)
    is_dropped = rules.flags_at(result.dropped, items.size)
    result.categories.size == present.size and every index, score in result.categories {
      is_score(items, is_dropped, present[index].category, present[index].weight, score)
    }
  }

  course = Course(checks.check_weighted(items, weights, limits))
  proof sharing.permits_just_the_range(course, items, weights, limits)
  checks.check_drops(drops, course.fewest, course.most)

  plans = sharing.best_plans(course, Span.only(drops), goal)
  plan = plans.taking(drops)
  grade = course.grade(plan.sum)
  proof sharing.best_plan_is_preferred(course, items, weights, limits, goal, drops, plan, grade)
  proof course.keeps_every_category(plan.is_dropped)

  (kept, dropped) = kept_and_dropped(plan.is_dropped, drops)
  prove rules.flags_at(dropped, items.size) == plan.is_dropped
  WeightedChoice { kept, dropped, grade, categories: scores_of(course, plan.is_dropped) }
}

// Returns a row for each number of drops that `choose_weighted` permits, from the fewest to the
// most.
pub fn ranges_weighted(
  items: [Item],
  weights: [Weight],
  limits: [Limit] = [],
) -> List<WeightedRange> fails Refusal {
  claim terminates

  // The table is refused only if its input is invalid, or no choice at all is permitted.
  claim if succeeds { weighted.is_valid_input(items, weights, limits) }
  claim if fails and weighted.is_valid_input(items, weights, limits) {
    every other: List<Bool> { not weighted.is_permitted(items, limits, other) }
  }

  // No limit is ignored for its capitals.
  claim if succeeds { rules.have_matching_capitals(items, limits) }

  // A refusal names the first fault in the request.
  claim if fails refusal { weighted.is_first_fault(items, weights, limits, refusal) }

  // The rows count up by one, and every permitted choice has a row for its number of drops.
  claim if succeeds {
    result.size > 0
      and (every at, row in result { row.drops == result[0].drops + at })
      and every other: List<Bool> {
        if weighted.is_permitted(items, limits, other) {
          0 <= count_dropped(other) - result[0].drops < result.size
        }
      }
  }

  // Each grade is reached by a permitted choice, and none goes past it.
  claim if succeeds {
    every row in result {
      weighted.is_extreme(items, weights, limits, row.drops, :lowest, row.lowest)
        and weighted.is_extreme(items, weights, limits, row.drops, :highest, row.highest)
    }
  }

  course = Course(checks.check_weighted(items, weights, limits))
  proof sharing.permits_just_the_range(course, items, weights, limits)
  permitted = Span { fewest: course.fewest, most: course.most }
  lows = sharing.best_plans(course, permitted, :lowest)
  highs = sharing.best_plans(course, permitted, :highest)

  var rows = List<WeightedRange>()
  for drops in course.fewest..course.most + 1 {
    invariant rows.size == drops - course.fewest
    invariant every at, row in rows { row.drops == course.fewest + at }

    // The rows so far hold the true ends.
    invariant every row in rows {
      weighted.is_extreme(items, weights, limits, row.drops, :lowest, row.lowest)
        and weighted.is_extreme(items, weights, limits, row.drops, :highest, row.highest)
    }

    low = lows.taking(drops)
    high = highs.taking(drops)
    (lowest, highest) = (course.grade(low.sum), course.grade(high.sum))
    proof sharing.grade_is_extreme(course, items, weights, limits, :lowest, drops, low, lowest)
    proof sharing.grade_is_extreme(course, items, weights, limits, :highest, drops, high, highest)
    rows.push(WeightedRange { drops, lowest, highest })
  }

  rows
}

// allow(slow-guard): It goes through the same lists anyway.
fn scores_of(course: Course, is_dropped: [Bool]) -> List<CategoryScore> {
  require is_dropped.size == course.items.size
  require course.categories.all(category => category.keeps_any(is_dropped))
  claim result.size == course.categories.size
  claim every index, category in course.categories {
    is_score(course.items, is_dropped, category.name, category.weight, result[index])
  }

  var scores = List<CategoryScore>()
  for index, category in course.categories {
    invariant scores.size == index

    own = category.positions.map(at => is_dropped[at])
    prove own == category.view(is_dropped)
    proof category.view_adds_up(course.items, is_dropped)
    totals = search.kept_totals(CheckedItems.of(category), own)
    scores.push(CategoryScore {
      category: category.name,
      weight: category.weight,
      numerator: totals.numerator,
      denominator: totals.denominator,
      ratio: totals.ratio(),
    })
  }

  scores
}

// Whether the score has this category's weight, and exactly the totals and ratio of its kept items.
spec fn is_score(
  items: [Item],
  is_dropped: [Bool],
  category: Str,
  weight: Int,
  score: CategoryScore,
) -> Bool {
  score.category == category
    and score.weight == weight
    and score.numerator == weighted.numerator_in(items, is_dropped, category)
    and score.denominator == weighted.denominator_in(items, is_dropped, category)
    and score.ratio.numerator * score.denominator == score.numerator * score.ratio.denominator
}

// Returns the positions of the items that a choice with this many drops keeps, and of the others.
fn kept_and_dropped(is_dropped: [Bool], drops: Size) -> (List<Size>, List<Size>) {
  require drops <= is_dropped.size
  claim are_positions_with(is_dropped, false, result.0)
  claim are_positions_with(is_dropped, true, result.1)

  var kept = List<Size>(), dropped = List<Size>()
  kept.reserve(is_dropped.size - drops)
  dropped.reserve(drops)
  for at, flag in is_dropped {
    if flag { dropped.push(at) } else { kept.push(at) }
  }

  (kept, dropped)
}

// Whether these are the positions of just the items that have this flag, in order.
spec fn are_positions_with(is_dropped: [Bool], flag: Bool, positions: [Size]) -> Bool {
  count = if flag { count_dropped(is_dropped) } else { is_dropped.size - count_dropped(is_dropped) }
  positions == range_list(0, is_dropped.size).filter(at => is_dropped[at] == flag)
    and are_ascending(positions, is_dropped.size)
    and positions.size == count
    and every at, each in is_dropped { positions.has(at) == (each == flag) }
}
