// Lemmas that connect surpluses to ratios.
part of search

// The surplus of all the items that a choice keeps.
spec fn kept_surplus(items: [Item], marks: [Bool], goal: Goal, trial: Totals) -> Int {
  exact_surplus(kept_numerator(items, marks), kept_denominator(items, marks), goal, trial)
}

spec fn exact_surplus(numerator: Int, denominator: Int, goal: Goal, trial: Totals) -> Int {
  above = numerator * trial.denominator - denominator * trial.numerator
  if goal == :highest { above } else { -above }
}

// Whether `a` keeps more surplus than `b`, or keeps the same and wins the tie.
spec fn keeps_as_much(items: [Item], goal: Goal, trial: Totals, a: [Bool], b: [Bool]) -> Bool {
  lead = kept_surplus(items, a, goal, trial) - kept_surplus(items, b, goal, trial)
  lead > 0 or (lead == 0 and drops_earlier(a, b))
}

// Whatever surplus isn't dropped is kept.
proof fn surplus_is_shared(items: [Item], costs: [i128], marks: [Bool], goal: Goal, trial: Totals) {
  require costs.size == items.size
  require every at, item in items {
    costs[at] == exact_surplus(item.numerator, item.denominator, goal, trial)
  }

  decreases items.size
  claim kept_surplus(items, marks, goal, trial) + total_cost(costs, marks) == costs.sum()

  if items.size == 0 { return }
  last = items.size - 1
  surplus_is_shared(items[..last], costs[..last], marks, goal, trial)
  weight = Int(not is_marked(marks, last))
  prove kept_numerator(items, marks)
    == kept_numerator(items[..last], marks) + weight * items[last].numerator
  prove kept_denominator(items, marks)
    == kept_denominator(items[..last], marks) + weight * items[last].denominator
  prove total_cost(costs, marks) == total_cost(costs[..last], marks) + (1 - weight) * costs[last]
}

// Adding up the items at the kept positions gives the choice's totals.
pub proof fn kept_positions_add_up(items: [Item], marks: [Bool], kept: [Size]) {
  require marks.size == items.size
  require kept == range_list(0, marks.size).filter(at => marks[at] == false)
  claim kept.sum(at => items[at].numerator) == kept_numerator(items, marks)
  claim kept.sum(at => items[at].denominator) == kept_denominator(items, marks)

  first_kept_add_up(items, marks, items.size)
}

proof fn first_kept_add_up(items: [Item], marks: [Bool], size: Int) {
  require marks.size == items.size, 0 <= size <= items.size
  claim range_list(0, size).filter(at => marks[at] == false).sum(at => items[at].numerator)
    == range_list(0, size).sum(at => if is_marked(marks, at) { 0 } else { items[at].numerator })
  claim range_list(0, size).filter(at => marks[at] == false).sum(at => items[at].denominator)
    == range_list(0, size).sum(at => if is_marked(marks, at) { 0 } else { items[at].denominator })

  if size > 0 { first_kept_add_up(items, marks, size - 1) }
}

// If `best` has just the trial's ratio, then comparing surpluses with it is comparing ratios.
proof fn no_surplus_settles_it(
  items: [Item],
  goal: Goal,
  trial: Totals,
  best: [Bool],
  other: [Bool],
) {
  require kept_denominator(items, best) > 0, kept_surplus(items, best, goal, trial) == 0
  require keeps_as_much(items, goal, trial, best, other)
  claim is_preferred(items, goal, best, other)

  (numerator, denominator) = (kept_numerator(items, best), kept_denominator(items, best))
  (above, below) = (kept_numerator(items, other), kept_denominator(items, other))
  equal_fractions_compare_alike(
    numerator, denominator, trial.numerator, trial.denominator, above, below,
  )
}

// The ratio of the choice that's preferred to all others is the one that the table should show.
pub proof fn best_choice_has_extreme_ratio(
  items: [Item],
  limits: [Limit],
  goal: Goal,
  best: List<Bool>,
  ratio: Ratio,
) {
  require is_permitted(items, limits, best),
    kept_denominator(items, best) > 0,
    excess(items, best, ratio) == 0
  require every other: List<Bool> {
    if is_permitted(items, limits, other) and count_marked(other) == count_marked(best) {
      is_preferred(items, goal, best, other)
    }
  }

  claim is_extreme(items, limits, count_marked(best), goal, ratio)

  (numerator, denominator) = (kept_numerator(items, best), kept_denominator(items, best))
  prove every other: List<Bool> {
    if is_preferred(items, goal, best, other) {
      if goal == :highest {
        excess(items, other, ratio) <= 0
      } else {
        excess(items, other, ratio) >= 0
      }
    }
  } by {
    (above, below) = (kept_numerator(items, other), kept_denominator(items, other))
    equal_fractions_compare_alike(
      numerator, denominator, ratio.numerator, ratio.denominator, above, below,
    )
  }
}

// If a/b equals c/d, then x/y is on the same side of both.
proof fn equal_fractions_compare_alike(a: Int, b: Int, c: Int, d: Int, x: Int, y: Int) {
  require b > 0, d > 0, a * d == b * c
  claim (x * b < a * y) == (x * d < y * c) and (x * b > a * y) == (x * d > y * c)

  // The two differences are equal once each is multiplied by a positive number.
  prove (x * b - a * y) * d == (x * d - y * c) * b
}

// Whether a choice either doesn't beat the trial, or keeps a denominator that's within the ceiling.
spec fn is_under_if_better(
  items: [Item],
  marks: [Bool],
  goal: Goal,
  trial: Totals,
  ceiling: Int,
) -> Bool {
  kept_surplus(items, marks, goal, trial) <= 0 or kept_denominator(items, marks) <= ceiling
}

// A better ratio has more surplus over the trial for each unit of its denominator. So if it has no
// more surplus in all than `reached` does, its denominator is smaller.
proof fn better_keeps_less(
  items: [Item],
  marks: [Bool],
  goal: Goal,
  trial: Totals,
  reached: Totals,
) {
  require exact_surplus(reached.numerator, reached.denominator, goal, trial) > 0
  require kept_surplus(items, marks, goal, trial)
    <= exact_surplus(reached.numerator, reached.denominator, goal, trial)
  claim is_under_if_better(items, marks, goal, reached, reached.denominator - 1)

  gain = exact_surplus(reached.numerator, reached.denominator, goal, trial)
  prove kept_surplus(items, marks, goal, trial) * reached.denominator
    == gain * kept_denominator(items, marks)
      + kept_surplus(items, marks, goal, reached) * trial.denominator
}

proof fn dropping_lowers_totals(items: [Item], marks: [Bool], at: Int) {
  require marks.size == items.size, 0 <= at < items.size, not marks[at]

  spec more = marks.with_item_at(at, true)
  claim kept_numerator(items, more) == kept_numerator(items, marks) - items[at].numerator
  claim kept_denominator(items, more) == kept_denominator(items, marks) - items[at].denominator
}

// Whichever of the items are kept, their totals fit in Ints.
proof fn kept_totals_fit(items: [Item], marks: [Bool]) {
  require are_valid(items), marks.size == items.size
  claim -Int.max_value() <= kept_numerator(items, marks) <= Int.max_value()
  claim items.size - count_marked(marks) <= kept_denominator(items, marks) <= Int.max_value()

  kept_totals_are_bounded(items, marks)
}

proof fn kept_totals_are_bounded(items: [Item], marks: [Bool]) {
  require every item in items { item.denominator > 0 }
  decreases items.size
  claim max(kept_numerator(items, marks), -kept_numerator(items, marks))
    <= items.sum(item => max(item.numerator, -item.numerator))
  claim kept_denominator(items, marks) <= items.sum(item => item.denominator)

  if items.size > 0 { kept_totals_are_bounded(items[..items.size - 1], marks) }
}
