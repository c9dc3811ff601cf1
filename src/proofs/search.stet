// Lemmas that connect surpluses to ratios.
part of search

// The surplus of all the items that a choice keeps.
spec fn kept_surplus(items: [Item], is_dropped: [Bool], goal: Goal, trial: Totals) -> Int {
  exact_surplus(kept_numerator(items, is_dropped), kept_denominator(items, is_dropped), goal, trial)
}

spec fn exact_surplus(numerator: Int, denominator: Int, goal: Goal, trial: Totals) -> Int {
  above = numerator * trial.denominator - denominator * trial.numerator
  if goal == :highest { above } else { -above }
}

// Whether `a` keeps more surplus than `b`, or keeps the same and wins the tie.
spec fn keeps_as_much(items: [Item], goal: Goal, trial: Totals, a: [Bool], b: [Bool]) -> Bool {
  lead = kept_surplus(items, a, goal, trial) - kept_surplus(items, b, goal, trial)
  lead > 0 or (lead == 0 and drops_earlier(a, b))
}

// Whatever surplus isn't dropped is kept.
proof fn surplus_is_shared(
  items: [Item],
  costs: [i128],
  is_dropped: [Bool],
  goal: Goal,
  trial: Totals,
) {
  require costs.size == items.size
  require every at, item in items {
    costs[at] == exact_surplus(item.numerator, item.denominator, goal, trial)
  }

  decreases items.size
  claim kept_surplus(items, is_dropped, goal, trial) + total_cost(costs, is_dropped) == costs.sum()

  if items.size == 0 { return }
  last = items.size - 1
  surplus_is_shared(items[..last], costs[..last], is_dropped, goal, trial)
  weight = Int(not drops_item(is_dropped, last))
  prove kept_numerator(items, is_dropped)
    == kept_numerator(items[..last], is_dropped) + weight * items[last].numerator
  prove kept_denominator(items, is_dropped)
    == kept_denominator(items[..last], is_dropped) + weight * items[last].denominator
  prove total_cost(costs, is_dropped)
    == total_cost(costs[..last], is_dropped) + (1 - weight) * costs[last]
}

// Adding up the items at the kept positions gives the choice's totals.
pub proof fn kept_positions_add_up(items: [Item], is_dropped: [Bool], kept: [Size]) {
  require is_dropped.size == items.size
  require kept == range_list(0, is_dropped.size).filter(at => is_dropped[at] == false)
  claim kept.sum(at => items[at].numerator) == kept_numerator(items, is_dropped)
  claim kept.sum(at => items[at].denominator) == kept_denominator(items, is_dropped)

  first_kept_add_up(items, is_dropped, items.size)
}

proof fn first_kept_add_up(items: [Item], is_dropped: [Bool], size: Int) {
  require is_dropped.size == items.size, 0 <= size <= items.size
  claim range_list(0, size).filter(at => is_dropped[at] == false).sum(at => items[at].numerator)
    == range_list(0, size)
      .sum(at => if drops_item(is_dropped, at) { 0 } else { items[at].numerator })
  claim range_list(0, size).filter(at => is_dropped[at] == false).sum(at => items[at].denominator)
    == range_list(0, size)
      .sum(at => if drops_item(is_dropped, at) { 0 } else { items[at].denominator })

  if size > 0 { first_kept_add_up(items, is_dropped, size - 1) }
}

// If `best` has just the trial's ratio, then comparing surpluses with it is comparing ratios.
proof fn no_surplus_settles_it(
  items: [Item],
  goal: Goal,
  trial: Totals,
  best: [Bool],
  other: [Bool],
) {
  require kept_denominator(items, best) > 0, kept_surplus(items, best, goal, trial) == 0
  require keeps_as_much(items, goal, trial, best, other)
  claim is_preferred(items, goal, best, other)

  (numerator, denominator) = (kept_numerator(items, best), kept_denominator(items, best))
  (above, below) = (kept_numerator(items, other), kept_denominator(items, other))
  equal_fractions_compare_alike(
    numerator, denominator, trial.numerator, trial.denominator, above, below,
  )
}

// The ratio of the choice that's preferred to all others is the one that the table should show.
pub proof fn best_choice_has_extreme_ratio(
  items: [Item],
  limits: [Limit],
  goal: Goal,
  best: List<Bool>,
  ratio: Ratio,
) {
  require is_permitted(items, limits, best),
    kept_denominator(items, best) > 0,
    excess(items, best, ratio) == 0
  require every other: List<Bool> {
    if is_permitted(items, limits, other) and count_dropped(other) == count_dropped(best) {
      is_preferred(items, goal, best, other)
    }
  }

  claim is_extreme(items, limits, count_dropped(best), goal, ratio)

  (numerator, denominator) = (kept_numerator(items, best), kept_denominator(items, best))
  prove every other: List<Bool> {
    if is_preferred(items, goal, best, other) {
      if goal == :highest {
        excess(items, other, ratio) <= 0
      } else {
        excess(items, other, ratio) >= 0
      }
    }
  } by {
    (above, below) = (kept_numerator(items, other), kept_denominator(items, other))
    equal_fractions_compare_alike(
      numerator, denominator, ratio.numerator, ratio.denominator, above, below,
    )
  }
}

// If a/b equals c/d, then x/y is on the same side of both.
proof fn equal_fractions_compare_alike(a: Int, b: Int, c: Int, d: Int, x: Int, y: Int) {
  require b > 0, d > 0, a * d == b * c
  claim (x * b < a * y) == (x * d < y * c) and (x * b > a * y) == (x * d > y * c)

  // The two differences are equal once each is multiplied by a positive number.
  prove (x * b - a * y) * d == (x * d - y * c) * b
}

// Whether a choice either doesn't beat the trial, or keeps a denominator that's within the ceiling.
spec fn is_under_if_better(
  items: [Item],
  is_dropped: [Bool],
  goal: Goal,
  trial: Totals,
  ceiling: Int,
) -> Bool {
  kept_surplus(items, is_dropped, goal, trial) <= 0
    or kept_denominator(items, is_dropped) <= ceiling
}

// A better ratio has more surplus over the trial for each unit of its denominator. So if it has no
// more surplus in all than `reached` does, its denominator is smaller.
proof fn better_keeps_less(
  items: [Item],
  is_dropped: [Bool],
  goal: Goal,
  trial: Totals,
  reached: Totals,
) {
  require exact_surplus(reached.numerator, reached.denominator, goal, trial) > 0
  require kept_surplus(items, is_dropped, goal, trial)
    <= exact_surplus(reached.numerator, reached.denominator, goal, trial)
  claim is_under_if_better(items, is_dropped, goal, reached, reached.denominator - 1)

  gain = exact_surplus(reached.numerator, reached.denominator, goal, trial)
  prove kept_surplus(items, is_dropped, goal, trial) * reached.denominator
    == gain * kept_denominator(items, is_dropped)
      + kept_surplus(items, is_dropped, goal, reached) * trial.denominator
}

proof fn dropping_lowers_totals(items: [Item], is_dropped: [Bool], at: Int) {
  require is_dropped.size == items.size, 0 <= at < items.size, not is_dropped[at]

  spec more = is_dropped.with_item_at(at, true)
  claim kept_numerator(items, more) == kept_numerator(items, is_dropped) - items[at].numerator
  claim kept_denominator(items, more) == kept_denominator(items, is_dropped) - items[at].denominator
}

// Whichever of the items are kept, their totals fit in Ints.
proof fn kept_totals_fit(items: [Item], is_dropped: [Bool]) {
  require are_valid(items), is_dropped.size == items.size
  claim -Int.max_value() <= kept_numerator(items, is_dropped) <= Int.max_value()
  claim items.size - count_dropped(is_dropped)
    <= kept_denominator(items, is_dropped)
    <= Int.max_value()

  kept_totals_are_bounded(items, is_dropped)
}

proof fn kept_totals_are_bounded(items: [Item], is_dropped: [Bool]) {
  require every item in items { item.denominator > 0 }
  decreases items.size
  claim max(kept_numerator(items, is_dropped), -kept_numerator(items, is_dropped))
    <= items.sum(item => max(item.numerator, -item.numerator))
  claim kept_denominator(items, is_dropped) <= items.sum(item => item.denominator)

  if items.size > 0 { kept_totals_are_bounded(items[..items.size - 1], is_dropped) }
}
