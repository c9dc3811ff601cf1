// Finds the best ratio by Dinkelbach's method.
//
// Kept items beat a trial ratio exactly when their surpluses over it add up to more than zero, and
// dropping the smallest surpluses makes that sum as large as it can be. So each round selects
// against the ratio that the last round reached, until one fails to beat it.
part proofs/search

import ./quotas { Quotas, total_cost }
import ./ratio { Ratio, Totals }
import ./request { CheckedItems, Goal, Item, Limit }
import ./rules {
  are_valid, count_marked, drops_earlier, excess, is_extreme, is_marked, is_permitted, is_preferred,
  kept_denominator, kept_numerator,
}

pub const no_guess = Totals { numerator: 0, denominator: 1 }

// Returns whether each item is dropped. A guess that's near the best ratio saves some rounds, but
// any guess gives the same answer.
pub fn best_drops(
  checked: CheckedItems,
  quotas: Quotas,
  count: Int,
  goal: Goal,
  guess: Totals,
) -> List<Bool> {
  proved require checked.items.size == quotas.size() and quotas.fewest <= count <= quotas.most
  proved require quotas.most < checked.items.size
  claim quotas.allows(count, result)
  claim every other: List<Bool> {
    if quotas.allows(count, other) { is_preferred(checked.items, goal, result, other) }
  }

  items = checked.items
  first = select(items, quotas, count, goal, guess)
  var trial = kept_totals(checked, first)
  spec var previous = first

  // A choice that beats the trial keeps a denominator of at most this, and it falls in every round.
  // Testing it changes no answer. It lets a caller's compiler see that the loop ends, since that
  // doesn't read our proofs.
  var ceiling = Int.max_value()
  loop {
    invariant quotas.allows(count, previous) and kept_surplus(items, previous, goal, trial) == 0
    invariant ceiling == Int.max_value() or every other: List<Bool> {
      if quotas.allows(count, other) { is_under_if_better(items, other, goal, trial, ceiling) }
    }

    decreases ceiling

    is_dropped = select(items, quotas, count, goal, trial)
    reached = kept_totals(checked, is_dropped)

    // The last round's choice has this ratio too, but only a selection against the best ratio sees
    // all of the ties, so this is the one to return.
    if reached.denominator > ceiling
        or surplus(reached.numerator, reached.denominator, goal, trial) <= 0 {
      // The last round's choice kept no surplus, and this one keeps no less, so it keeps just none.
      prove keeps_as_much(items, goal, trial, is_dropped, previous)
      prove every other: List<Bool> {
        if quotas.allows(count, other) { is_preferred(items, goal, is_dropped, other) }
      } by {
        no_surplus_settles_it(items, goal, trial, is_dropped, other)
      }

      return is_dropped
    }

    ceiling = reached.denominator - 1
    prove every other: List<Bool> {
      if quotas.allows(count, other) { is_under_if_better(items, other, goal, reached, ceiling) }
    } by {
      better_keeps_less(items, other, goal, trial, reached)
    }

    trial = reached
    spec previous = is_dropped
  }
}

// With a `proved require` here, a caller that says `must not panic` couldn't prove the sums.
// allow(slow-guard): It goes through the same list anyway.
pub fn kept_totals(checked: CheckedItems, is_dropped: [Bool]) -> Totals {
  require is_dropped.size == checked.items.size and is_dropped.has(false)
  claim result.numerator == kept_numerator(checked.items, is_dropped)
  claim result.denominator == kept_denominator(checked.items, is_dropped)

  items = checked.items
  var numerator = 0, denominator = 0
  for at, item in items {
    invariant numerator == kept_numerator(items[..at], is_dropped)
    invariant denominator == kept_denominator(items[..at], is_dropped)
    invariant max(numerator, -numerator)
      <= items[..at].sum(each => max(each.numerator, -each.numerator))
    invariant at - count_marked(is_dropped[..at])
      <= denominator
      <= items[..at].sum(each => each.denominator)

    if not is_dropped[at] {
      numerator += item.numerator
      denominator += item.denominator
    }
  }

  Totals { numerator, denominator }
}

// Drops the items that have the least surplus over the trial ratio.
fn select(items: [Item], quotas: Quotas, count: Int, goal: Goal, trial: Totals) -> List<Bool> {
  proved require items.size == quotas.size() and quotas.fewest <= count <= quotas.most
  claim quotas.allows(count, result)
  claim if count < items.size { result.has(false) }
  claim every other: List<Bool> {
    if quotas.allows(count, other) { keeps_as_much(items, goal, trial, result, other) }
  }

  costs = items.map(item => surplus(item.numerator, item.denominator, goal, trial))
  is_dropped = quotas.cheapest(costs, count)
  prove every other: List<Bool> {
    if quotas.allows(count, other) { keeps_as_much(items, goal, trial, is_dropped, other) }
  } by {
    surplus_is_shared(items, costs, is_dropped, goal, trial)
    surplus_is_shared(items, costs, other, goal, trial)
  }

  is_dropped
}

// How far a numerator is past what the trial ratio would give for its denominator, in the goal's
// direction. It's multiplied by the trial's denominator, which makes it a whole number.
fn surplus(numerator: Int, denominator: Int, goal: Goal, trial: Totals) -> i128 {
  claim result == exact_surplus(numerator, denominator, goal, trial)

  goal.sign * (i128(numerator) * trial.denominator - i128(denominator) * trial.numerator)
}
