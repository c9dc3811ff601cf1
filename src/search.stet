// Finds the best ratio by Dinkelbach's method.
//
// Kept items beat a trial ratio exactly when their surpluses over it add up to more than zero, and
// dropping the smallest surpluses makes that sum as large as it can be. So each round selects
// against the ratio that the last round reached, until one fails to beat it.
part proofs/search

import ./checks { CheckedItems }
import ./quotas { Quotas, total_cost }
import ./ratio { Ratio, Totals }
import ./request { Goal, Item, Limit }
import ./rules {
  are_valid, count_dropped, drops_earlier, excess, is_extreme, drops_item, is_permitted,
  is_preferred, kept_denominator, kept_numerator,
}

pub const no_guess = Totals { numerator: 0, denominator: 1 }

// What every search of the same items and quotas starts from. A round then only goes through the
// items that are open to choice.
pub type Search {
  pub readonly items: [Item],
  pub readonly quotas: read Quotas,
  // The totals while all of the open items are kept.
  start: Totals,
}
  claim are_valid(@items) and @items.size == @quotas.size() and @quotas.most < @items.size
  claim are_totals(@items, @quotas.forced, @start)

// The open items that are dropped, and the totals of all that are kept.
pub data Selection { picks: List<Size>, totals: Totals }

pub fn Search.new(checked: CheckedItems, quotas: Quotas) -> Search {
  proved require checked.items.size == quotas.size() and quotas.most < checked.items.size
  claim result.items == checked.items and result.quotas == quotas

  proof quotas.forced_keep_an_item()
  Search { items: checked.items, quotas, start: kept_totals(checked, quotas.forced) }
}

// A guess that's near the best ratio saves some rounds, but any guess gives the same answer.
pub fn Search.best(self, count: Int, goal: Goal, guess: Totals) -> Selection {
  proved require @quotas.fewest <= count <= @quotas.most
  claim @is_selection(count, result)
  claim every other: List<Bool> {
    if @quotas.allows(count, other) {
      is_preferred(@items, goal, @quotas.flags_for(result.picks), other)
    }
  }

  spec items = @items
  spec quotas = @quotas
  first = @select(count, goal, guess)
  var trial = first.totals
  spec var previous = quotas.flags_for(first.picks)

  // A choice that beats the trial keeps a denominator of at most this, and it falls in every round.
  // Testing it changes no answer. It lets a caller's compiler see that the loop ends, since that
  // doesn't read our proofs.
  var ceiling = Int.max_value()
  loop {
    invariant quotas.allows(count, previous) and kept_surplus(items, previous, goal, trial) == 0
    invariant ceiling == Int.max_value() or every other: List<Bool> {
      if quotas.allows(count, other) { is_under_if_better(items, other, goal, trial, ceiling) }
    }

    decreases ceiling

    selection = @select(count, goal, trial)
    reached = selection.totals
    spec is_dropped = quotas.flags_for(selection.picks)

    // The last round's choice has this ratio too, but only a selection against the best ratio sees
    // all of the ties, so this is the one to return.
    if reached.denominator > ceiling
        or surplus(reached.numerator, reached.denominator, goal, trial) <= 0 {
      // The last round's choice kept no surplus, and this one keeps no less, so it keeps just none.
      prove keeps_as_much(items, goal, trial, is_dropped, previous)
      prove every other: List<Bool> {
        if quotas.allows(count, other) { is_preferred(items, goal, is_dropped, other) }
      } by {
        no_surplus_settles_it(items, goal, trial, is_dropped, other)
      }

      return selection
    }

    ceiling = reached.denominator - 1
    prove every other: List<Bool> {
      if quotas.allows(count, other) { is_under_if_better(items, other, goal, reached, ceiling) }
    } by {
      better_keeps_less(items, other, goal, trial, reached)
    }

    trial = reached
    spec previous = is_dropped
  }
}

// With a `proved require` here, a caller that says `must not panic` couldn't prove the sums.
// allow(slow-guard): It goes through the same list anyway.
pub fn kept_totals(checked: CheckedItems, is_dropped: [Bool]) -> Totals {
  require is_dropped.size == checked.items.size and is_dropped.has(false)
  claim result.numerator == kept_numerator(checked.items, is_dropped)
  claim result.denominator == kept_denominator(checked.items, is_dropped)

  items = checked.items
  var numerator = 0, denominator = 0
  for at, item in items {
    invariant numerator == kept_numerator(items[..at], is_dropped)
    invariant denominator == kept_denominator(items[..at], is_dropped)
    invariant max(numerator, -numerator)
      <= items[..at].sum(each => max(each.numerator, -each.numerator))
    invariant at - count_dropped(is_dropped[..at])
      <= denominator
      <= items[..at].sum(each => each.denominator)

    if not is_dropped[at] {
      numerator += item.numerator
      denominator += item.denominator
    }
  }

  Totals { numerator, denominator }
}

// Drops the items that have the least surplus over the trial ratio.
fn Search.select(self, count: Int, goal: Goal, trial: Totals) -> Selection {
  proved require @quotas.fewest <= count <= @quotas.most
  claim @is_selection(count, result)
  claim every other: List<Bool> {
    if @quotas.allows(count, other) {
      keeps_as_much(@items, goal, trial, @quotas.flags_for(result.picks), other)
    }
  }

  picks =
    @quotas.cheapest(@items, count, item => surplus(item.numerator, item.denominator, goal, trial))
  spec costs = @items.map(item => surplus(item.numerator, item.denominator, goal, trial))
  spec is_dropped = @quotas.flags_for(picks)
  prove every other: List<Bool> {
    if @quotas.allows(count, other) { keeps_as_much(@items, goal, trial, is_dropped, other) }
  } by {
    surplus_is_shared(@items, costs, is_dropped, goal, trial)
    surplus_is_shared(@items, costs, other, goal, trial)
  }

  var numerator = @start.numerator, denominator = @start.denominator
  for index, at in picks {
    invariant numerator == kept_numerator(@items, @quotas.flags_for(picks[..index]))
    invariant denominator == kept_denominator(@items, @quotas.flags_for(picks[..index]))

    proof dropping_lowers_totals(@items, @quotas.flags_for(picks[..index]), at)
    proof kept_totals_fit(@items, @quotas.flags_for(picks[..index + 1]))
    numerator -= @items[at].numerator
    denominator -= @items[at].denominator
  }

  proof kept_totals_fit(@items, is_dropped)
  Selection { picks, totals: Totals { numerator, denominator } }
}

// How far a numerator is past what the trial ratio would give for its denominator, in the goal's
// direction. It's multiplied by the trial's denominator, which makes it a whole number.
fn surplus(numerator: Int, denominator: Int, goal: Goal, trial: Totals) -> i128 {
  claim result == exact_surplus(numerator, denominator, goal, trial)

  goal.sign * (i128(numerator) * trial.denominator - i128(denominator) * trial.numerator)
}

pub spec fn are_totals(items: [Item], is_dropped: [Bool], totals: Totals) -> Bool {
  totals.numerator == kept_numerator(items, is_dropped)
    and totals.denominator == kept_denominator(items, is_dropped)
}

// Whether the quotas allow a selection with this many drops in all, and it has its true totals.
pub spec fn Search.is_selection(self, count: Int, selection: Selection) -> Bool {
  is_dropped = @quotas.flags_for(selection.picks)
  (every at in selection.picks { at < @items.size })
    and @quotas.allows(count, is_dropped)
    and are_totals(@items, is_dropped, selection.totals)
}
