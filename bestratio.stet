// Chooses which items to drop so that the ratio of two totals is as high or as low as possible.

pub module

import ./src/quotas { Quotas }
import ./src/ratio
import ./src/request
import ./src/search

pub type Item = request.Item
pub type Limit = request.Limit
pub type Goal = request.Goal
pub type Refusal = request.Refusal
pub type Ratio = ratio.Ratio

pub data Choice {
  // Positions in the list of items, counted from 0, in ascending order.
  kept: List<Size>,
  dropped: List<Size>,
  // The totals of the kept items, and the same fraction in lowest terms.
  numerator: Int,
  denominator: Int,
  ratio: Ratio,
}

// The two ends of what can be reached with one number of drops.
pub data Range { drops: Size, lowest: Ratio, highest: Ratio }

// Drops exactly `drops` of the items, so that the ratio of the others is the best for the goal.
// Where equally good choices first differ, the result is the one that drops that item.
pub fn choose(items: [Item], drops: Int, limits: [Limit] = [], goal: Goal = :highest) -> Choice
    fails Refusal {
  request.check_items(items)
  quotas = Quotas.new(items, limits)
  if drops < quotas.fewest { fail :too_few_drops(quotas.fewest) }
  if drops > quotas.most { fail :too_many_drops(quotas.most) }

  is_dropped = search.best_drops(items, quotas, drops, goal, search.no_guess)
  totals = search.kept_totals(items, is_dropped)
  Choice {
    kept: positions_of(is_dropped, false),
    dropped: positions_of(is_dropped, true),
    numerator: totals.numerator,
    denominator: totals.denominator,
    ratio: totals.ratio(),
  }
}

// Returns a row for each number of drops that's permitted, from the fewest to the most. Each row
// takes about as long as a call of `choose`.
pub fn ranges(items: [Item], limits: [Limit] = []) -> List<Range> fails Refusal {
  request.check_items(items)
  quotas = Quotas.new(items, limits)

  // One more drop seldom moves a ratio far, so each search starts from the row before.
  var rows = List<Range>(), low = search.no_guess, high = search.no_guess
  for drops in quotas.fewest..quotas.most + 1 {
    low = search.kept_totals(items, search.best_drops(items, quotas, drops, :lowest, low))
    high = search.kept_totals(items, search.best_drops(items, quotas, drops, :highest, high))
    rows.push(Range { drops, lowest: low.ratio(), highest: high.ratio() })
  }

  rows
}

fn positions_of(marks: [Bool], wanted: Bool) -> List<Size> {
  var positions = List<Size>()
  for at, mark in marks {
    if mark == wanted { positions.push(at) }
  }

  positions
}
