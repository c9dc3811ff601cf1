// Runs the package on inputs that are far too long for the model, with totals near their limit.
import bestratio { Choice, Goal, Item, Limit, Weight, WeightedRange }
import random
import ./confirming { confirm }

const categories = 1000

fn random_items(size: Size) -> List<Item> {
  largest = Int.max_value() / size
  var rng = random.new(1), items = List<Item>()
  for _ in 0..size {
    items.push(Item {
      numerator: rng.below(largest) - largest / 4,
      denominator: 1 + rng.below(largest),
      category: "{rng.below(categories)}",
      is_protected: rng.below(20) == 0,
    })
  }

  items
}

// How much keeping the item pulls the choice's ratio toward the goal.
fn pull(item: Item, choice: Choice, goal: Goal) -> i128 {
  up = i128(item.numerator) * choice.denominator - i128(item.denominator) * choice.numerator
  if goal == :highest { up } else { -up }
}

// If no permitted swap of a dropped item for a kept one helps, then no other choice does.
fn confirm_best(items: [Item], drops: Int, limit: Int, goal: Goal) {
  limits = List.filled_by(categories, n => Limit { category: "{n}", at_most: limit })
  choice = bestratio.choose(items, drops, limits, goal)
  confirm(choice.dropped.size == drops and choice.kept.size == items.size - drops, "the counts")
  confirm(choice.numerator == choice.kept.sum(at => items[at].numerator), "the numerator")
  confirm(choice.denominator == choice.kept.sum(at => items[at].denominator), "the denominator")
  confirm(not choice.dropped.any(at => items[at].is_protected), "a protected item")

  var counts = Map<Text, Int>(), strongest = Map<Text, i128>()
  for at in choice.dropped {
    counts.increment(items[at].category)
    edit top = strongest.get_or_insert(items[at].category, i128.min_value())
    top = max(top, pull(items[at], choice, goal))
  }

  confirm(counts.all((_, count) => count <= limit), "a limit")
  overall = strongest.values().max() else i128.min_value()
  for at in choice.kept {
    item = items[at]
    rival = if counts.get(item.category) == limit { strongest[item.category] } else { overall }
    confirm(item.is_protected or pull(item, choice, goal) >= rival, "the ratio")
  }
}

fn confirm_table(items: [Item]) {
  rows = bestratio.ranges(items)
  confirm(rows.size == items.count(item => not item.is_protected) + 1, "the number of rows")
  for drops in 0..rows.size by 97 {
    confirm(rows[drops].lowest == bestratio.choose(items, drops, goal: :lowest).ratio, "a lowest")
    confirm(rows[drops].highest == bestratio.choose(items, drops).ratio, "a highest")
  }
}

fn in_categories(items: [Item], count: Int) -> List<Item> {
  List.filled_by(items.size, at => Item { ..items[at], category: "{at % count}" })
}

// Together these are far more than an Int holds.
fn heavy_weights(count: Size) -> List<Weight> {
  List.filled_by(count, n => Weight { category: "{n}", weight: Int.max_value() - n })
}

// The table has to agree with the choices, whichever order the weights come in.
fn confirm_weighted_table(items: [Item], count: Size) {
  (course, weights) = (in_categories(items, count), heavy_weights(count))
  rows = bestratio.ranges_weighted(course, weights)
  for drops in 0..rows.size by rows.size / 4 {
    for goal in Goal.all {
      choice = bestratio.choose_weighted(course, weights, drops, goal: goal)
      end = if goal == :highest { rows[drops].highest } else { rows[drops].lowest }
      confirm(choice.grade == end and choice.dropped.size == drops, "a weighted row")
      reversed = bestratio.choose_weighted(course, weights.reversed(), drops, goal: goal)
      confirm(reversed.dropped == choice.dropped and reversed.grade == end, "reversed weights")
    }
  }
}

// With only one category, the grade is the ratio.
fn confirm_one_category(items: [Item], drops: Int) {
  plain = bestratio.choose(items, drops)
  weighted = bestratio.choose_weighted(in_categories(items, 1), heavy_weights(1), drops)
  confirm(weighted.dropped == plain.dropped, "the drops from one category")
  confirm("{weighted.grade}" == "{plain.ratio}", "the grade of one category")
}

fn confirm_weighted_ties(size: Size, drops: Int) {
  items = in_categories(List.filled(size, Item { numerator: 1, denominator: 2 }), 10)
  choice = bestratio.choose_weighted(items, heavy_weights(10).reversed(), drops)
  confirm(choice.dropped == List.filled_by(drops, at => Size(at)), "a long run of ties")
}

fn with_misses(items: [Item]) -> List<Item> {
  List.filled_by(items.size, at => Item {
    ..items[at],
    is_missed: at % 7 == 0 and not items[at].is_protected,
  })
}

// Marking items as missed has to match taking them out by hand, and lowering the number of drops
// and the limits to match.
fn confirm_missed(items: [Item], spare: Int, limit: Int) {
  others = List.filled_by(items.size, at => at).filter(at => not items[at].is_missed)
  var missed = Map<Text, Int>()
  for item in items {
    if item.is_missed { missed.increment(item.category) }
  }

  limits = missed.map((category, _) => Limit { category, at_most: limit })
  lowered = missed.map((category, count) => Limit { category, at_most: limit - count })
  marked = bestratio.choose(items, items.size - others.size + spare, limits)
  by_hand = bestratio.choose(others.map(at => items[at]), spare, lowered)
  confirm(
    marked.kept == by_hand.kept.map(at => Size(others[at])),
    "the items kept besides the missed",
  )
  confirm(marked.ratio == by_hand.ratio, "the ratio without the missed items")
}

fn confirm_weighted_missed(items: [Item], count: Size) {
  (course, weights) = (in_categories(items, count), heavy_weights(count))
  marked = bestratio.ranges_weighted(course, weights)
  by_hand = bestratio.ranges_weighted(course.filter(item => not item.is_missed), weights)
  missed = course.count(item => item.is_missed)
  shifted = by_hand.map(row => WeightedRange { ..row, drops: row.drops + missed })
  confirm(marked == shifted, "the weighted table without the missed items")
}

fn main() {
  items = random_items(1_000_000)
  for goal in Goal.all { confirm_best(items, 400_000, 410, goal) }
  confirm_table(random_items(2000))

  confirm_weighted_table(random_items(300), 10)
  confirm_weighted_table(random_items(300), 100)
  confirm_weighted_table(random_items(1000), 10)
  confirm_one_category(random_items(200_000), 3)
  confirm_weighted_ties(1000, 990)

  confirm_missed(with_misses(items), 260_000, 410)
  confirm_weighted_missed(with_misses(random_items(1000)), 10)
}
