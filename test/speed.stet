// Times the calls that have little to choose from a long list. The clock is this thread's CPU time,
// so other scripts that run beside this one don't count against it.
import bestratio { Goal, Item, Limit, Range, Weight }
import random
import unix
import ./confirming { Wrong, confirm }

fn cpu_time() -> Duration {
  Duration.from_ms(unix.Process.read_clock(:thread) / 1_000_000)
}

fn within_time<T>(allowed: Duration, what: Str, call: fn() -> T fails bestratio.Refusal) -> T {
  start = cpu_time()
  answer = call()
  took = cpu_time() - start
  if took > allowed {
    fail Wrong { message: "{what} took {took}, and is allowed {allowed}" }
  }

  answer
}

fn long_list(size: Size, categories: Int) -> List<Item> {
  List.filled_by(size, i => {
    Item { numerator: i % 97, denominator: 100 + i % 89, category: "{i % categories}" }
  })
}

fn even_weights(count: Size) -> List<Weight> {
  List.filled_by(count, n => Weight { category: "{n}", weight: 1 })
}

fn confirm_one_kept_in_each() {
  items = long_list(10_000, 10)
  choice = within_time(2s, "keeping one item in each category", () => {
    bestratio.choose_weighted(items, even_weights(10), 9990)
  })

  confirm("{choice.grade}" == "99730171/106110600", "the grade with one item in each category")
}

fn confirm_one_category() {
  items = long_list(60_000, 1)
  choice = within_time(2s, "dropping half of one category", () => {
    bestratio.choose_weighted(items, even_weights(1), 30_000)
  })

  confirm("{choice.grade}" == "1056513/2054533", "the grade of one category")
  confirm(choice.dropped == bestratio.choose(items, 30_000).dropped, "the drops from one category")
}

// Any category could take all of these drops, so it needs a search for each number of them, as its
// own table would. Sharing them out shouldn't cost much more than those searches.
fn confirm_open_sharing() {
  items = long_list(100_000, 10)
  start = cpu_time()
  own = items.filter(item => item.category == "0")
  _ = bestratio.ranges(own, [Limit { category: "0", at_most: 1000 }])
  searches = (cpu_time() - start) * 10 / 2  // There are ten categories, but only one goal.

  choice = within_time(searches * 3, "sharing 1,000 drops", () => {
    bestratio.choose_weighted(items, even_weights(10), 1000)
  })

  numerator = "1073970466754415672343259919080020065028988862173342639621"
  denominator = "3182791678157402018526964307180363975740885108966573168500"
  confirm("{choice.grade}" == "{numerator}/{denominator}", "the grade after 1,000 drops")
}

// A course of 20,000 items, some of them missed or protected. `first_share` in 1,000 of them are
// put in the first category, and the rest in any.
fn drawn_course(edit rng: random.Rng, categories: Size, first_share: Int) -> List<Item> {
  var items = List<Item>()
  for at in 0..20_000 {
    (kind, possible) = (rng.below(20), 1 + rng.below(100))
    category = if at < categories {
      at
    } else if rng.below(1000) < first_share {
      0
    } else {
      rng.below(categories)
    }

    items.push(Item {
      numerator: rng.below(possible + 1),
      denominator: possible,
      category: "{category}",
      is_protected: kind == 0,
      is_missed: kind == 1 and at >= categories,
    })
  }

  items
}

// The refusals tell the fewest and the most drops that are permitted.
fn nearest_permitted(items: [Item], weights: [Weight], limits: [Limit], drops: Int) -> Int {
  _ = bestratio.choose_weighted(items, weights, drops, limits) catch refusal {
    if refusal is :too_few_drops(nearest) | :too_many_drops(nearest) { return nearest }
    fail refusal
  }

  drops
}

// However many the drops are, a choice is quick if each category's share of them is nearly settled.
// That's so near the fewest drops, near the most, and if only one category has many to give.
fn confirm_narrow_sharing() {
  var rng = random.new(1)
  for round in 0..24 {
    weights = even_weights(1 + rng.below(10))
    shape = round % 4
    items = drawn_course(edit rng, weights.size, if shape == 0 { 999 } else { 0 })
    limits = weights[1..].filter(_ => shape == 1).map(each => {
      Limit { category: each.category, at_least: 1500, at_most: 1503 }
    })

    fewest = nearest_permitted(items, weights, limits, -1)
    most = nearest_permitted(items, weights, limits, items.size)
    drops = match shape {
      2 => most - rng.below(20)
      3 => fewest + rng.below(20)
      else => fewest + rng.below(most - fewest + 1)
    }

    goal = Goal.all[rng.below(2)]
    choice = within_time(2s, "sharing {drops} drops in round {round}", () => {
      bestratio.choose_weighted(items, weights, drops, limits, goal)
    })

    confirm(choice.dropped.size == drops, "the number of drops in round {round}")
  }
}

// Checks the first and last number of drops, and the row that's 500 after the first.
fn confirm_settled_table(what: Str, settle: fn(Item) -> Item, expected: Str) {
  all = long_list(100_000, 1)
  items = List.filled_by(all.size, at => if at % 100 == 0 { all[at] } else { settle(all[at]) })
  rows = within_time(2s, "the table with {what} items", () => bestratio.ranges(items))
  (first, middle, last) = (rows[0], rows[500], rows[rows.size - 1])
  shown = "{first.drops} to {last.drops}, {middle.drops}: {middle.lowest} to {middle.highest}"
  confirm(shown == expected, "the table with {what} items")
}

// The ways that an item's fate can be settled before any search.
type Fate = missed | protected | limit_keeps_it | limit_drops_it

// However many of a table's items are settled, and however, it's as quick as that of the others.
// It's also the same as theirs, once the settled items that are kept are added up into one.
fn confirm_any_settled_items() {
  var rng = random.new(2)
  for round in 0..8 {
    fates = if round < 4 { [Fate.all[round]].list() } else { Fate.all.list() }
    var items = List<Item>(), open = List<Item>(), dropped = 0
    var kept = Item { numerator: 0, denominator: 0, is_protected: true }
    for _ in 0..200_000 {
      item = Item { numerator: rng.below(120) - 20, denominator: 1 + rng.below(100) }
      if rng.below(400) == 0 {
        items.push(item)
        open.push(item)
        continue
      }

      fate = fates[rng.below(fates.size)]
      items.push(Item {
        ..item,
        category: fate.name,
        is_missed: fate == :missed,
        is_protected: fate == :protected,
      })

      if fate is :missed | :limit_drops_it {
        dropped += 1
      } else {
        kept.numerator += item.numerator
        kept.denominator += item.denominator
      }
    }

    forced = items.count(item => item.category == Fate.limit_drops_it.name)
    limits = [
      Limit { category: Fate.limit_keeps_it.name, at_most: 0 },
      Limit { category: Fate.limit_drops_it.name, at_least: forced },
    ]

    rows = within_time(2s, "the table of round {round}", () => bestratio.ranges(items, limits))
    if kept.denominator > 0 { open.push(kept) }
    by_hand = bestratio.ranges(open).map(row => Range { ..row, drops: row.drops + dropped })
    confirm(rows == by_hand, "the table of round {round}")
  }
}

fn main() {
  confirm_any_settled_items()
  confirm_settled_table(
    "missed",
    item => Item { ..item, is_missed: true },
    "99000 to 99999, 99500: 11834/71957 to 791/1565",
  )
  confirm_settled_table(
    "protected",
    item => Item { ..item, is_protected: true },
    "0 to 1000, 500: 794009/2388088 to 4787444/14325581",
  )

  confirm_narrow_sharing()
  confirm_one_kept_in_each()
  confirm_one_category()
  confirm_open_sharing()
}
