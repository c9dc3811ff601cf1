// What a caller asks for, and the reasons that it can be refused.
import ./rules {
  are_valid, is_first_fault, is_first_miscapitalized, is_miscapitalized, is_first_protected_miss,
  missed_in, misses_protected,
}

// The numerator may be any whole number. The denominator has to be positive.
pub data Item {
  numerator: Int,
  denominator: Int,
  category: Text = "",
  // A protected item is always kept, and a missed one always takes one of the drops.
  is_protected: Bool = false,
  is_missed: Bool = false,
}

// How many of the items in one category are to be dropped.
pub data Limit { category: Text, at_least: Int = 0, at_most: Int? = none }

// How much one category counts toward a weighted grade. The weight has to be positive.
pub data Weight { category: Text, weight: Int }

// The highest ratio of some items is the lowest once their numerators are negated, so one search
// serves both goals.
pub table Goal | sign: Int {
  highest      | 1
  lowest       | -1
}

pub type Refusal =
  | denominator_not_positive(Size)  // This holds the item's position.
  | totals_too_large
  | weight_not_positive(Text)  // This and the next hold the category.
  | repeated_weight(Text)
  | no_weight(Size)       // This holds the item's position.
  | repeated_limit(Text)  // This and the next hold the limit's category.
  | miscapitalized_limit(Text)
  | missed_but_protected(Size)  // This holds the item's position.
  | category_all_missed(Text)   // This and the next hold the category.
  | limit_cannot_be_met(Text)
  | nothing_to_keep
  | too_few_drops(Int)   // This holds the fewest that are permitted.
  | too_many_drops(Int)  // This holds the most that are permitted.

pub Refusal is Shown {
  fn text(self) -> Text {
    match self {
      :denominator_not_positive(at) => "the denominator of the item at position {at} isn't positive"
      :totals_too_large =>
        "the denominators, or the numerators without their signs, add up to more than 2^63 - 1"
      :weight_not_positive(category) => "the weight of the category \"{category}\" is not positive"
      :repeated_weight(category) => "the category \"{category}\" has more than one weight"
      :no_weight(at) => "the category of the item at position {at} has no weight"
      :repeated_limit(category) => "the category \"{category}\" has more than one limit"
      :miscapitalized_limit(category) =>
        "the limit on the category \"{category}\" matches an item only if capitals are ignored"
      :missed_but_protected(at) => "the item at position {at} is both missed and protected"
      :category_all_missed(category) => "every item in the category \"{category}\" is missed"
      :limit_cannot_be_met(category) => "the limit on the category \"{category}\" can't be met"
      :nothing_to_keep => "no item would be kept, so there is no ratio"
      :too_few_drops(fewest) => "at least {fewest} of the items must be dropped"
      :too_many_drops(most) => "at most {most} of the items can be dropped"
    }
  }
}

// Items that `check_items` has accepted.
pub type CheckedItems { pub readonly items: [Item] }
  claim are_valid(@items)

// Refuses items unless every selection of them has totals that fit in an Int. Numerators are added
// without their signs, since the item that would cancel a large one may be dropped.
pub fn check_items(items: [Item]) -> CheckedItems fails Refusal {
  claim succeeds == are_valid(items)
  claim if succeeds { result.items == items }
  claim if fails refusal {
    every limits: List<Limit> { is_first_fault(items, limits, refusal) }
  }

  if items.find_where(item => item.denominator <= 0) is some(at) {
    fail :denominator_not_positive(at)
  }

  numerators = items.sum(item => i128(item.numerator).abs())
  denominators = items.sum(item => i128(item.denominator))
  if max(numerators, denominators) > Int.max_value() { fail :totals_too_large }
  CheckedItems { items }
}

pub const few_limits = 16

// Refuses a limit that misses the items only by its capitals. Ignoring it could drop the very item
// that it was meant to keep, and applying it would be a guess.
pub fn check_capitals(items: [Item], limits: [Limit]) fails Refusal {
  claim succeeds == every limit in limits { not is_miscapitalized(items, limit.category) }
  claim if fails refusal {
    refusal is :miscapitalized_limit(category) and is_first_miscapitalized(items, limits, category)
  }

  // Indexing the categories would slow an ordinary gradebook by half, and a pass over the items for
  // each limit would make thousands of limits take minutes.
  if limits.size <= few_limits {
    for limit in limits {
      prove every item in items {
        item.category.equals_no_case_ascii(limit.category)
          == (item.category.lower_ascii() == limit.category.lower_ascii())
      } by {
        rules.ignoring_capitals_is_lowering(item.category, limit.category)
      }

      if items.any(item => item.category.equals_no_case_ascii(limit.category))
          and not items.any(item => item.category == limit.category) {
        fail :miscapitalized_limit(limit.category)
      }
    }

    return
  }

  var exact = Set<Text>(), lowered = Set<Text>()
  for at, item in items {
    invariant every name: Text {
      exact.has(name) == any earlier in items[..at] { earlier.category == name }
    }

    invariant every name: Text {
      lowered.has(name) == any earlier in items[..at] { earlier.category.lower_ascii() == name }
    }

    if exact.has(item.category) { continue }
    exact.add(item.category)
    lowered.add(item.category.lower_ascii())
  }

  for at, limit in limits {
    invariant every earlier in 0..at { not is_miscapitalized(items, limits[earlier].category) }

    if not exact.has(limit.category) and lowered.has(limit.category.lower_ascii()) {
      fail :miscapitalized_limit(limit.category)
    }
  }
}

// Returns how many missed items there are in each category that has any. Refuses one that's
// protected, since it can't be both dropped and kept.
pub fn count_missed(items: [Item]) -> Map<Text, Size> fails Refusal {
  claim fails == misses_protected(items)
  claim if fails refusal {
    refusal is :missed_but_protected(at) and is_first_protected_miss(items, at)
  }

  claim if succeeds {
    every category: Text { (result.get(category) else 0) == missed_in(items, category) }
  }

  var counts = Map<Text, Size>()
  for at, item in items {
    if not item.is_missed { continue }
    if item.is_protected { fail :missed_but_protected(at) }

    // With `get_or_insert`, `stet add` would warn that the count may overflow.
    counts[item.category] = (counts.get(item.category) else 0) + 1
  }

  counts
}
