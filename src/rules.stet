// The terms that the package's claims are written in. They follow the spec, and are never compiled.
//
// A choice is a list with a flag for each item, which is true if that item is dropped.
import ./ratio { Ratio }
import ./request { Goal, Item, Limit, Refusal }

pub spec fn drops_item(is_dropped: [Bool], at: Int) -> Bool {
  0 <= at < is_dropped.size and is_dropped[at]
}

pub spec fn count_dropped(is_dropped: [Bool]) -> Int {
  range_list(0, is_dropped.size).count(at => is_dropped[at])
}

// The choice that drops the items at these positions.
pub spec fn flags_at(positions: [Size], size: Int) -> [Bool] {
  range_list(0, size).map(at => any position in positions { position == at })
}

// Whether these are positions in a list of this size, in order and with none repeated.
pub spec fn are_ascending(positions: [Size], size: Int) -> Bool {
  (every at in positions { at < size })
    and every i in 1..positions.size { positions[i - 1] < positions[i] }
}

pub spec fn kept_numerator(items: [Item], is_dropped: [Bool]) -> Int {
  range_list(0, items.size)
    .sum(at => if drops_item(is_dropped, at) { 0 } else { items[at].numerator })
}

pub spec fn kept_denominator(items: [Item], is_dropped: [Bool]) -> Int {
  range_list(0, items.size)
    .sum(at => if drops_item(is_dropped, at) { 0 } else { items[at].denominator })
}

// The denominators are positive, and neither total is too large for an Int.
pub spec fn are_valid(items: [Item]) -> Bool {
  (every item in items { item.denominator > 0 })
    and items.sum(item => max(item.numerator, -item.numerator)) <= Int.max_value()
    and items.sum(item => item.denominator) <= Int.max_value()
}

pub spec fn has_repeats(limits: [Limit]) -> Bool {
  any later in 0..limits.size {
    any earlier in 0..later { limits[earlier].category == limits[later].category }
  }
}

// Whether no item is in the category, but one would be if the capitals of A to Z were ignored.
pub spec fn is_miscapitalized(items: [Item], category: Str) -> Bool {
  (every item in items { item.category != category })
    and any item in items { item.category.lower_ascii() == category.lower_ascii() }
}

pub proof fn ignoring_capitals_is_lowering(a: Str, b: Str) {
  claim a.equals_no_case_ascii(b) == (a.lower_ascii() == b.lower_ascii())
}

pub spec fn are_valid_limits(items: [Item], limits: [Limit]) -> Bool {
  claim if result { have_matching_capitals(items, limits) }

  prove every limit in limits {
    every item in items {
      if item.category.equals_no_case_ascii(limit.category) {
        item.category.lower_ascii() == limit.category.lower_ascii()
      }
    }
  }

  not has_repeats(limits) and every limit in limits { not is_miscapitalized(items, limit.category) }
}

pub spec fn is_valid_input(items: [Item], limits: [Limit]) -> Bool {
  are_valid(items) and are_valid_limits(items, limits)
}

// Whether each limit that would apply to an item, if capitals were ignored, does apply to one.
pub spec fn have_matching_capitals(items: [Item], limits: [Limit]) -> Bool {
  every limit in limits {
    if any item in items { item.category.equals_no_case_ascii(limit.category) } {
      any item in items { item.category == limit.category }
    }
  }
}

// A choice has to keep something, or it would have no ratio.
pub spec fn is_permitted(items: [Item], limits: [Limit], is_dropped: [Bool]) -> Bool {
  is_dropped.size == items.size
    and count_dropped(is_dropped) < items.size
    and keeps_protected(items, is_dropped)
    and drops_missed(items, is_dropped)
    and meets_limits(items, limits, is_dropped)
}

// Whether some permitted choice has this many drops.
pub spec fn can_drop(items: [Item], limits: [Limit], drops: Int) -> Bool {
  any is_dropped: List<Bool> {
    is_permitted(items, limits, is_dropped) and count_dropped(is_dropped) == drops
  }
}

pub spec fn keeps_protected(items: [Item], is_dropped: [Bool]) -> Bool {
  every at, item in items { not (item.is_protected and drops_item(is_dropped, at)) }
}

pub spec fn drops_missed(items: [Item], is_dropped: [Bool]) -> Bool {
  every at, item in items { not item.is_missed or drops_item(is_dropped, at) }
}

pub spec fn meets_limits(items: [Item], limits: [Limit], is_dropped: [Bool]) -> Bool {
  every limit in limits {
    is_within(limit, dropped_from(items, is_dropped, limit.category))
  }
}

pub spec fn is_within(limit: Limit, count: Int) -> Bool {
  count >= limit.at_least and if limit.at_most is some(most) { count <= most } else { true }
}

pub spec fn dropped_from(items: [Item], is_dropped: [Bool], category: Str) -> Int {
  range_list(0, items.size)
    .count(at => drops_item(is_dropped, at) and items[at].category == category)
}

// Whether the refusal is for the first thing that's wrong with the items and limits, whatever the
// number of drops. Each case rules out the ones above it, so only one refusal can be right.
pub spec fn is_first_fault(items: [Item], limits: [Limit], refusal: Refusal) -> Bool {
  match refusal {
    :denominator_not_positive(at) => at < items.size
      and items[at].denominator <= 0
      and every earlier in 0..at { items[earlier].denominator > 0 }
    :totals_too_large => (every item in items { item.denominator > 0 }) and not are_valid(items)
    :repeated_limit(_) | :miscapitalized_limit(_) =>
      are_valid(items) and is_first_invalid_limit(items, limits, refusal)
    :missed_but_protected(at) =>
      is_valid_input(items, limits) and is_first_protected_miss(items, at)
    :limit_cannot_be_met(category) => is_valid_input(items, limits)
      and not misses_protected(items)
      and is_first_unmet(items, limits, category)
    :nothing_to_keep => is_valid_input(items, limits)
      and not misses_protected(items)
      and (every limit in limits { can_be_met(items, limit) })
      and every is_dropped: List<Bool> { not is_permitted(items, limits, is_dropped) }
    :too_few_drops(_) | :too_many_drops(_) => false
    :weight_not_positive(_) | :repeated_weight(_) | :no_weight(_) | :category_all_missed(_) => false
  }
}

pub spec fn is_first_invalid_limit(items: [Item], limits: [Limit], refusal: Refusal) -> Bool {
  match refusal {
    :repeated_limit(category) => is_first_repeat(limits, category)
    :miscapitalized_limit(category) =>
      not has_repeats(limits) and is_first_miscapitalized(items, limits, category)
    else => false
  }
}

// Whether this is the category of the first limit that misses the items only by its capitals.
pub spec fn is_first_miscapitalized(items: [Item], limits: [Limit], category: Str) -> Bool {
  any at, limit in limits {
    limit.category == category
      and is_miscapitalized(items, category)
      and every earlier in 0..at { not is_miscapitalized(items, limits[earlier].category) }
  }
}

// Whether this is the category of the first limit that repeats an earlier one's.
pub spec fn is_first_repeat(limits: [Limit], category: Str) -> Bool {
  any at, limit in limits {
    limit.category == category
      and (any earlier in 0..at { limits[earlier].category == category })
      and not has_repeats(limits[..at])
  }
}

pub spec fn misses_protected(items: [Item]) -> Bool {
  any item in items { item.is_missed and item.is_protected }
}

// Whether this is the position of the first item that's both missed and protected.
pub spec fn is_first_protected_miss(items: [Item], at: Int) -> Bool {
  0 <= at < items.size
    and items[at].is_missed
    and items[at].is_protected
    and not misses_protected(items[..at])
}

// Whether this is the category of the first limit that can't be met.
pub spec fn is_first_unmet(items: [Item], limits: [Limit], category: Str) -> Bool {
  any at, limit in limits {
    limit.category == category
      and not can_be_met(items, limit)
      and every earlier in 0..at { can_be_met(items, limits[earlier]) }
  }
}

// Whether some number of the category's unprotected items is within its limit, and is enough for
// its missed ones.
pub spec fn can_be_met(items: [Item], limit: Limit) -> Bool {
  any count in missed_in(items, limit.category)..=unprotected_in(items, limit.category) {
    is_within(limit, count)
  }
}

// The drops that the missed items take, and those that the limits demand besides.
pub spec fn fewest_drops(items: [Item], limits: [Limit]) -> Int {
  missed_total(items)
    + limits.sum(limit => max(limit.at_least - missed_in(items, limit.category), 0))
}

pub spec fn missed_total(items: [Item]) -> Int {
  range_list(0, items.size).count(at => items[at].is_missed)
}

pub spec fn missed_in(items: [Item], category: Str) -> Int {
  range_list(0, items.size).count(at => items[at].is_missed and items[at].category == category)
}

pub spec fn unprotected_in(items: [Item], category: Str) -> Int {
  range_list(0, items.size)
    .count(at => not items[at].is_protected and items[at].category == category)
}

// Whether `a` gives a better ratio than `b`, or gives the same one and wins the tie. The ratios are
// compared by multiplying each numerator by the other denominator.
pub spec fn is_preferred(items: [Item], goal: Goal, a: [Bool], b: [Bool]) -> Bool {
  left = kept_numerator(items, a) * kept_denominator(items, b)
  right = kept_numerator(items, b) * kept_denominator(items, a)
  if left == right { return drops_earlier(a, b) }
  match goal {
    :highest => left > right
    :lowest => left < right
  }
}

// The rule for ties: if the choices differ, then `a` drops the first item on which they do.
pub spec fn drops_earlier(a: [Bool], b: [Bool]) -> Bool {
  every at in 0..b.size {
    if b[at] and not drops_item(a, at) {
      any earlier in 0..at { drops_item(a, earlier) and not b[earlier] }
    }
  }
}

// Whether some permitted choice with this many drops has the ratio, and none has a better one.
pub spec fn is_extreme(
  items: [Item],
  limits: [Limit],
  drops: Int,
  goal: Goal,
  ratio: Ratio,
) -> Bool {
  (any is_dropped: List<Bool> {
    is_permitted(items, limits, is_dropped)
      and count_dropped(is_dropped) == drops
      and excess(items, is_dropped, ratio) == 0
  })
    and every is_dropped: List<Bool> {
      if is_permitted(items, limits, is_dropped) and count_dropped(is_dropped) == drops {
        match goal {
          :highest => excess(items, is_dropped, ratio) <= 0
          :lowest => excess(items, is_dropped, ratio) >= 0
        }
      }
    }
}

// This is positive if the choice's ratio is above the given one, and zero if they're equal.
pub spec fn excess(items: [Item], is_dropped: [Bool], ratio: Ratio) -> Int {
  kept_numerator(items, is_dropped) * ratio.denominator
    - ratio.numerator * kept_denominator(items, is_dropped)
}
