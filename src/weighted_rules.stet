// The terms that the weighted calls' claims are written in. They follow the rules in README.md, and
// are never compiled. A choice is a list of flags, as in rules.stet.
import ./grade { Grade, value_of }
import ./quotient { Quotient }
import ./request { Goal, Item, Limit, Refusal, Weight }
import ./rules {
  are_valid, are_valid_limits, count_dropped, dropped_from, drops_earlier, is_first_invalid_limit,
  is_first_protected_miss, drops_item, is_within, missed_in, misses_protected, unprotected_in,
}

pub spec fn size_of(items: [Item], category: Str) -> Int {
  range_list(0, items.size).count(at => items[at].category == category)
}

pub spec fn numerator_in(items: [Item], is_dropped: [Bool], category: Str) -> Int {
  range_list(0, items.size).sum(at => {
    if items[at].category == category and not drops_item(is_dropped, at) {
      items[at].numerator
    } else {
      0
    }
  })
}

pub spec fn denominator_in(items: [Item], is_dropped: [Bool], category: Str) -> Int {
  range_list(0, items.size).sum(at => {
    if items[at].category == category and not drops_item(is_dropped, at) {
      items[at].denominator
    } else {
      0
    }
  })
}

// The weights of the categories that have items.
pub spec fn counted(items: [Item], weights: [Weight]) -> [Weight] {
  weights.filter(each => items.any(item => item.category == each.category))
}

// The sum of each of these weights times its category's ratio.
pub spec fn weighted_sum(items: [Item], weights: [Weight], is_dropped: [Bool]) -> Quotient {
  last = weights.last() else return Quotient { numerator: 0, denominator: 1 }
  weighted_sum(items, weights[..weights.size - 1], is_dropped).plus(Quotient {
    numerator: last.weight * numerator_in(items, is_dropped, last.category),
    denominator: denominator_in(items, is_dropped, last.category),
  })
}

pub spec fn grade_of(items: [Item], weights: [Weight], is_dropped: [Bool]) -> Quotient {
  present = counted(items, weights)
  weighted_sum(items, present, is_dropped).divided_by(present.sum(each => each.weight))
}

pub spec fn is_permitted(items: [Item], limits: [Limit], is_dropped: [Bool]) -> Bool {
  rules.is_permitted(items, limits, is_dropped) and every item in items {
    dropped_from(items, is_dropped, item.category) < size_of(items, item.category)
  }
}

// Whether some permitted choice has this many drops.
pub spec fn can_drop(items: [Item], limits: [Limit], drops: Int) -> Bool {
  any is_dropped: List<Bool> {
    is_permitted(items, limits, is_dropped) and count_dropped(is_dropped) == drops
  }
}

pub spec fn has_weight(weights: [Weight], category: Str) -> Bool {
  any each in weights { each.category == category }
}

// Whether the weights are positive, and no two are for the same category.
pub spec fn are_sound(weights: [Weight]) -> Bool {
  every at, each in weights {
    each.weight > 0 and every earlier in 0..at { weights[earlier].category != each.category }
  }
}

pub spec fn is_weighted(items: [Item], weights: [Weight]) -> Bool {
  are_sound(weights) and every item in items { has_weight(weights, item.category) }
}

pub spec fn is_valid_input(items: [Item], weights: [Weight], limits: [Limit]) -> Bool {
  are_valid(items) and is_weighted(items, weights) and are_valid_limits(items, limits)
}

// Whether the refusal is for the first thing that's wrong with the request, whatever the number of
// drops. Each case rules out the ones above it, so only one refusal can be right.
pub spec fn is_first_fault(
  items: [Item],
  weights: [Weight],
  limits: [Limit],
  refusal: Refusal,
) -> Bool {
  match refusal {
    :denominator_not_positive(_) | :totals_too_large => rules.is_first_fault(items, limits, refusal)
    :weight_not_positive(_) | :repeated_weight(_) | :no_weight(_) =>
      are_valid(items) and is_first_weight_fault(items, weights, refusal)
    :repeated_limit(_) | :miscapitalized_limit(_) => are_valid(items)
      and is_weighted(items, weights)
      and is_first_invalid_limit(items, limits, refusal)
    :missed_but_protected(_) | :category_all_missed(_) =>
      is_valid_input(items, weights, limits) and is_first_missed_fault(items, refusal)
    :limit_cannot_be_met(category) => is_valid_input(items, weights, limits)
      and can_drop_missed(items)
      and is_first_unmet(items, limits, category)
    :nothing_to_keep => is_valid_input(items, weights, limits)
      and (every limit in limits { can_be_met(items, limit) })
      and items.size == 0
    :too_few_drops(_) | :too_many_drops(_) => false
  }
}

pub spec fn is_first_weight_fault(items: [Item], weights: [Weight], refusal: Refusal) -> Bool {
  match refusal {
    :weight_not_positive(category) => any at, each in weights {
      each.category == category and each.weight <= 0 and are_sound(weights[..at])
    }
    :repeated_weight(category) => any at, each in weights {
      each.category == category
        and each.weight > 0
        and has_weight(weights[..at], category)
        and are_sound(weights[..at])
    }
    :no_weight(at) => are_sound(weights)
      and at < items.size
      and not has_weight(weights, items[at].category)
      and every earlier in 0..at { has_weight(weights, items[earlier].category) }
    else => false
  }
}

// Whether the category has an item that isn't missed.
pub spec fn is_attended(items: [Item], category: Str) -> Bool {
  any item in items { item.category == category and not item.is_missed }
}

// Whether dropping the missed items would lose no protected item, and empty no category.
pub spec fn can_drop_missed(items: [Item]) -> Bool {
  not misses_protected(items) and every item in items { is_attended(items, item.category) }
}

pub spec fn is_first_missed_fault(items: [Item], refusal: Refusal) -> Bool {
  match refusal {
    :missed_but_protected(at) => is_first_protected_miss(items, at)
    :category_all_missed(category) => not misses_protected(items) and any at, item in items {
      item.category == category
        and not is_attended(items, category)
        and every earlier in 0..at { is_attended(items, items[earlier].category) }
    }
    else => false
  }
}

// Whether this is the category of the first limit that can't be met.
pub spec fn is_first_unmet(items: [Item], limits: [Limit], category: Str) -> Bool {
  any at, limit in limits {
    limit.category == category
      and not can_be_met(items, limit)
      and every earlier in 0..at { can_be_met(items, limits[earlier]) }
  }
}

// Whether some number of the category's unprotected items is within its limit and is enough for its
// missed ones, and dropping them wouldn't empty it.
pub spec fn can_be_met(items: [Item], limit: Limit) -> Bool {
  any count in missed_in(items, limit.category)..=unprotected_in(items, limit.category) {
    is_within(limit, count) and (count == 0 or count < size_of(items, limit.category))
  }
}

// Whether this is exactly the grade of the items that a choice keeps.
pub spec fn has_grade(items: [Item], weights: [Weight], is_dropped: [Bool], grade: Grade) -> Bool {
  exact = grade_of(items, weights, is_dropped)
  exact.denominator > 0 and exact.compare(value_of(grade)) == 0
}

// Whether `a` gives a better grade than `b`, or gives the same one and wins the tie.
pub spec fn is_preferred(
  items: [Item],
  weights: [Weight],
  goal: Goal,
  a: [Bool],
  b: [Bool],
) -> Bool {
  order = grade_of(items, weights, a).compare(grade_of(items, weights, b))
  if order == 0 { return drops_earlier(a, b) }
  match goal {
    :highest => order > 0
    :lowest => order < 0
  }
}

// Whether some permitted choice with this many drops has the grade, and none has a better one.
pub spec fn is_extreme(
  items: [Item],
  weights: [Weight],
  limits: [Limit],
  drops: Int,
  goal: Goal,
  grade: Grade,
) -> Bool {
  (any is_dropped: List<Bool> {
    is_permitted(items, limits, is_dropped)
      and count_dropped(is_dropped) == drops
      and has_grade(items, weights, is_dropped, grade)
  })
    and every is_dropped: List<Bool> {
      if is_permitted(items, limits, is_dropped) and count_dropped(is_dropped) == drops {
        match goal {
          :highest => grade_of(items, weights, is_dropped).compare(value_of(grade)) <= 0
          :lowest => grade_of(items, weights, is_dropped).compare(value_of(grade)) >= 0
        }
      }
    }
}
