// Checks a request, and refuses it for its first fault. Every refusal is made here, in the order
// that `check_plain` and `check_weighted` call the checks, and then by `check_drops`.
part proofs/checks

import ./course { Category }
import ./quotas { Groups }
import ./request { Item, Limit, Refusal, Weight }
import ./rules {
  are_valid, can_be_met, dropped_from, fewest_drops, has_repeats, is_first_fault,
  is_first_miscapitalized, is_first_protected_miss, is_first_repeat, is_first_unmet,
  is_miscapitalized, is_permitted, is_valid_input, is_within, missed_in, misses_protected,
  unprotected_in,
}
import ./weighted_rules as weighted {
  are_sound, can_drop_missed, has_weight, is_attended, is_first_missed_fault, is_first_weight_fault,
  is_weighted, size_of,
}

// Items that `check_items` has accepted, or some of those.
pub type CheckedItems { pub readonly items: [Item] }
  claim are_valid(@items)

// A category's items are some of a list that was checked, so they need no check of their own. With
// a `proved require` on a bare list, a caller that says `must not panic` couldn't use the package.
pub fn CheckedItems.of(category: Category) -> CheckedItems {
  claim result.items == category.items

  CheckedItems { items: category.items }
}

// A request that `check_weighted` has accepted.
pub type WeightedRequest {
  pub readonly items: [Item],
  pub readonly weights: [Weight],
  pub readonly limits: [Limit],
}
  claim weighted.is_valid_input(@items, @weights, @limits)
  claim @items.size > 0 and can_drop_missed(@items)
  claim every limit in @limits { weighted.can_be_met(@items, limit) }

// Refuses the items and limits if they're invalid, or permit no choice at all.
pub fn check_plain(items: [Item], limits: [Limit]) -> (CheckedItems, Groups) fails Refusal {
  claim if fails refusal { is_first_fault(items, limits, refusal) }
  claim if fails and is_valid_input(items, limits) {
    every is_dropped: List<Bool> { not is_permitted(items, limits, is_dropped) }
  }

  claim if succeeds {
    (checked, groups) = result
    is_valid_input(items, limits)
      and checked.items == items
      and groups.items == items
      and groups.limits == limits
      and groups.are_satisfiable()
      and fewest_drops(items, limits) < items.size
  }

  checked = check_items(items)
  positions = check_repeats(limits)
  groups = Groups(items, limits, positions)
  check_capitals(groups)
  check_missed_are_unprotected(groups)
  check_limits_can_be_met(groups)
  check_an_item_is_kept(groups)
  (checked, groups)
}

// Refuses a weighted request if it's invalid, or permits no choice at all.
pub fn check_weighted(items: [Item], weights: [Weight], limits: [Limit]) -> WeightedRequest
    fails Refusal {
  claim if fails refusal { weighted.is_first_fault(items, weights, limits, refusal) }
  claim if fails and weighted.is_valid_input(items, weights, limits) {
    every is_dropped: List<Bool> { not weighted.is_permitted(items, limits, is_dropped) }
  }

  claim if succeeds {
    result.items == items and result.weights == weights and result.limits == limits
  }

  // A permitted choice passes the checks of the missed items.
  prove every is_dropped: List<Bool> {
    if weighted.is_permitted(items, limits, is_dropped) { can_drop_missed(items) }
  } by {
    permitted_choice_drops_missed(items, limits, is_dropped)
  }

  checked = check_items(items)
  check_weights(items, weights)
  positions = check_repeats(limits)
  groups = Groups(items, limits, positions)
  check_capitals(groups)
  check_missed_are_unprotected(groups)
  check_categories_are_attended(groups)
  check_weighted_limits_can_be_met(groups)
  if items.is_empty() { fail :nothing_to_keep }
  WeightedRequest { items: checked.items, weights, limits }
}

// This is the last check of a choice, and a table doesn't need it.
pub fn check_drops(drops: Int, fewest: Size, most: Size) fails Refusal {
  claim succeeds == (fewest <= drops <= most)
  claim if fails refusal {
    (refusal is :too_few_drops(told) and told == fewest and drops < fewest)
      or (refusal is :too_many_drops(told) and told == most and drops > most)
  }

  if drops < fewest { fail :too_few_drops(fewest) }
  if drops > most { fail :too_many_drops(most) }
}

// Refuses items unless every selection of them has totals that fit in an Int. Numerators are added
// without their signs, since the item that would cancel a large one may be dropped.
fn check_items(items: [Item]) -> CheckedItems fails Refusal {
  claim succeeds == are_valid(items)
  claim if succeeds { result.items == items }
  claim if fails refusal {
    every limits: List<Limit> { is_first_fault(items, limits, refusal) }
  }

  var numerators = i128(0), denominators = i128(0)
  for at, item in items {
    invariant numerators == items[..at].sum(each => max(each.numerator, -each.numerator))

    if item.denominator <= 0 { fail :denominator_not_positive(at) }
    numerators += i128(item.numerator).abs()
    denominators += item.denominator
  }

  if max(numerators, denominators) > Int.max_value() { fail :totals_too_large }
  CheckedItems { items }
}

fn check_weights(items: [Item], weights: [Weight]) fails Refusal {
  claim succeeds == is_weighted(items, weights)
  claim if fails refusal { is_first_weight_fault(items, weights, refusal) }

  var named = Set<Text>()
  for at, each in weights {
    invariant are_sound(weights[..at])
    invariant every name: Text { named.has(name) == has_weight(weights[..at], name) }

    if each.weight <= 0 { fail :weight_not_positive(each.category) }
    if named.has(each.category) { fail :repeated_weight(each.category) }
    named.add(each.category)
  }

  if items.find_where(item => not named.has(item.category)) is some(at) { fail :no_weight(at) }
}

// Refuses a category that has two limits, and returns the position of each category's one.
fn check_repeats(limits: [Limit]) -> Map<Text, Size> fails Refusal {
  claim fails == has_repeats(limits)
  claim if fails refusal {
    refusal is :repeated_limit(category) and is_first_repeat(limits, category)
  }

  claim if succeeds {
    (every category, at in result { at < limits.size and limits[at].category == category })
      and every at, limit in limits { result.get(limit.category) == some(at) }
  }

  var positions = Map<Text, Size>()
  positions.reserve(limits.size)
  for at, limit in limits {
    invariant every category, earlier in positions {
      earlier < at and limits[earlier].category == category
    }

    if positions.has(limit.category) { fail :repeated_limit(limit.category) }
    positions[limit.category] = at
  }

  positions
}

// Indexing the categories would slow an ordinary gradebook by half, and a pass over the items for
// each limit would make thousands of limits take minutes. So only more than this many get an index.
pub const few_limits = 16

// Refuses a limit that misses the items only by its capitals. Ignoring it could drop the very item
// that it was meant to keep, and applying it would be a guess.
fn check_capitals(groups: Groups) fails Refusal {
  claim succeeds
    == every limit in groups.limits { not is_miscapitalized(groups.items, limit.category) }
  claim if fails refusal {
    refusal is :miscapitalized_limit(category)
      and is_first_miscapitalized(groups.items, groups.limits, category)
  }

  if groups.have_items_for_every_limit() { return }

  (items, limits) = (groups.items, groups.limits)
  found = if limits.size <= few_limits {
    find_miscapitalized_by_scan(items, limits)
  } else {
    find_miscapitalized_by_index(items, limits)
  }

  if found is some(at) { fail :miscapitalized_limit(limits[at].category) }
}

fn find_miscapitalized_by_scan(items: [Item], limits: [Limit]) -> Size? {
  claim result == limits.find_where(limit => is_miscapitalized(items, limit.category))

  for at, limit in limits {
    invariant every earlier in 0..at { not is_miscapitalized(items, limits[earlier].category) }

    // The code ignores the capitals where the rule lowers them, and the two agree.
    prove every item in items {
      item.category.equals_no_case_ascii(limit.category)
        == (item.category.lower_ascii() == limit.category.lower_ascii())
    } by {
      rules.ignoring_capitals_is_lowering(item.category, limit.category)
    }

    if items.any(item => item.category.equals_no_case_ascii(limit.category))
        and not items.any(item => item.category == limit.category) {
      return at
    }
  }

  none
}

fn find_miscapitalized_by_index(items: [Item], limits: [Limit]) -> Size? {
  claim result == limits.find_where(limit => is_miscapitalized(items, limit.category))

  var exact = Set<Text>(), lowered = Set<Text>()
  for at, item in items {
    invariant every name: Text {
      exact.has(name) == any earlier in items[..at] { earlier.category == name }
    }

    invariant every name: Text {
      lowered.has(name) == any earlier in items[..at] { earlier.category.lower_ascii() == name }
    }

    if exact.has(item.category) { continue }
    exact.add(item.category)
    lowered.add(item.category.lower_ascii())
  }

  for at, limit in limits {
    invariant every earlier in 0..at { not is_miscapitalized(items, limits[earlier].category) }

    if not exact.has(limit.category) and lowered.has(limit.category.lower_ascii()) { return at }
  }

  none
}

// An item can't be both dropped and kept.
fn check_missed_are_unprotected(groups: Groups) fails Refusal {
  claim fails == misses_protected(groups.items)
  claim if fails refusal {
    refusal is :missed_but_protected(at) and is_first_protected_miss(groups.items, at)
  }

  if not groups.have_missed_items() { return }
  if groups.items.find_where(item => item.is_missed and item.is_protected) is some(at) {
    fail :missed_but_protected(at)
  }
}

// Dropping the missed items mustn't empty a category.
fn check_categories_are_attended(groups: Groups) fails Refusal {
  proved require not misses_protected(groups.items)
  claim succeeds == can_drop_missed(groups.items)
  claim if fails refusal { is_first_missed_fault(groups.items, refusal) }

  if not groups.have_missed_items() { return }

  items = groups.items
  var attended = Set<Text>()
  for at, item in items {
    invariant every name: Text { attended.has(name) == is_attended(items[..at], name) }

    if not item.is_missed { attended.add(item.category) }
  }

  if items.first_where(item => not attended.has(item.category)) is some(item) {
    fail :category_all_missed(item.category)
  }
}

fn check_limits_can_be_met(groups: Groups) fails Refusal {
  spec items = groups.items
  spec limits = groups.limits

  proved require not misses_protected(items)
  claim succeeds == groups.are_satisfiable()
  claim if fails refusal {
    refusal is :limit_cannot_be_met(category) and is_first_unmet(items, limits, category)
  }

  claim if fails {
    every is_dropped: List<Bool> { not is_permitted(items, limits, is_dropped) }
  }

  prove every is_dropped: List<Bool> {
    if is_permitted(items, limits, is_dropped) { groups.are_satisfiable() }
  } by {
    groups.permitted_choice_satisfies(is_dropped)
  }

  for group, limit in groups.limits {
    invariant every earlier in 0..group { can_be_met(items, limits[earlier]) }

    proof groups.group_has_the_unprotected(group)
    if not groups.can_meet(group, groups.sizes[group]) { fail :limit_cannot_be_met(limit.category) }
  }
}

// In a weighted request, meeting a limit mustn't empty its category either.
fn check_weighted_limits_can_be_met(groups: Groups) fails Refusal {
  spec items = groups.items
  spec limits = groups.limits

  proved require can_drop_missed(items)
  claim succeeds == every limit in limits { weighted.can_be_met(items, limit) }
  claim if fails refusal {
    refusal is :limit_cannot_be_met(category) and weighted.is_first_unmet(items, limits, category)
  }

  claim if fails {
    every is_dropped: List<Bool> { not weighted.is_permitted(items, limits, is_dropped) }
  }

  for group, limit in groups.limits {
    invariant every earlier in 0..group { weighted.can_be_met(items, limits[earlier]) }

    prove every is_dropped: List<Bool> {
      if weighted.is_permitted(items, limits, is_dropped) { weighted.can_be_met(items, limit) }
    } by {
      permitted_choice_meets_limit(items, limits, is_dropped, group)
    }

    if not groups.can_meet(group, droppable(groups, group)) {
      fail :limit_cannot_be_met(limit.category)
    }
  }
}

// How many items a limit's group can lose, and still leave one in its category.
fn droppable(groups: Groups, group: Size) -> Size {
  require group < groups.limits.size
  proved require can_drop_missed(groups.items)

  spec items = groups.items
  spec name = groups.limits[group].category
  claim missed_in(items, name) + result
    == min(unprotected_in(items, name), max(size_of(items, name) - 1, 0))

  proof groups.group_has_the_unprotected(group)
  proof missed_fit_category(items, name)
  (category, size) = (groups.limits[group].category, groups.sizes[group])
  if size == 0 or groups.items.any(item => item.is_protected and item.category == category) {
    size
  } else {
    size - 1
  }
}

fn check_an_item_is_kept(groups: Groups) fails Refusal {
  spec items = groups.items
  spec limits = groups.limits
  claim succeeds == (fewest_drops(items, limits) < items.size)
  claim if fails refusal {
    refusal is :nothing_to_keep
      and every is_dropped: List<Bool> { not is_permitted(items, limits, is_dropped) }
  }

  prove every is_dropped: List<Bool> {
    if is_permitted(items, limits, is_dropped) { fewest_drops(items, limits) < items.size }
  } by {
    groups.permitted_choice_has_the_fewest(is_dropped)
  }

  if groups.fewest() >= groups.items.size { fail :nothing_to_keep }
}
