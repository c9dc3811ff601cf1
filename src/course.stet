// Checks a weighted request, and splits it into one unweighted request for each category.
part proofs/categories

import ./checks { CheckedItems }
import ./grade { Fraction, Grade, value_of }
import ./quotas { Groups, Quotas }
import ./quotient { Quotient }
import ./request { Item, Limit, Refusal, Weight }
import ./rules {
  are_valid, are_valid_limits, count_dropped, dropped_from, has_repeats, is_first_invalid_limit,
  drops_item, is_within, kept_denominator, kept_numerator, missed_in, unprotected_in,
}
import ./weighted_rules {
  are_sound, can_be_met, can_drop_missed, counted, denominator_in, grade_of, has_weight,
  is_attended, is_first_fault, is_first_missed_fault, is_first_unmet, is_first_weight_fault,
  is_permitted, is_valid_input, is_weighted, numerator_in, size_of, weighted_sum,
}

// The items of one category, and their positions among all of the items. Quotas always keep at
// least one item, so no choice that these allow empties the category.
pub type Category {
  pub readonly name: Text,
  pub readonly weight: Int,
  pub readonly positions: List<Size>,
  pub readonly items: List<Item>,
  pub readonly quotas: Quotas,
}
  claim @weight > 0 and are_valid(@items)
  claim @positions.size == @items.size == @quotas.size() and @quotas.most < @items.size

pub type Course {
  pub readonly items: [Item],
  // Only the categories that have items, in the order of the weights.
  pub readonly categories: List<Category>,
  // Every number of drops from `fewest` to `most` is permitted, and no other is.
  pub readonly fewest: Size,
  pub readonly most: Size,
}
  claim @categories.size > 0
  claim every category in @categories {
    are_members(@items, category.name, category.positions, category.items)
  }
  // Each item is in just one of the categories.
  claim every item in @items {
    any category in @categories { category.name == item.category }
  }
  claim every index, category in @categories {
    every earlier in 0..index { @categories[earlier].name != category.name }
  }
  claim @fewest == @categories.sum(category => category.quotas.fewest)
  claim @most == @categories.sum(category => category.quotas.most)
  claim @fewest <= @most <= @items.size

// Refuses the request if its input is invalid, or it permits no choice at all.
pub fn Course.new(items: [Item], weights: [Weight], limits: [Limit]) -> Course fails Refusal {
  claim if fails refusal { is_first_fault(items, weights, limits, refusal) }
  claim if fails and is_valid_input(items, weights, limits) {
    every is_dropped: List<Bool> { not is_permitted(items, limits, is_dropped) }
  }

  claim if succeeds {
    is_valid_input(items, weights, limits) and result.items == items
  }

  claim if succeeds { result.is_for(items, weights, limits) }
  claim if succeeds {
    present = counted(items, weights)
    result.categories.size == present.size and every index, category in result.categories {
      category.name == present[index].category and category.weight == present[index].weight
    }
  }

  _ = checks.check_items(items)
  check_weights(items, weights)
  check_limits(items, limits)
  if items.is_empty() { fail :nothing_to_keep }

  present = weights.filter(each => items.any(item => item.category == each.category))
  prove present == counted(items, weights)
  proof counted_are_weighted(items, weights)

  var categories = List<Category>()
  for index, weight in present {
    invariant categories.size == index
    invariant every earlier, category in categories {
      is_category(items, limits, present[earlier], category)
    }

    categories.push(category_of(items, limits, weight))
  }

  prove are_categories(items, limits, present, categories)
  proof drops_fit_the_items(items, limits, present, categories)
  course = Course {
    items,
    categories,
    fewest: categories.sum(category => category.quotas.fewest),
    most: categories.sum(category => category.quotas.most),
  }

  prove every is_dropped: List<Bool> {
    is_permitted(items, limits, is_dropped) == course.allows(is_dropped)
  } by {
    course.allows_the_permitted(items, limits, present, is_dropped)
  }

  prove course.total_weight() == present.sum(each => each.weight)
  prove every is_dropped: List<Bool> {
    grade_of(items, weights, is_dropped) == course.grade_for(is_dropped)
  } by {
    course.has_the_weighted_sum(items, limits, present, is_dropped, present.size)
  }

  course
}

// Turns a sum of the categories' weights times their ratios into the grade.
pub fn Course.grade(self, sum: Fraction) -> Grade {
  claim value_of(result).compare(sum.value().divided_by(@total_weight())) == 0

  sum.divided_by(@categories.sum(category => i128(category.weight))).grade()
}

// The course's items were checked, and the totals of some of them are no larger.
pub fn Category.checked(self) -> CheckedItems {
  claim result.items == @items

  checks.check_items(@items) catch _ { never }
}

// Whether a choice, with a flag for each of the course's items, keeps one of this category's.
pub fn Category.keeps_any(self, is_dropped: [Bool]) -> Bool {
  claim result == any at in @positions { at < is_dropped.size and not is_dropped[at] }

  @positions.any(at => at < is_dropped.size and not is_dropped[at])
}

fn check_weights(items: [Item], weights: [Weight]) fails Refusal {
  claim succeeds == is_weighted(items, weights)
  claim if fails refusal { is_first_weight_fault(items, weights, refusal) }

  var weighted = Set<Text>()
  for at, each in weights {
    invariant are_sound(weights[..at])
    invariant every name: Text { weighted.has(name) == has_weight(weights[..at], name) }

    if each.weight <= 0 { fail :weight_not_positive(each.category) }
    if weighted.has(each.category) { fail :repeated_weight(each.category) }
    weighted.add(each.category)
  }

  if items.find_where(item => not weighted.has(item.category)) is some(at) { fail :no_weight(at) }
}

// Dropping the missed items mustn't empty a category.
fn check_categories_are_attended(groups: Groups) fails Refusal {
  proved require not rules.misses_protected(groups.items)
  claim succeeds == can_drop_missed(groups.items)
  claim if fails refusal { is_first_missed_fault(groups.items, refusal) }

  if not groups.have_missed_items() { return }

  items = groups.items
  var attended = Set<Text>()
  for at, item in items {
    invariant every name: Text { attended.has(name) == is_attended(items[..at], name) }

    if not item.is_missed { attended.add(item.category) }
  }

  if items.first_where(item => not attended.has(item.category)) is some(item) {
    fail :category_all_missed(item.category)
  }
}

// The categories' own quotas would find the same faults, but in the order of the weights, and not
// in a limit whose category has no items. The missed items are checked here too, since their faults
// come between a limit that's invalid and one that can't be met.
fn check_limits(items: [Item], limits: [Limit]) fails Refusal {
  claim if succeeds {
    are_valid_limits(items, limits)
      and can_drop_missed(items)
      and every limit in limits { can_be_met(items, limit) }
  }

  claim if fails refusal {
    (not are_valid_limits(items, limits) and is_first_invalid_limit(items, limits, refusal))
      or (are_valid_limits(items, limits) and is_first_missed_fault(items, refusal))
      or (refusal is :limit_cannot_be_met(unmet)
        and are_valid_limits(items, limits)
        and can_drop_missed(items)
        and is_first_unmet(items, limits, unmet))
  }

  claim if fails and are_valid_limits(items, limits) {
    every is_dropped: List<Bool> { not is_permitted(items, limits, is_dropped) }
  }

  positions = checks.check_repeats(limits)
  groups = Groups(items, limits, item => positions.get(item.category))
  checks.check_capitals(groups)
  prove every is_dropped: List<Bool> {
    if is_permitted(items, limits, is_dropped) { can_drop_missed(items) }
  } by {
    permitted_choice_drops_missed(items, limits, is_dropped)
  }

  checks.check_missed_are_unprotected(groups)
  check_categories_are_attended(groups)
  for at, limit in limits {
    invariant every earlier in 0..at { can_be_met(items, limits[earlier]) }

    proof fewest_drops_decide(items, limit)
    prove every is_dropped: List<Bool> {
      if is_permitted(items, limits, is_dropped) { can_be_met(items, limit) }
    } by {
      permitted_choice_meets_limit(items, limits, is_dropped, at)
    }

    if not groups.can_meet(at, droppable(items, limit.category)) {
      fail :limit_cannot_be_met(limit.category)
    }
  }
}

// How many items a category can lose besides its missed ones, and still keep its protected ones and
// at least one in all.
fn droppable(items: [Item], category: Str) -> Size {
  claim if can_drop_missed(items) {
    missed_in(items, category) + result
      == min(unprotected_in(items, category), max(size_of(items, category) - 1, 0))
  }

  size = items.count(item => not item.is_missed and item.category == category)
  unprotected =
    items.count(item => not item.is_missed and not item.is_protected and item.category == category)
  proof missed_and_others_add_up(items, category)
  proof missed_fit_category(items, category)
  if size == 0 { 0 } else { min(unprotected, size - 1) }
}

// With a `proved require` here, a caller that says `must not panic` couldn't use the package.
fn category_of(items: [Item], limits: [Limit], weight: Weight) -> Category fails Refusal {
  require weight.weight > 0
  spec is_checked = are_valid(items)
    and size_of(items, weight.category) > 0
    and not has_repeats(limits)
    and can_drop_missed(items)
    and every limit in limits { can_be_met(items, limit) }
  claim if is_checked { succeeds and is_category(items, limits, weight, result) }

  name = weight.category
  positions = positions_in_category(items, name)
  members = positions.map(at => items[at])
  limit = limits.first_where(each => each.category == name) else Limit { category: name }
  proof members_add_up(items, name, positions, members)
  proof fewest_drops_decide(items, limit)

  proof missed_fit_category(items, name)
  prove if is_checked {
    not rules.misses_protected(members) and rules.can_be_met(members, limit)
  }

  prove rules.missed_total(members) == missed_in(members, name)

  own_limits = [limit]
  (_, groups) = checks.check_plain(members, own_limits)
  quotas = Quotas(groups)
  category = Category { name, weight: weight.weight, positions, items: members, quotas }
  prove every is_dropped: List<Bool> {
    if is_checked {
      category.allows(is_dropped) == respects(items, limits, is_dropped, name)
    }
  } by {
    view_is_permitted(items, limits, is_dropped, category, limit)
  }

  category
}

fn positions_in_category(items: [Item], category: Str) -> List<Size> {
  claim result == range_list(0, items.size).filter(at => items[at].category == category)
  claim are_positions(items, category, result)

  var positions = List<Size>()
  for at, item in items {
    if item.category == category { positions.push(at) }
  }

  positions
}

// Whether the course permits the same choices as the request, and gives each the same grade.
pub spec fn Course.is_for(self, items: [Item], weights: [Weight], limits: [Limit]) -> Bool {
  (every is_dropped: List<Bool> {
    is_permitted(items, limits, is_dropped) == @allows(is_dropped)
  })
    and every is_dropped: List<Bool> {
      grade_of(items, weights, is_dropped) == @grade_for(is_dropped)
    }
}

// Whether these are the positions of just the items in this category, in order.
pub spec fn are_positions(items: [Item], name: Str, positions: [Size]) -> Bool {
  (every at in positions { at < items.size and items[at].category == name })
    and (every at, item in items { item.category != name or positions.has(at) })
    and every later, at in positions {
      every earlier in 0..later { positions[earlier] < at }
    }
}

pub spec fn are_members(items: [Item], name: Str, positions: [Size], members: [Item]) -> Bool {
  positions == range_list(0, items.size).filter(at => items[at].category == name)
    and are_positions(items, name, positions)
    and members.size == positions.size
    and every index, at in positions { members[index] == items[at] }
}

// The flags that a choice has for this category's items.
pub spec fn Category.view(self, is_dropped: [Bool]) -> [Bool] {
  @positions.map(at => drops_item(is_dropped, at))
}

pub spec fn Category.allows(self, is_dropped: [Bool]) -> Bool {
  count = count_dropped(@view(is_dropped))
  @quotas.allows(count, @view(is_dropped)) and @quotas.fewest <= count <= @quotas.most
}

// The category's weight times its ratio.
pub spec fn Category.term(self, is_dropped: [Bool]) -> Quotient {
  Quotient {
    numerator: @weight * kept_numerator(@items, @view(is_dropped)),
    denominator: kept_denominator(@items, @view(is_dropped)),
  }
}

// Which of the categories the item at this position is in.
pub spec fn Course.category_at(self, at: Int) -> Int {
  opaque

  require 0 <= at < @items.size
  claim 0 <= result < @categories.size
  claim every index, category in @categories {
    (category.name == @items[at].category) == (index == result)
  }

  @categories.find_where(category => category.name == @items[at].category) else 0
}

pub spec fn Course.allows(self, is_dropped: [Bool]) -> Bool {
  is_dropped.size == @items.size and every category in @categories { category.allows(is_dropped) }
}

// The sum of the terms of the categories in `start..end`.
pub spec fn Course.sum(self, start: Int, end: Int, is_dropped: [Bool]) -> Quotient {
  require 0 <= start <= end <= @categories.size
  decreases end

  if end == start { return Quotient { numerator: 0, denominator: 1 } }
  @sum(start, end - 1, is_dropped).plus(@categories[end - 1].term(is_dropped))
}

pub spec fn Course.total_weight(self) -> Int {
  claim result > 0

  @categories.sum(category => category.weight)
}

pub spec fn Course.grade_for(self, is_dropped: [Bool]) -> Quotient {
  @sum(0, @categories.size, is_dropped).divided_by(@total_weight())
}
