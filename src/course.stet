// Splits a weighted request into one unweighted request for each category.
part proofs/categories

import ./checks { WeightedRequest }
import ./grade { Fraction, Grade, value_of }
import ./quotas { Groups, Quotas }
import ./quotient { Quotient }
import ./request { Item, Limit, Weight }
import ./rules {
  are_valid, count_dropped, dropped_from, drops_item, is_within, kept_denominator, kept_numerator,
  missed_in, unprotected_in,
}
import ./weighted_rules {
  are_sound, can_be_met, counted, denominator_in, grade_of, has_weight, is_permitted, is_weighted,
  numerator_in, size_of, weighted_sum,
}

// The items of one category, and their positions among all of the items. Quotas always keep at
// least one item, so no choice that these allow empties the category.
pub type Category {
  pub readonly name: Text,
  pub readonly weight: Int,
  pub readonly positions: List<Size>,
  pub readonly items: List<Item>,
  pub readonly quotas: Quotas,
}
  claim @weight > 0 and are_valid(@items)
  claim @positions.size == @items.size == @quotas.size() and @quotas.most < @items.size

pub type Course {
  pub readonly items: [Item],
  // Only the categories that have items, in the order of the weights.
  pub readonly categories: List<Category>,
  // Every number of drops from `fewest` to `most` is permitted, and no other is.
  pub readonly fewest: Size,
  pub readonly most: Size,
}
  claim @categories.size > 0
  claim every category in @categories {
    are_members(@items, category.name, category.positions, category.items)
  }
  // Each item is in just one of the categories.
  claim every item in @items {
    any category in @categories { category.name == item.category }
  }
  claim every index, category in @categories {
    every earlier in 0..index { @categories[earlier].name != category.name }
  }
  claim @fewest == @categories.sum(category => category.quotas.fewest)
  claim @most == @categories.sum(category => category.quotas.most)
  claim @fewest <= @most <= @items.size

pub fn Course.new(checked: WeightedRequest) -> Course {
  spec expected = counted(checked.items, checked.weights)
  claim result.items == checked.items
  claim result.is_for(checked.items, checked.weights, checked.limits)
  claim result.categories.size == expected.size and every index, category in result.categories {
    category.name == expected[index].category and category.weight == expected[index].weight
  }

  (items, weights, limits) = (checked.items, checked.weights, checked.limits)
  present = weights.filter(each => items.any(item => item.category == each.category))
  prove present == counted(items, weights)
  proof counted_are_weighted(items, weights)

  var categories = List<Category>()
  for index, weight in present {
    invariant categories.size == index
    invariant every earlier, category in categories {
      is_category(items, limits, present[earlier], category)
    }

    categories.push(Category(checked, weight))
  }

  prove are_categories(items, limits, present, categories)
  proof drops_fit_the_items(items, limits, present, categories)
  course = Course {
    items,
    categories,
    fewest: categories.sum(category => category.quotas.fewest),
    most: categories.sum(category => category.quotas.most),
  }

  prove every is_dropped: List<Bool> {
    is_permitted(items, limits, is_dropped) == course.allows(is_dropped)
  } by {
    course.allows_the_permitted(items, limits, present, is_dropped)
  }

  prove course.total_weight() == present.sum(each => each.weight)
  prove every is_dropped: List<Bool> {
    grade_of(items, weights, is_dropped) == course.grade_for(is_dropped)
  } by {
    course.has_the_weighted_sum(items, limits, present, is_dropped, present.size)
  }

  course
}

// Turns a sum of the categories' weights times their ratios into the grade.
pub fn Course.grade(self, sum: Fraction) -> Grade {
  claim value_of(result).compare(sum.value().divided_by(@total_weight())) == 0

  sum.divided_by(@categories.sum(category => i128(category.weight))).grade()
}

// Whether a choice, with a flag for each of the course's items, keeps one of this category's.
pub fn Category.keeps_any(self, is_dropped: [Bool]) -> Bool {
  claim result == any at in @positions { at < is_dropped.size and not is_dropped[at] }

  @positions.any(at => at < is_dropped.size and not is_dropped[at])
}

fn Category.new(checked: WeightedRequest, weight: Weight) -> Category {
  proved require weight.weight > 0 and size_of(checked.items, weight.category) > 0
  claim is_category(checked.items, checked.limits, weight, result)

  (items, limits, name) = (checked.items, checked.limits, weight.category)
  positions = positions_in_category(items, name)
  members = positions.map(at => items[at])
  own_limits = [limits.first_where(each => each.category == name) else Limit { category: name }]
  spec limit = own_limits[0]
  proof members_add_up(items, name, positions, members)
  proof checks.fewest_drops_decide(items, limit)

  proof checks.missed_fit_category(items, name)
  prove not rules.misses_protected(members) and rules.can_be_met(members, limit)
  prove rules.missed_total(members) == missed_in(members, name)

  var limit_positions = Map<Text, Size>()
  limit_positions[name] = 0
  quotas = Quotas(Groups(members, own_limits, limit_positions))
  category = Category { name, weight: weight.weight, positions, items: members, quotas }
  prove every is_dropped: List<Bool> {
    category.allows(is_dropped) == respects(items, limits, is_dropped, name)
  } by {
    view_is_permitted(items, limits, is_dropped, category, limit)
  }

  category
}

fn positions_in_category(items: [Item], category: Str) -> List<Size> {
  claim result == range_list(0, items.size).filter(at => items[at].category == category)
  claim are_positions(items, category, result)

  var positions = List<Size>()
  for at, item in items {
    if item.category == category { positions.push(at) }
  }

  positions
}

// Whether the course permits the same choices as the request, and gives each the same grade.
pub spec fn Course.is_for(self, items: [Item], weights: [Weight], limits: [Limit]) -> Bool {
  (every is_dropped: List<Bool> {
    is_permitted(items, limits, is_dropped) == @allows(is_dropped)
  })
    and every is_dropped: List<Bool> {
      grade_of(items, weights, is_dropped) == @grade_for(is_dropped)
    }
}

// Whether these are the positions of just the items in this category, in order.
pub spec fn are_positions(items: [Item], name: Str, positions: [Size]) -> Bool {
  (every at in positions { at < items.size and items[at].category == name })
    and (every at, item in items { item.category != name or positions.has(at) })
    and every later, at in positions {
      every earlier in 0..later { positions[earlier] < at }
    }
}

pub spec fn are_members(items: [Item], name: Str, positions: [Size], members: [Item]) -> Bool {
  positions == range_list(0, items.size).filter(at => items[at].category == name)
    and are_positions(items, name, positions)
    and members.size == positions.size
    and every index, at in positions { members[index] == items[at] }
}

// The flags that a choice has for this category's items.
pub spec fn Category.view(self, is_dropped: [Bool]) -> [Bool] {
  @positions.map(at => drops_item(is_dropped, at))
}

pub spec fn Category.allows(self, is_dropped: [Bool]) -> Bool {
  count = count_dropped(@view(is_dropped))
  @quotas.allows(count, @view(is_dropped)) and @quotas.fewest <= count <= @quotas.most
}

// The category's weight times its ratio.
pub spec fn Category.term(self, is_dropped: [Bool]) -> Quotient {
  Quotient {
    numerator: @weight * kept_numerator(@items, @view(is_dropped)),
    denominator: kept_denominator(@items, @view(is_dropped)),
  }
}

// Which of the categories the item at this position is in.
pub spec fn Course.category_at(self, at: Int) -> Int {
  opaque

  require 0 <= at < @items.size
  claim 0 <= result < @categories.size
  claim every index, category in @categories {
    (category.name == @items[at].category) == (index == result)
  }

  @categories.find_where(category => category.name == @items[at].category) else 0
}

pub spec fn Course.allows(self, is_dropped: [Bool]) -> Bool {
  is_dropped.size == @items.size and every category in @categories { category.allows(is_dropped) }
}

// The sum of the terms of the categories in `start..end`.
pub spec fn Course.sum(self, start: Int, end: Int, is_dropped: [Bool]) -> Quotient {
  require 0 <= start <= end <= @categories.size
  decreases end

  if end == start { return Quotient { numerator: 0, denominator: 1 } }
  @sum(start, end - 1, is_dropped).plus(@categories[end - 1].term(is_dropped))
}

pub spec fn Course.total_weight(self) -> Int {
  claim result > 0

  @categories.sum(category => category.weight)
}

pub spec fn Course.grade_for(self, is_dropped: [Bool]) -> Quotient {
  @sum(0, @categories.size, is_dropped).divided_by(@total_weight())
}
