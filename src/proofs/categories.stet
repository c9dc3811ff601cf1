// Why a category's own items and quotas say the same of a choice as the whole request does.
part of course

// Whether a choice keeps this category's protected items, drops its missed ones, meets its limit
// and leaves it an item.
spec fn respects(items: [Item], limits: [Limit], is_dropped: [Bool], name: Str) -> Bool {
  count = dropped_from(items, is_dropped, name)
  count < size_of(items, name)
    and (every at, item in items {
      not (item.category == name and item.is_protected and drops_item(is_dropped, at))
    })
    and (every at, item in items {
      not (item.category == name and item.is_missed and not drops_item(is_dropped, at))
    })
    and every limit in limits { limit.category != name or is_within(limit, count) }
}

// Adding up over a category's own items is adding up over the items of that category.
proof fn members_add_up(items: [Item], name: Str, positions: [Size], members: [Item]) {
  require are_members(items, name, positions, members)
  claim members.size == size_of(items, name)
  claim unprotected_in(members, name) == unprotected_in(items, name)
  claim missed_in(members, name) == missed_in(items, name)
  claim if are_valid(items) { are_valid(members) }

  prove missed_in(members, name) == missed_in(items, name) by {
    prove missed_in(members, name) == positions.count(at => items[at].is_missed)
    first_missed_add_up(items, name, items.size)
  }

  prove unprotected_in(members, name) == unprotected_in(items, name) by {
    prove unprotected_in(members, name) == positions.count(at => not items[at].is_protected)
    first_unprotected_add_up(items, name, items.size)
  }

  first_members_match(items, name, items.size)
  prove members == positions.map(at => items[at])
  prove items[..items.size] == items
  prove members == items.filter(item => item.category == name)
  filter_sum(items, item => item.category == name, item => item.denominator)
  filter_sum(items, item => item.category == name, item => max(item.numerator, -item.numerator))
}

proof fn first_unprotected_add_up(items: [Item], name: Str, size: Int) {
  require 0 <= size <= items.size
  claim range_list(0, size)
      .filter(at => items[at].category == name)
      .count(at => not items[at].is_protected)
    == range_list(0, size).count(at => not items[at].is_protected and items[at].category == name)

  if size > 0 { first_unprotected_add_up(items, name, size - 1) }
}

proof fn first_missed_add_up(items: [Item], name: Str, size: Int) {
  require 0 <= size <= items.size
  claim range_list(0, size)
      .filter(at => items[at].category == name)
      .count(at => items[at].is_missed)
    == range_list(0, size).count(at => items[at].is_missed and items[at].category == name)

  if size > 0 { first_missed_add_up(items, name, size - 1) }
}

proof fn first_members_match(items: [Item], name: Str, size: Int) {
  require 0 <= size <= items.size
  claim range_list(0, size).filter(at => items[at].category == name).map(at => items[at])
    == items[..size].filter(item => item.category == name)

  if size > 0 { first_members_match(items, name, size - 1) }
}

pub proof fn Category.view_adds_up(self, items: [Item], is_dropped: [Bool]) {
  require are_members(items, @name, @positions, @items)
  claim count_dropped(@view(is_dropped)) == dropped_from(items, is_dropped, @name)
  claim kept_numerator(@items, @view(is_dropped)) == numerator_in(items, is_dropped, @name)
  claim kept_denominator(@items, @view(is_dropped)) == denominator_in(items, is_dropped, @name)

  first_in_view_add_up(items, is_dropped, @name, items.size)
  prove count_dropped(@view(is_dropped)) == @positions.count(at => drops_item(is_dropped, at))
  prove kept_numerator(@items, @view(is_dropped))
    == @positions.sum(at => if drops_item(is_dropped, at) { 0 } else { items[at].numerator })
  prove kept_denominator(@items, @view(is_dropped))
    == @positions.sum(at => if drops_item(is_dropped, at) { 0 } else { items[at].denominator })
}

proof fn first_in_view_add_up(items: [Item], is_dropped: [Bool], name: Str, size: Int) {
  require 0 <= size <= items.size

  spec positions = range_list(0, size).filter(at => items[at].category == name)
  claim positions.count(at => drops_item(is_dropped, at))
    == range_list(0, size).count(at => drops_item(is_dropped, at) and items[at].category == name)
  claim positions.sum(at => if drops_item(is_dropped, at) { 0 } else { items[at].numerator })
    == range_list(0, size)
      .sum(at => if items[at].category == name and not drops_item(is_dropped, at) {
        items[at].numerator
      } else {
        0
      })

  claim positions.sum(at => if drops_item(is_dropped, at) { 0 } else { items[at].denominator })
    == range_list(0, size)
      .sum(at => if items[at].category == name and not drops_item(is_dropped, at) {
        items[at].denominator
      } else {
        0
      })

  if size > 0 { first_in_view_add_up(items, is_dropped, name, size - 1) }
}

pub proof fn Category.keeps_an_item(self, is_dropped: [Bool]) {
  require @allows(is_dropped)
  claim any at in @positions { not drops_item(is_dropped, at) }
  claim kept_denominator(@items, @view(is_dropped)) > 0

  prove any index in 0..@items.size { not @view(is_dropped)[index] }
}

pub proof fn Course.keeps_every_category(self, is_dropped: [Bool]) {
  require @allows(is_dropped)
  claim every category in @categories {
    any at in category.positions { at < is_dropped.size and not is_dropped[at] }
  }

  claim every item in @items {
    any at, other in @items { other.category == item.category and not is_dropped[at] }
  }

  prove every category in @categories {
    any at in category.positions { not drops_item(is_dropped, at) }
  } by {
    category.keeps_an_item(is_dropped)
  }
}

proof fn view_is_permitted(
  items: [Item],
  limits: [Limit],
  is_dropped: [Bool],
  category: Category,
  limit: Limit,
) {
  require are_members(items, category.name, category.positions, category.items)
  require is_limit_on(limits, category.name, limit)
  claim rules.is_permitted(category.items, [limit], category.view(is_dropped))
    == respects(items, limits, is_dropped, category.name)

  view = category.view(is_dropped)
  category.view_adds_up(items, is_dropped)
  members_add_up(items, category.name, category.positions, category.items)
  prove dropped_from(category.items, view, category.name) == count_dropped(view)
  prove rules.keeps_protected(category.items, view) == every at, item in items {
    not (item.category == category.name and item.is_protected and drops_item(is_dropped, at))
  }

  prove rules.drops_missed(category.items, view) == every at, item in items {
    not (item.category == category.name and item.is_missed and not drops_item(is_dropped, at))
  }
}

// Whether this is the category's one limit, or a limit that asks for nothing if it has none.
spec fn is_limit_on(limits: [Limit], name: Str, limit: Limit) -> Bool {
  limit.category == name and every count: Size {
    is_within(limit, count)
      == every each in limits { each.category != name or is_within(each, count) }
  }
}

proof fn counted_are_weighted(items: [Item], weights: [Weight]) {
  require is_weighted(items, weights)
  claim is_weighted(items, counted(items, weights))
  claim every each in counted(items, weights) { size_of(items, each.category) > 0 }
}

// No item is in two categories.
proof fn sizes_add_up(items: [Item], weights: [Weight]) {
  require are_sound(weights)
  claim weights.sum(each => size_of(items, each.category))
    == range_list(0, items.size).count(at => has_weight(weights, items[at].category))

  if weights.size > 0 { sizes_add_up(items, weights[..weights.size - 1]) }
}

// Whether these are the categories that the weights name, in the same order.
spec fn are_categories(
  items: [Item],
  limits: [Limit],
  weights: [Weight],
  categories: [Category],
) -> Bool {
  categories.size == weights.size
    and every index, category in categories { is_category(items, limits, weights[index], category) }
}

spec fn is_category(items: [Item], limits: [Limit], weight: Weight, category: Category) -> Bool {
  category.name == weight.category
    and category.weight == weight.weight
    and are_members(items, category.name, category.positions, category.items)
    and follows_limits(items, limits, category)
}

spec fn follows_limits(items: [Item], limits: [Limit], category: Category) -> Bool {
  opaque

  every is_dropped: List<Bool> {
    category.allows(is_dropped) == respects(items, limits, is_dropped, category.name)
  }
}

proof fn drops_fit_the_items(
  items: [Item],
  limits: [Limit],
  weights: [Weight],
  categories: [Category],
) {
  require are_sound(weights), are_categories(items, limits, weights, categories)
  claim 0
    <= categories.sum(category => category.quotas.fewest)
    <= categories.sum(category => category.quotas.most)
    <= items.size
  claim every n in 0..=categories.size {
    0 <= categories[..n].sum(category => category.quotas.fewest) <= items.size
  }

  claim every n in 0..=categories.size {
    0 <= categories[..n].sum(category => category.quotas.most) <= items.size
  }

  sizes_add_up(items, weights)

  prove categories.sum(category => category.quotas.most)
    <= weights.sum(each => size_of(items, each.category))
}

proof fn Course.allows_the_permitted(
  self,
  items: [Item],
  limits: [Limit],
  weights: [Weight],
  is_dropped: List<Bool>,
) {
  require @items == items, are_categories(items, limits, weights, @categories)
  require every limit in limits { can_be_met(items, limit) }
  claim is_permitted(items, limits, is_dropped) == @allows(is_dropped)

  prove every category in @categories {
    category.allows(is_dropped) == respects(items, limits, is_dropped, category.name)
  } by {
    unfold follows_limits(items, limits, category)
  }

  if @allows(is_dropped) {
    prove every at, item in items { respects(items, limits, is_dropped, item.category) } by {
      prove @categories[@category_at(at)].allows(is_dropped)
    }

    prove every limit in limits {
      is_within(limit, dropped_from(items, is_dropped, limit.category))
    } by {
      if items.find_where(item => item.category == limit.category) is some(at) {
        prove respects(items, limits, is_dropped, items[at].category)
      } else {
        prove dropped_from(items, is_dropped, limit.category) == 0
        prove unprotected_in(items, limit.category) == 0
      }
    }

    prove items.size > 0
    prove respects(items, limits, is_dropped, items[0].category)
    prove any at in 0..items.size { not is_dropped[at] }
    prove count_dropped(is_dropped) < items.size
  }

  if is_permitted(items, limits, is_dropped) {
    prove every category in @categories { respects(items, limits, is_dropped, category.name) } by {
      prove items[category.positions[0]].category == category.name
    }
  }
}

proof fn Course.has_the_weighted_sum(
  self,
  items: [Item],
  limits: [Limit],
  weights: [Weight],
  is_dropped: [Bool],
  end: Int,
) {
  require @items == items,
    are_categories(items, limits, weights, @categories),
    0 <= end <= weights.size
  decreases end
  claim @sum(0, end, is_dropped) == weighted_sum(items, weights[..end], is_dropped)

  if end > 0 {
    @has_the_weighted_sum(items, limits, weights, is_dropped, end - 1)
    @categories[end - 1].view_adds_up(items, is_dropped)
  }
}
