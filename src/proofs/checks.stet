// Why the weighted checks refuse only a request that has no permitted choice.
part of checks

// A limit can be met just if its lower bound can, once that's raised to take in the missed items.
pub proof fn fewest_drops_decide(items: [Item], limit: Limit) {
  spec least = max(limit.at_least, missed_in(items, limit.category))
  claim weighted.can_be_met(items, limit)
    == (is_within(limit, least)
      and least <= unprotected_in(items, limit.category)
      and (least == 0 or least < size_of(items, limit.category)))
}

proof fn permitted_choice_meets_limit(items: [Item], limits: [Limit], is_dropped: [Bool], at: Int) {
  require weighted.is_permitted(items, limits, is_dropped), 0 <= at < limits.size
  claim weighted.can_be_met(items, limits[at])

  category = limits[at].category
  prove missed_in(items, category)
    <= dropped_from(items, is_dropped, category)
    <= unprotected_in(items, category)
}

proof fn permitted_choice_drops_missed(items: [Item], limits: [Limit], is_dropped: [Bool]) {
  require weighted.is_permitted(items, limits, is_dropped)
  claim can_drop_missed(items)
}

// A category that keeps an item has fewer missed ones than it has in all.
pub proof fn missed_fit_category(items: [Item], name: Str) {
  claim if can_drop_missed(items) {
    missed_in(items, name) <= unprotected_in(items, name)
      and (size_of(items, name) == 0 or missed_in(items, name) < size_of(items, name))
  }

  missed_and_others_add_up(items, name)
}

proof fn missed_and_others_add_up(items: [Item], name: Str) {
  claim missed_in(items, name) + items.count(item => not item.is_missed and item.category == name)
    == size_of(items, name)
  claim if not misses_protected(items) {
    missed_in(items, name) + items.count(
      item => not item.is_missed and not item.is_protected and item.category == name
    ) == unprotected_in(items, name)
  }

  if items.size > 0 { missed_and_others_add_up(items[..items.size - 1], name) }
}
