// Why meeting the groups' quotas is the same as keeping the protected items, dropping the missed
// ones and meeting the limits.
part of quotas

// Whether each item is in the group that its category and its flags call for.
spec fn is_grouping(items: [Item], limits: [Limit], group_of: [Size]) -> Bool {
  group_of.size == items.size
    and (every group in group_of { group < limits.size + 3 })
    and (every at, item in items { (group_of[at] == limits.size + 2) == item.is_missed })
    and (every at, item in items {
      (group_of[at] == limits.size + 1) == (item.is_protected and not item.is_missed)
    })
    and every at, item in items {
      every group, limit in limits {
        (group_of[at] == group)
          == (not item.is_protected and not item.is_missed and item.category == limit.category)
      }
    }
}

// Whether a quota allows the same numbers of drops from a group of this size as a limit does,
// once its category's missed items are dropped.
spec fn is_quota_for(quota: Quota, items: [Item], limit: Limit, size: Int) -> Bool {
  missed = missed_in(items, limit.category)
  quota.least == max(limit.at_least - missed, 0)
    and quota.most == if limit.at_most is some(most) { min(most - missed, size) } else { size }
}

spec fn are_quotas_for(quotas: [Quota], items: [Item], limits: [Limit], group_of: [Size]) -> Bool {
  (unlimited, protected, missed) = (limits.size, limits.size + 1, limits.size + 2)
  quotas.size == limits.size + 3
    and (every group, limit in limits {
      is_quota_for(quotas[group], items, limit, group_size(group_of, group))
    })
    and quotas[unlimited].least == 0
    and quotas[unlimited].most == group_size(group_of, unlimited)
    and quotas[protected].least == 0
    and quotas[protected].most == 0
    and quotas[missed].least == group_size(group_of, missed)
    and quotas[missed].most == group_size(group_of, missed)
}

proof fn group_is_category(
  items: [Item],
  limits: [Limit],
  group_of: [Size],
  is_dropped: [Bool],
  group: Int,
) {
  require is_grouping(items, limits, group_of),
    is_dropped.size == items.size,
    0 <= group < limits.size
  claim if keeps_protected(items, is_dropped) and drops_missed(items, is_dropped) {
    missed_in(items, limits[group].category) + dropped_in_group(group_of, is_dropped, group)
      == dropped_from(items, is_dropped, limits[group].category)
  }

  claim 0 <= dropped_in_group(group_of, is_dropped, group) <= group_size(group_of, group)
}

proof fn group_has_the_unprotected(items: [Item], limits: [Limit], group_of: [Size], group: Int) {
  require is_grouping(items, limits, group_of), 0 <= group < limits.size
  require not misses_protected(items)

  spec missed = missed_in(items, limits[group].category)
  spec least = max(limits[group].at_least, missed)
  claim missed + group_size(group_of, group) == unprotected_in(items, limits[group].category)
  claim can_be_met(items, limits[group])
    == (least <= missed + group_size(group_of, group) and is_within(limits[group], least))
}

proof fn quotas_match_limits(
  items: [Item],
  limits: [Limit],
  group_of: [Size],
  quotas: [Quota],
  is_dropped: [Bool],
) {
  require is_grouping(items, limits, group_of), are_quotas_for(quotas, items, limits, group_of)
  require is_dropped.size == items.size, not misses_protected(items)
  claim meets_quotas(quotas, group_of, is_dropped)
    == (keeps_protected(items, is_dropped)
      and drops_missed(items, is_dropped)
      and meets_limits(items, limits, is_dropped))

  missed = limits.size + 2
  drops_fit_group(group_of, is_dropped, missed)
  prove drops_missed(items, is_dropped)
    == (dropped_in_group(group_of, is_dropped, missed) == group_size(group_of, missed))
  if keeps_protected(items, is_dropped) and drops_missed(items, is_dropped) {
    prove every group, limit in limits {
      (quotas[group].least <= dropped_in_group(group_of, is_dropped, group) <= quotas[group].most)
        == is_within(limit, dropped_from(items, is_dropped, limit.category))
    } by {
      group_is_category(items, limits, group_of, is_dropped, group)
    }
  }
}

proof fn quotas_bound_the_count(quotas: [Quota], group_of: [Size], is_dropped: [Bool]) {
  require is_dropped.size == group_of.size, every group in group_of { group < quotas.size }
  require meets_quotas(quotas, group_of, is_dropped)
  claim quotas.sum(quota => quota.least)
    <= count_dropped(is_dropped)
    <= quotas.sum(quota => quota.most)

  groups_add_up(group_of, quotas.size, is_dropped)
}

proof fn quotas_fit_the_items(quotas: [Quota], group_of: [Size]) {
  require every group, quota in quotas { quota.least <= quota.most <= group_size(group_of, group) }
  claim quotas.sum(quota => quota.least) <= quotas.sum(quota => quota.most) <= group_of.size
  claim every n in 0..=quotas.size { 0 <= quotas[..n].sum(quota => quota.least) <= group_of.size }
  claim every n in 0..=quotas.size { 0 <= quotas[..n].sum(quota => quota.most) <= group_of.size }

  sizes_add_up(group_of, quotas.size)
  groups = range_list(0, quotas.size)
  sum_le(groups, group => quotas[group].most, group => group_size(group_of, group))
}
