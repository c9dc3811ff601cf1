// Why a choice that no single swap improves is the cheapest of all. Any other choice can be turned
// into it one permitted swap at a time, and none of those swaps raises the cost.
part of quotas

proof fn Quotas.is_no_dearer(self, costs: [i128], count: Int, best: [Bool], other: [Bool]) {
  require costs.size == @size(), @allows(count, best), @allows(count, other)
  require @no_swap_helps(costs, best)
  decreases extra_drops(other, best)
  claim total_cost(costs, best) <= total_cost(costs, other)

  if range_list(0, @size()).find_where(at => other[at] and not best[at]) is some(extra) {
    missing = @partner(count, best, other, extra)
    nearer = swapped(other, extra, missing)
    @swap_is_allowed(count, other, extra, missing)
    swap_changes_cost(costs, other, extra, missing)
    swap_comes_nearer(best, other, extra, missing)
    @is_no_dearer(costs, count, best, nearer)
  } else {
    same_drops(best, other)
  }
}

// If an equally cheap choice drops an item that the best keeps, its partner costs the same, or the
// swap would beat the best. So the partner was preferred for being earlier.
proof fn Quotas.wins_ties(self, costs: [i128], count: Int, best: [Bool], other: [Bool]) {
  require costs.size == @size(), @allows(count, best), @allows(count, other)
  require @no_swap_helps(costs, best), total_cost(costs, best) == total_cost(costs, other)
  claim drops_earlier(best, other)

  prove every extra in 0..other.size {
    if other[extra] and not best[extra] {
      any at in 0..extra { best[at] and not other[at] }
    }
  } by {
    missing = @partner(count, best, other, extra)
    @swap_is_allowed(count, other, extra, missing)
    swap_changes_cost(costs, other, extra, missing)
    @is_no_dearer(costs, count, best, swapped(other, extra, missing))
  }
}

// For an item that only `other` drops, returns one that only `best` drops, such that either choice
// can trade the two. It's in the same group if there is one, and otherwise in any group that `best`
// takes more from.
spec fn Quotas.partner(self, count: Int, best: [Bool], other: [Bool], extra: Int) -> Int {
  opaque

  require @allows(count, best), @allows(count, other)
  require 0 <= extra < @size(), other[extra], not best[extra]
  claim 0 <= result < @size() and best[result] and not other[result]
  claim @can_swap(best, result, extra) and @can_swap(other, extra, result)

  group = @group_of[extra]
  if only_in(@group_of, best, other, group) is some(at) { return at }

  proof takes_fewer(@group_of, best, other, extra)
  proof groups_add_up(@group_of, @quotas.size, best)
  proof groups_add_up(@group_of, @quotas.size, other)
  fuller = fuller_group(@group_of, @quotas.size, best, other, group)
  only_in(@group_of, best, other, fuller) else 0
}

// Finds an item of the group that `a` drops and `b` keeps.
spec fn only_in(group_of: [Size], a: [Bool], b: [Bool], group: Int) -> Int? {
  require a.size == group_of.size, b.size == group_of.size
  claim if result is some(at) {
    0 <= at < group_of.size and group_of[at] == group and a[at] and not b[at]
  } else {
    dropped_in_group(group_of, a, group) <= dropped_in_group(group_of, b, group)
      and every at in 0..group_of.size { not (group_of[at] == group and a[at] and not b[at]) }
  }

  range_list(0, group_of.size).find_where(at => group_of[at] == group and a[at] and not b[at])
}

proof fn takes_fewer(group_of: [Size], a: [Bool], b: [Bool], extra: Int) {
  require a.size == group_of.size, b.size == group_of.size
  require 0 <= extra < a.size, b[extra], not a[extra]
  require every at in 0..a.size {
    not (group_of[at] == group_of[extra] and a[at] and not b[at])
  }

  claim dropped_in_group(group_of, a, group_of[extra])
    < dropped_in_group(group_of, b, group_of[extra])

  one_flag_changes(group_of, b, extra, false, group_of[extra])
}

// If two choices have as many drops, and `a` takes fewer from one group, it takes more from
// another.
spec fn fuller_group(group_of: [Size], groups: Int, a: [Bool], b: [Bool], emptier: Int) -> Int {
  require 0 <= emptier < groups,
    dropped_in_group(group_of, a, emptier) < dropped_in_group(group_of, b, emptier)
  require range_list(0, groups).sum(group => dropped_in_group(group_of, a, group))
    == range_list(0, groups).sum(group => dropped_in_group(group_of, b, group))
  claim 0 <= result < groups
    and dropped_in_group(group_of, a, result) > dropped_in_group(group_of, b, result)

  // Otherwise `a` would take fewer in all.
  proof adds_up_to_less(
    groups,
    emptier,
    i => dropped_in_group(group_of, a, i),
    i => dropped_in_group(group_of, b, i),
  )

  range_list(0, groups).find_where(
    group => dropped_in_group(group_of, a, group) > dropped_in_group(group_of, b, group)
  ) else 0
}

spec fn swapped(is_dropped: [Bool], dropped: Int, kept: Int) -> [Bool] {
  require 0 <= dropped < is_dropped.size, 0 <= kept < is_dropped.size

  is_dropped.with_item_at(dropped, false).with_item_at(kept, true)
}

spec fn extra_drops(is_dropped: [Bool], best: [Bool]) -> Int {
  range_list(0, is_dropped.size).count(at => is_dropped[at] and not drops_item(best, at))
}

proof fn Quotas.swap_is_allowed(self, count: Int, is_dropped: [Bool], dropped: Int, kept: Int) {
  require @allows(count, is_dropped), 0 <= dropped < @size(), 0 <= kept < @size()
  require is_dropped[dropped], not is_dropped[kept], @can_swap(is_dropped, dropped, kept)
  claim @allows(count, swapped(is_dropped, dropped, kept))

  halfway = is_dropped.with_item_at(dropped, false)
  after = swapped(is_dropped, dropped, kept)
  count_differs_at(range_list(0, is_dropped.size), dropped, at => is_dropped[at], at => halfway[at])
  count_differs_at(range_list(0, is_dropped.size), kept, at => halfway[at], at => after[at])
  prove every group, quota in @quotas {
    quota.least <= dropped_in_group(@group_of, after, group) <= quota.most
  } by {
    one_flag_changes(@group_of, is_dropped, dropped, false, group)
    one_flag_changes(@group_of, halfway, kept, true, group)
  }
}

proof fn swap_changes_cost(costs: [i128], is_dropped: [Bool], dropped: Int, kept: Int) {
  require costs.size == is_dropped.size, 0 <= dropped < is_dropped.size, 0 <= kept < is_dropped.size
  require is_dropped[dropped], not is_dropped[kept]
  claim total_cost(costs, swapped(is_dropped, dropped, kept))
    == total_cost(costs, is_dropped) - costs[dropped] + costs[kept]

  halfway = is_dropped.with_item_at(dropped, false)
  prove total_cost(costs, halfway) == total_cost(costs, is_dropped) - costs[dropped]
}

proof fn swap_comes_nearer(best: [Bool], other: [Bool], extra: Int, missing: Int) {
  require best.size == other.size, 0 <= extra < best.size, 0 <= missing < best.size
  require other[extra], not best[extra], best[missing]
  claim extra_drops(swapped(other, extra, missing), best) < extra_drops(other, best)
}

proof fn same_drops(a: [Bool], b: [Bool]) {
  require a.size == b.size, count_dropped(a) == count_dropped(b)
  require every at in 0..a.size { a[at] or not b[at] }
  claim a == b
}
