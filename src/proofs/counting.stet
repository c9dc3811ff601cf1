// Lemmas about counting a choice's drops group by group.
part of quotas

// Each drop is in exactly one group.
proof fn groups_add_up(group_of: [Size], groups: Int, is_dropped: [Bool]) {
  require is_dropped.size == group_of.size, every group in group_of { group < groups }
  claim range_list(0, groups).sum(group => dropped_in_group(group_of, is_dropped, group))
    == count_dropped(is_dropped)

  first_groups_add_up(group_of, groups, is_dropped)
}

proof fn first_groups_add_up(group_of: [Size], groups: Int, is_dropped: [Bool]) {
  claim range_list(0, groups).sum(group => dropped_in_group(group_of, is_dropped, group))
    == range_list(0, group_of.size)
      .count(at => drops_item(is_dropped, at) and group_of[at] < groups)

  if groups > 0 { first_groups_add_up(group_of, groups - 1, is_dropped) }
}

// Each item is in at most one group.
proof fn sizes_add_up(group_of: [Size], groups: Int) {
  claim range_list(0, groups).sum(group => group_size(group_of, group))
    == range_list(0, group_of.size).count(at => group_of[at] < groups)

  if groups > 0 { sizes_add_up(group_of, groups - 1) }
}

// If no group has more by `f` than by `g`, and one has less, then there's less in all.
proof fn adds_up_to_less(groups: Int, lesser: Int, f: fn(Int) -> Int, g: fn(Int) -> Int) {
  require 0 <= lesser < groups
  claim if f(lesser) < g(lesser) and every group in 0..groups { f(group) <= g(group) } {
    range_list(0, groups).sum(f) < range_list(0, groups).sum(g)
  }

  if lesser < groups - 1 { adds_up_to_less(groups - 1, lesser, f, g) }
}

// Changing one flag changes only the count of that item's group.
proof fn one_flag_changes(group_of: [Size], is_dropped: [Bool], at: Int, flag: Bool, group: Int) {
  require is_dropped.size == group_of.size, 0 <= at < is_dropped.size
  claim dropped_in_group(group_of, is_dropped.with_item_at(at, flag), group)
    == dropped_in_group(group_of, is_dropped, group)
      + if group_of[at] == group { Int(flag) - Int(is_dropped[at]) } else { 0 }

  changed = is_dropped.with_item_at(at, flag)
  count_differs_at(
    range_list(0, group_of.size),
    at,
    i => drops_item(changed, i) and group_of[i] == group,
    i => drops_item(is_dropped, i) and group_of[i] == group,
  )
}

// A group can't give up more items than it has, and has given up fewer only if one of them is kept.
proof fn drops_fit_group(group_of: [Size], is_dropped: [Bool], group: Int) {
  require is_dropped.size == group_of.size
  claim dropped_in_group(group_of, is_dropped, group) <= group_size(group_of, group)
  claim dropped_in_group(group_of, is_dropped, group) == group_size(group_of, group)
    or any at in 0..is_dropped.size { group_of[at] == group and not is_dropped[at] }
}
