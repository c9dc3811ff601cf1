// Why there's a choice for every number of drops from `fewest` to `most`.
part of quotas

pub proof fn Quotas.has_a_choice(self, count: Int) {
  require @fewest <= count <= @most
  claim any is_dropped: List<Bool> { @allows(count, is_dropped) }

  nothing = range_list(0, @size()).map(_ => false)
  floors = @quotas.map(quota => quota.least)
  ceilings = @quotas.map(quota => quota.most)
  forced = topped_up(@group_of, floors, nothing, @fewest)
  groups_add_up(@group_of, @quotas.size, forced)

  // No group is past its floor, and the drops add up to the floors, so none is short of it.
  prove every group, floor in floors { dropped_in_group(@group_of, forced, group) == floor } by {
    adds_up_to_less(
      floors.size,
      group,
      i => dropped_in_group(@group_of, forced, i),
      i => floors.get(i) else 0,
    )
  }

  is_dropped = topped_up(@group_of, ceilings, forced, count)
  prove @allows(count, is_dropped)
}

// Adds drops to a choice until it has `count`, and takes no group past its cap.
spec fn topped_up(group_of: [Size], caps: [Size], is_dropped: [Bool], count: Int) -> [Bool] {
  opaque

  require is_dropped.size == group_of.size, every group in group_of { group < caps.size }
  require every group, cap in caps {
    dropped_in_group(group_of, is_dropped, group) <= cap <= group_size(group_of, group)
  }

  require count_dropped(is_dropped) <= count <= caps.sum()
  decreases count - count_dropped(is_dropped)
  claim result.size == is_dropped.size and count_dropped(result) == count
  claim every group, cap in caps {
    dropped_in_group(group_of, is_dropped, group)
      <= dropped_in_group(group_of, result, group)
      <= cap
  }

  if count_dropped(is_dropped) == count { return is_dropped }
  at = spare_item(group_of, caps, is_dropped)
  more = is_dropped.with_item_at(at, true)
  proof count_differs_at(range_list(0, is_dropped.size), at, i => is_dropped[i], i => more[i])
  prove every group in 0..caps.size {
    dropped_in_group(group_of, more, group)
      == dropped_in_group(group_of, is_dropped, group) + Int(group == group_of[at])
  } by {
    one_flag_changes(group_of, is_dropped, at, true, group)
  }

  topped_up(group_of, caps, more, count)
}

// Finds an item that's kept, in a group that's below its cap.
spec fn spare_item(group_of: [Size], caps: [Size], is_dropped: [Bool]) -> Int {
  opaque

  require is_dropped.size == group_of.size, every group in group_of { group < caps.size }
  require every group, cap in caps { cap <= group_size(group_of, group) }
  require count_dropped(is_dropped) < caps.sum()
  claim 0 <= result < is_dropped.size and not is_dropped[result]
  claim dropped_in_group(group_of, is_dropped, group_of[result]) < caps[group_of[result]]

  proof groups_add_up(group_of, caps.size, is_dropped)

  group = range_list(0, caps.size)
      .find_where(each => dropped_in_group(group_of, is_dropped, each) < caps[each])
    else 0
  prove dropped_in_group(group_of, is_dropped, group) < caps[group]
  proof drops_fit_group(group_of, is_dropped, group)
  range_list(0, is_dropped.size).find_where(at => group_of[at] == group and not is_dropped[at])
    else 0
}
