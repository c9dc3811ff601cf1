// Why there's a choice for every number of drops from `fewest` to `most`.
part of quotas

pub proof fn Quotas.has_a_choice(self, count: Int) {
  require @fewest <= count <= @most
  claim any marks: List<Bool> { @allows(count, marks) }

  nothing = range_list(0, @size()).map(_ => false)
  floors = @quotas.map(quota => quota.least)
  ceilings = @quotas.map(quota => quota.most)
  forced = topped_up(@group_of, floors, nothing, @fewest)
  groups_add_up(@group_of, @quotas.size, forced)

  // No group is past its floor, and the drops add up to the floors, so none is short of it.
  prove every group, floor in floors { marked_in(@group_of, forced, group) == floor } by {
    adds_up_to_less(
      floors.size,
      group,
      i => marked_in(@group_of, forced, i),
      i => floors.get(i) else 0,
    )
  }

  marks = topped_up(@group_of, ceilings, forced, count)
  prove @allows(count, marks)
}

// Adds drops to a choice until it has `count`, and takes no group past its cap.
spec fn topped_up(group_of: [Size], caps: [Size], marks: [Bool], count: Int) -> [Bool] {
  opaque

  require marks.size == group_of.size, every group in group_of { group < caps.size }
  require every group, cap in caps {
    marked_in(group_of, marks, group) <= cap <= group_size(group_of, group)
  }

  require count_marked(marks) <= count <= caps.sum()
  decreases count - count_marked(marks)
  claim result.size == marks.size and count_marked(result) == count
  claim every group, cap in caps {
    marked_in(group_of, marks, group) <= marked_in(group_of, result, group) <= cap
  }

  if count_marked(marks) == count { return marks }
  at = spare_item(group_of, caps, marks)
  more = marks.with_item_at(at, true)
  proof count_differs_at(range_list(0, marks.size), at, i => marks[i], i => more[i])
  prove every group in 0..caps.size {
    marked_in(group_of, more, group)
      == marked_in(group_of, marks, group) + Int(group == group_of[at])
  } by {
    one_mark_changes(group_of, marks, at, true, group)
  }

  topped_up(group_of, caps, more, count)
}

// Finds an item that's kept, in a group that's below its cap.
spec fn spare_item(group_of: [Size], caps: [Size], marks: [Bool]) -> Int {
  opaque

  require marks.size == group_of.size, every group in group_of { group < caps.size }
  require every group, cap in caps { cap <= group_size(group_of, group) }
  require count_marked(marks) < caps.sum()
  claim 0 <= result < marks.size and not marks[result]
  claim marked_in(group_of, marks, group_of[result]) < caps[group_of[result]]

  proof groups_add_up(group_of, caps.size, marks)

  group = range_list(0, caps.size).find_where(each => marked_in(group_of, marks, each) < caps[each])
    else 0
  prove marked_in(group_of, marks, group) < caps[group]
  proof marks_fit_group(group_of, marks, group)
  range_list(0, marks.size).find_where(at => group_of[at] == group and not marks[at]) else 0
}
