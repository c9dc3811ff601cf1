// Lemmas about counting a choice's drops group by group.
part of quotas

// Each drop is in exactly one group.
proof fn groups_add_up(group_of: [Size], groups: Int, marks: [Bool]) {
  require marks.size == group_of.size, every group in group_of { group < groups }
  claim range_list(0, groups).sum(group => marked_in(group_of, marks, group)) == count_marked(marks)

  first_groups_add_up(group_of, groups, marks)
}

proof fn first_groups_add_up(group_of: [Size], groups: Int, marks: [Bool]) {
  claim range_list(0, groups).sum(group => marked_in(group_of, marks, group))
    == range_list(0, group_of.size).count(at => is_marked(marks, at) and group_of[at] < groups)

  if groups > 0 { first_groups_add_up(group_of, groups - 1, marks) }
}

// Each item is in at most one group.
proof fn sizes_add_up(group_of: [Size], groups: Int) {
  claim range_list(0, groups).sum(group => group_size(group_of, group))
    == range_list(0, group_of.size).count(at => group_of[at] < groups)

  if groups > 0 { sizes_add_up(group_of, groups - 1) }
}

// If no group has more by `f` than by `g`, and one has less, then there's less in all.
proof fn adds_up_to_less(groups: Int, lesser: Int, f: fn(Int) -> Int, g: fn(Int) -> Int) {
  require 0 <= lesser < groups
  claim if f(lesser) < g(lesser) and every group in 0..groups { f(group) <= g(group) } {
    range_list(0, groups).sum(f) < range_list(0, groups).sum(g)
  }

  if lesser < groups - 1 { adds_up_to_less(groups - 1, lesser, f, g) }
}

// Changing one mark changes only the count of that item's group.
proof fn one_mark_changes(group_of: [Size], marks: [Bool], at: Int, mark: Bool, group: Int) {
  require marks.size == group_of.size, 0 <= at < marks.size
  claim marked_in(group_of, marks.with_item_at(at, mark), group)
    == marked_in(group_of, marks, group)
      + if group_of[at] == group { Int(mark) - Int(marks[at]) } else { 0 }

  changed = marks.with_item_at(at, mark)
  count_differs_at(
    range_list(0, group_of.size),
    at,
    i => is_marked(changed, i) and group_of[i] == group,
    i => is_marked(marks, i) and group_of[i] == group,
  )
}

// A group can't give up more items than it has, and has given up fewer only if one of them is kept.
proof fn marks_fit_group(group_of: [Size], marks: [Bool], group: Int) {
  require marks.size == group_of.size
  claim marked_in(group_of, marks, group) <= group_size(group_of, group)
  claim marked_in(group_of, marks, group) == group_size(group_of, group)
    or any at in 0..marks.size { group_of[at] == group and not marks[at] }
}
