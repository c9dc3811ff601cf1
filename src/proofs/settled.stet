// Why only the open items need to be looked at.
part of quotas

// Whether a group has to lose all of its items.
spec fn is_forced(group_of: [Size], quotas: [Quota], group: Int) -> Bool {
  0 <= group < quotas.size and quotas[group].least == group_size(group_of, group)
}

spec fn are_forced(group_of: [Size], quotas: [Quota], forced: [Bool]) -> Bool {
  forced.size == group_of.size
    and every at, group in group_of { forced[at] == is_forced(group_of, quotas, group) }
}

// Whether a group may lose some of its items, and may keep some.
spec fn is_open(group_of: [Size], quotas: [Quota], group: Int) -> Bool {
  0 <= group < quotas.size
    and quotas[group].most > 0
    and quotas[group].least < group_size(group_of, group)
}

// Whether these are the positions of just the items in such groups, in order.
spec fn are_open(group_of: [Size], quotas: [Quota], open: [Size]) -> Bool {
  (every at in open {
    at < group_of.size and is_open(group_of, quotas, group_of[at])
  })
    and (every at, group in group_of { not is_open(group_of, quotas, group) or open.has(at) })
    and every later in 0..open.size {
      every earlier in 0..later { open[earlier] < open[later] }
    }
}

proof fn Quotas.forced_are_counted(self) {
  claim every group, quota in @quotas {
    dropped_in_group(@group_of, @forced, group)
      == if is_forced(@group_of, @quotas, group) { quota.least } else { 0 }
  }
}

pub proof fn Quotas.forced_keep_an_item(self) {
  claim @forced.size == @size() and @forced.has(false)

  @forced_are_counted()
  groups_add_up(@group_of, @quotas.size, @forced)
  prove count_dropped(@forced) <= @fewest
}

proof fn Quotas.one_more_pick(self, picks: [Size], at: Size) {
  require @are_picks(picks), at < @size(), not @flags_for(picks)[at]
  claim @flags_for(picks + [at]) == @flags_for(picks).with_item_at(at, true)
  claim @are_picks(picks + [at])
}

// A settled item can't be swapped for any other.
proof fn Quotas.swaps_are_open(self, count: Int, is_dropped: [Bool]) {
  require @allows(count, is_dropped)
  claim every dropped in 0..@size() {
    every kept in 0..@size() {
      if is_dropped[dropped] and not is_dropped[kept] and @can_swap(is_dropped, dropped, kept) {
        is_open(@group_of, @quotas, @group_of[dropped])
          and is_open(@group_of, @quotas, @group_of[kept])
      }
    }
  }
}
