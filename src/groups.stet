// Sorts the items into groups, so that all of a group's items are under the same rule.
part of quotas

// How many of one group's items can be dropped.
pub data Quota { least: Size, most: Size }

// Each limit has a group, whose number is the limit's position. It holds the items of the limit's
// category, apart from those that are missed or protected.
pub type Groups {
  pub readonly items: [Item],
  pub readonly limits: [Limit],
  // The numbers of the three other groups. An item that's both missed and protected is with the
  // missed ones.
  unlimited: Size,
  protected: Size,
  missed: Size,
  // The group of each item, and the size of each group.
  group_of: List<Size>,
  pub readonly sizes: List<Size>,
  // How many items are missed in each limit's category.
  missed_counts: List<Size>,
}
  claim @limits.size <= @unlimited < @protected < @missed < @sizes.size
    and @sizes.size == @limits.size + 3
  claim @group_of.size == @items.size and every group in @group_of { group < @sizes.size }
  claim every at, item in @items { (@group_of[at] == @missed) == item.is_missed }
  claim every at, item in @items {
    (@group_of[at] == @protected) == (item.is_protected and not item.is_missed)
  }
  claim every at, item in @items {
    every group, limit in @limits {
      (@group_of[at] == group)
        == (not item.is_protected and not item.is_missed and item.category == limit.category)
    }
  }
  claim every group, size in @sizes { size == group_size(@group_of, group) }
  claim @missed_counts.size == @limits.size
    and every group, limit in @limits { @missed_counts[group] == missed_in(@items, limit.category) }

// `positions` has the position of each category's limit. With a closure in its place, a caller that
// says `must not panic` couldn't use the package.
pub inline fn Groups.new(items: [Item], limits: [Limit], positions: Map<Text, Size>) -> Groups {
  from items, limits
  proved require every category, at in positions {
    at < limits.size and limits[at].category == category
  }

  proved require every at, limit in limits { positions.get(limit.category) == some(at) }
  claim result.items == items and result.limits == limits

  (unlimited, protected, missed) = (limits.size, limits.size + 1, limits.size + 2)
  group_of: List<Size> = items.map(item => if item.is_missed {
    missed
  } else if item.is_protected {
    protected
  } else {
    positions.get(item.category) else unlimited
  })

  var sizes = List.filled(missed + 1, Size(0)), missed_counts = List.filled(limits.size, Size(0))
  for at, group in group_of {
    invariant every each, limit in limits {
      missed_counts[each] == missed_in(items[..at], limit.category)
    }

    sizes[group] += 1
    if group == missed and positions.get(items[at].category) is some(own) {
      missed_counts[own] += 1
    }
  }

  Groups { items, limits, unlimited, protected, missed, group_of, sizes, missed_counts }
}

// This is false for a limit whose items are all missed or protected, as they're in other groups.
pub fn Groups.have_items_for_every_limit(self) -> Bool {
  claim if result {
    every limit in @limits {
      any item in @items { item.category == limit.category }
    }
  }

  not @sizes[..@limits.size].has(0)
}

pub fn Groups.have_missed_items(self) -> Bool {
  claim result == any item in @items { item.is_missed }

  @sizes[@missed] > 0
}

// How many items a limit demands from its group. Its category's missed items count toward it too.
fn Groups.demanded(self, group: Size) -> Int {
  require group < @limits.size

  max(@limits[group].at_least, @missed_counts[group]) - @missed_counts[group]
}

// Whether a limit can be met, if its group can lose no more items than this.
pub fn Groups.can_meet(self, group: Size, droppable: Size) -> Bool {
  require group < @limits.size

  spec limit = @limits[group]
  spec missed = missed_in(@items, limit.category)
  spec least = max(limit.at_least, missed)
  claim result == (least <= missed + droppable and is_within(limit, least))

  demanded = @demanded(group)
  if demanded > droppable { return false }
  most = @limits[group].at_most else return true
  @missed_counts[group] + demanded <= most
}

// How many drops the missed items and the limits demand between them.
pub fn Groups.fewest(self) -> i128 {
  claim result == fewest_drops(@items, @limits)

  var fewest = i128(@sizes[@missed])
  for group in 0..@limits.size { fewest += @demanded(group) }

  fewest
}

fn Groups.quota(self, group: Size) -> Quota {
  require group < @sizes.size
  proved require @are_satisfiable()
  claim result.least == @least_of(group) and result.most == @most_of(group)

  size = @sizes[group]
  if group == @unlimited { return Quota { least: 0, most: size } }
  if group == @protected { return Quota { least: 0, most: 0 } }
  if group == @missed { return Quota { least: size, most: size } }

  limit = @limits[group]
  most = if limit.at_most is some(cap) { min(cap - @missed_counts[group], size) } else { size }
  Quota { least: @demanded(group), most }
}

// Whether the missed items can be dropped, and each limit can be met.
pub spec fn Groups.are_satisfiable(self) -> Bool {
  not misses_protected(@items) and every limit in @limits { can_be_met(@items, limit) }
}
