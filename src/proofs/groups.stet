// Why meeting the groups' quotas is the same as keeping the protected items, dropping the missed
// ones and meeting the limits.
part of quotas

// The fewest and the most items that a group may lose, once the missed items are dropped.
spec fn Groups.least_of(self, group: Int) -> Int {
  require 0 <= group < @sizes.size

  if group == @missed { return @sizes[group] }
  if group == @unlimited or group == @protected { return 0 }
  max(@limits[group].at_least - missed_in(@items, @limits[group].category), 0)
}

spec fn Groups.most_of(self, group: Int) -> Int {
  require 0 <= group < @sizes.size

  if group == @protected { return 0 }
  if group == @unlimited or group == @missed { return @sizes[group] }
  most = @limits[group].at_most else return @sizes[group]
  min(most - missed_in(@items, @limits[group].category), @sizes[group])
}

spec fn Groups.allow(self, is_dropped: [Bool]) -> Bool {
  every group in 0..@sizes.size {
    @least_of(group) <= dropped_in_group(@group_of, is_dropped, group) <= @most_of(group)
  }
}

proof fn Groups.group_is_category(self, is_dropped: [Bool], group: Int) {
  require is_dropped.size == @items.size, 0 <= group < @limits.size
  claim if keeps_protected(@items, is_dropped) and drops_missed(@items, is_dropped) {
    missed_in(@items, @limits[group].category) + dropped_in_group(@group_of, is_dropped, group)
      == dropped_from(@items, is_dropped, @limits[group].category)
  }

  claim 0 <= dropped_in_group(@group_of, is_dropped, group) <= @sizes[group]
}

pub proof fn Groups.group_has_the_unprotected(self, group: Int) {
  require 0 <= group < @limits.size, not misses_protected(@items)

  spec missed = missed_in(@items, @limits[group].category)
  spec least = max(@limits[group].at_least, missed)
  claim missed + @sizes[group] == unprotected_in(@items, @limits[group].category)
  claim can_be_met(@items, @limits[group])
    == (least <= missed + @sizes[group] and is_within(@limits[group], least))
}

// A permitted choice shows that each limit can be met, so refusing one that can't loses none.
pub proof fn Groups.permitted_choice_satisfies(self, is_dropped: [Bool]) {
  require is_permitted(@items, @limits, is_dropped)
  claim @are_satisfiable()

  prove every group, limit in @limits { can_be_met(@items, limit) } by {
    @group_is_category(is_dropped, group)
  }
}

proof fn Groups.quota_fits(self, group: Int) {
  require 0 <= group < @sizes.size, @are_satisfiable()
  claim 0 <= @least_of(group) <= @most_of(group) <= @sizes[group]

  if group < @limits.size { @group_has_the_unprotected(group) }
}

proof fn Groups.quotas_match_limits(self, is_dropped: [Bool]) {
  require is_dropped.size == @items.size, not misses_protected(@items)
  claim @allow(is_dropped)
    == (keeps_protected(@items, is_dropped)
      and drops_missed(@items, is_dropped)
      and meets_limits(@items, @limits, is_dropped))

  prove @most_of(@protected) == 0 and @least_of(@missed) == @sizes[@missed]

  if keeps_protected(@items, is_dropped) and drops_missed(@items, is_dropped) {
    prove every group, limit in @limits {
      (@least_of(group) <= dropped_in_group(@group_of, is_dropped, group) <= @most_of(group))
        == is_within(limit, dropped_from(@items, is_dropped, limit.category))
    } by {
      @group_is_category(is_dropped, group)
    }
  }
}

proof fn Groups.least_add_up(self) {
  claim range_list(0, @sizes.size).sum(group => @least_of(group)) == fewest_drops(@items, @limits)

  prove range_list(0, @limits.size).sum(group => @least_of(group))
    == @limits.sum(limit => max(limit.at_least - missed_in(@items, limit.category), 0))
  prove @sizes[@missed] == missed_total(@items)
}

pub proof fn Groups.permitted_choice_has_the_fewest(self, is_dropped: [Bool]) {
  require is_permitted(@items, @limits, is_dropped)
  claim fewest_drops(@items, @limits) <= count_dropped(is_dropped)

  @quotas_match_limits(is_dropped)
  @least_add_up()
  groups_add_up(@group_of, @sizes.size, is_dropped)
}

proof fn quotas_bound_the_count(quotas: [Quota], group_of: [Size], is_dropped: [Bool]) {
  require is_dropped.size == group_of.size, every group in group_of { group < quotas.size }
  require meets_quotas(quotas, group_of, is_dropped)
  claim quotas.sum(quota => quota.least)
    <= count_dropped(is_dropped)
    <= quotas.sum(quota => quota.most)

  groups_add_up(group_of, quotas.size, is_dropped)
}

proof fn quotas_fit_the_items(quotas: [Quota], group_of: [Size]) {
  require every group, quota in quotas { quota.least <= quota.most <= group_size(group_of, group) }
  claim quotas.sum(quota => quota.least) <= quotas.sum(quota => quota.most) <= group_of.size
  claim every n in 0..=quotas.size { 0 <= quotas[..n].sum(quota => quota.least) <= group_of.size }
  claim every n in 0..=quotas.size { 0 <= quotas[..n].sum(quota => quota.most) <= group_of.size }

  sizes_add_up(group_of, quotas.size)
  groups = range_list(0, quotas.size)
  sum_le(groups, group => quotas[group].most, group => group_size(group_of, group))
}
