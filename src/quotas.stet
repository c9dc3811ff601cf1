// Which choices of drops are permitted, and the cheapest of them.
part groups, proofs/counting, proofs/exchange, proofs/filling, proofs/groups, proofs/settled

import ./request { Item, Limit }
import ./rules {
  can_be_met, count_dropped, dropped_from, drops_earlier, drops_item, drops_missed, fewest_drops,
  is_permitted, is_within, keeps_protected, meets_limits, missed_in, missed_total, misses_protected,
  unprotected_in,
}

// The group of each item, and the quota of each group.
pub type Quotas {
  group_of: List<Size>,
  quotas: List<Quota>,
  // An item is settled if its group's quota is none or all of it. `forced` flags those that have to
  // go, and `open` has the positions of the items that aren't settled.
  pub readonly forced: List<Bool>,
  open: List<Size>,
  // Every number of drops from `fewest` to `most` is permitted, and no other is.
  pub readonly fewest: Size,
  pub readonly most: Size,
}
  claim every group in @group_of { group < @quotas.size }
  claim every group, quota in @quotas { quota.least <= quota.most <= group_size(@group_of, group) }
  claim are_forced(@group_of, @quotas, @forced)
  claim are_open(@group_of, @quotas, @open)
  claim @fewest == @quotas.sum(quota => quota.least)
  claim @most == min(@quotas.sum(quota => quota.most), @group_of.size - 1)
  claim @fewest <= @most

pub fn Quotas.new(take groups: Groups) -> Quotas {
  spec items = (old groups).items
  spec limits = (old groups).limits

  proved require groups.are_satisfiable() and fewest_drops(items, limits) < items.size
  claim result.size() == items.size and result.most < items.size
  claim every is_dropped: List<Bool> {
    count = count_dropped(is_dropped)
    is_permitted(items, limits, is_dropped)
      == (result.allows(count, is_dropped) and result.fewest <= count <= result.most)
  }

  quotas = List.filled_by(groups.sizes.size, group => groups.quota(group))
  prove every group, quota in quotas { quota.least <= quota.most <= groups.sizes[group] } by {
    groups.quota_fits(group)
  }

  proof groups.least_add_up()
  prove quotas.sum(quota => quota.least) == fewest_drops(items, limits)
  prove every is_dropped: List<Bool> {
    if is_dropped.size == items.size {
      meets_quotas(quotas, groups.group_of, is_dropped)
        == (keeps_protected(items, is_dropped)
          and drops_missed(items, is_dropped)
          and meets_limits(items, limits, is_dropped))
    }
  } by {
    groups.quotas_match_limits(is_dropped)
  }

  prove every is_dropped: List<Bool> {
    if is_permitted(items, limits, is_dropped) {
      quotas.sum(quota => quota.least)
        <= count_dropped(is_dropped)
        <= quotas.sum(quota => quota.most)
    }
  } by {
    quotas_bound_the_count(quotas, groups.group_of, is_dropped)
  }

  Quotas.with_settled_items(take groups.group_of, quotas, groups.sizes)
}

// Works out the range of drops that the quotas permit, and which items they leave open to choice.
fn Quotas.with_settled_items(
  take group_of: List<Size>,
  take quotas: List<Quota>,
  sizes: [Size],
) -> Quotas {
  proved require sizes.size == quotas.size
    and every group, size in sizes { size == group_size(group_of, group) }
  proved require every group in group_of { group < quotas.size }
  proved require every group, quota in quotas {
    quota.least <= quota.most <= group_size(group_of, group)
  }

  proved require quotas.sum(quota => quota.least) < group_of.size
  claim result.group_of == group_of and result.quotas == quotas

  proof quotas_fit_the_items(quotas, group_of)
  fewest = quotas.sum(quota => quota.least)
  most = min(quotas.sum(quota => quota.most), group_of.size - 1)

  var forced = List.filled(group_of.size, false), open = List<Size>()
  open.reserve(group_of.size)
  for at, group in group_of {
    invariant forced.size == group_of.size and every each, flag in forced {
      flag == (each < at and is_forced(group_of, quotas, group_of[each]))
    }

    invariant every earlier in open {
      earlier < at and is_open(group_of, quotas, group_of[earlier])
    }

    invariant every earlier in 0..at {
      not is_open(group_of, quotas, group_of[earlier]) or open.has(earlier)
    }

    invariant every later in 0..open.size {
      every earlier in 0..later { open[earlier] < open[later] }
    }

    if quotas[group].least == sizes[group] {
      forced[at] = true
    } else if quotas[group].most > 0 {
      open.push(at)
    }
  }

  Quotas { group_of, quotas, forced, open, fewest, most }
}

// Returns whether each item is dropped, if these are the open items that are.
// allow(slow-guard): It goes through the same list anyway.
pub fn Quotas.flags(self, picks: [Size]) -> List<Bool> {
  require picks.all(at => at < @group_of.size)
  claim result == @flags_for(picks)

  var is_dropped = copy @forced
  for at in picks { is_dropped[at] = true }

  is_dropped
}

// Returns the open items that are dropped, in the permitted choice of `count` drops whose costs add
// up to the least. Each group first gives up the cheapest items that it must. The drops that are to
// spare go to the cheapest of the others whose groups have room.
pub fn Quotas.cheapest(self, items: [Item], count: Int, cost: pure fn(Item) -> i128) -> List<Size> {
  require items.size == @group_of.size and @fewest <= count <= @most

  spec costs = items.map(item => cost(item))
  claim @are_picks(result) and @allows(count, @flags_for(result))
  claim every other: List<Bool> {
    if @allows(count, other) { is_as_cheap(costs, @flags_for(result), other) }
  }

  var picks = List<Size>()
  picks.reserve(min(count, @open.size))
  var taken = List.filled(@quotas.size, 0)
  var spare: Size = count - @fewest
  order = cheapest_first(@open.map(at => Priced { at, cost: cost(items[at]) }))
  prove every item in order { @open.has(item.at) and item.cost == costs[item.at] }
  prove every at in @open {
    any step in 0..order.size { order[step].at == at }
  }

  prove every later in 0..order.size {
    every earlier in 0..later { goes_first(costs, order[earlier].at, order[later].at) }
  }

  spec var is_dropped = @forced
  proof @forced_are_counted()
  for step, item in order {
    invariant is_dropped == @flags_for(picks) and @are_picks(picks)
    invariant every at, flag in @forced { not flag or is_dropped[at] }
    invariant every later in step..order.size { not is_dropped[order[later].at] }
    invariant every group, quota in @quotas {
      0 <= taken[group] <= quota.most
        and dropped_in_group(@group_of, is_dropped, group)
          == if is_forced(@group_of, @quotas, group) { quota.least } else { taken[group] }
    }

    invariant spare
        + range_list(0, @quotas.size).sum(group => max(taken[group], @quotas[group].least))
      == count

    // An item is passed over only once its group can never take another.
    invariant every earlier in 0..step {
      group = @group_of[order[earlier].at]
      is_dropped[order[earlier].at]
        or taken[group] == @quotas[group].most
        or (spare == 0 and taken[group] >= @quotas[group].least)
    }

    // An item is dropped in place of a cheaper one only if the quotas forbid swapping the two.
    invariant every later in 0..step {
      every earlier in 0..later {
        if is_dropped[order[later].at] and not is_dropped[order[earlier].at] {
          (from, to) = (@group_of[order[later].at], @group_of[order[earlier].at])
          from != to
            and (taken[to] == @quotas[to].most
              or (spare == 0 and taken[from] <= @quotas[from].least))
        }
      }
    }

    at = item.at
    group = @group_of[at]
    if taken[group] >= @quotas[group].least {
      if spare == 0 or taken[group] == @quotas[group].most { continue }
      spare -= 1
    }

    prove every other in 0..@quotas.size {
      dropped_in_group(@group_of, is_dropped.with_item_at(at, true), other)
        == dropped_in_group(@group_of, is_dropped, other) + Int(other == group)
    } by {
      one_flag_changes(@group_of, is_dropped, at, true, other)
    }

    proof @one_more_pick(picks, at)
    spec is_dropped = is_dropped.with_item_at(at, true)
    picks.push(at)
    taken[group] += 1
  }

  prove every group, quota in @quotas {
    dropped = dropped_in_group(@group_of, is_dropped, group)
    dropped == max(taken[group], quota.least) and (dropped == quota.most or spare == 0)
  } by {
    drops_fit_group(@group_of, is_dropped, group)
  }

  prove spare == 0
  proof groups_add_up(@group_of, @quotas.size, is_dropped)
  prove @allows(count, is_dropped)

  // This is what the loop achieves. proofs/exchange.stet shows that it makes the choice the
  // cheapest.
  prove @no_swap_helps(costs, is_dropped) by { @swaps_are_open(count, is_dropped) }
  prove every other: List<Bool> {
    if @allows(count, other) { is_as_cheap(costs, is_dropped, other) }
  } by {
    @is_no_dearer(costs, count, is_dropped, other)
    if total_cost(costs, is_dropped) == total_cost(costs, other) {
      @wins_ties(costs, count, is_dropped, other)
    }
  }

  picks
}

// An item's position, and what dropping it costs.
data Priced { at: Size, cost: i128 }

// The sort is stable, so ties stay in input order.
fn cheapest_first(take items: List<Priced>) -> List<Priced> {
  proved require every later in 0..items.size {
    every earlier in 0..later { items[earlier].at < items[later].at }
  }

  claim every item in result { (old items).has(item) }
  claim every item in old items {
    any step in 0..result.size { result[step] == item }
  }

  claim every later in 0..result.size {
    every earlier in 0..later {
      (a, b) = (result[earlier], result[later])
      a.cost < b.cost or (a.cost == b.cost and a.at < b.at)
    }
  }

  var order = items
  order.sort_with((a, b) => a.cost < b.cost)
  order
}

// The choice that drops these items, and every group that has to go as a whole.
pub spec fn Quotas.flags_for(self, picks: [Size]) -> [Bool] {
  claim result.size == @size()

  last = picks.last() else return @forced
  before = @flags_for(picks[..picks.size - 1])
  if last < before.size { before.with_item_at(last, true) } else { before }
}

// Whether each of these items would be kept, but for being picked once.
pub spec fn Quotas.are_picks(self, picks: [Size]) -> Bool {
  every index, at in picks { at < @size() and not @flags_for(picks[..index])[at] }
}

pub spec fn Quotas.size(self) -> Int { @group_of.size }

// Whether a choice has this many drops, and meets every group's quota.
pub spec fn Quotas.allows(self, count: Int, is_dropped: [Bool]) -> Bool {
  is_dropped.size == @size()
    and count_dropped(is_dropped) == count
    and meets_quotas(@quotas, @group_of, is_dropped)
}

spec fn meets_quotas(quotas: [Quota], group_of: [Size], is_dropped: [Bool]) -> Bool {
  every group, quota in quotas {
    quota.least <= dropped_in_group(group_of, is_dropped, group) <= quota.most
  }
}

pub spec fn total_cost(costs: [i128], is_dropped: [Bool]) -> Int {
  range_list(0, costs.size).sum(at => if drops_item(is_dropped, at) { costs[at] } else { 0 })
}

// Whether `a` costs less than `b`, or costs the same and wins the tie.
pub spec fn is_as_cheap(costs: [i128], a: [Bool], b: [Bool]) -> Bool {
  total_cost(costs, a) < total_cost(costs, b)
    or (total_cost(costs, a) == total_cost(costs, b) and drops_earlier(a, b))
}

// Whether the quotas let a choice keep one item that it drops, and drop another in its place.
spec fn Quotas.can_swap(self, is_dropped: [Bool], dropped: Int, kept: Int) -> Bool {
  require 0 <= dropped < @size(), 0 <= kept < @size()

  (from, to) = (@group_of[dropped], @group_of[kept])
  from == to
    or (dropped_in_group(@group_of, is_dropped, from) > @quotas[from].least
      and dropped_in_group(@group_of, is_dropped, to) < @quotas[to].most)
}

spec fn Quotas.no_swap_helps(self, costs: [i128], is_dropped: [Bool]) -> Bool {
  require costs.size == @size()

  every dropped in 0..@size() {
    every kept in 0..@size() {
      if drops_item(is_dropped, dropped)
          and not drops_item(is_dropped, kept)
          and @can_swap(is_dropped, dropped, kept) {
        goes_first(costs, dropped, kept)
      }
    }
  }
}

spec fn goes_first(costs: [i128], a: Int, b: Int) -> Bool {
  require 0 <= a < costs.size, 0 <= b < costs.size

  costs[a] < costs[b] or (costs[a] == costs[b] and a < b)
}

spec fn group_size(group_of: [Size], group: Int) -> Int {
  range_list(0, group_of.size).count(at => group_of[at] == group)
}

spec fn dropped_in_group(group_of: [Size], is_dropped: [Bool], group: Int) -> Int {
  range_list(0, group_of.size).count(at => drops_item(is_dropped, at) and group_of[at] == group)
}
