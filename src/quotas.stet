// Which choices of drops are permitted, and the cheapest of them.
import ./request { Item, Limit, Refusal }

// How many of one group's items can be dropped.
data Quota { least: Size, most: Size }

// Puts each item in one group. There's a group for each limit, in the limits' order, then one for
// the items that have no limit, and last one for the protected items, whose quota is zero.
pub type Quotas {
  group_of: List<Size>,
  quotas: List<Quota>,
  // Every number of drops from `fewest` to `most` is permitted, and no other is.
  pub readonly fewest: Size,
  pub readonly most: Size,
}

// Refuses the limits if they permit no choice at all.
pub fn Quotas.new(items: [Item], limits: [Limit]) -> Quotas fails Refusal {
  group_of = assign_groups(items, limits)
  unlimited = limits.size
  sizes = group_sizes(group_of, unlimited + 2)

  var quotas = List<Quota>()
  for group, limit in limits {
    quotas.push(quota_for(limit, sizes[group]) else fail :limit_cannot_be_met(limit.category))
  }

  quotas.push(Quota { least: 0, most: sizes[unlimited] })
  quotas.push(Quota { least: 0, most: 0 })

  fewest = quotas.sum(quota => quota.least)
  if fewest >= items.size { fail :nothing_to_keep }
  Quotas { group_of, quotas, fewest, most: min(quotas.sum(quota => quota.most), items.size - 1) }
}

fn assign_groups(items: [Item], limits: [Limit]) -> List<Size> fails Refusal {
  var groups = Map<Text, Size>()
  for group, limit in limits {
    if groups.has(limit.category) { fail :repeated_limit(limit.category) }
    groups[limit.category] = group
  }

  (unlimited, protected) = (limits.size, limits.size + 1)
  items.map(item => if item.is_protected {
    protected
  } else {
    groups.get(item.category) else unlimited
  })
}

fn group_sizes(group_of: [Size], groups: Size) -> List<Size> {
  var sizes = List.filled(groups, Size(0))
  for group in group_of { sizes[group] += 1 }
  sizes
}

// Returns none if no number of drops from a group of this size meets the limit.
fn quota_for(limit: Limit, size: Size) -> Quota? {
  least = max(limit.at_least, 0)
  most = min(limit.at_most else size, size)
  if least <= most { Quota { least, most } } else { none }
}

// Returns whether each item is dropped, in the permitted choice of `count` drops whose costs add up
// to the least. Each group first gives up the cheapest items that it must. The drops that are to
// spare go to the cheapest of the others whose groups have room.
pub fn Quotas.cheapest(self, costs: [i128], count: Int) -> List<Bool> {
  var is_dropped = List.filled(costs.size, false)
  var taken = List.filled(@quotas.size, 0)
  var spare = count - @fewest
  for at in cheapest_first(costs) {
    group = @group_of[at]
    if taken[group] >= @quotas[group].least {
      if spare == 0 or taken[group] == @quotas[group].most { continue }
      spare -= 1
    }

    is_dropped[at] = true
    taken[group] += 1
  }

  is_dropped
}

// Returns the positions in order of cost. The sort is stable, so ties stay in input order.
fn cheapest_first(costs: [i128]) -> List<Size> {
  var order = List.filled_by(costs.size, at => Size(at))
  order.sort_with((a, b) => costs[a] < costs[b])
  order
}
