// Checks a weighted request, and splits it into one unweighted request for each category.
import ./grade { Fraction, Grade }
import ./quotas { Quotas }
import ./request { Item, Limit, Refusal, Weight }

// The items of one category, and their positions among all of the items. Quotas always keep at
// least one item, so no choice that these allow empties the category.
pub data Category {
  name: Text,
  weight: Int,
  positions: List<Size>,
  items: List<Item>,
  quotas: Quotas,
}

pub type Course {
  pub readonly items: [Item],
  // Only the categories that have items, in the order of the weights.
  pub readonly categories: List<Category>,
  // Every number of drops from `fewest` to `most` is permitted, and no other is.
  pub readonly fewest: Size,
  pub readonly most: Size,
}

// Refuses the request if its input is invalid, or it permits no choice at all.
pub fn Course.new(items: [Item], weights: [Weight], limits: [Limit]) -> Course fails Refusal {
  _ = request.check_items(items)
  check_weights(items, weights)
  check_limits(items, limits)
  if items.is_empty() { fail :nothing_to_keep }

  counted = weights.filter(weight => items.any(item => item.category == weight.category))
  categories = counted.map(weight => category_of(items, limits, weight))
  Course {
    items,
    categories,
    fewest: categories.sum(category => category.quotas.fewest),
    most: categories.sum(category => category.quotas.most),
  }
}

// Turns a sum of the categories' weights times their ratios into the grade.
pub fn Course.grade(self, sum: Fraction) -> Grade {
  sum.divided_by(@categories.sum(category => i128(category.weight))).grade()
}

fn check_weights(items: [Item], weights: [Weight]) fails Refusal {
  var weighted = Set<Text>()
  for each in weights {
    if each.weight <= 0 { fail :weight_not_positive(each.category) }
    if weighted.has(each.category) { fail :repeated_weight(each.category) }
    weighted.add(each.category)
  }

  if items.find_where(item => not weighted.has(item.category)) is some(at) { fail :no_weight(at) }
}

// The categories' own quotas would find the same faults, but in the order of the weights, and not
// in a limit whose category has no items.
fn check_limits(items: [Item], limits: [Limit]) fails Refusal {
  _ = quotas.index_limits(limits)
  for limit in limits {
    if quotas.quota_for(limit, droppable(items, limit.category)) is none {
      fail :limit_cannot_be_met(limit.category)
    }
  }
}

// How many items a category can lose, and still keep its protected ones and at least one in all.
fn droppable(items: [Item], category: Str) -> Size {
  size = items.count(item => item.category == category)
  unprotected = items.count(item => not item.is_protected and item.category == category)
  if size == 0 { 0 } else { min(unprotected, size - 1) }
}

fn category_of(items: [Item], limits: [Limit], weight: Weight) -> Category {
  name = weight.category
  positions = positions_in(items, name)
  members = positions.map(at => items[at])
  limit = limits.first_where(each => each.category == name) else Limit { category: name }
  quotas = Quotas.new(members, [limit]) catch _ { never }
  Category { name, weight: weight.weight, positions, items: members, quotas }
}

fn positions_in(items: [Item], category: Str) -> List<Size> {
  var positions = List<Size>()
  for at, item in items {
    if item.category == category { positions.push(at) }
  }

  positions
}
