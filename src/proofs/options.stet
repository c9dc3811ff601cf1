// Why the best choice of a category's own items is the best plan for that category.
part of sharing

// Whether `whole` has these flags at these positions, and no others.
spec fn is_spread(own: [Bool], positions: [Size], whole: [Bool]) -> Bool {
  own.size == positions.size
    and (every index, at in positions { at < whole.size and whole[at] == own[index] })
    and every at, flag in whole { not flag or positions.has(at) }
}

spec fn spread_of(own: [Bool], positions: [Size], size: Int) -> [Bool] {
  opaque

  require size >= 0, own.size == positions.size, every at in positions { at < size }
  require every later, at in positions {
    every earlier in 0..later { positions[earlier] < at }
  }

  claim result.size == size and is_spread(own, positions, result)

  if own.size == 0 { return range_list(0, size).map(_ => false) }
  last = own.size - 1
  spread_of(own[..last], positions[..last], size).with_item_at(positions[last], own[last])
}

proof fn spread_is_a_part(course: Course, index: Int, own: [Bool], whole: [Bool]) {
  require 0 <= index < course.categories.size, whole.size == course.items.size

  spec category = course.categories[index]

  require is_spread(own, category.positions, whole)
  require category.quotas.allows(count_dropped(own), own)
  require category.quotas.fewest <= count_dropped(own) <= category.quotas.most

  claim category.view(whole) == own
  claim is_part(course, index, index + 1, whole) and count_dropped(whole) == count_dropped(own)

  prove category.view(whole) == own
  count_in_one(course, index, whole)
}

proof fn option_is_best(
  course: Course,
  index: Int,
  goal: Goal,
  drops: Int,
  own: [Bool],
  option: Plan,
) {
  require 0 <= index < course.categories.size, option.is_dropped.size == course.items.size

  spec category = course.categories[index]

  require category.quotas.fewest <= drops <= category.quotas.most,
    category.quotas.allows(drops, own)
  require every other: List<Bool> {
    if category.quotas.allows(drops, other) { is_preferred(category.items, goal, own, other) }
  }

  require is_spread(own, category.positions, option.is_dropped)
  require option.sum.value() == Quotient {
    numerator: category.weight * kept_numerator(category.items, own),
    denominator: kept_denominator(category.items, own),
  }

  claim is_best_part(course, index, index + 1, goal, drops, option)

  spread_is_a_part(course, index, own, option.is_dropped)
  sum_of_one(course, index, option.is_dropped)
  prove every other: List<Bool> {
    if is_part(course, index, index + 1, other) and count_dropped(other) == drops {
      is_as_good(goal, option.standing(), standing_of(course, index, index + 1, other))
    }
  } by {
    count_in_one(course, index, other)
    preferred_view_outranks(course, index, goal, option.is_dropped, other)
  }
}

proof fn preferred_view_outranks(course: Course, index: Int, goal: Goal, a: [Bool], b: [Bool]) {
  require is_part(course, index, index + 1, a), is_part(course, index, index + 1, b)

  spec category = course.categories[index]

  require is_preferred(category.items, goal, category.view(a), category.view(b))

  claim is_as_good(
    goal,
    standing_of(course, index, index + 1, a),
    standing_of(course, index, index + 1, b),
  )

  sum_of_one(course, index, a)
  sum_of_one(course, index, b)
  (seen_a, seen_b) = (category.view(a), category.view(b))
  quotient.weighing_keeps_order(
    category.weight,
    Quotient {
      numerator: kept_numerator(category.items, seen_a),
      denominator: kept_denominator(category.items, seen_a),
    },
    Quotient {
      numerator: kept_numerator(category.items, seen_b),
      denominator: kept_denominator(category.items, seen_b),
    },
  )

  if drops_earlier(seen_a, seen_b) { view_keeps_ties(category.positions, a, b) }
}

// The positions ascend, so what's earlier in the category is earlier in the course.
proof fn view_keeps_ties(positions: [Size], a: [Bool], b: [Bool]) {
  require every later, at in positions {
    every earlier in 0..later { positions[earlier] < at }
  }

  require every at, flag in b { not flag or positions.has(at) }
  require drops_earlier(
    positions.map(at => drops_item(a, at)),
    positions.map(at => drops_item(b, at)),
  )
  claim drops_earlier(a, b)
}
