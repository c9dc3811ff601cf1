// Why the best choice of a category's own items is the best plan for that category.
part of sharing

// Whether `whole` has these marks at these positions, and no others.
spec fn is_spread(marks: [Bool], positions: [Size], whole: [Bool]) -> Bool {
  marks.size == positions.size
    and (every index, at in positions { at < whole.size and whole[at] == marks[index] })
    and every at, mark in whole { not mark or positions.has(at) }
}

spec fn spread_of(marks: [Bool], positions: [Size], size: Int) -> [Bool] {
  opaque

  require size >= 0, marks.size == positions.size, every at in positions { at < size }
  require every later, at in positions {
    every earlier in 0..later { positions[earlier] < at }
  }

  claim result.size == size and is_spread(marks, positions, result)

  if marks.size == 0 { return range_list(0, size).map(_ => false) }
  last = marks.size - 1
  spread_of(marks[..last], positions[..last], size).with_item_at(positions[last], marks[last])
}

proof fn spread_is_a_part(course: Course, index: Int, marks: [Bool], whole: [Bool]) {
  require 0 <= index < course.categories.size, whole.size == course.items.size

  spec category = course.categories[index]

  require is_spread(marks, category.positions, whole)
  require category.quotas.allows(count_marked(marks), marks)
  require category.quotas.fewest <= count_marked(marks) <= category.quotas.most

  claim category.view(whole) == marks
  claim is_part(course, index, index + 1, whole) and count_marked(whole) == count_marked(marks)

  prove category.view(whole) == marks
  count_in_one(course, index, whole)
}

proof fn option_is_best(
  course: Course,
  index: Int,
  goal: Goal,
  drops: Int,
  marks: [Bool],
  option: Plan,
) {
  require 0 <= index < course.categories.size, option.is_dropped.size == course.items.size

  spec category = course.categories[index]

  require category.quotas.fewest <= drops <= category.quotas.most,
    category.quotas.allows(drops, marks)
  require every other: List<Bool> {
    if category.quotas.allows(drops, other) { is_preferred(category.items, goal, marks, other) }
  }

  require is_spread(marks, category.positions, option.is_dropped)
  require option.sum.value() == Quotient {
    numerator: category.weight * kept_numerator(category.items, marks),
    denominator: kept_denominator(category.items, marks),
  }

  claim is_best_part(course, index, index + 1, goal, drops, option)

  spread_is_a_part(course, index, marks, option.is_dropped)
  sum_of_one(course, index, option.is_dropped)
  prove every other: List<Bool> {
    if is_part(course, index, index + 1, other) and count_marked(other) == drops {
      is_as_good(goal, option.standing(), standing_of(course, index, index + 1, other))
    }
  } by {
    count_in_one(course, index, other)
    preferred_view_outranks(course, index, goal, option.is_dropped, other)
  }
}

proof fn preferred_view_outranks(course: Course, index: Int, goal: Goal, a: [Bool], b: [Bool]) {
  require is_part(course, index, index + 1, a), is_part(course, index, index + 1, b)

  spec category = course.categories[index]

  require is_preferred(category.items, goal, category.view(a), category.view(b))

  claim is_as_good(
    goal,
    standing_of(course, index, index + 1, a),
    standing_of(course, index, index + 1, b),
  )

  sum_of_one(course, index, a)
  sum_of_one(course, index, b)
  (seen_a, seen_b) = (category.view(a), category.view(b))
  quotient.weighing_keeps_order(
    category.weight,
    Quotient {
      numerator: kept_numerator(category.items, seen_a),
      denominator: kept_denominator(category.items, seen_a),
    },
    Quotient {
      numerator: kept_numerator(category.items, seen_b),
      denominator: kept_denominator(category.items, seen_b),
    },
  )

  if drops_earlier(seen_a, seen_b) { view_keeps_ties(category.positions, a, b) }
}

// The positions ascend, so what's earlier in the category is earlier in the course.
proof fn view_keeps_ties(positions: [Size], a: [Bool], b: [Bool]) {
  require every later, at in positions {
    every earlier in 0..later { positions[earlier] < at }
  }

  require every at, mark in b { not mark or positions.has(at) }
  require drops_earlier(
    positions.map(at => is_marked(a, at)),
    positions.map(at => is_marked(b, at)),
  )
  claim drops_earlier(a, b)
}
