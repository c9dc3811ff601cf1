// Why the best plan for some categories is made of the best for the last one and for the others.
part of sharing

// Whether a choice drops only from the categories in `start..end`, and each of those allows it.
spec fn is_part(course: Course, start: Int, end: Int, is_dropped: [Bool]) -> Bool {
  0 <= start <= end <= course.categories.size
    and is_dropped.size == course.items.size
    and (every at, flag in is_dropped { not flag or start <= course.category_at(at) < end })
    and every index in start..end { course.categories[index].allows(is_dropped) }
}

spec fn standing_of(course: Course, start: Int, end: Int, is_dropped: [Bool]) -> Standing {
  require 0 <= start <= end <= course.categories.size

  Standing { is_dropped, sum: course.sum(start, end, is_dropped) }
}

spec fn is_best_part(
  course: Course,
  start: Int,
  end: Int,
  goal: Goal,
  drops: Int,
  plan: Plan,
) -> Bool {
  opaque

  is_part(course, start, end, plan.is_dropped)
    and count_dropped(plan.is_dropped) == drops
    and plan.sum.value() == course.sum(start, end, plan.is_dropped)
    and every other: List<Bool> {
      if is_part(course, start, end, other) and count_dropped(other) == drops {
        is_as_good(goal, plan.standing(), standing_of(course, start, end, other))
      }
    }
}

spec fn fewest_before(course: Course, end: Int) -> Int {
  require 0 <= end <= course.categories.size

  course.categories[..end].sum(category => category.quotas.fewest)
}

spec fn most_before(course: Course, end: Int) -> Int {
  require 0 <= end <= course.categories.size

  course.categories[..end].sum(category => category.quotas.most)
}

// What the categories up to this one can take is a part of what the whole course can.
proof fn spans_fit_the_course(course: Course, index: Int) {
  require 0 <= index < course.categories.size

  spec quotas = course.categories[index].quotas
  claim fewest_before(course, index + 1) == fewest_before(course, index) + quotas.fewest
  claim most_before(course, index + 1) == most_before(course, index) + quotas.most
  claim 0
    <= course.fewest - fewest_before(course, index + 1)
    <= course.most - most_before(course, index + 1)

  decreases course.categories.size - index

  if index + 1 < course.categories.size { spans_fit_the_course(course, index + 1) }
}

// Whether each plan is the best for its number of drops from the categories in `start..end`.
spec fn are_best_parts(course: Course, start: Int, end: Int, goal: Goal, plans: Plans) -> Bool {
  every drops in plans.span.fewest..=plans.span.most {
    is_best_part(course, start, end, goal, drops, plans.taking(drops))
  }
}

// The drops that a choice takes from one category, and those that it takes from the others.
spec fn inside(course: Course, index: Int, is_dropped: [Bool]) -> [Bool] {
  range_list(0, course.items.size)
    .map(at => drops_item(is_dropped, at) and course.category_at(at) == index)
}

spec fn outside(course: Course, index: Int, is_dropped: [Bool]) -> [Bool] {
  range_list(0, course.items.size)
    .map(at => drops_item(is_dropped, at) and course.category_at(at) != index)
}

// A category sees only the flags of its own items.
proof fn same_view(course: Course, index: Int, a: [Bool], b: [Bool]) {
  require 0 <= index < course.categories.size
  require every at in 0..course.items.size {
    course.category_at(at) != index or drops_item(a, at) == drops_item(b, at)
  }

  spec category = course.categories[index]
  claim category.allows(a) == category.allows(b) and category.term(a) == category.term(b)

  prove category.view(a) == category.view(b)
}

proof fn same_before(course: Course, end: Int, a: [Bool], b: [Bool]) {
  require 0 <= end <= course.categories.size
  require every at in 0..course.items.size {
    course.category_at(at) >= end or drops_item(a, at) == drops_item(b, at)
  }

  decreases end
  claim course.sum(0, end, a) == course.sum(0, end, b)
  claim every index in 0..end {
    course.categories[index].allows(a) == course.categories[index].allows(b)
  }

  if end > 0 {
    same_before(course, end - 1, a, b)
    same_view(course, end - 1, a, b)
  }
}

// Adding nothing before a category's term leaves it as it is.
proof fn sum_of_one(course: Course, index: Int, is_dropped: [Bool]) {
  require 0 <= index < course.categories.size
  claim course.sum(index, index + 1, is_dropped) == course.categories[index].term(is_dropped)
}

proof fn sum_has_a_value(course: Course, start: Int, end: Int, is_dropped: [Bool]) {
  require 0 <= start <= end <= course.categories.size
  require every index in start..end { course.categories[index].allows(is_dropped) }
  decreases end
  claim course.sum(start, end, is_dropped).denominator > 0

  if end > start {
    sum_has_a_value(course, start, end - 1, is_dropped)
    course.categories[end - 1].keeps_an_item(is_dropped)
  }
}

proof fn parts_add_up(course: Course, last: Int, whole: [Bool], rest: [Bool], own: [Bool]) {
  require 0 <= last < course.categories.size

  spec size = course.items.size

  require whole.size == size, rest.size == size, own.size == size
  require every at in 0..size {
    rest[at] == (whole[at] and course.category_at(at) != last)
      and own[at] == (whole[at] and course.category_at(at) == last)
  }

  claim is_part(course, 0, last + 1, whole)
    == (is_part(course, 0, last, rest) and is_part(course, last, last + 1, own))
  claim count_dropped(whole) == count_dropped(rest) + count_dropped(own)
  claim standing_of(course, 0, last + 1, whole)
    == standing_of(course, 0, last, rest).plus(standing_of(course, last, last + 1, own))

  same_before(course, last, whole, rest)
  same_view(course, last, whole, own)
  sum_of_one(course, last, own)
}

// A choice within one category has as many drops as that category sees.
proof fn count_in_one(course: Course, index: Int, is_dropped: [Bool]) {
  require is_part(course, index, index + 1, is_dropped)

  spec category = course.categories[index]
  claim count_dropped(is_dropped) == count_dropped(category.view(is_dropped))
  claim category.quotas.fewest <= count_dropped(is_dropped) <= category.quotas.most

  category.view_adds_up(course.items, is_dropped)
  prove every at, flag in is_dropped { not flag or course.items[at].category == category.name }
}

proof fn count_is_bounded(course: Course, end: Int, is_dropped: [Bool]) {
  require is_part(course, 0, end, is_dropped)
  decreases end
  claim fewest_before(course, end) <= count_dropped(is_dropped) <= most_before(course, end)

  if end > 0 {
    (rest, own) = (outside(course, end - 1, is_dropped), inside(course, end - 1, is_dropped))
    parts_add_up(course, end - 1, is_dropped, rest, own)
    count_is_bounded(course, end - 1, rest)
    count_in_one(course, end - 1, own)
  }
}

proof fn parts_join(course: Course, last: Int, rest: [Bool], own: [Bool]) {
  require is_part(course, 0, last, rest), is_part(course, last, last + 1, own)

  spec joined = standing_of(course, 0, last, rest).plus(standing_of(course, last, last + 1, own))
  claim is_part(course, 0, last + 1, joined.is_dropped)
  claim count_dropped(joined.is_dropped) == count_dropped(rest) + count_dropped(own)
  claim joined.sum == course.sum(0, last + 1, joined.is_dropped)

  parts_add_up(course, last, joined.is_dropped, rest, own)
}

// With no categories, the only choice is to drop nothing.
proof fn nothing_is_best(course: Course, goal: Goal, plan: Plan) {
  require plan.is_dropped.size == course.items.size, every flag in plan.is_dropped { not flag }
  require plan.sum.value() == Quotient { numerator: 0, denominator: 1 }
  claim is_best_part(course, 0, 0, goal, 0, plan)
}

proof fn best_split_is_best(
  course: Course,
  last: Int,
  goal: Goal,
  plans: Plans,
  options: Plans,
  drops: Int,
  best: Plan,
) {
  require 0 <= last < course.categories.size
  require are_best_parts(course, 0, last, goal, plans)
  require are_best_parts(course, last, last + 1, goal, options)
  require is_best_split(plans, options, drops, goal, best)

  // No split that the categories could take was left without its plan or its option.
  require every share in course.categories[last].quotas.fewest..=course.categories[last].quotas.most {
    if fewest_before(course, last) <= drops - share <= most_before(course, last) {
      can_split(plans, options, drops, share)
    }
  }

  claim is_best_part(course, 0, last + 1, goal, drops, best)

  prove every share in 0..=drops {
    if can_split(plans, options, drops, share)
        and best.standing() == split_of(plans, options, drops, share) {
      is_part(course, 0, last + 1, best.is_dropped)
        and count_dropped(best.is_dropped) == drops
        and best.sum.value() == course.sum(0, last + 1, best.is_dropped)
    }
  } by {
    (plan, option) = (plans.taking(drops - share), options.taking(share))
    parts_join(course, last, plan.is_dropped, option.is_dropped)
  }

  // Any other choice splits its drops in one of the ways that were tried.
  prove every other: List<Bool> {
    if is_part(course, 0, last + 1, other) and count_dropped(other) == drops {
      is_as_good(goal, best.standing(), standing_of(course, 0, last + 1, other))
    }
  } by {
    (rest, own) = (outside(course, last, other), inside(course, last, other))
    parts_add_up(course, last, other, rest, own)
    count_is_bounded(course, last, rest)
    count_in_one(course, last, own)
    share = count_dropped(own)
    prove can_split(plans, options, drops, share)
    (plan, option) = (plans.taking(drops - share), options.taking(share))
    best_parts_outrank(course, last, goal, best, plan, option, rest, own)
  }
}

proof fn best_parts_outrank(
  course: Course,
  last: Int,
  goal: Goal,
  best: Plan,
  plan: Plan,
  option: Plan,
  rest: [Bool],
  own: [Bool],
) {
  require is_part(course, 0, last, rest), is_part(course, last, last + 1, own)
  require is_best_part(course, 0, last, goal, count_dropped(rest), plan)
  require is_best_part(course, last, last + 1, goal, count_dropped(own), option)
  require best.is_dropped.size == course.items.size
  require is_as_good(goal, best.standing(), plan.standing().plus(option.standing()))

  spec earlier = standing_of(course, 0, last, rest)
  spec latest = standing_of(course, last, last + 1, own)
  claim is_as_good(goal, best.standing(), earlier.plus(latest))

  sum_has_a_value(course, 0, last, rest)
  parts_rank_the_whole(goal, plan.standing(), earlier, option.standing(), latest)
  ranking_is_transitive(
    goal,
    best.standing(),
    plan.standing().plus(option.standing()),
    earlier.plus(latest),
  )
}

proof fn whole_part_is_best(course: Course, goal: Goal, drops: Int, plan: Plan) {
  require is_best_part(course, 0, course.categories.size, goal, drops, plan)
  claim is_best(course, goal, drops, plan)
}
