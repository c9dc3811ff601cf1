// Why the course's range of drops and its best plans answer the caller's request.
part of sharing

pub proof fn permits_just_the_range(
  course: Course,
  items: [Item],
  weights: [Weight],
  limits: [Limit],
) {
  require course.is_for(items, weights, limits)
  claim can_drop(items, limits, course.fewest) and can_drop(items, limits, course.most)
  claim every is_dropped: List<Bool> {
    if is_permitted(items, limits, is_dropped) {
      course.fewest <= count_dropped(is_dropped) <= course.most
    }
  }

  all = course.categories.size
  has_a_part(course, all, course.fewest)
  has_a_part(course, all, course.most)
  prove every is_dropped: List<Bool> {
    if is_permitted(items, limits, is_dropped) {
      course.fewest <= count_dropped(is_dropped) <= course.most
    }
  } by {
    count_is_bounded(course, all, is_dropped)
  }
}

spec fn can_take(course: Course, start: Int, end: Int, drops: Int) -> Bool {
  any is_dropped: List<Bool> {
    is_part(course, start, end, is_dropped) and count_dropped(is_dropped) == drops
  }
}

proof fn has_a_part(course: Course, end: Int, drops: Int) {
  require 0 <= end <= course.categories.size,
    fewest_before(course, end) <= drops <= most_before(course, end)
  decreases end
  claim can_take(course, 0, end, drops)

  if end == 0 {
    nothing = range_list(0, course.items.size).map(_ => false)
    prove is_part(course, 0, 0, nothing) and count_dropped(nothing) == 0
    return
  }

  last = end - 1
  share = min(course.categories[last].quotas.most, drops - fewest_before(course, last))
  prove fewest_before(course, last) <= most_before(course, last)
  has_a_part(course, last, drops - share)
  has_an_option(course, last, share)
  prove every rest: List<Bool> {
    if is_part(course, 0, last, rest) and count_dropped(rest) == drops - share {
      can_take(course, 0, end, drops)
    }
  } by {
    prove every own: List<Bool> {
      if is_part(course, last, end, own) and count_dropped(own) == share {
        can_take(course, 0, end, drops)
      }
    } by {
      parts_join(course, last, rest, own)
    }
  }
}

proof fn has_an_option(course: Course, index: Int, drops: Int) {
  require 0 <= index < course.categories.size

  spec category = course.categories[index]

  require category.quotas.fewest <= drops <= category.quotas.most

  claim can_take(course, index, index + 1, drops)

  category.quotas.has_a_choice(drops)
  prove every is_dropped: List<Bool> {
    if category.quotas.allows(drops, is_dropped) { can_take(course, index, index + 1, drops) }
  } by {
    whole = spread_of(is_dropped, category.positions, course.items.size)
    spread_is_a_part(course, index, is_dropped, whole)
  }
}

pub proof fn best_plan_is_preferred(
  course: Course,
  items: [Item],
  weights: [Weight],
  limits: [Limit],
  goal: Goal,
  drops: Int,
  plan: Plan,
  told: Grade,
) {
  require course.is_for(items, weights, limits), is_best(course, goal, drops, plan)
  require value_of(told).compare(plan.sum.value().divided_by(course.total_weight())) == 0
  claim is_permitted(items, limits, plan.is_dropped)
    and has_grade(items, weights, plan.is_dropped, told)
  claim every other: List<Bool> {
    if is_permitted(items, limits, other) and count_dropped(other) == drops {
      weighted_rules.is_preferred(items, weights, goal, plan.is_dropped, other)
    }
  }

  prove every other: List<Bool> {
    if is_permitted(items, limits, other) and count_dropped(other) == drops {
      weighted_rules.is_preferred(items, weights, goal, plan.is_dropped, other)
    }
  } by {
    sum = course.sum(0, course.categories.size, other)
    quotient.dividing_keeps_order(plan.sum.value(), sum, course.total_weight())
  }
}

// The grade of the best plan is the one that the table should show.
pub proof fn grade_is_extreme(
  course: Course,
  items: [Item],
  weights: [Weight],
  limits: [Limit],
  goal: Goal,
  drops: Int,
  plan: Plan,
  told: Grade,
) {
  require course.is_for(items, weights, limits), is_best(course, goal, drops, plan)
  require value_of(told).compare(plan.sum.value().divided_by(course.total_weight())) == 0
  claim is_extreme(items, weights, limits, drops, goal, told)

  best_plan_is_preferred(course, items, weights, limits, goal, drops, plan, told)
  prove every other: List<Bool> {
    if is_permitted(items, limits, other) and count_dropped(other) == drops {
      order = grade_of(items, weights, other).compare(value_of(told))
      if goal == :highest { order <= 0 } else { order >= 0 }
    }
  }
}
