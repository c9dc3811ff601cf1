// Shares the drops among the categories, for the best weighted grade.
//
// A category's ratio depends only on its own drops, so the unweighted search finds its best for
// each number of them. But one more drop may gain more than the last did, so the drops can't be
// handed out one at a time. Instead the categories are added one by one, keeping the best plan for
// each number of drops so far that could lead to a number that's wanted.
part proofs/answers, proofs/options, proofs/parts, proofs/ranking

import ./course { Course }
import ./grade { Fraction, Grade, value_of }
import ./quotient { Quotient }
import ./request { Goal, Item, Limit, Weight }
import ./rules {
  count_dropped, drops_earlier, drops_item, is_preferred, kept_denominator, kept_numerator,
}
import ./search { Search }
import ./weighted_rules { can_drop, grade_of, has_grade, is_extreme, is_permitted }

// The drops from some of the categories. `is_dropped` has a flag for every item of the course, and
// `sum` adds up those categories' weights times their ratios.
pub data Plan { is_dropped: List<Bool>, sum: Fraction }

// The numbers of drops that are wanted are at most `spare` more than the course's fewest, and at
// most `slack` less than its most. So the share of any of its categories is as near to their own
// fewest and most, and no other share needs a plan.
data Leeway { spare: Size, slack: Size }

// Returns the best plan for each number of drops from `first` to `last`.
pub fn best_plans(course: Course, first: Size, last: Size, goal: Goal) -> List<Plan> {
  require course.fewest <= first <= last <= course.most
  claim result.size == last - first + 1
  claim every index, plan in result { is_best(course, goal, first + index, plan) }

  size = course.items.size
  leeway = Leeway { spare: last - course.fewest, slack: course.most - first }
  var plans: List<Plan> = [Plan { is_dropped: List.filled(size, false), sum: Fraction(0, 1) }]
  proof nothing_is_best(course, goal, plans[0])

  // How many more drops the categories so far can take than they must.
  var room: Size = 0
  for index, category in course.categories {
    invariant room == room_before(course, index)

    // The plans are the best for the categories so far.
    invariant are_best_plans(course, index, leeway, goal, plans)

    proof room_grows(course, index)
    own_room = category.quotas.most - category.quotas.fewest
    options = options_in(course, index, leeway, goal)

    // Each list starts this many drops beyond its fewest.
    skipped = max(room - leeway.slack, 0) + max(own_room - leeway.slack, 0)
    room += own_room
    (from, to) = (max(room - leeway.slack, 0) - skipped, min(room, leeway.spare) - skipped)
    combined = combine(plans, options, size, from, to, goal)
    prove every at, plan in combined {
      is_best_part(course, 0, index + 1, goal, first_before(course, index + 1, leeway) + at, plan)
    } by {
      best_split_is_best(course, index, leeway, goal, plans, options, from + at, plan)
    }

    plans = combined
  }

  prove every index, plan in plans { is_best(course, goal, first + index, plan) } by {
    whole_part_is_best(course, goal, first + index, plan)
  }

  plans
}

// Returns one category's best plan for each number of drops that the leeway leaves it.
fn options_in(course: Course, index: Size, leeway: Leeway, goal: Goal) -> List<Plan> {
  require index < course.categories.size
  proved require room_of(course, index) <= leeway.spare + leeway.slack
  claim result.size > 0 and have_size(result, course.items.size)
  claim are_best_options(course, index, leeway, goal, result)

  category = course.categories[index]
  quotas = category.quotas
  prepared = Search(category.checked(), quotas)

  // One more drop seldom moves a ratio far, so each search starts from the one before.
  var options = List<Plan>(), totals = search.no_guess
  first = max(quotas.fewest, quotas.most - leeway.slack)
  for drops in first..min(quotas.most, quotas.fewest + leeway.spare) + 1 {
    best = prepared.best(drops, goal, totals)
    own = quotas.flags(best.picks)
    totals = best.totals
    option = Plan {
      is_dropped: spread(own, category.positions, course.items.size),
      sum: Fraction(i128(category.weight) * totals.numerator, totals.denominator),
    }

    proof option_is_best(course, index, goal, drops, own, option)
    options.push(option)
  }

  options
}

// Turns the flags of one category's items into flags for all of the items.
// allow(slow-guard): It goes through the same list anyway.
fn spread(own: [Bool], positions: [Size], size: Size) -> List<Bool> {
  require own.size == positions.size and positions.all(at => at < size)
  proved require every later, at in positions {
    every earlier in 0..later { positions[earlier] < at }
  }

  claim result.size == size and is_spread(own, positions, result)

  var is_dropped = List.filled(size, false)
  for index, at in positions { is_dropped[at] = own[index] }

  is_dropped
}

// Each list is indexed by how many drops it takes beyond its first plan. Returns the best sum of a
// plan and an option for each total of those from `from` to `to`.
// allow(slow-guard): It goes through the same lists anyway.
fn combine(
  plans: [Plan],
  options: [Plan],
  size: Size,
  from: Size,
  to: Size,
  goal: Goal,
) -> List<Plan> {
  require plans.size > 0
    and options.size > 0
    and have_size(plans, size)
    and have_size(options, size)
  require from <= to < plans.size + options.size - 1
  claim result.size == to - from + 1 and have_size(result, size)
  claim every at, best in result { is_best_split(plans, options, from + at, goal, best) }

  var combined = List<Plan>()
  for extra in from..to + 1 { combined.push(best_split(plans, options, size, extra, goal)) }

  combined
}

// Tries every way to share `extra` drops between a plan and an option.
// allow(slow-guard): It goes through the same lists anyway.
fn best_split(plans: [Plan], options: [Plan], size: Size, extra: Size, goal: Goal) -> Plan {
  require plans.size > 0
    and options.size > 0
    and have_size(plans, size)
    and have_size(options, size)
  require extra < plans.size + options.size - 1
  claim result.is_dropped.size == size and is_best_split(plans, options, extra, goal, result)

  // A split's flags take a pass over all of the items, so they're only made to settle a tie, and
  // for the split that wins.
  least = max(extra - (plans.size - 1), 0)
  var chosen = least, sum = plans[extra - least].sum.plus(options[least].sum)
  var is_dropped: List<Bool>? = none
  proof quotient.compare_is_symmetric(sum.value(), sum.value())
  for share in least + 1..min(extra + 1, options.size) {
    invariant least <= chosen < share

    invariant sum.value() == split_of(plans, options, extra, chosen).sum
    invariant if is_dropped is some(made) {
      made.size == size and made == split_of(plans, options, extra, chosen).is_dropped
    }

    // The best so far is as good as all of the splits that were tried.
    invariant every tried in least..share {
      is_as_good(
        goal,
        split_of(plans, options, extra, chosen),
        split_of(plans, options, extra, tried),
      )
    }

    rival = plans[extra - share].sum.plus(options[share].sum)
    lead = goal.sign * rival.compare(sum)
    if lead > 0 {
      chosen = share
      sum = rival
      is_dropped = none
    } else if lead == 0 {
      // Of two splits with the same sum, the better one drops the first item on which they differ.
      held = is_dropped.take() else plans[extra - chosen].drops_with(options[chosen])
      rival_is_dropped = plans[extra - share].drops_with(options[share])
      if rival_is_dropped > held {
        chosen = share
        sum = rival
        is_dropped = rival_is_dropped
      } else {
        is_dropped = held
      }
    }
  }

  Plan { is_dropped: is_dropped else plans[extra - chosen].drops_with(options[chosen]), sum }
}

fn have_size(plans: [Plan], size: Size) -> Bool { plans.all(plan => plan.is_dropped.size == size) }

fn Plan.drops_with(self, other: Plan) -> List<Bool> {
  require @is_dropped.size == other.is_dropped.size
  claim result.size == @is_dropped.size and result == @standing().plus(other.standing()).is_dropped

  List.filled_by(@is_dropped.size, at => @is_dropped[at] or other.is_dropped[at])
}

// Whether the course allows the plan, with this many drops, and allows no better one.
pub spec fn is_best(course: Course, goal: Goal, drops: Int, plan: Plan) -> Bool {
  all = course.categories.size
  course.allows(plan.is_dropped)
    and count_dropped(plan.is_dropped) == drops
    and plan.sum.value() == course.sum(0, all, plan.is_dropped)
    and every other: List<Bool> {
      if course.allows(other) and count_dropped(other) == drops {
        is_as_good(goal, plan.standing(), Standing {
          is_dropped: other,
          sum: course.sum(0, all, other),
        })
      }
    }
}

// A plan as claims see it.
pub spec data Standing { is_dropped: List<Bool>, sum: Quotient }

pub spec fn Plan.standing(self) -> Standing {
  Standing { is_dropped: @is_dropped, sum: @sum.value() }
}

// Whether `a` has a better sum than `b`, or has the same and wins the tie.
pub spec fn is_as_good(goal: Goal, a: Standing, b: Standing) -> Bool {
  order = a.sum.compare(b.sum)
  if order == 0 {
    drops_earlier(a.is_dropped, b.is_dropped)
  } else {
    (order > 0) == (goal == :highest)
  }
}
