// Shares the drops among the categories, for the best weighted grade.
//
// A category's ratio depends only on its own drops, so the unweighted search finds its best for
// each number of them. But one more drop may gain more than the last did, so the drops can't be
// handed out one at a time. Instead the categories are added one by one, keeping the best plan for
// each number of drops so far that could lead to a number that's wanted.
part proofs/answers, proofs/options, proofs/parts, proofs/ranking

import ./checks { CheckedItems }
import ./course { Course }
import ./grade { Fraction, Grade, value_of }
import ./quotient { Quotient }
import ./request { Goal, Item, Limit, Weight }
import ./rules {
  count_dropped, drops_earlier, drops_item, is_preferred, kept_denominator, kept_numerator,
}
import ./search { Search }
import ./span { Span }
import ./weighted_rules { can_drop, grade_of, has_grade, is_extreme, is_permitted }

// The drops from some of the categories. `is_dropped` has a flag for every item of the course, and
// `sum` adds up those categories' weights times their ratios.
pub data Plan { is_dropped: List<Bool>, sum: Fraction }

// A plan for each number of drops in a span.
pub type Plans { pub readonly span: Span, list: List<Plan> }
  where list.size == span.most - span.fewest + 1

pub fn Plans.taking(self, drops: Int) -> read Plan {
  require @span.has(drops)

  @list[drops - @span.fewest]
}

// Returns the best plan for each number of drops that's wanted.
pub fn best_plans(course: Course, wanted: Span, goal: Goal) -> Plans {
  require course.fewest <= wanted.fewest and wanted.most <= course.most
  claim result.span == wanted
  claim every drops in wanted.fewest..=wanted.most {
    is_best(course, goal, drops, result.taking(drops))
  }

  size = course.items.size
  whole = Span { fewest: course.fewest, most: course.most }

  // What the categories so far can take between them, and their plans for the useful part of that.
  var so_far = Span.only(0)
  nothing = Plan { is_dropped: List.filled(size, false), sum: Fraction(0, 1) }
  proof nothing_is_best(course, goal, nothing)
  var plans = Plans { span: so_far, list: [nothing] }
  for index, category in course.categories {
    invariant so_far.fewest == fewest_before(course, index)
      and so_far.most == most_before(course, index)
    invariant plans.span == so_far.shares_of(wanted, whole.without(so_far))
    invariant plans.have_size(size) and are_best_parts(course, 0, index, goal, plans)

    proof spans_fit_the_course(course, index)
    own = Span { fewest: category.quotas.fewest, most: category.quotas.most }
    options = options_in(course, index, own.shares_of(wanted, whole.without(own)), goal)

    so_far = so_far.plus(own)
    useful = so_far.shares_of(wanted, whole.without(so_far))
    combined = combine(plans, options, size, useful, goal)
    prove every drops in useful.fewest..=useful.most {
      is_best_part(course, 0, index + 1, goal, drops, combined.taking(drops))
    } by {
      best_split_is_best(course, index, goal, plans, options, drops, combined.taking(drops))
    }

    plans = combined
  }

  prove every drops in wanted.fewest..=wanted.most {
    is_best(course, goal, drops, plans.taking(drops))
  } by {
    whole_part_is_best(course, goal, drops, plans.taking(drops))
  }

  plans
}

// Returns one category's best plan for each of these numbers of drops.
fn options_in(course: Course, index: Size, shares: Span, goal: Goal) -> Plans {
  require index < course.categories.size
  require course.categories[index].quotas.fewest <= shares.fewest
    and shares.most <= course.categories[index].quotas.most
  claim result.span == shares and result.have_size(course.items.size)
  claim are_best_parts(course, index, index + 1, goal, result)

  category = course.categories[index]
  prepared = Search(CheckedItems.of(category), category.quotas)

  // One more drop seldom moves a ratio far, so each search starts from the one before.
  var list = List<Plan>(), totals = search.no_guess
  for drops in shares.fewest..shares.most + 1 {
    best = prepared.best(drops, goal, totals)
    own = category.quotas.flags(best.picks)
    totals = best.totals
    option = Plan {
      is_dropped: spread(own, category.positions, course.items.size),
      sum: Fraction(i128(category.weight) * totals.numerator, totals.denominator),
    }

    proof option_is_best(course, index, goal, drops, own, option)
    list.push(option)
  }

  Plans { span: shares, list }
}

// Turns the flags of one category's items into flags for all of the items.
// allow(slow-guard): It goes through the same list anyway.
fn spread(own: [Bool], positions: [Size], size: Size) -> List<Bool> {
  require own.size == positions.size and positions.all(at => at < size)
  proved require every later, at in positions {
    every earlier in 0..later { positions[earlier] < at }
  }

  claim result.size == size and is_spread(own, positions, result)

  var is_dropped = List.filled(size, false)
  for index, at in positions { is_dropped[at] = own[index] }

  is_dropped
}

// Returns the best sum of a plan and an option for each of these numbers of drops.
// allow(slow-guard): It goes through the same lists anyway.
fn combine(plans: Plans, options: Plans, size: Size, span: Span, goal: Goal) -> Plans {
  require plans.have_size(size) and options.have_size(size)
  require plans.span.fewest + options.span.fewest <= span.fewest
    and span.most <= plans.span.most + options.span.most
  claim result.span == span and result.have_size(size)
  claim every drops in span.fewest..=span.most {
    is_best_split(plans, options, drops, goal, result.taking(drops))
  }

  var list = List<Plan>()
  for drops in span.fewest..span.most + 1 {
    list.push(best_split(plans, options, size, drops, goal))
  }

  Plans { span, list }
}

// Tries every way to share the drops between a plan and an option.
// allow(slow-guard): It goes through the same lists anyway.
fn best_split(plans: Plans, options: Plans, size: Size, drops: Size, goal: Goal) -> Plan {
  require plans.have_size(size) and options.have_size(size)
  require plans.span.fewest + options.span.fewest <= drops <= plans.span.most + options.span.most
  claim result.is_dropped.size == size and is_best_split(plans, options, drops, goal, result)

  shares = options.span.shares_of(Span.only(drops), plans.span)

  // A split's flags take a pass over all of the items, so they're only made to settle a tie, and
  // for the split that wins.
  var chosen = shares.fewest
  var sum = plans.taking(drops - chosen).sum.plus(options.taking(chosen).sum)
  var is_dropped: List<Bool>? = none
  proof quotient.compare_is_symmetric(sum.value(), sum.value())
  for share in shares.fewest + 1..shares.most + 1 {
    invariant shares.fewest <= chosen < share

    invariant sum.value() == split_of(plans, options, drops, chosen).sum
    invariant if is_dropped is some(made) {
      made.size == size and made == split_of(plans, options, drops, chosen).is_dropped
    }

    // The best so far is as good as all of the splits that were tried.
    invariant every tried in shares.fewest..share {
      is_as_good(
        goal,
        split_of(plans, options, drops, chosen),
        split_of(plans, options, drops, tried),
      )
    }

    rival = plans.taking(drops - share).sum.plus(options.taking(share).sum)
    lead = goal.sign * rival.compare(sum)
    if lead > 0 {
      chosen = share
      sum = rival
      is_dropped = none
    } else if lead == 0 {
      // Of two splits with the same sum, the better one drops the first item on which they differ.
      held = is_dropped.take() else plans.taking(drops - chosen).drops_with(options.taking(chosen))
      rival_is_dropped = plans.taking(drops - share).drops_with(options.taking(share))
      if rival_is_dropped > held {
        chosen = share
        sum = rival
        is_dropped = rival_is_dropped
      } else {
        is_dropped = held
      }
    }
  }

  Plan {
    is_dropped: is_dropped else plans.taking(drops - chosen).drops_with(options.taking(chosen)),
    sum,
  }
}

fn Plans.have_size(self, size: Size) -> Bool { @list.all(plan => plan.is_dropped.size == size) }

fn Plan.drops_with(self, other: Plan) -> List<Bool> {
  require @is_dropped.size == other.is_dropped.size
  claim result.size == @is_dropped.size and result == @standing().plus(other.standing()).is_dropped

  List.filled_by(@is_dropped.size, at => @is_dropped[at] or other.is_dropped[at])
}

// Whether the course allows the plan, with this many drops, and allows no better one.
pub spec fn is_best(course: Course, goal: Goal, drops: Int, plan: Plan) -> Bool {
  all = course.categories.size
  course.allows(plan.is_dropped)
    and count_dropped(plan.is_dropped) == drops
    and plan.sum.value() == course.sum(0, all, plan.is_dropped)
    and every other: List<Bool> {
      if course.allows(other) and count_dropped(other) == drops {
        is_as_good(goal, plan.standing(), Standing {
          is_dropped: other,
          sum: course.sum(0, all, other),
        })
      }
    }
}

// A plan as claims see it.
pub spec data Standing { is_dropped: List<Bool>, sum: Quotient }

pub spec fn Plan.standing(self) -> Standing {
  Standing { is_dropped: @is_dropped, sum: @sum.value() }
}

// Whether `a` has a better sum than `b`, or has the same and wins the tie.
pub spec fn is_as_good(goal: Goal, a: Standing, b: Standing) -> Bool {
  order = a.sum.compare(b.sum)
  if order == 0 {
    drops_earlier(a.is_dropped, b.is_dropped)
  } else {
    (order > 0) == (goal == :highest)
  }
}
