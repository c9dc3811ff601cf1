// Shares the drops among the categories, for the best weighted grade.
//
// A category's ratio depends only on its own drops, so the unweighted search finds its best for
// each number of them. But one more drop may gain more than the last did, so the drops can't be
// handed out one at a time. Instead the categories are added one by one, keeping the best plan for
// each number of drops so far.
import ./course { Category, Course }
import ./grade { Fraction }
import ./request { Goal }
import ./search

// The drops from some of the categories. `is_dropped` has a mark for every item of the course, and
// `sum` adds up those categories' weights times their ratios.
pub data Plan { is_dropped: List<Bool>, sum: Fraction }

// Returns the best plan for each number of drops, from the course's fewest to `spare` more.
pub fn best_plans(course: Course, spare: Size, goal: Goal) -> List<Plan> {
  size = course.items.size
  var plans: List<Plan> = [Plan { is_dropped: List.filled(size, false), sum: Fraction(0, 1) }]
  for category in course.categories {
    plans = combine(plans, options_in(category, size, spare, goal), spare, goal)
  }

  plans
}

// Returns one category's best plan for each number of drops, from its fewest to at most `spare`
// more.
fn options_in(category: Category, size: Size, spare: Size, goal: Goal) -> List<Plan> {
  checked = category.checked()
  quotas = category.quotas

  // One more drop seldom moves a ratio far, so each search starts from the one before.
  var options = List<Plan>(), totals = search.no_guess
  for drops in quotas.fewest..min(quotas.most, quotas.fewest + spare) + 1 {
    marks = search.best_drops(checked, quotas, drops, goal, totals)
    totals = search.kept_totals(checked, marks)
    options.push(Plan {
      is_dropped: spread(marks, category.positions, size),
      sum: Fraction(i128(category.weight) * totals.numerator, totals.denominator),
    })
  }

  options
}

// Turns the marks on one category's items into marks on all of the items.
fn spread(marks: [Bool], positions: [Size], size: Size) -> List<Bool> {
  var is_dropped = List.filled(size, false)
  for index, at in positions { is_dropped[at] = marks[index] }
  is_dropped
}

// Each list is indexed by how many drops it takes beyond its fewest, and so is the result.
fn combine(plans: [Plan], options: [Plan], spare: Size, goal: Goal) -> List<Plan> {
  var combined = List<Plan>()
  for extra in 0..min(plans.size + options.size - 1, spare + 1) {
    combined.push(best_split(plans, options, extra, goal))
  }

  combined
}

// Tries every way to share `extra` drops between a plan and an option.
fn best_split(plans: [Plan], options: [Plan], extra: Size, goal: Goal) -> Plan {
  least = max(extra - (plans.size - 1), 0)
  var best = plans[extra - least].plus(options[least])
  for share in least + 1..min(extra + 1, options.size) {
    plan = plans[extra - share].plus(options[share])
    if plan.beats(best, goal) { best = plan }
  }

  best
}

fn Plan.plus(self, other: Plan) -> Plan {
  Plan {
    is_dropped: List.filled_by(@is_dropped.size, at => @is_dropped[at] or other.is_dropped[at]),
    sum: @sum.plus(other.sum),
  }
}

// Of two plans with the same sum, the better one drops the first item on which they differ.
fn Plan.beats(self, other: Plan, goal: Goal) -> Bool {
  lead = goal.sign * @sum.compare(other.sum)
  lead > 0 or (lead == 0 and @is_dropped > other.is_dropped)
}
