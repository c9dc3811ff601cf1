// Why plans can be ranked one pair at a time, and part by part.
part of sharing

// Whether there's an option for this share of the drops, and a plan for the rest.
spec fn can_split(plans: Plans, options: Plans, drops: Int, share: Int) -> Bool {
  options.span.fewest <= share <= options.span.most
    and plans.span.fewest <= drops - share <= plans.span.most
}

// That option and that plan together.
spec fn split_of(plans: Plans, options: Plans, drops: Int, share: Int) -> Standing {
  require can_split(plans, options, drops, share)

  plans.taking(drops - share).standing().plus(options.taking(share).standing())
}

// Whether a plan is one of the splits of this many drops, and is as good as all of them.
spec fn is_best_split(plans: Plans, options: Plans, drops: Int, goal: Goal, best: Plan) -> Bool {
  (any share in 0..=drops {
    can_split(plans, options, drops, share)
      and best.standing() == split_of(plans, options, drops, share)
  })
    and every share in 0..=drops {
      if can_split(plans, options, drops, share) {
        is_as_good(goal, best.standing(), split_of(plans, options, drops, share))
      }
    }
}

spec fn Standing.plus(self, other: Standing) -> Standing {
  Standing {
    is_dropped: range_list(0, @is_dropped.size)
      .map(at => @is_dropped[at] or drops_item(other.is_dropped, at)),
    sum: @sum.plus(other.sum),
  }
}

spec fn Standing.fits(self, size: Int) -> Bool { @is_dropped.size == size and @sum.denominator > 0 }

proof fn ranking_is_transitive(goal: Goal, a: Standing, b: Standing, c: Standing) {
  require a.fits(a.is_dropped.size), b.fits(a.is_dropped.size), c.fits(a.is_dropped.size)
  require is_as_good(goal, a, b), is_as_good(goal, b, c)
  claim is_as_good(goal, a, c)

  // The sums settle it, unless all three are equal.
  quotient.compare_is_transitive(a.sum, b.sum, c.sum)
  if drops_earlier(a.is_dropped, b.is_dropped) and drops_earlier(b.is_dropped, c.is_dropped) {
    ties_are_transitive(a.is_dropped, b.is_dropped, c.is_dropped)
  }
}

// At the first item on which the three don't all agree, `a` drops it and `c` doesn't.
proof fn ties_are_transitive(a: [Bool], b: [Bool], c: [Bool]) {
  require a.size == b.size == c.size, drops_earlier(a, b), drops_earlier(b, c)
  claim drops_earlier(a, c)
}

// Doing as well in each of two separate parts is doing as well in all.
proof fn parts_rank_the_whole(goal: Goal, a: Standing, b: Standing, x: Standing, y: Standing) {
  spec size = a.is_dropped.size

  require a.fits(size), b.fits(size), x.fits(size), y.fits(size)
  require every at in 0..size {
    not ((a.is_dropped[at] or b.is_dropped[at]) and (x.is_dropped[at] or y.is_dropped[at]))
  }

  require is_as_good(goal, a, b), is_as_good(goal, x, y)

  claim is_as_good(goal, a.plus(x), b.plus(y))

  quotient.adding_keeps_order(a.sum, b.sum, x.sum, y.sum)
}
