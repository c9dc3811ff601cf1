// The terms that the package's claims are written in. They follow the spec, and are never compiled.
//
// A choice is a list of marks, one for each item, which is true if that item is dropped.
import ./request { Goal, Item }

pub spec fn is_marked(marks: [Bool], at: Int) -> Bool { 0 <= at < marks.size and marks[at] }

pub spec fn count_marked(marks: [Bool]) -> Int { range_list(0, marks.size).count(at => marks[at]) }

pub spec fn kept_numerator(items: [Item], marks: [Bool]) -> Int {
  range_list(0, items.size).sum(at => if is_marked(marks, at) { 0 } else { items[at].numerator })
}

pub spec fn kept_denominator(items: [Item], marks: [Bool]) -> Int {
  range_list(0, items.size).sum(at => if is_marked(marks, at) { 0 } else { items[at].denominator })
}

// The denominators are positive, and neither total is too large for an Int.
pub spec fn are_valid(items: [Item]) -> Bool {
  (every item in items { item.denominator > 0 })
    and items.sum(item => max(item.numerator, -item.numerator)) <= Int.max_value()
    and items.sum(item => item.denominator) <= Int.max_value()
}

// Whether `a` gives a better ratio than `b`, or gives the same one and wins the tie. The ratios are
// compared by multiplying each numerator by the other denominator.
pub spec fn is_preferred(items: [Item], goal: Goal, a: [Bool], b: [Bool]) -> Bool {
  left = kept_numerator(items, a) * kept_denominator(items, b)
  right = kept_numerator(items, b) * kept_denominator(items, a)
  if left == right { return drops_earlier(a, b) }
  match goal {
    :highest => left > right
    :lowest => left < right
  }
}

// The rule for ties: if the choices differ, then `a` drops the first item on which they do.
pub spec fn drops_earlier(a: [Bool], b: [Bool]) -> Bool {
  every at in 0..b.size {
    if b[at] and not is_marked(a, at) {
      any earlier in 0..at { is_marked(a, earlier) and not b[earlier] }
    }
  }
}
