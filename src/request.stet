// What a caller asks for, and the reasons that it can be refused.

// The numerator may be any whole number. The denominator has to be positive.
pub data Item {
  numerator: Int,
  denominator: Int,
  category: Text = "",
  // A protected item is always kept, and a missed one always takes one of the drops.
  is_protected: Bool = false,
  is_missed: Bool = false,
}

// How many of the items in one category are to be dropped.
pub data Limit { category: Text, at_least: Int = 0, at_most: Int? = none }

// How much one category counts toward a weighted grade. The weight has to be positive.
pub data Weight { category: Text, weight: Int }

// The highest ratio of some items is the lowest once their numerators are negated, so one search
// serves both goals.
pub table Goal | sign: Int {
  highest      | 1
  lowest       | -1
}

pub type Refusal =
  | denominator_not_positive(Size)  // This holds the item's position.
  | totals_too_large
  | weight_not_positive(Text)  // This and the next hold the category.
  | repeated_weight(Text)
  | no_weight(Size)       // This holds the item's position.
  | repeated_limit(Text)  // This and the next hold the limit's category.
  | miscapitalized_limit(Text)
  | missed_but_protected(Size)  // This holds the item's position.
  | category_all_missed(Text)   // This and the next hold the category.
  | limit_cannot_be_met(Text)
  | nothing_to_keep
  | too_few_drops(Int)   // This holds the fewest that are permitted.
  | too_many_drops(Int)  // This holds the most that are permitted.

pub Refusal is Shown {
  fn text(self) -> Text {
    match self {
      :denominator_not_positive(at) => "the denominator of the item at position {at} isn't positive"
      :totals_too_large =>
        "the denominators, or the numerators without their signs, add up to more than 2^63 - 1"
      :weight_not_positive(category) => "the weight of the category \"{category}\" is not positive"
      :repeated_weight(category) => "the category \"{category}\" has more than one weight"
      :no_weight(at) => "the category of the item at position {at} has no weight"
      :repeated_limit(category) => "the category \"{category}\" has more than one limit"
      :miscapitalized_limit(category) =>
        "the limit on the category \"{category}\" matches an item only if capitals are ignored"
      :missed_but_protected(at) => "the item at position {at} is both missed and protected"
      :category_all_missed(category) => "every item in the category \"{category}\" is missed"
      :limit_cannot_be_met(category) => "the limit on the category \"{category}\" can't be met"
      :nothing_to_keep => "no item would be kept, so there is no ratio"
      :too_few_drops(fewest) => "at least {fewest} of the items must be dropped"
      :too_many_drops(most) => "at most {most} of the items can be dropped"
    }
  }
}
