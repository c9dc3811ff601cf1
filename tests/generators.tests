// Draws the requests that are put to the models, and to the check of the refusals' words.
import bestratio { Item, Limit }
import random
import /src/checks { few_limits }

// A model's time doubles with each item, and the sum of eight of these has to fit in an Int.
pub const most_items = 8
pub const huge = Int.max_value() / most_items

// With so few values, ties are common.
pub data Small { numerator: Int, denominator: Int }
  where -2 <= numerator <= 4 and 1 <= denominator <= 4

pub data Large { numerator: Int, denominator: Int }
  where -huge <= numerator <= huge and 1 <= denominator <= huge

pub type Few<T> = List<T> where it.size <= most_items

pub type Category = quiz | lab | exam
pub data Kind { category: Category, is_protected: Bool }

pub data Bounds { at_least: Int, at_most: Int? }
  where -1 <= at_least <= 2 and -1 <= (at_most else 0) <= 4

pub fn item_of(numerator: Int, denominator: Int, kind: Kind) -> Item {
  Item { numerator, denominator, category: kind.category.name, is_protected: kind.is_protected }
}

pub fn limits_of(bounds: Map<Category, Bounds>) -> List<Limit> {
  bounds.map((category, it) => {
    Limit { category: category.name, at_least: it.at_least, at_most: it.at_most }
  })
}

// Marks each unprotected item as missed if its flag is set.
pub fn with_misses(items: [Item], flags: [Bool; most_items]) -> List<Item> {
  List.filled_by(items.size, at => {
    Item { ..items[at], is_missed: flags[at] and not items[at].is_protected }
  })
}

// Marks about one item in four as missed, and seldom one that's protected.
pub fn with_some_misses(items: [Item], edit rng: random.Rng) -> List<Item> {
  var marked = copy items
  for edit item in marked {
    item.is_missed = rng.below(if item.is_protected { 10 } else { 4 }) == 0
  }

  marked
}

// Some of these differ only in the capitals of A to Z. Others differ in the capital of another
// letter, or in the same bit of a byte that's just outside the alphabet.
pub const spellings: List<Text> = [
  "az",
  "Az",
  "aZ",
  "AZ",
  "azs",
  "az ",
  "éz",
  "éZ",
  "Éz",
  "@",
  "`",
  "[",
  "\{",
  "",
]

pub fn spelled_request(edit rng: random.Rng) -> (List<Item>, List<Limit>) {
  names = spellings[..2 + rng.below(spellings.size - 1)]
  var items = List<Item>()
  for _ in 0..rng.below(6) {
    category = names[rng.below(names.size)]
    is_protected = rng.below(4) == 0
    items.push(Item { numerator: rng.below(4), denominator: 3, category, is_protected })
  }

  var limits = List<Limit>()
  for _ in 0..rng.below(4) {
    category = names[rng.below(names.size)]
    limits.push(Limit { category, at_least: rng.below(5) / 4, at_most: rng.below(3) })
  }

  // The capitals of more than a few limits are checked in another way.
  if rng.below(2) == 0 {
    limits.append(List.filled_by(few_limits + 4, n => Limit { category: "Unit {n}" }))
  }

  (with_some_misses(items, edit rng), limits)
}

pub fn seldom_extreme(edit rng: random.Rng) -> Int {
  extremes = [0, -1, Int.min_value(), Int.max_value() / 2, Int.max_value() - 1, Int.max_value()]
  if rng.below(6) == 0 { extremes[rng.below(extremes.size)] } else { 1 + rng.below(3) }
}
