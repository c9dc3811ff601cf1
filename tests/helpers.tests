// What the worked cases share: short ways to write a request, and to read its answer.
import bestratio {
  Choice, Item, Limit, Range, Refusal, Weight, WeightedChoice, WeightedRange, choose,
  choose_weighted, ranges, ranges_weighted,
}

pub fn item(numerator: Int, denominator: Int, category: Str = "") -> Item {
  Item { numerator, denominator, category }
}

pub fn weight(category: Str, amount: Int) -> Weight { Weight { category, weight: amount } }

pub fn keep_all(category: Str) -> Limit { Limit { category, at_most: 0 } }

pub fn protecting(items: [Item], positions: [Int]) -> List<Item> {
  List.filled_by(items.size, at => Item { ..items[at], is_protected: positions.has(at) })
}

pub fn missing(items: [Item], positions: [Int]) -> List<Item> {
  List.filled_by(items.size, at => Item { ..items[at], is_missed: positions.has(at) })
}

pub const term: List<Item> = [
  item(1, 10, "quiz"),
  item(2, 10, "quiz"),
  item(7, 10, "lab"),
  item(6, 10, "lab"),
  item(5, 10),
]

pub const scores: List<Item> = [item(40, 100, "exam"), item(5, 10, "quiz"), item(9, 10, "quiz")]
pub const scores_weights: List<Weight> = [weight("exam", 60), weight("quiz", 40)]

// One of the weights is for a category that has no items.
pub const halves: List<Item> = ["quiz", "lab", "quiz", "lab", "quiz"].map(name => item(1, 2, name))
pub const halves_weights: List<Weight> = [weight("lab", 20), weight("exam", 50), weight("quiz", 30)]

pub const course: List<Item> = [
  item(0, 100, "homework"),
  item(90, 100, "homework"),
  item(30, 50, "exam"),
  item(45, 50, "exam"),
]

pub const syllabus: List<Weight> = [weight("homework", 20), weight("exam", 80)]

pub fn outcome(choice: Choice) -> Text { "{choice.dropped} {choice.ratio}" }

pub fn weighted_outcome(choice: WeightedChoice) -> Text { "{choice.dropped} {choice.grade}" }

pub fn listing(choice: WeightedChoice) -> List<Text> {
  choice.categories.map(it => {
    "{it.category} {it.weight}: {it.numerator} of {it.denominator}, {it.ratio}"
  })
}

pub fn shown(rows: [Range]) -> List<Text> {
  rows.map(row => "{row.drops}: {row.lowest} to {row.highest}")
}

pub fn weighted_shown(rows: [WeightedRange]) -> List<Text> {
  rows.map(row => "{row.drops}: {row.lowest} to {row.highest}")
}

// The sentence that a call is refused with.
pub fn refusal_of<T>(call: fn() -> T fails Refusal) -> Text {
  _ = call() catch refusal { return "{refusal}" }
  "accepted"
}

// What each of the four calls says of a request.
pub fn refusals_of(items: [Item], weights: [Weight], drops: Int, limits: [Limit]) -> List<Text> {
  [
    refusal_of(() => choose(items, drops, limits)),
    refusal_of(() => ranges(items, limits)),
    refusal_of(() => choose_weighted(items, weights, drops, limits)),
    refusal_of(() => ranges_weighted(items, weights, limits)),
  ]
}

pub fn from_all(sentence: Text) -> List<Text> { List.filled(4, sentence) }
