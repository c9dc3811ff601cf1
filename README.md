# bestratio
This Stet package chooses which items to drop so that the ratio of two totals is as high or as low as possible. Its usual job is in a gradebook that lets a student drop a few scores. Dropping the lowest percentage doesn't always give the best grade, since assignments carry different points. The package finds the drops that do, in exact fractions, on total points or in a course that weighs its categories.

You can protect an item so that it's always kept, mark one as missed so that it's always dropped, and limit the drops from each category.

## Getting started
To see it at work, run the demo from this folder.

```sh
stet run demo/main.stet
```

The demo is a small gradebook that you can start from. It grades one student on total points and then with weights. It shows each ratio and grade as a percentage, which is the exact value to the nearest tenth, with a half going away from zero.

To use the package, start a program and add this folder to it.

```sh
stet new gradebook tool empty
cd gradebook
stet add PATH/TO/THIS/FOLDER school/bestratio
```

Then save any of the three examples below as src/main.stet, and run it with `stet run src/main.stet`.

### Dropping on total points
`choose` finds the best items to drop, and gives their positions, counted from 0. `ranges` gives a table of the lowest and highest ratio for each number of drops.

```stet
import school/bestratio { Item, Limit }

fn main() {
  scores = [
    Item { numerator: 1, denominator: 20, category: "quiz" },
    Item { numerator: 20, denominator: 100, category: "essay" },
    Item { numerator: 80, denominator: 100, is_protected: true },
  ]

  // The quiz has the lowest percentage, but dropping the essay helps more.
  best = bestratio.choose(scores, 1)
  Console.print("{best.dropped} {best.ratio}")

  limited = bestratio.choose(scores, 1, [Limit { category: "essay", at_most: 0 }])
  Console.print("{limited.dropped} {limited.ratio}")

  for row in bestratio.ranges(scores) {
    Console.print("{row.drops}: {row.lowest} to {row.highest}")
  }
}
```

It prints:

```text
[1] 27/40
[0] 1/2
0: 101/220 to 101/220
1: 1/2 to 27/40
2: 4/5 to 4/5
```

### Dropping in a weighted course
If the course weighs its categories, use the weighted calls, since the best drop on total points is often the wrong one there.

```stet
import school/bestratio { Item, Weight }

fn main() {
  scores = [
    Item { numerator: 0, denominator: 100, category: "homework" },
    Item { numerator: 90, denominator: 100, category: "homework" },
    Item { numerator: 30, denominator: 50, category: "exam" },
    Item { numerator: 45, denominator: 50, category: "exam" },
  ]

  weights = [Weight { category: "homework", weight: 20 }, Weight { category: "exam", weight: 80 }]

  // On total points the zero would go, but the exams count for more.
  best = bestratio.choose_weighted(scores, weights, 1)
  Console.print("{best.dropped} {best.grade}")
  for each in best.categories {
    Console.print("{each.category}: {each.ratio}")
  }

  for row in bestratio.ranges_weighted(scores, weights) {
    Console.print("{row.drops}: {row.lowest} to {row.highest}")
  }
}
```

It prints:

```text
[2] 81/100
homework: 9/20
exam: 9/10
0: 69/100 to 69/100
1: 57/100 to 81/100
2: 12/25 to 9/10
```

### Missed work
If a missed quiz uses up one of the drops, mark it `is_missed`. It stays in the list, so no position shifts, and the number of drops and the limits stay as they are. This works in all four calls.

```stet
import school/bestratio { Item }

fn main() {
  scores = [
    Item { numerator: 20, denominator: 100, category: "essay" },
    Item { numerator: 0, denominator: 10, category: "quiz", is_missed: true },
    Item { numerator: 3, denominator: 20, category: "quiz" },
    Item { numerator: 80, denominator: 100, category: "essay" },
    Item { numerator: 9, denominator: 10, category: "quiz" },
  ]

  // Dropping the first essay would help more, but the missed quiz takes the only drop.
  one = bestratio.choose(scores, 1)
  Console.print("{one.dropped} {one.ratio}")

  two = bestratio.choose(scores, 2)
  Console.print("{two.dropped} {two.ratio}")

  _ = bestratio.choose(scores, 0) catch refusal {
    Console.print("{refusal}")
  }
}
```

It prints:

```text
[1] 56/115
[0, 1] 46/65
at least 1 of the items must be dropped
```

## The calls
| Call | What it returns |
|-|-|
| `choose(items, drops, limits = [], goal = :highest)` | A `Choice`. `kept` and `dropped` are positions in `items`, from 0, in ascending order. `numerator` and `denominator` are the kept totals, and `ratio` is that fraction in lowest terms. The other goal is `:lowest`. |
| `ranges(items, limits = [])` | A `Range` for each number of drops that's permitted, from the fewest to the most, with its `drops` and the `lowest` and `highest` ratio. |
| `choose_weighted(items, weights, drops, limits = [], goal = :highest)` | A `WeightedChoice`, with `kept` and `dropped` as above, and the `grade`. Its `categories` has a `CategoryScore` for each category that has items, in the order of the weights, with its `category`, `weight`, kept `numerator` and `denominator`, and `ratio`. |
| `ranges_weighted(items, weights, limits = [])` | A `WeightedRange` for each number of drops that's permitted, from the fewest to the most, with its `drops` and the `lowest` and `highest` grade. |

- An `Item` has a `numerator`, which may be negative, and a positive `denominator`. It may have a `category`, `is_protected` and `is_missed`.
- An item is missed only if you mark it so, even if its score is zero. A missed item is always dropped, whatever its score, and is checked like any other. It counts as one of the `drops`, and as a drop from its category. The tables cover only the choices that drop every missed item. If they can't all be dropped, the call is refused. To have such an item's score counted, leave it unmarked.
- A `Limit` says that `at_least` and `at_most` so many items of a `category` are dropped. Either can be left out, and a category with no limit may lose any number.
- Categories match byte for byte. A limit on a category with no items is refused if some item's category differs from it only in the capitals of A to Z, as "exam" does from "Exam". Any other misspelling, such as "exams", goes unnoticed, and that limit protects nothing.
- A `Ratio` has a `numerator` and a `denominator`, and prints as `27/40`. Compare two by `==` or `is_below`.
- If choices tie, earlier items are dropped, for either goal: at the first item where two equally good choices differ, you get the one that drops it.

In the weighted calls:
- A `Weight` gives a `category` a positive `weight`. Weights needn't add up to 100, and their order never settles a tie.
- A category's ratio is its kept numerators over its kept denominators. The grade is the sum of each category's weight times its ratio, divided by the sum of those weights. A category that has no items is left out of both sums.
- The drops are shared among all of the categories, and every category that has items keeps at least one.
- A `Grade` is in lowest terms, however many digits that takes, so its `numerator` and `denominator` are each a `big.Integer`. It prints as `81/100`. Compare two by `==` or `is_below`.

### Refusals
A call that can't be answered fails with a `Refusal`, which prints as a sentence. If several apply, you get the first in this table, and it names the first item, weight or limit that's at fault. Only the weighted calls give the three that are about weights, and `:category_all_missed`.

| Refusal | When |
|-|-|
| `:denominator_not_positive(position)` | An item's denominator is 0 or less. |
| `:totals_too_large` | The denominators, or the numerators without their signs, add up to more than 2^63 - 1. |
| `:weight_not_positive(category)`, `:repeated_weight(category)` | A weight is 0 or less, or names the same category as an earlier one. One that does both is not positive. |
| `:no_weight(position)` | An item's category has no weight. |
| `:repeated_limit(category)` | A limit names the same category as an earlier one. |
| `:miscapitalized_limit(category)` | A limit's category has no items, but some item's category differs from it only in the capitals of A to Z. The limit's numbers don't matter. |
| `:missed_but_protected(position)` | An item is both missed and protected. |
| `:category_all_missed(category)` | Every item of a category is missed, which would leave it with no ratio to weigh. |
| `:limit_cannot_be_met(category)` | No number of the category's unprotected items is within its limit, or in a weighted call, only one that would empty it. The number has to take in its missed items, so it's refused if there are more of them than `at_most`. |
| `:nothing_to_keep` | There are no items, or the missed items and the limits would drop them all. |
| `:too_few_drops(fewest)`, `:too_many_drops(most)` | A choice was asked for with a number that isn't permitted. Every missed item takes a drop, and at least one item is always kept. |

## Speed
A gradebook is quick. With 300 items in 10 categories, the whole weighted table takes 0.01 s, and a single choice takes less.

These kinds of request are slow:
- **A table with thousands of rows is slow,** since its time grows with the number of rows times the number of items. If you need only a few rows of a long list, ask for a choice with each goal.
- **A weighted choice can take minutes and gigabytes** if several large categories could share many drops. Its time and memory grow with the number of items times the number of drops. It stays quick near the fewest or the most drops that are permitted, or if only one category has many to give.
- **Thousands of weighted categories are slow,** even with few drops. In a weighted call, each weight and each limit also adds time for every item, and so does each tie.
- **A contrived list can take longer than others of its size,** since it can make the search need many rounds.

An item that leaves nothing to choose adds little to a plain call. That's so if it's missed or protected, or if a limit keeps or drops its whole category.

The times here are for an optimized native build, as `stet build` makes. Other kinds of build are slower, and some are far slower. The weighted table of 1,000 items took 0.3 s in a development build, which `stet run` makes, 0.5 s in WebAssembly and 2 s in JavaScript.

| Items | Plain call, with no limits | Time |
|-:|-|-|
| 1,000 | The table | 0.15 s |
| 4,000 | The table | 2.5 s |
| 20,000 | The table | 75 s |
| 100,000 | The table, with 99,000 missed or protected | 0.15 s |
| 1,000,000 | A choice | 0.5 s, or 1.5 s if the denominators run from 1 to trillions |

| Items | Categories | Weighted call | Time |
|-:|-:|-|-|
| 300 | 10 | The table | 0.01 s, or 0.03 s with the largest numbers |
| 300 | 150 | The table, with the largest numbers | 0.3 s |
| 1,000 | 10 | The table | 0.1 s |
| 3,000 | 10 | The table | 1 s, or 6 s if every choice ties |
| 10,000 | 10 | The table | 12 s, in 300 MB |
| 10,000 | 10 | A choice of 1,000 drops | 1.2 s |
| 10,000 | 10 | A choice of 9,990 drops | 0.01 s, in 2 MB |
| 60,000 | 1 | A choice of 30,000 drops | 0.03 s, in 12 MB |
| 60,000 | 2 | A choice of 30,000 drops | 160 s, in 3.5 GB |
| 100,000 | 10 | A choice of 1,000 drops | 9 s, in 310 MB |
| 1,000,000 | 10 | A choice of 2 drops | 0.6 s |

## What's proved
Stet's prover checks the claims below for every input, and `stet prove` runs it. A choice is *permitted* if it keeps every protected item, drops every missed one, meets every limit and keeps at least one item. In a weighted call, it also keeps an item of every category that has one.

These claims hold in the plain calls and the weighted ones. For the weighted ones, read "grade" for "ratio".
- You get a permitted choice with exactly the number of drops that you asked for. Each item is in just one of `kept` and `dropped`.
- No permitted choice with that many drops has a better ratio for your goal. If two tie, you get the one that drops the first item where they differ.
- The ratio is exactly that of the kept items, and so are the totals that come with it.
- A weighted choice lists the categories that have items, in the order of the weights. Each has its weight, and the exact totals and ratio of its kept items.
- A table has one row for each permitted number of drops, in order, and no others. The row's `lowest` and `highest` are the lowest and highest ratio of any permitted choice with that many drops.
- A call is refused exactly when its input is invalid, or no choice is permitted. When you ask for a number of drops, only choices with that number count.
- Input is invalid only if a denominator isn't positive, the items' totals are too large, a category has two limits, or a limit misses the items only by its capitals. Such a limit is always refused. In a weighted call, it's also invalid if a weight isn't positive, a category has two weights, or an item's category has none. So nothing is refused for the size of its grade or its weights.
- You get the first refusal that applies in the table of refusals above, and it names the first item, weight or limit that's at fault. The number in `:too_few_drops` or `:too_many_drops` is the nearest that's permitted.
- Every `Ratio` and `Grade` is in lowest terms, so two are `==` exactly when they have the same value. One `is_below` another exactly when it's smaller.
- Every call ends and none panics, so no arithmetic overflows and no index is out of range.

The claims are in bestratio.stet, in terms that src/rules.stet and src/weighted_rules.stet define. Those on a `Ratio` are in src/ratio.stet, and those on a `Grade` in src/grade.stet.

### Where the proofs stop
- They rely on the standard library's own claims, some of which it assumes, as it does for its sort. The weighted calls also rely on the claims of Stet's `big` package.
- They don't say how soon a call ends, or that it won't run out of memory. A weighted call that has many ways to share many drops from a long list can take minutes and gigabytes. The figures under Speed were measured by hand.
- Some indexes and sums are still checked at run time, though it's proved that no check fails. If a program of yours says `must not panic`, it proves that again for itself.

### What's only tested
`stet test --scripts` runs the tests. They check these things, which no proof covers:
- A `Ratio`, a `Grade` and a `Refusal` print as they should, and what a refusal says is true.
- The demo's percentages are rounded from their exact values.
- A weighted choice with few ways to share its drops is quick, and so is a plain table with few items to choose from. test/speed.stet allows each 2 s.
- A field or an argument that you leave out gets the right value.
- `stet add` warns of no guard or loop, and a program that says `must not panic` and `must terminate` can call every function.
- A caller can't build a `Ratio` or a `Grade` of their own.
- The examples above print just what's shown.

The tests also compare all four calls, and their refusals, with models that try every choice of up to eight items. They check `choose` on a million items, and the weighted table against the weighted choice on a thousand. On lists of those sizes, they check that marking items as missed matches taking them out by hand.
