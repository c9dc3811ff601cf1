// What a refusal says to the person who reads it.
import bestratio { Item, Limit, Weight, choose, choose_weighted }
import random
import ./generators { seldom_extreme, spelled_request, spellings }
import ./helpers { from_all, item, refusals_of }
import ./model { respects, subsets }
import ./weighted_model { empties }

const too_large: Text =
  "the denominators, or the numerators without their signs, add up to more than 2^63 - 1"

test "the refusal of large totals says that the signs are left out" {
  (huge, weights) = (5000000000000000000, [Weight { category: "", weight: 1 }])
  items = each([item(huge, 1), item(-huge, 1)], [item(1, huge), item(1, huge)])
  expect refusals_of(items, weights, 0, []) == from_all(too_large)

  largest = [item(4611686018427387904, 1), item(-4611686018427387903, 1)]
  expect refusals_of(largest, weights, 0, []) == from_all("accepted")
  expect "{choose(largest, 0).ratio}" == "1/2"
}

// Each sentence comes with a condition that says just what its words do, whatever the rule behind
// the refusal is. These are the sentences that are true of the items.
fn true_of_items(items: [Item], weights: [Weight]) -> List<Text> {
  var said = List<Text>()
  denominators = items.sum(it => i128(it.denominator))
  if max(denominators, items.sum(it => i128(it.numerator).abs())) > Int.max_value() {
    said.push(too_large)
  }

  for at, it in items {
    if it.denominator <= 0 {
      said.push("the denominator of the item at position {at} isn't positive")
    }

    if it.is_missed and it.is_protected {
      said.push("the item at position {at} is both missed and protected")
    }

    if not weights.any(each => each.category == it.category) {
      said.push("the category of the item at position {at} has no weight")
    }

    if items.all(other => other.is_missed or other.category != it.category) {
      said.push("every item in the category \"{it.category}\" is missed")
    }
  }

  said
}

fn true_of_categories(items: [Item], weights: [Weight], limits: [Limit]) -> List<Text> {
  var said = List<Text>()
  for each in weights {
    named = "the category \"{each.category}\""
    if each.weight <= 0 { said.push("the weight of {named} is not positive") }
    if weights.count(other => other.category == each.category) > 1 {
      said.push("{named} has more than one weight")
    }
  }

  for limit in limits {
    named = "the category \"{limit.category}\""
    if limits.count(other => other.category == limit.category) > 1 {
      said.push("{named} has more than one limit")
    }

    alike = items.filter(it => model.differ_only_in_capitals(it.category, limit.category))
    if not alike.is_empty() and alike.all(it => it.category != limit.category) {
      said.push("the limit on {named} matches an item only if capitals are ignored")
    }
  }

  said
}

// `choices` are the sets of drops that this kind of call could make, if nothing else bound it.
fn true_of_drops(items: [Item], limits: [Limit], choices: [List<Size>]) -> List<Text> {
  var said = List<Text>()
  for limit in limits {
    if not choices.any(dropped => respects(items, [limit], dropped)) {
      said.push("the limit on the category \"{limit.category}\" can't be met")
    }
  }

  counts = choices
    .filter(dropped => respects(items, limits, dropped) and dropped.size < items.size)
    .map(dropped => dropped.size)
  if counts.is_empty() { said.push("no item would be kept, so there is no ratio") }
  if counts.min() is some(fewest) { said.push("at least {fewest} of the items must be dropped") }
  if counts.max() is some(most) { said.push("at most {most} of the items can be dropped") }
  said
}

test "whatever a refusal says is true of the request" {
  var rng = random.new(6)
  for _ in 0..3000 {
    (drawn, limits) = spelled_request(edit rng)
    var items = copy drawn
    var weights = spellings.map(category => Weight { category, weight: 1 })
    if rng.below(2) == 0 {
      for edit it in items { it.numerator = seldom_extreme(edit rng) }
      if edit items.get(0) is some(first) { first.denominator = seldom_extreme(edit rng) }
      weights[rng.below(weights.size)] = Weight {
        category: spellings[rng.below(4)],
        weight: seldom_extreme(edit rng),
      }
    }

    drops = rng.below(items.size + 1)
    of_input = true_of_items(items, weights) + true_of_categories(items, weights, limits)
    choices = subsets(0, items.size)
    _ = choose(items, drops, limits) catch refusal {
      expect (of_input + true_of_drops(items, limits, choices)).has("{refusal}")
    }

    _ = choose_weighted(items, weights, drops, limits) catch refusal {
      keeping = choices.filter(dropped => not items.any(it => empties(items, dropped, it.category)))
      expect (of_input + true_of_drops(items, limits, keeping)).has("{refusal}")
    }
  }
}
