// What a refusal says to the person who reads it.
import bestratio { Item, Limit, Weight, choose, choose_weighted, ranges, ranges_weighted }

fn item(numerator: Int, denominator: Int) -> Item { Item { numerator, denominator } }

// The sentences of those of the four calls that refuse a request.
pub fn refusals_of(items: [Item], weights: [Weight], drops: Int, limits: [Limit]) -> List<Text> {
  var said = List<Text>()
  _ = choose(items, drops, limits) catch refusal { said.push("{refusal}") }
  _ = ranges(items, limits) catch refusal { said.push("{refusal}") }
  _ = choose_weighted(items, weights, drops, limits) catch refusal { said.push("{refusal}") }
  _ = ranges_weighted(items, weights, limits) catch refusal { said.push("{refusal}") }
  said
}

const too_large: Text =
  "the denominators, or the numerators without their signs, add up to more than 2^63 - 1"

test "the refusal of large totals says that the signs are left out" {
  (huge, weights) = (5000000000000000000, [Weight { category: "", weight: 1 }])
  items = each([item(huge, 1), item(-huge, 1)], [item(1, huge), item(1, huge)])
  expect refusals_of(items, weights, 0, []) == List<Text>.filled(4, too_large)

  largest = [item(4611686018427387904, 1), item(-4611686018427387903, 1)]
  expect refusals_of(largest, weights, 0, []).is_empty() and "{choose(largest, 0).ratio}" == "1/2"
}
