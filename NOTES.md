# Notes

## Rules that must always hold
These hold for the weighted calls too, with the grade in place of the ratio.

1. I get a permitted choice with exactly as many drops as I asked for, and every other item is kept. A choice is permitted if it keeps every protected item, drops every missed one, breaks no limit and keeps at least one item. In a weighted call, it also keeps an item of every category that has one.
2. No permitted choice with that many drops gives a better ratio than mine.
3. A tie is settled by the order of my items, and never by rounding or by the order of my weights.
4. The ratio that I'm told is exactly that of the kept items, and two ratios are `==` exactly when they have the same value.
5. The table gives the true highest and lowest ratio for every number of drops that's permitted, and for no other.
6. My request is refused exactly when its input is invalid or no choice is permitted. So a missed item that can't be dropped is refused, and never kept. No request is refused for the size of its grade, or of its weights' sum.
7. A limit that misses my items only by the capitals of A to Z is refused, and never ignored.
8. A refusal tells me the first thing that's wrong, and any number of drops that it offers is the nearest that's permitted.
9. Every call ends, and none panics. My program can use the package even if it says `must not panic`.
10. Equal fractions show as the same percentage in the demo, rounded from their exact value.

## Other rules
- The limit of 2^63 - 1 on the totals covers all of the items together, even if the best choice's own totals would fit. It takes in the missed items, and in a weighted call, all of the categories.
- An item with no category is in the category "", which can have a limit and needs a weight like any other.
- A limit may name a category that has no items, so one set of limits serves a whole term. Such a limit is refused only if it's repeated, demands a drop, has a negative `at_most`, or falls under rule 7. A missed or protected item counts as an item of its category there. A category that has no items needs no weight.
- A weight for a category that has no items is still refused if it isn't positive or is repeated.
- A negative `at_least` asks for nothing, as 0 does.
- If several weighted categories have only missed items, the refusal names the one whose item comes first.
- In the demo, a negative percentage that rounds to zero shows as 0.0%, with no sign.
