# Notes

## Open questions
None.

## Rules that must always hold
These hold for the weighted calls too, with the grade in place of the ratio. A choice is permitted only if it drops every missed item.

1. No permitted choice gives a better ratio than the one that I'm given.
2. Exactly as many items are dropped as I asked for, and every other item is kept.
3. A protected item is never dropped, and no category's limit is broken.
4. My request is refused only if its input is invalid or no choice is permitted.
5. A tie is settled by the order of my items, and never by rounding or by the order of my weights.
6. The ratio that I'm told is exactly that of the kept items.
7. The table gives the true highest and lowest ratio for every number of drops that's permitted, and for no other.
8. A refusal tells me the first thing that's wrong, and any number of drops that it offers is the nearest that's permitted.
9. Two ratios are `==` exactly when they have the same value.
10. Every call ends, and none panics. My program can use the package even if it says `must not panic`.
11. In a weighted call, dropping never empties a category that has items.
12. No request is refused for the size of its grade, or of its weights' sum.
13. My missed items are dropped, and no permitted choice that drops them all is better than mine.
14. A request with no missed item gets the same answer as it did before items could be missed, as fast. The exception is one that rule 15 refuses.
15. A limit that misses my items only by the capitals of A to Z is refused, and never ignored.
16. Equal fractions show as the same percentage in the demo, rounded from their exact value.
17. A missed item that can't be dropped is refused, and never kept. That's so if it's protected, if its category has more missed items than its limit lets it lose, or if every item is missed, or in a weighted call, every item of its category. If I want its score counted, I leave it unmarked.

## Other rules
- A tie drops the earlier item, for the highest ratio or grade and for the lowest.
- A limit bounds how many of its category's items are dropped, from either side: at least so many, at most so many, or both.
- A numerator may be negative, as a penalty or a loss is.
- The numerators without their signs have to add up to at most 2^63 - 1, and so do the denominators, even if the best choice's own totals would fit. In a weighted call, that's still over all of the categories together.
- An item with no category is in the category "", which can have a limit and needs a weight like any other.
- A limit may name a category that has no items, so one set of limits serves a whole term. It's refused only if it demands a drop, has a negative `at_most`, or falls under rule 15. A missed or protected item counts as an item of its category there. Its category needs no weight.
- A weight may name a category that has no items. It's then left out of the grade, but is still refused if it isn't positive or is repeated.
- A negative `at_least` asks for nothing, as 0 does.
- The requested number is dropped even where dropping fewer would give a better ratio.
- An item is missed only if it's marked so, whatever its score. It counts as one of the requested drops, and as a drop from its category.
- A missed item is checked like any other: its denominator has to be positive, its numbers count toward the limit on the totals, and in a weighted call its category needs a weight.
- A missed item that's protected, and then a weighted category whose items are all missed, is refused after any fault in the input and before any limit that can't be met. The first such item is the one that's named, or whose category is.
- In the demo, a negative percentage that rounds to zero shows as 0.0%, with no sign.
