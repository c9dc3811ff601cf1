# Notes

## Open questions
- **Which way does input order settle a tie?** The spec doesn't say. Here the earlier item is dropped, for the highest ratio and for the lowest.
- **What does a limit on a category limit?** Here it's how many of the category's items are dropped: at least so many, at most so many, or both.
- **May a whole-number numerator be negative?** Here it may, as a penalty or a loss is.
- **Should a limit on a category that has no items be refused?** Here it isn't, unless it can't be met. So a limit that's misspelled, as "Exam" for "exam", protects nothing and gives no warning.
- **How large may the numbers be?** Here the numerators without their signs have to add up to at most 2^63 - 1, and so do the denominators, even if the best choice's own totals would fit.

## Rules that must always hold
1. No permitted choice gives a better ratio than the one that I'm given.
2. Exactly as many items are dropped as I asked for, and every other item is kept.
3. A protected item is never dropped, and no category's limit is broken.
4. My request is refused only if its input is invalid or no choice is permitted.
5. A tie is settled by the order of my items, and never by rounding.
6. The ratio that I'm told is exactly that of the kept items.
7. The table gives the true highest and lowest ratio for every number of drops that's permitted, and for no other.
8. A refusal tells me the first thing that's wrong, and any number of drops that it offers is the nearest that's permitted.
9. Two ratios are `==` exactly when they have the same value.
10. Every call ends, and none panics. My program can use the package even if it says `must not panic`.

## Other rules
- Categories match byte for byte, so "Quiz" isn't "quiz".
- An item with no category is in the category "", which can have a limit like any other.
- A limit may name a category that has no items, so one set of limits serves a whole term. It's refused only if it demands a drop, or has a negative `at_most`.
- A negative `at_least` asks for nothing, as 0 does.
- The requested number is dropped even where dropping fewer would give a better ratio.
