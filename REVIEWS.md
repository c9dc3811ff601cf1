# Reviews

## 2027-01-09, of d7c678d (after missed items were added)
**I found no bug.**

### What I tried
All but the demo went through a separate program that added the package as a user would.

- All four calls against a new model that tries every choice, on 40,000 lists of up to ten items, with every number of drops and both goals. The lists had missed and protected items, many ties, negative numerators, numbers at the ends of an Int, clashing and repeated limits and weights, and odd category names. All 1.5 million answers matched, of which 410,000 were choices or tables and the rest refusals.
- Long lists: a million ties, 100,000 limits, 10,000 weighted categories, denominators from 1 to 2^43, and 50% to 99% of the items missed. These were for time and panics, and nothing panicked.
- Requests with nothing missed, before and after the ticket. The results that I compared were the same, and the calls ran at most 2.2% more instructions, which is on a dozen items. The times were within the machine's noise.
- Changing a `Ratio` or a `Grade` from outside, or ordering ratios with `<`. The compiler refuses these.
- The demo.

### For the owner to decide
README.md or NOTES.md names each of these, so I don't count them as bugs.

1. **A student who missed work can get no grade at all.** This is the open question in NOTES.md. The first two would be ordinary in a real class, and a caller that doesn't catch the refusal stops at that student.
   - Midterm 0/100 (missed), quizzes 9/10 and 8/10, with the weights 40 and 60 and one drop: `every item in the category "midterm" is missed`.
   - Quizzes 0/10 (missed), 0/10 (missed) and 9/10, and an essay 80/100, with two drops and at most one quiz dropped: `the limit on the category "quiz" can't be met`.
   - A final that's missed and protected: `the item at position 0 is both missed and protected`.
2. **A misspelt limit is ignored without a word.** Take exam 40/100 and quizzes 5/10 and 9/10, with one drop. With `at_most: 0` on "exam", a quiz goes, for 49/110. With it on "Exam", the exam goes, for 7/10. That follows from letting a limit name a category that has no items.
3. **A weighted choice with many drops from a long list takes minutes, and can take gigabytes.** README.md gives the growth, but times no choice of more than 1,000 drops. No course is this long, though other data could be. These had scores out of 10, 20, 50 or 100, and no limits:

   | Items | Categories | Drops | `choose_weighted` |
   |-:|-:|-:|-|
   | 10,000 | 10 | 9,990 | 41 s |
   | 20,000 | 10 | 19,900 | Stopped after 450 s |
   | 100,000 | 10 | 1,000 | 66 s |
   | 60,000 | 1 | 30,000 | 150 s, in 3.4 GB. `choose` reaches the same ratio in 0.03 s. |

4. **Missed items slow a table as protected ones do.** `ranges` on 100,000 items, 99% of them missed, took 15 s. With those taken out by hand, it took 0.15 s.
