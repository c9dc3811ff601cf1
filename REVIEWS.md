# Reviews

## 2027-01-09, of d7c678d (after missed items were added)
**I found no bug.**

### What I tried
All but the demo went through a separate program that added the package as a user would.

- All four calls against a new model that tries every choice, on 40,000 lists of up to ten items, with every number of drops and both goals. The lists had missed and protected items, many ties, negative numerators, numbers at the ends of an Int, clashing and repeated limits and weights, and odd category names. All 1.5 million answers matched, of which 410,000 were choices or tables and the rest refusals.
- Long lists: a million ties, 100,000 limits, 10,000 weighted categories, denominators from 1 to 2^43, and 50% to 99% of the items missed. These were for time and panics, and nothing panicked.
- Requests with nothing missed, before and after the ticket. The results that I compared were the same, and the calls ran at most 2.2% more instructions, which is on a dozen items. The times were within the machine's noise.
- Changing a `Ratio` or a `Grade` from outside, or ordering ratios with `<`. The compiler refuses these.
- The demo.

### For the owner to decide
README.md or NOTES.md names each of these, so I don't count them as bugs.

1. **A student who missed work can get no grade at all.** This is the open question in NOTES.md. The first two would be ordinary in a real class, and a caller that doesn't catch the refusal stops at that student.
   - Midterm 0/100 (missed), quizzes 9/10 and 8/10, with the weights 40 and 60 and one drop: `every item in the category "midterm" is missed`.
   - Quizzes 0/10 (missed), 0/10 (missed) and 9/10, and an essay 80/100, with two drops and at most one quiz dropped: `the limit on the category "quiz" can't be met`.
   - A final that's missed and protected: `the item at position 0 is both missed and protected`.
2. **A misspelt limit is ignored without a word.** Take exam 40/100 and quizzes 5/10 and 9/10, with one drop. With `at_most: 0` on "exam", a quiz goes, for 49/110. With it on "Exam", the exam goes, for 7/10. That follows from letting a limit name a category that has no items.
3. **A weighted choice with many drops from a long list takes minutes, and can take gigabytes.** README.md gives the growth, but times no choice of more than 1,000 drops. No course is this long, though other data could be. These had scores out of 10, 20, 50 or 100, and no limits:

   | Items | Categories | Drops | `choose_weighted` |
   |-:|-:|-:|-|
   | 10,000 | 10 | 9,990 | 41 s |
   | 20,000 | 10 | 19,900 | Stopped after 450 s |
   | 100,000 | 10 | 1,000 | 66 s |
   | 60,000 | 1 | 30,000 | 150 s, in 3.4 GB. `choose` reaches the same ratio in 0.03 s. |

4. **Missed items slow a table as protected ones do.** `ranges` on 100,000 items, 99% of them missed, took 15 s. With those taken out by hand, it took 0.15 s.

## 2027-01-09, of b341149 (the same code, where the first review didn't look)
**I found no bug.**

### What I tried
The calls were made from separate programs that added the package as a user would.

- Lists too long to try every choice: 3,000 of 12 to 48 items, against a new model in Python that tabulates the kept totals and uses exact fractions. I compared all four calls, with every permitted number of drops and both goals, down to the dropped positions and the printed fractions. The lists had missed and protected items, limits, ties and near ties, and numbers on both sides of 2^32 and 2^53. All 239,268 answers matched.
- The same requests in a development build, in JavaScript and in WebAssembly. All of them matched too.
- Lists of a million items shaped to slow the search or its sort, such as keeping just one from a curve of ever better ratios. The slowest took 5 s. Limits that force 30,000 drops, or leave a narrow table of 100,000 items, took about 0.1 s or less.
- 1.2 million calls in one process, refusals among them. Its memory stayed at 14 MB. Grading 20,000 students on several cores gave the same answers as on one.
- A `Ratio` and a `Grade` as keys of a Map, where equal values share a key. The compiler refuses to read a `Ratio` from JSON, to build one with `..`, or to change the sign inside a `Grade`.
- `stet release` of the package and of a caller, and `stet prove deps` in a caller. A program that says `must not panic` can index its items by the positions that it gets, and can use the package both directly and through another package.

### For the owner to decide
The first review's four points still stand. These are smaller.

1. **The demo's helpers can show one fraction as two percentages.** Its own marks don't show this, and the package's answer is exact, but README.md offers the demo to start from. For one item of 51/80, which is 63.75%, `percent` shows the category as 63.8% and `grade_percent` shows the grade as 63.7%. So it goes for 23/80 and 41/80.
2. **Thousands of weighted categories are slow, even with few drops.** README.md says that the numbers grow with each category, but times no more than 150 of them. No course has so many.

   | Items | Categories | Denominators | Call | Time |
   |-:|-:|-|-|-|
   | 2,000 | 1,000 | 10, 20, 50 or 100 | The table | 6 s |
   | 2,000 | 1,000 | Up to a million | The table | 45 s |
   | 2,000 | 1,000 | Up to 2^52 | The table | Stopped after 100 s |
   | 60,000 | 20,000 | Up to a million | A choice of 2 drops | 81 s |

3. **A weighted table is much slower in JavaScript,** and README.md doesn't say that its times are for a native build. With 1,000 items in 10 categories, it took 0.1 s natively, 0.5 s in WebAssembly and 18 s in JavaScript. With 60 items, each took 0.1 s at most.
