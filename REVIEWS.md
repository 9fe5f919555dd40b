# Reviews

## 2027-01-07, after renaming was added
**No bug found.**

### What I tried
All of it ran in a separate program that added the package with `stet add`.
- 60,000 generated cases against a model of my own, which works to 40 places and tries every way to give the unjudged items 0 or the top grade. They had repeats, empty lists, many ties, scales up to 1,000,000, renamings that swap, merge or clash, and odd names: empty, or differing only by a space, by case or in Unicode form. Every bound, verdict, change, sign, printed change, list and suggestion agreed.
- README.md's two examples, which print what it says.
- The largest Int as a depth and as a grade, and an n of 0 and of 2^56. A larger n, such as `Int.max_value()`, doesn't compile as a constant, and panics as a variable. `Size.largest()` gets the whole list.
- Ten million results for each version, in six shapes, including a million names merged into one and names of 70 bytes. Renaming by a million pairs took 2 to 6 seconds, and no other call took over 5.
- The gaps that NOTES.md names. These behave as it says, and are too small to hurt:
  - In reciprocal rank, a move from rank 10,001 to 10,000 is better and positive beside 11,000 empty queries, but tied and zero beside 12,000. The mean changes by 8e-13.
  - In discounted gain, a change of 0.00001 on a score of 123 million is tied, and its sign positive.
  - An unjudged item at rank 1,526,199 can leave a score that prints as "0.000 to 0.000".
- Renaming an item of 10,000 queries to a 100 KB name took 1 GB, since each gets a copy, as README.md says. I didn't try a query of a billion ranks.

### For the owner to decide
Both are deliberate, and in NOTES.md.
1. **Merging names can turn a tie into a certain verdict, with no warning.** The baseline returns a, b and the candidate x, y, and all four have grade 1. Precision at 2 is tied at 1.000. After renaming both a and b to x, the baseline has 0.500 and the candidate is `:better`, since a repeated result earns credit once. That's right if a and b really are one item. But a slip in a million pairs does the same, and `rename` doesn't say how many results became repeats. Should it?
2. **A mistyped grade can't be corrected.** After grading an item 0, grading it 1 fails with `:already_judged`. NOTES.md says to build the judgments again, but a `Judgments` can't list its grades, so a caller has to keep its own record of them. Should it be able to list them?

## 2027-01-07, a second look at the same code
**No bug found.**

### What I tried
It ran in a separate program that added the package, and went where the review above didn't.
- 6,000 sessions of 40 steps, which mixed adding queries, grading, renaming again and again, copying a version, going back to saved judgments and rereading old comparisons. Their results stood at ranks whose weights tie before rounding, such as 2, 8, 26 and 80, down to rank 215. All 62,000 comparisons and the words of all 85,000 refusals agreed with a model that works to 60 digits. It finds each suggestion's impact by grading the item, both for the mean and for each query.
- The same sessions, with the importing program built as JavaScript and as WebAssembly. Both printed exactly what the native build did. `stet release` of that program passes too.
- Known answers: the textbook discounted gain of 6.861 and mean reciprocal rank of 11/18. Ties that rounding could break are all tied and zero, such as 1/999 against 1/1,000 + 1/999,000, grade 1 at rank 2 against grade 12 at rank 531,440, and one that's spread over 3,000 queries. Bounds that touch only before rounding are undecided.
- Changing one thing at a time: the depth, the n, the length of queries and of items, and two million unjudged results that are reversed, swapped in pairs, all new or all the same. No call took over 2 seconds.
- README.md's grading loop, run to its end on 1,000 queries of 10 results. Every sign and verdict matched the one from grading everything. Each round compares everything again, so 15,000 grades took 46 seconds one at a time, and 0.7 in batches of 100.
- The billion-rank gap, by arithmetic alone, since such a query wouldn't fit in memory. It begins near rank 1.8 billion.

### For the owner to decide
Neither gives a wrong verdict or a wrong known sign. The two points above are still open.
1. **Each suggestion has its own copy of its query, so a whole list for long queries takes a lot of memory.** Take 1,000 queries of 20 KB, as in a search for similar documents, with 100 different unjudged results in each version. With `grade_next(10)` the program took 134 MB, and with `grade_next(Size.largest())` 3.9 GB. One query of 1 MB with 5,000 results took 4.8 GB. `grade_for_sign` copies them too. README.md says that "a long query or item isn't read again for each result or query", and names only renaming as an exception. Should it name this too, or should suggestions share their query?
2. **In reciprocal rank past rank 30, rounding alone can make a change look open.** The baseline has an unjudged u at rank 24 and a relevant item at 32, the candidate has them at 32 and 48, and the rest have grade 0. At depth 50 the change is -1/96 whatever u gets, but `is_exact()` is false and it prints "-0.010 to -0.010". Add a query whose relevant item rises from 48 to 32, and the true change is exactly 0. It prints "0.000 to 0.000", its sign is `:unknown`, and u is suggested with an impact of 2e-13. Either grade then gives `:zero`, so the cost is one needless grade. This follows README.md's rule that only an exact change is `:zero`, but it also says that a sign ignores what rounding could explain, and NOTES.md doesn't name the case. Should it?

The owner has since settled all four points. The first review's two stay as the program has them. Suggestions now share their query, and a change that rounding could explain has the sign zero.
