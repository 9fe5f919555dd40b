# Reviews

## 2027-01-07, after renaming was added
**No bug found.**

### What I tried
All of it ran in a separate program that added the package with `stet add`.
- 60,000 generated cases against a model of my own, which works to 40 places and tries every way to give the unjudged items 0 or the top grade. They had repeats, empty lists, many ties, scales up to 1,000,000, renamings that swap, merge or clash, and odd names: empty, or differing only by a space, by case or in Unicode form. Every bound, verdict, change, sign, printed change, list and suggestion agreed.
- README.md's two examples, which print what it says.
- The largest Int as a depth and as a grade, and an n of 0 and of 2^56. A larger n, such as `Int.max_value()`, doesn't compile as a constant, and panics as a variable. `Size.largest()` gets the whole list.
- Ten million results for each version, in six shapes, including a million names merged into one and names of 70 bytes. Renaming by a million pairs took 2 to 6 seconds, and no other call took over 5.
- The gaps that NOTES.md names. These behave as it says, and are too small to hurt:
  - In reciprocal rank, a move from rank 10,001 to 10,000 is better and positive beside 11,000 empty queries, but tied and zero beside 12,000. The mean changes by 8e-13.
  - In discounted gain, a change of 0.00001 on a score of 123 million is tied, and its sign positive.
  - An unjudged item at rank 1,526,199 can leave a score that prints as "0.000 to 0.000".
- Renaming an item of 10,000 queries to a 100 KB name took 1 GB, since each gets a copy, as README.md says. I didn't try a query of a billion ranks.

### For the owner to decide
Both are deliberate, and in NOTES.md.
1. **Merging names can turn a tie into a certain verdict, with no warning.** The baseline returns a, b and the candidate x, y, and all four have grade 1. Precision at 2 is tied at 1.000. After renaming both a and b to x, the baseline has 0.500 and the candidate is `:better`, since a repeated result earns credit once. That's right if a and b really are one item. But a slip in a million pairs does the same, and `rename` doesn't say how many results became repeats. Should it?
2. **A mistyped grade can't be corrected.** After grading an item 0, grading it 1 fails with `:already_judged`. NOTES.md says to build the judgments again, but a `Judgments` can't list its grades, so a caller has to keep its own record of them. Should it be able to list them?
