# Notes

## Open questions
None.

## Rules that must always hold
1. An item that nobody has judged is never taken for an irrelevant one.
2. A repeated result earns credit once.
3. Whatever grades the unjudged items get, the score ends up within the bounds that I was given.
4. Adding a judgment never widens the bounds on precision.
5. A version is called certainly better only when the bounds don't overlap, and no later judgment overturns that.
6. I'm only asked to grade items that are unjudged and can move a score, and grading what I'm asked to always settles the comparison.
7. Rounding never hides a real change: bounds that are apart by more than a ten-billionth of the score (or of 1, if that's more) always get a verdict of better or worse.
8. However the unjudged items get graded, the change ends up within the ends that I was given. Adding a judgment never widens them, and never alters a known sign, even a zero whose change isn't exact.
9. The change is no wider than it has to be: some grading reaches each end.
10. Grading what's suggested for the change always settles its sign, and I'm never asked there about a query whose results are the same in both versions.
11. Renaming never moves a result to another rank or query.
12. A renaming that's refused changes nothing.
13. A list of suggestions takes room for each query's text once, however many of its items are listed.
14. I'm never asked to grade for a sign when rounding could explain the whole change.

## Other rules
- Queries and items are matched by their exact text, with no trimming or change of case.
- The same judgment may be added twice. There's no way to list, change or remove them, so a correction means building the judgments again.
- Where a renaming gives several of a query's results the same name, the highest keeps it and the rest are repeats, as rule 2 requires. The renaming doesn't report them, and no later one tells them apart again.
- A pair that leaves a name as it is still gives it a new name, so a to a clashes with a to x. If several old names clash, the problem names the one in the first pair that contradicts an earlier pair.
- A scale whose `relevant_from` isn't from 1 to `top_grade`, or a depth under 1, is the caller's bug, and panics.
- Every query counts the same in a mean, even one with no judgments or no results. Judgments for a query that the results don't have are ignored.
- Bounds that only touch, such as 0.5 against 0.5 to 1, are undecided.
- Among suggestions of equal impact, the higher rank comes first, then the earlier query, and then the item that the baseline has at that rank. Queries of equal importance keep the order that they were added in, which in a comparison is the baseline's.
- Each suggestion's impact is worked out as if it alone were graded. For reciprocal rank, one grade can make the other suggestions for its query needless.
- Weakest queries go by their high bound, and then by their low one.
- An unjudged item that both versions return cancels out only in the change. Two identical versions have the sign zero at once, but their verdict is undecided until their results are graded.
- A sign agrees with any verdict of better, worse or tied, apart from the case in the next line. Its allowance for rounding is a verdict's, except that in discounted gain an item at the same rank in both versions adds nothing to it.
- A sign may show a real change in about the 11th digit of discounted gain where the verdict is tied. A verdict's allowance for rounding grows with the scores, so there an unchanged query's grades can decide between better and tied. By rules 8 and 10, the sign is known without those grades and then stays.
- A change's `low()` and `high()` keep any rounding, so one whose sign is zero may be off 0 in the last places.
- A mean's allowance covers all of its queries, so its sign may be zero while a query's own is unknown, or turns out positive or negative.
- A comparison's suggestions for the change include items of queries whose own sign is known, since those still narrow the mean.
- Lists go by their rounded numbers, so two entries that are equal only before rounding aren't a tie.
- A gain in about the 11th digit of a mean may be called tied, though `gains` lists the query.
- A version's bounds print with three places, so two that are apart may look the same.
- Reciprocal rank doesn't tell neighboring ranks apart from rank 1,526,174 on. An unjudged item there that can't move the rounded score isn't suggested, and leaves the score exact.
- Past a billion ranks in one query, neighboring ranks' discounts can be within rounding of each other, so grading an item that moved between them could alter a sign whose change is at the very edge of its allowance.
