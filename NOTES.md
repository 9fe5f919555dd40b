# Notes

## Open questions
None.

## Rules that must always hold
1. An item that nobody has judged is never taken for an irrelevant one.
2. A repeated result earns credit once.
3. Adding a judgment never widens a score's bounds. So whatever grades the unjudged items get, the score ends up within the bounds that I was given.
4. A version is called certainly better only when the bounds don't overlap, and no later judgment overturns that.
5. I'm only asked to grade items that are unjudged and can move a score, and grading what I'm asked to always settles the comparison.
6. Rounding never hides a real change: bounds that are apart by more than a ten-billionth of the score (or of 1, if that's more) always get a verdict of better or worse.
7. However the unjudged items get graded, the change ends up within the ends that I was given. Adding a judgment never widens them, and never alters a known sign, even a zero whose change isn't exact.
8. The change is no wider than it has to be: some grading reaches each end.
9. Grading what's suggested for the change always settles its sign. I'm never asked there about a query whose results are the same in both versions, or when rounding could explain the whole change.
10. Renaming never moves a result to another rank or query.
11. A renaming that's refused changes nothing.
12. A list of suggestions takes room for each query's text once, however many of its items are listed.

## Other rules
- Queries and items are matched by their exact text, with no trimming or change of case.
- The same judgment may be added twice. Judgments can't be listed, changed or removed, so a correction means building them again.
- Results that a renaming turns into repeats aren't reported, and no later renaming tells them apart again.
- A pair that leaves a name as it is still gives it a new name, so a to a clashes with a to x. If several old names clash, the problem names the one in the first pair that contradicts an earlier pair.
- Every query counts the same in a mean, even one with no judgments or no results. Judgments for a query that the results don't have are ignored.
- Among suggestions of equal impact, the higher rank comes first, then the earlier query, and then the item that the baseline has at that rank.
- Each suggestion's impact is worked out as if it alone were graded. For reciprocal rank, one grade can make the other suggestions for its query needless.
- A comparison's suggestions for the change include items of queries whose own sign is known, since those still narrow the mean.
