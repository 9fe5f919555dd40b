# Notes

## Open questions
- **Should an unjudged item that both versions return cancel out?** It adds the same to both scores if it's at the same rank, so a verdict could sometimes be given without it. SPEC.md allows "certainly better" only when the bounds don't overlap, so it doesn't cancel. Two identical versions are therefore undecided until their results are graded, and shared items are suggested early, since they narrow both versions' bounds.
- **Does a repeat keep its rank?** Here it does, and earns nothing, as it wastes a place on the page that a person sees. The items below it don't move up.
- **Is discounted gain normalized?** Here it isn't (it's DCG, and not nDCG). The ideal ranking depends on the grades of items that no version returned, which nobody knows.
- **Should the order of a list allow for rounding, as a verdict does?** Here it doesn't. Lists go by the numbers that they report, so two entries that are equal only before rounding aren't a tie. For discounted gain, an item at rank 8 in both versions is suggested before one at rank 2 in just one, as its impact is larger in the 12th place. Allowing for that would make a list's numbers go out of order.
- **Should a gain in the 11th digit of a mean count?** Here it may not. Each version has its own allowance for rounding, so ranks that have the same grade in both don't cancel out. With 10,000 queries of 1,000 good results each, one swap at the last rank leaves the means tied, though `gains` lists that query. Comparing the versions rank by rank would settle it, but a verdict would then rest on more than the two bounds.
- **Should bounds print with more places?** Here they have three, so two that are apart may look the same. With 1,000 queries and `:precision(10)`, one more relevant result gives "better: was 0.100, now 0.100". `low()` and `high()` have every digit, and an open score always prints as a range.
- **Does reciprocal rank have to tell ranks past 1.5 million apart?** Here it doesn't, as neighbors from rank 1,526,174 on can round to the same weight. An unjudged item there that can't move the rounded score isn't suggested, and leaves the score exact, which bends rule 1 in the 13th place. The alternative is to refuse such a depth, which would also refuse a caller who means "all ranks".

## Rules that must always hold
1. An item that nobody has judged is never taken for an irrelevant one.
2. A repeated result earns credit once.
3. Whatever grades the unjudged items get, the score ends up within the bounds that I was given.
4. Adding a judgment never widens the bounds on precision.
5. A version is called certainly better only when the bounds don't overlap, and no later judgment overturns that.
6. I'm only asked to grade items that are unjudged and can move a score, and grading what I'm asked to always settles the comparison.
7. Rounding never hides a real change: bounds that are apart by more than a ten-billionth of the score (or of 1, if that's more) always get a verdict of better or worse.

## Other rules
- Queries and items are matched by their exact text, with no trimming or change of case.
- The same judgment may be added twice. There's no way to change or remove one, so a correction means building the judgments again.
- A scale whose `relevant_from` isn't from 1 to `top_grade`, or a depth under 1, is the caller's bug, and panics.
- Every query counts the same in a mean, even one with no judgments or no results. Judgments for a query that the results don't have are ignored.
- Bounds that only touch, such as 0.5 against 0.5 to 1, are undecided.
- Among suggestions of equal impact, the higher rank comes first, then the earlier query, and then the item that the baseline has at that rank. Queries of equal importance keep the order that they were added in, which in a comparison is the baseline's.
- Each suggestion's impact is worked out as if it alone were graded. For reciprocal rank, one grade can make the other suggestions for its query needless.
- Weakest queries go by their high bound, and then by their low one.
