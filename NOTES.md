# Notes

## Open questions
- **Should an unjudged item that both versions return cancel out?** It adds the same to both scores if it's at the same rank, so a verdict could sometimes be given without it. SPEC.md allows "certainly better" only when the bounds don't overlap, so it doesn't cancel. Two identical versions are therefore undecided until their results are graded, and shared items are suggested early, since they narrow both versions' bounds.
- **Does a repeat keep its rank?** Here it does, and earns nothing, as it wastes a place on the page that a person sees. The items below it don't move up.
- **Is discounted gain normalized?** Here it isn't (it's DCG, and not nDCG). The ideal ranking depends on the grades of items that no version returned, which nobody knows.

## Rules that must always hold
1. An item that nobody has judged is never taken for an irrelevant one.
2. A repeated result earns credit once.
3. Whatever grades the unjudged items get, the score ends up within the bounds that I was given.
4. Adding a judgment never widens the bounds on precision.
5. A version is called certainly better only when the bounds don't overlap, and no later judgment overturns that.
6. I'm only asked to grade items that are unjudged and can move a score, and grading what I'm asked to always settles the comparison.
