# relevance
This Stet package tells you whether a change to a search feature made it better. You give it the ranked results of two versions, the *baseline* and the *candidate*, along with the grades that people have given to some of the items. An item that has no grade is *unjudged*, and the package never guesses at it. It gives each score as a range, and suggests which items to grade next so that the answer becomes certain.

Add it to a program with `stet add PATH/TO/THIS/FOLDER search/relevance`. That can take a minute, since it checks the proofs that no index or sum can fail.

## Comparing two versions
Put each version's results in a `Results` and the grades in a `Judgments`, and call `compare`. Then grade what it suggests and compare again, until it has nothing left to suggest. This program does that until it knows which way the score moved.

```stet
import search/relevance { Judgments, Results, compare }

// Stands in for a person who's asked to grade an item from 0 to 3.
table ask_grader(query: Str, item: Str) -> Int {
  "teapot" | "glass teapot" => 3
  _        | _              => 0
}

fn main() {
  var baseline = Results.new(), candidate = Results.new()
  baseline.add("teapot", ["iron teapot", "tea cozy"])
  candidate.add("teapot", ["iron teapot", "glass teapot"])
  baseline.add("mug", ["stone mug", "travel mug"])
  candidate.add("mug", ["stone mug"])
  baseline.add("kettle", ["electric kettle", "kettlebell"])
  candidate.add("kettle", ["electric kettle", "kettlebell"])

  var judgments = Judgments.new(top_grade: 3)
  judgments.add("mug", "travel mug", 1)

  var comparison = compare(baseline, candidate, judgments, :discounted_gain(10))
  while comparison.grade_for_sign(1) is [next] {
    Console.print("{comparison.change}: grade {next.item} for {next.query}")
    judgments.add(next.query, next.item, ask_grader(next.query, next.item))
    comparison = compare(baseline, candidate, judgments, :discounted_gain(10))
  }

  Console.print("{comparison.change}: {comparison.change.sign()}")
  for row in comparison.rises(5) { Console.print("{row.query} rose: {row.change}") }
  for row in comparison.falls(5) { Console.print("{row.query} fell: {row.change}") }
  Console.print("{comparison.verdict}: was {comparison.baseline}, now {comparison.candidate}")
}
```
```text
-0.841 to +0.421: grade tea cozy for teapot
-0.210 to +0.421: grade glass teapot for teapot
+0.421: positive
teapot rose: +1.893
mug fell: -0.631
undecided: was 0.210 to 3.841, now 0.631 to 4.262
```
Two of the six missing grades showed that the score rose. The verdict in the last line needs more, and demo/main.stet shows how to grade for that.

## A sign or a verdict
There are two ways to be certain which way the score moved.
- A **sign** goes by the *change*, which is the candidate's score minus the baseline's. An item that both versions return for a query has the same grade in both, even while nobody knows it, so whatever didn't change cancels out. `grade_for_sign` says what to grade for it.
- A **verdict** goes by each version's own *bounds*, which are the least and the most that its score could be. It calls one version better only when they don't overlap. Nothing cancels out, so it usually takes far more grades, but you also learn more about the scores themselves. `grade_next` says what to grade for it.

Where there's a verdict, the sign agrees: better is positive, worse is negative and tied is zero. The section on rounding has the one exception.

Both are about these queries and these grades. Neither is a significance test, and neither says anything of queries that you didn't try.

## Metrics
Each metric takes the number of ranks to look at, which is its *depth*. A version's score is the mean of its queries' scores.

| Metric | A query's score |
|-|-|
| `:precision(k)` | The number of relevant items in the first k ranks, divided by k. An item is relevant if its grade is at least `relevant_from`. |
| `:reciprocal_rank(k)` | 1 / the rank of the first relevant item, or 0 if there's none in the first k. |
| `:discounted_gain(k)` | The sum of grade / log2(rank + 1) over the first k ranks (DCG, not normalized). For exponential gain, use the grades 0, 1, 3 and 7. |

## Rounding
Scores are kept as whole numbers of *points*, so the order of the queries can't affect them. Precision is exact. In the other two metrics, 2.3 trillion points make a score of 1, and each rank's weight is rounded to a whole point, which is about 12 places.

The *allowance* is the most that this rounding could have moved a number. A verdict or a sign ignores any difference that's within it. A verdict's allowance is never more than a ten-billionth of the score (or of 1, if that's more). A sign's is the same, except that in discounted gain an item at the same rank in both versions adds nothing to it.

You'll seldom notice any of this, but these are its limits.
- A change's sign is zero when both of its ends are within the allowance of zero. Its `low()` and `high()` keep the rounding, so they may be off 0 in the last places, and it may not be exact.
- A mean's allowance covers all of its queries. So a gain in about its 11th digit may be called tied, though `gains` lists the query. Its sign may also be zero while a query's own is unknown, or turns out positive or negative.
- In discounted gain, a sign may show a real change in about the 11th digit where the verdict is tied. A verdict's allowance grows with the scores, so there an unchanged query's grades can decide between better and tied. The sign is known without those grades, and then stays.
- Lists go by the rounded numbers, with no allowance. Two entries that are equal only before rounding aren't a tie.
- Past rank 30 in reciprocal rank, the ends of a known change can be a trace apart, as in `-0.010 to -0.010`. The item that causes it may still be suggested while the sign is unknown for other reasons.
- From rank 1,526,174 on, reciprocal rank doesn't tell neighboring ranks apart. An unjudged item there that can't move the rounded score isn't suggested, and leaves the score exact.
- Somewhere past a billion ranks in one query, neighboring ranks' weights in discounted gain come within two points of each other. Grading an item that moved between them could then alter a sign whose change is at the very edge of its allowance.

## Inputs
- `Judgments.new(top_grade, relevant_from = 1)` sets the scale, from 0 up to `top_grade`, which is at most 1,000,000. `add(query, item, grade)` records a judgment, and `grade(query, item)` returns it, or none if the item is unjudged.
- `Results.new()` holds one version, and `add(query, items)` records a query's results, best first. When a query found nothing, add it with an empty list. A repeated item keeps its rank, and earns nothing there.

A call fails with a `Problem`, and changes nothing, if a grade is off the scale or contradicts an earlier one, if a query's results are given twice, if an item is given two different new names, if there are no queries, or if only one of two versions has a query.

### Renaming items
When a catalog is indexed again, its items often get new names. A baseline that was recorded under the old ones then matches neither the candidate nor today's grades, so nothing cancels out. Call `rename` on it, with pairs of an old name and a new one, and compare again.

```stet
import search/relevance { Judgments, Results, compare }

fn main() {
  var baseline = Results.new(), candidate = Results.new()
  baseline.add("teapot", ["sku-17", "sku-42"])
  candidate.add("teapot", ["iron teapot", "tea cozy"])
  judgments = Judgments.new(top_grade: 3)
  Console.print("{compare(baseline, candidate, judgments, :precision(2)).change}")

  baseline.rename([("sku-17", "iron teapot"), ("sku-42", "tea cozy")])
  Console.print("{compare(baseline, candidate, judgments, :precision(2)).change}")
}
```
```text
-1.000 to +1.000
0.000
```
- The pairs apply to every query that the version has so far. Queries that you add later are taken as given.
- Each result stays at its rank, and from then on is graded, matched and suggested by its new name. Judgments aren't renamed, and answers that you already have don't change.
- Names match by their exact text. All the pairs apply at once, so a result is renamed at most once, and two names can swap.
- Several old names may have the same new one. If a query then has a name more than once, all but the highest are repeats, and earn nothing.
- A pair may be given twice, leave a name as it is, or name an item that was never returned. But two different new names for one old name fail with `:two_new_names(item, first, second)`, even if it was never returned.

## Answers
`evaluate(results, judgments, metric)` scores one version, and its answer has these members.

| Member | What it gives |
|-|-|
| `mean`, `queries` | The mean score, and each `query` with its `score`. |
| `weakest_queries(n)` | The queries that do worst even if their unjudged items are good, by their high bound and then their low one. |
| `grade_next(n)` | The unjudged items that could narrow the mean's bounds most. |

`compare(baseline, candidate, judgments, metric)` compares two, and its answer has these.

| Member | What it gives |
|-|-|
| `baseline`, `candidate` | Each version's mean score. |
| `verdict` | `:better` or `:worse` if the candidate's bounds are wholly above or below the baseline's, and `:tied` if both scores are known and the same. Otherwise it's `:undecided`, even if the bounds only touch. |
| `change` | The candidate's score minus the baseline's, which is the mean of the queries' changes. |
| `queries` | Each `query`, with its own `baseline`, `candidate`, `verdict`, `change`, `grade_next(n)` and `grade_for_sign(n)`. |
| `rises(n)`, `falls(n)` | The queries whose sign is positive, highest low end first, or negative, lowest high end first. |
| `grade_for_sign(n)` | The unjudged items that could narrow the change most. It's empty once the sign is known. |
| `gains(n)`, `losses(n)` | The queries whose verdict is better or worse, largest sure change first. |
| `open_queries(n)` | The undecided queries, widest bounds first. |
| `grade_next(n)` | The unjudged items that could narrow the two versions' bounds most. It's empty once there's a verdict. |

### Scores and changes
A score is a `Bounds`. Its `low()` supposes that every unjudged item has the grade 0, and its `high()` that they all have the top grade. `is_exact()` says that the two are the same. It prints with three places, as `0.500` or `0.500 to 1.000`, so two bounds that are apart may look the same.

A `Change` has `low()`, `high()` and `is_exact()` too. Its ends are the least and the most that any grading of the unjudged items would give, and either may be negative. Its `sign()` is `:positive` if the low end is above zero, `:negative` if the high end is below zero, and `:zero` if both ends are zero, all allowing for rounding. Otherwise it's `:unknown`, even if the range only touches zero.

A change prints as `+0.250` or `-0.500 to +1.000`. An end that's within the allowance of zero prints as `0.000`, and any other gets more places if it would look like zero, as in `+0.0001`. A change whose sign is zero prints as just `0.000`.

### Suggestions
A `Suggestion` has its `query`, `item`, `rank` and `impact`, which is the most that its grade could narrow the bounds or the change that it was suggested for.

A query may be a whole document, so a list holds each query's text once, and its suggestions share it. That makes a suggestion's `query` a `Frozen<Text>`, which you can print, store or pass to a function as you would a Text, and keep after the comparison is gone. To compare it with a text, or join it to one, add `.value`. To build a suggestion yourself, use `Frozen.of`.

```stet
import search/relevance { Judgments, Results, Suggestion, evaluate }

fn main() {
  var results = Results.new()
  results.add("teapot", ["iron teapot", "tea cozy"])
  results.add("mug", ["stone mug"])
  suggestions = evaluate(results, Judgments.new(top_grade: 3), :precision(2)).grade_next(5)
  Console.print(suggestions.map(it => it.query.value).join(", "))

  next = suggestions[0]
  if next.query.value == "teapot" { Console.print("for " + next.query.value) }
  expected = Suggestion { query: Frozen.of("teapot"), item: "iron teapot", rank: 1, impact: 0.25 }
  Console.print("{next == expected}")
}
```
```text
teapot, mug, teapot
for teapot
true
```

## What's proved
The proofs hold for every input. They're about points, and not the floats or the text that those become. They suppose that no call panics, which the next section covers.

### Inputs
- An item is unjudged until you give it a grade. Adding a judgment changes no other, and is refused only if it's off the scale or contradicts an earlier one.
- Answers list the queries in the order that they were added. A comparison uses the baseline's order.
- A renaming keeps the queries and their order. It leaves each query just as if its results had been added under their new names, at the same ranks.
- A renaming is refused exactly when an old name has two different new ones, and then changes nothing.
- No sum overflows and no index is out of range, for input of any size that a List or a Map can hold.

### Scores
- A query's bounds are its scores with the unjudged items at 0 and at the top grade. The mean's bounds are the mean of those. A low bound is never above its high one.
- A repeated result earns credit only where it first appears.
- If an item in the scored ranks is unjudged, its query's score isn't exact. For reciprocal rank, the item has to be in the first million ranks, with no relevant item above it.
- More judgments never widen the bounds, for any metric, query or mean. So however the rest get graded, the score ends up within them.
- `is_exact()` is true just when the two bounds are the same, and no later judgment moves such a score.

### Verdicts
- A version or a query is called better or worse exactly when the bounds are apart by more than the allowance, and so never when they overlap or touch.
- Bounds that are apart by more than a ten-billionth of the better score (or of 1, if that's more) always get such a verdict.
- No later judgment changes a verdict of better, worse or tied.

### Changes and signs
- More judgments never widen a change, for any metric, query or mean. However the rest get graded, it ends up within its ends.
- A change is no wider than it has to be: some grading of the unjudged items reaches each end.
- A sign is positive or negative exactly when the whole range is on that side of zero by more than the allowance, and so never when it includes or touches zero. It's zero exactly when both ends are within the allowance of zero, and otherwise unknown. An exact change's sign is never unknown.
- No later judgment alters a known sign, even a zero whose change isn't exact. For discounted gain, the proof supposes that each rank weighs at least two points more than the next.
- The sign is positive wherever the verdict is better, and negative wherever it's worse. For precision and reciprocal rank, it's zero wherever the verdict is tied.
- A query whose results are the same in both versions has an exact change with the sign zero, and `grade_for_sign` never asks about it.

### Lists and suggestions
- `weakest_queries`, `gains`, `losses`, `open_queries`, `rises` and `falls` each return the first n of all the queries that belong there, in the order given under Answers. Queries that tie keep their order.
- Every suggestion is unjudged, and a version returned it at the rank given.
- `grade_next` has a suggestion whenever a verdict is undecided or an evaluation's mean isn't exact, and none once there's a verdict. If its item gets the top grade, a version's low bound rises.
- `grade_for_sign` has a suggestion whenever the sign is unknown, and none once it's known, so none when both ends are within the allowance of zero.
- If you keep grading a comparison's first suggestion and comparing again, `grade_next` always ends in a verdict, and `grade_for_sign` in a known sign, whatever grades you give. Either takes at most one round for each unjudged result.

## What's checked at run time
- A scale, a depth or an n that's out of range is the caller's bug, and panics. `relevant_from` is from 1 to `top_grade`, and a depth is at least 1. An n is from 0 to `Size.largest()`, so use that, and not `Int.max_value()`, to get a whole list.
- The package has one call of `panic`, which `stet add` reports. It checks that a rank's logarithmic weight is from 1/57 to 1, since the prover can't follow `log2`. Only a wrong `log2` could reach it, and the proofs about discounted gain suppose that it isn't reached.

## What's only tested
These are tested, and not proved.
- `low()` and `high()` turn points into the right floats, and scores and changes print as described.
- Discounted gain's weights are within about half a point of a logarithm that's worked out in whole numbers, and the allowance is large enough.
- In the first billion ranks, each of those weights is at least two points more than the next, as the proof about known signs supposes.
- A refused call gives the right `Problem`, which names the input that's at fault.
- A list of suggestions has the best items. Every item that can move a score, or narrow a change, is suggested for it once, with the right impact and in the right order. Grading one that `grade_for_sign` suggests can narrow the change.
- Following `grade_next` ends in the verdict that grading everything would give.
- A list of suggestions takes room for each query's text once, and a long query or item isn't read again for each result or query. A renamed result does get its own copy of its new name, as it would from `add`.
- A program that adds the package can prove claims of its own, including ones that rest on those above. slow/importer.sh tries two such programs.
- The examples on this page print what it shows. test/readme.sh runs them.

The tests also compare the package with two plain models. One tries every way to grade small, generated cases, and checks the bounds, verdicts, changes and signs. The other takes generated cases with any scale, up to 9 queries and ranks down to 100. It checks the bounds, verdicts and changes, and the lists of queries and of suggestions.

## Time and memory
These were measured by hand. The scripts test/large.stet and test/large_rename.stet run a million results, or more if you ask.
- With ten million results for each version, nine tenths of them unjudged, a comparison took up to 2 seconds, each kind of suggestion up to 2 more, and the program 3 GB.
- With all ten million in one query, shuffled and unjudged, a comparison and its suggestions for the sign took up to 5 seconds each.
- With ten million queries of one result each, they took 8 and 3 seconds, and 10 GB.
- Renaming ten million results by a million pairs took 3 seconds as one query, 5 as queries of 1,000 results, and 6 as queries of one.
- A program that lists all 200,000 suggestions for 1,000 queries of 20 KB took about 90 MB.
