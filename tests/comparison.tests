// Most items here are named for their grades, as `named_grades` says.
import relevance { Bounds, Metric, Results, Suggestion, Verdict, compare, evaluate }
import ./helpers { at_rank, compare_named, judgments_of, named_grades, results_of }
import ./model { World, is_close }
import ./studies { Rank, Study, TopGrade, TrueBounds, true_mean }

test "a verdict is certain when the bounds are apart, even with items unjudged" {
  expect compare_named("bad new", "good best other", :precision(3)).verdict == :better
  expect compare_named("good best other", "bad new", :precision(3)).verdict == :worse
}

test "bounds that overlap or touch leave it undecided" {
  expect compare_named("new other", "good new", :precision(2)).verdict == :undecided
  expect compare_named("good bad", "good new", :precision(2)).verdict == :undecided
  expect compare_named("good new", "good bad", :precision(2)).verdict == :undecided
}

test "an unjudged item that both versions return doesn't cancel out" {
  expect compare_named("bad new", "good new", :precision(2)).verdict == :undecided
  expect compare_named("new", "new", :precision(2)).verdict == :undecided
}

test "the verdict depends on the metric" {
  expect compare_named("fair best", "best fair", :precision(2)).verdict == :tied
  expect compare_named("fair best", "best fair", :reciprocal_rank(2)).verdict == :tied
  expect compare_named("fair best", "best fair", :discounted_gain(2)).verdict == :better
}

test "repeating a good result doesn't make a version better" {
  metric: Metric = each(:precision(3), :reciprocal_rank(3), :discounted_gain(3))
  expect compare_named("best bad", "best best best", metric).verdict == :tied
}

test "rounding doesn't break a tie in reciprocal rank" {
  judgments = named_grades(["a", "b"])

  // One query at rank n scores the same as two at rank 2n.
  n = each(31..50)
  once = results_of([("a", at_rank(n, "good")), ("b", "bad")])
  twice = results_of([("a", at_rank(2 * n, "good")), ("b", at_rank(2 * n, "good"))])
  expect compare(once, twice, judgments, :reciprocal_rank(100)).verdict == :tied
}

test "rounding doesn't break a tie in discounted gain" {
  // Squaring rank + 1 halves the discount, and cubing it leaves a third.
  n = each(2..12)
  metric: Metric = :discounted_gain(2000)
  expect compare_named(at_rank(n - 1, "fair"), at_rank(n * n - 1, "good"), metric).verdict == :tied
  expect compare_named(at_rank(n - 1, "fair"), at_rank(n * n * n - 1, "best"), metric).verdict
    == :tied
}

test "a small gain far down the list still counts" {
  metric: Metric = each(:reciprocal_rank(1000), :discounted_gain(1000))
  expect compare_named(at_rank(1000, "fair"), at_rank(999, "fair"), metric).verdict == :better
}

test "a top grade that no item has doesn't turn a gain into a tie" {
  // The one good item moves up a rank, which gains 0.0007.
  lower = at_rank(60, "fair") + " bad".repeat(940)
  higher = at_rank(59, "fair") + " bad".repeat(941)
  expect compare_named(lower, higher, :discounted_gain(1000), top_grade: 1_000_000).verdict
    == :better
  expect compare_named(higher, lower, :discounted_gain(1000), top_grade: 1_000_000).verdict
    == :worse
}

test "unjudged items don't hold back a verdict that's sure without them" {
  unjudged = List.filled_by(2000, n => " new-{n}").join("")
  lower = at_rank(60, "fair")
  higher = at_rank(59, "fair") + unjudged
  expect compare_named(lower, higher, :discounted_gain(3000), top_grade: 1_000_000).verdict
    == :better
  expect compare_named(higher, lower, :discounted_gain(3000), top_grade: 1_000_000).verdict
    == :worse
}

test "queries that earn nothing don't hide another's gain" {
  var baseline = Results.new(), candidate = Results.new()
  judgments = named_grades(List.filled_by(20, n => "{n}"), top_grade: 1000)
  for n in 0..20 {
    var items: List<Text> = List.filled(1000, "bad")
    if n == 0 { items[999] = "fair" }
    baseline.add("{n}", items)
    items.swap(998, 999)
    candidate.add("{n}", items)
  }

  comparison = compare(baseline, candidate, judgments, :discounted_gain(1000))
  expect comparison.gains(9).size == 1 and comparison.losses(9).is_empty()
  expect comparison.verdict == :better
}

test "queries are paired by name, in the baseline's order" {
  judgments = judgments_of([("tea", "mug", 1), ("tea", "tin", 0), ("soup", "mug", 0)])
  baseline = results_of([("tea", "tin"), ("soup", "mug")])
  candidate = results_of([("soup", ""), ("tea", "mug")])
  comparison = compare(baseline, candidate, judgments, :precision(1))
  expect comparison.queries.map(row => "{row.query} {row.verdict}") == ["tea better", "soup tied"]
  expect comparison.verdict == :better and comparison.candidate.low() == 0.5
}

test "both versions need the same queries, and at least one" {
  one = results_of([("tea", "mug")])
  two = results_of([("tea", "mug"), ("soup", "pot")])
  judgments = judgments_of([])
  expect compare(two, one, judgments, :precision(1)) fails :not_in_candidate("soup")
  expect compare(one, two, judgments, :precision(1)) fails :not_in_baseline("soup")
  expect compare(Results.new(), Results.new(), judgments, :precision(1)) fails :no_queries
}

test "queries and items are matched by their exact text" {
  baseline = results_of([("tea", "mug Mug")])
  var candidate = results_of([("Tea", "mug")])
  judgments = judgments_of([("tea", "Mug", 1), ("Tea", "mug", 1)])
  evaluation = evaluate(baseline, judgments, :precision(2))
  expect "{evaluation.mean}" == "0.500 to 1.000"
  expect evaluation.grade_next(9)
    == [Suggestion { query: Frozen.of("tea"), item: "mug", rank: 1, impact: 0.5 }]

  expect compare(baseline, candidate, judgments, :precision(2)) fails :not_in_candidate("tea")
  candidate.add("tea", [])
  expect compare(baseline, candidate, judgments, :precision(2)) fails :not_in_baseline("Tea")
}

test "a comparison that's kept doesn't follow later judgments" {
  baseline = results_of([("q", "a")])
  candidate = results_of([("q", "b")])
  var judgments = judgments_of([])
  kept = compare(baseline, candidate, judgments, :precision(1))
  judgments.add("q", "a", 0)
  judgments.add("q", "b", 1)

  fresh = compare(baseline, candidate, judgments, :precision(1))
  expect fresh.verdict == :better and "{fresh.change}" == "+1.000"
  expect kept.verdict == :undecided and "{kept.change}" == "-1.000 to +1.000"
  expect kept.grade_next(9).map(it => it.item) == ["a", "b"]
  expect kept.grade_for_sign(9).map(it => it.item) == ["a", "b"]
}

fn plain_verdict(baseline: (F64, F64), candidate: (F64, F64)) -> Verdict {
  if candidate.0 > baseline.1 + 1e-9 { return :better }
  if baseline.0 > candidate.1 + 1e-9 { return :worse }
  if is_close(baseline.0, baseline.1) and is_close(candidate.0, candidate.1) { return :tied }
  :undecided
}

fn ends(bounds: Bounds) -> (F64, F64) { (bounds.low(), bounds.high()) }

test "verdicts agree with the plain model" (world: World) {
  baseline = world.results(case => case.baseline)
  candidate = world.results(case => case.candidate)
  judgments = world.judgments()
  for metric in world.metrics() {
    comparison = compare(baseline, candidate, judgments, metric)
    for at, case in world.cases {
      before = world.extremes(case.baseline, case.grades, metric)
      after = world.extremes(case.candidate, case.grades, metric)
      expect comparison.queries[at].verdict == plain_verdict(before, after)
    }

    before = ends(evaluate(baseline, judgments, metric).mean)
    after = ends(evaluate(candidate, judgments, metric).mean)
    expect ends(comparison.baseline) == before and ends(comparison.candidate) == after
    expect comparison.verdict == plain_verdict(before, after)
  }
}

// A real gap of about the allowance for rounding may go either way. No other may.
fn expect_true_verdict(verdict: Verdict, baseline: TrueBounds, candidate: TrueBounds) {
  for (certain, above, below) in [
    (Verdict.better, candidate, baseline),
    (Verdict.worse, baseline, candidate),
  ] {
    gap = above.low - below.high
    slack = above.low_slack + below.high_slack
    if gap > 1.5 * slack { expect verdict == certain }
    if gap <= 0.4 * slack { expect verdict != certain }
  }

  is_known = baseline.low == baseline.high and candidate.low == candidate.high
  expect verdict != if is_known { :undecided } else { :tied }
}

test "on any scale and at any rank, verdicts agree with the true scores" (study: Study) {
  queries = study.queries()
  for metric in study.metrics() {
    comparison = compare(study.baseline(), study.candidate(), study.judgments(), metric)
    expect comparison.queries.map(row => row.query) == queries.map(query => query.name)
    before = queries.map(query => study.true_bounds(query.baseline, query.grades, metric))
    after = queries.map(query => study.true_bounds(query.candidate, query.grades, metric))
    for at, row in comparison.queries { expect_true_verdict(row.verdict, before[at], after[at]) }
    expect_true_verdict(comparison.verdict, true_mean(before), true_mean(after))
  }
}

type Base = Int where 2 <= it <= 12
type Factor = Int where 2 <= it <= 3

test "on any scale, rounding breaks no tie in discounted gain" (
  base: Base,
  power: Factor,
  top_grade: TopGrade,
) {
  // Raising rank + 1 to a power divides the discount by that power.
  var judgments = named_grades(["q"], top_grade)
  judgments.add("q", "near", top_grade / power)
  judgments.add("q", "far", top_grade / power * power)
  near = results_of([("q", at_rank(base - 1, "near"))])
  far = results_of([("q", at_rank(base.pow(power) - 1, "far"))])
  expect compare(near, far, judgments, :discounted_gain(2000)).verdict == :tied
  expect compare(far, near, judgments, :discounted_gain(2000)).verdict == :tied
}

type ThirdOfScale = Int where 1 <= it <= 333_333

test "on any scale, rounding doesn't part bounds that touch" (
  base: Base,
  power: Factor,
  grade: ThirdOfScale,
) {
  // The unjudged item would tie with the near one if it got the top grade.
  var judgments = named_grades(["q"], top_grade: grade * power)
  judgments.add("q", "near", grade)
  near = results_of([("q", at_rank(base - 1, "near"))])
  far = results_of([("q", at_rank(base.pow(power) - 1, "new"))])
  expect compare(near, far, judgments, :discounted_gain(2000)).verdict == :undecided
  expect compare(far, near, judgments, :discounted_gain(2000)).verdict == :undecided
}

type QueryCount = Int where 1 <= it <= 12

test "over any number of queries, rounding breaks no tie in reciprocal rank" (
  rank: Rank,
  count: QueryCount,
) {
  // One query at some rank scores the same as `count` queries at that many times the rank.
  var one = Results.new(), all = Results.new()
  judgments = named_grades(List.filled_by(count, n => "{n}"), top_grade: 1)
  for n in 0..count {
    one.add("{n}", if n == 0 { List.filled(rank - 1, "bad") + ["fair"] } else { [] })
    all.add("{n}", List.filled(rank * count - 1, "bad") + ["fair"])
  }

  expect compare(one, all, judgments, :reciprocal_rank(2000)).verdict == :tied
  expect compare(all, one, judgments, :reciprocal_rank(2000)).verdict == :tied
  expect compare(one, all, judgments, :reciprocal_rank(2000)).change.sign() == :zero
  expect compare(all, one, judgments, :reciprocal_rank(2000)).change.sign() == :zero
}
