// Most items here are named for their grades, as `named_grades` says.
import relevance { Bounds, Metric, Results, Suggestion, Verdict, compare, evaluate }
import ./helpers { compare_named, judgments_of, results_of }
import ./model { World, is_close }
import ./studies { Study, TrueBounds, true_mean }

test "a verdict is certain when the bounds are apart, even with items unjudged" {
  expect compare_named("bad new", "good best other", :precision(3)).verdict == :better
  expect compare_named("good best other", "bad new", :precision(3)).verdict == :worse
}

test "bounds that overlap or touch leave it undecided" {
  expect compare_named("new other", "good new", :precision(2)).verdict == :undecided
  expect compare_named("good bad", "good new", :precision(2)).verdict == :undecided
  expect compare_named("good new", "good bad", :precision(2)).verdict == :undecided
}

test "an unjudged item that both versions return doesn't cancel out" {
  expect compare_named("bad new", "good new", :precision(2)).verdict == :undecided
  expect compare_named("new", "new", :precision(2)).verdict == :undecided
}

test "the verdict depends on the metric" {
  expect compare_named("fair best", "best fair", :precision(2)).verdict == :tied
  expect compare_named("fair best", "best fair", :reciprocal_rank(2)).verdict == :tied
  expect compare_named("fair best", "best fair", :discounted_gain(2)).verdict == :better
}

test "repeating a good result doesn't make a version better" {
  metric: Metric = each(:precision(3), :reciprocal_rank(3), :discounted_gain(3))
  expect compare_named("best bad", "best best best", metric).verdict == :tied
}

test "queries are paired by name, in the baseline's order" {
  judgments = judgments_of([("tea", "mug", 1), ("tea", "tin", 0), ("soup", "mug", 0)])
  baseline = results_of([("tea", "tin"), ("soup", "mug")])
  candidate = results_of([("soup", ""), ("tea", "mug")])
  comparison = compare(baseline, candidate, judgments, :precision(1))
  expect comparison.queries.map(row => "{row.query} {row.verdict}") == ["tea better", "soup tied"]
  expect comparison.verdict == :better and comparison.candidate.low() == 0.5
}

test "both versions need the same queries, and at least one" {
  one = results_of([("tea", "mug")])
  two = results_of([("tea", "mug"), ("soup", "pot")])
  judgments = judgments_of([])
  expect compare(two, one, judgments, :precision(1)) fails :not_in_candidate("soup")
  expect compare(one, two, judgments, :precision(1)) fails :not_in_baseline("soup")
  expect compare(Results.new(), Results.new(), judgments, :precision(1)) fails :no_queries
}

test "queries and items are matched by their exact text" {
  baseline = results_of([("tea", "mug Mug")])
  var candidate = results_of([("Tea", "mug")])
  judgments = judgments_of([("tea", "Mug", 1), ("Tea", "mug", 1)])
  evaluation = evaluate(baseline, judgments, :precision(2))
  expect "{evaluation.mean}" == "0.500 to 1.000"
  expect evaluation.grade_next(9)
    == [Suggestion { query: Frozen.of("tea"), item: "mug", rank: 1, impact: 0.5 }]

  expect compare(baseline, candidate, judgments, :precision(2)) fails :not_in_candidate("tea")
  candidate.add("tea", [])
  expect compare(baseline, candidate, judgments, :precision(2)) fails :not_in_baseline("Tea")
}

test "a comparison that's kept doesn't follow later judgments" {
  baseline = results_of([("q", "a")])
  candidate = results_of([("q", "b")])
  var judgments = judgments_of([])
  kept = compare(baseline, candidate, judgments, :precision(1))
  judgments.add("q", "a", 0)
  judgments.add("q", "b", 1)

  fresh = compare(baseline, candidate, judgments, :precision(1))
  expect fresh.verdict == :better and "{fresh.change}" == "+1.000"
  expect kept.verdict == :undecided and "{kept.change}" == "-1.000 to +1.000"
  expect kept.grade_next(9).map(it => it.item) == ["a", "b"]
  expect kept.grade_for_sign(9).map(it => it.item) == ["a", "b"]
}

fn plain_verdict(baseline: (F64, F64), candidate: (F64, F64)) -> Verdict {
  if candidate.0 > baseline.1 + 1e-9 { return :better }
  if baseline.0 > candidate.1 + 1e-9 { return :worse }
  if is_close(baseline.0, baseline.1) and is_close(candidate.0, candidate.1) { return :tied }
  :undecided
}

fn ends(bounds: Bounds) -> (F64, F64) { (bounds.low(), bounds.high()) }

test "verdicts agree with the plain model" (world: World) {
  baseline = world.results(case => case.baseline)
  candidate = world.results(case => case.candidate)
  judgments = world.judgments()
  for metric in world.metrics() {
    comparison = compare(baseline, candidate, judgments, metric)
    for at, case in world.cases {
      before = world.extremes(case.baseline, case.grades, metric)
      after = world.extremes(case.candidate, case.grades, metric)
      expect comparison.queries[at].verdict == plain_verdict(before, after)
    }

    before = ends(evaluate(baseline, judgments, metric).mean)
    after = ends(evaluate(candidate, judgments, metric).mean)
    expect ends(comparison.baseline) == before and ends(comparison.candidate) == after
    expect comparison.verdict == plain_verdict(before, after)
  }
}

// A real gap of about the allowance for rounding may go either way. No other may.
fn expect_true_verdict(verdict: Verdict, baseline: TrueBounds, candidate: TrueBounds) {
  for (certain, above, below) in [
    (Verdict.better, candidate, baseline),
    (Verdict.worse, baseline, candidate),
  ] {
    gap = above.low - below.high
    slack = above.low_slack + below.high_slack
    if gap > 1.5 * slack { expect verdict == certain }
    if gap <= 0.4 * slack { expect verdict != certain }
  }

  is_known = baseline.low == baseline.high and candidate.low == candidate.high
  expect verdict != if is_known { :undecided } else { :tied }
}

test "on any scale and at any rank, verdicts agree with the true scores" (study: Study) {
  queries = study.queries()
  for metric in study.metrics() {
    comparison = compare(study.baseline(), study.candidate(), study.judgments(), metric)
    expect comparison.queries.map(row => row.query) == queries.map(query => query.name)
    before = queries.map(query => study.true_bounds(query.baseline, query.grades, metric))
    after = queries.map(query => study.true_bounds(query.candidate, query.grades, metric))
    for at, row in comparison.queries { expect_true_verdict(row.verdict, before[at], after[at]) }
    expect_true_verdict(comparison.verdict, true_mean(before), true_mean(after))
  }
}
