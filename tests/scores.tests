import relevance { Bounds, Metric, Results, Suggestion, evaluate }
import ./helpers { judgments_of, named_grades, results_of }
import ./model { Item, Level, World, is_close }
import ./studies { Study, TrueBounds, true_mean }

// Scores one query. Its items are named for their grades, and any other item is unjudged.
fn score(items: Str, metric: Metric, relevant_from: Int = 1) -> Text {
  judgments = named_grades(["q"], relevant_from: relevant_from)
  "{evaluate(results_of([("q", items)]), judgments, metric).mean}"
}

test "precision is the share of the first ranks that are relevant" {
  expect score("good bad fair best", :precision(4)) == "0.750"
  expect score("good bad fair best", :precision(2)) == "0.500"
  expect score("good bad fair best", :precision(4), relevant_from: 2) == "0.500"
}

test "precision counts an empty rank as a miss" {
  expect score("good", :precision(4)) == "0.250"
  expect score("", :precision(4)) == "0.000"
}

test "an unjudged item leaves precision open, and an irrelevant one doesn't" {
  expect score("good new", :precision(2)) == "0.500 to 1.000"
  expect score("good bad", :precision(2)) == "0.500"
  expect score("good bad new", :precision(2)) == "0.500"
}

test "an open score prints as a range, however narrow it is" {
  expect score("new", :precision(10_000)) == "0.000 to 0.000"
  expect score("bad", :precision(10_000)) == "0.000"
}

test "a repeat keeps its rank and adds nothing to precision" {
  expect score("good good best", :precision(2)) == "0.500"
  expect score("new new", :precision(2)) == "0.000 to 0.500"
}

test "reciprocal rank goes by the first relevant item" {
  expect score("bad bad fair best", :reciprocal_rank(10)) == "0.333"
  expect score("bad bad fair best", :reciprocal_rank(10), relevant_from: 2) == "0.250"
  expect score("bad bad fair best", :reciprocal_rank(2)) == "0.000"
  expect score("", :reciprocal_rank(2)) == "0.000"
}

test "reciprocal rank is open only if an unjudged item is above the first relevant one" {
  expect score("bad new bad good", :reciprocal_rank(10)) == "0.250 to 0.500"
  expect score("bad new", :reciprocal_rank(10)) == "0.000 to 0.500"
  expect score("bad good new", :reciprocal_rank(10)) == "0.500"
}

test "an unjudged item at rank 1,000,000 leaves reciprocal rank open" {
  var results = Results.new()
  results.add("q", List.filled(999_999, "bad") + ["new", "good"])
  judgments = named_grades(["q"])
  evaluation = evaluate(results, judgments, :reciprocal_rank(Int.max_value()))
  expect evaluation.mean.low() < evaluation.mean.high()
  expect evaluation.grade_next(9).map(it => it.item) == ["new"]
}

test "discounted gain rewards good items near the top" {
  expect score("best good fair", :discounted_gain(3)) == "4.762"  // 3 + 2 / 1.585 + 1 / 2
  expect score("fair good best", :discounted_gain(3)) == "3.762"
  expect score("fair good best", :discounted_gain(2)) == "2.262"
}

test "an unjudged item may gain anything up to the top grade" {
  expect score("fair bad new", :discounted_gain(3)) == "1.000 to 2.500"
}

test "discounted gain takes no notice of where relevance begins" {
  expect score("good fair new", :precision(3), relevant_from: 3) == "0.000 to 0.333"
  expect score("good fair new", :reciprocal_rank(3), relevant_from: 3) == "0.000 to 0.333"

  judgments = judgments_of([("q", "x", 2), ("q", "y", 1)], relevant_from: 3)
  evaluation = evaluate(results_of([("q", "x y u")]), judgments, :discounted_gain(3))
  expect "{evaluation.mean}" == "2.631 to 4.131"
  expect evaluation.grade_next(9)
    == [Suggestion { query: Frozen.of("q"), item: "u", rank: 3, impact: 1.5 }]
}

test "a repeat gains nothing" {
  expect score("best best best", :discounted_gain(3)) == "3.000"
  expect score("new new new", :discounted_gain(3)) == "0.000 to 3.000"
}

test "a depth may be as large as an Int" {
  expect score("bad good", :precision(Int.max_value())) == "0.000"
  expect score("bad good", :reciprocal_rank(Int.max_value())) == "0.500"
  expect score("bad good", :discounted_gain(Int.max_value())) == "1.262"
}

test "the mean is over the queries that have results" {
  results = results_of([("tea", "mug pot"), ("soup", "mug")])
  judgments = judgments_of([("tea", "mug", 2), ("tea", "pot", 1), ("cake", "tin", 3)])
  evaluation = evaluate(results, judgments, :precision(2))
  expect evaluation.mean.low() == 0.5 and evaluation.mean.high() == 0.75
  expect evaluation.queries.map(row => "{row.query} {row.score}")
    == ["tea 1.000", "soup 0.000 to 0.500"]
}

test "there's no mean of no queries" {
  expect evaluate(Results.new(), judgments_of([]), :precision(1)) fails :no_queries
}

test "the bounds are the worst and best that any grading could give" (world: World) {
  for metric in world.metrics() {
    evaluation = evaluate(world.results(case => case.baseline), world.judgments(), metric)
    var low_sum = 0.0, high_sum = 0.0
    for at, case in world.cases {
      (lowest, highest) = world.extremes(case.baseline, case.grades, metric)
      bounds = evaluation.queries[at].score
      expect is_close(bounds.low(), lowest) and is_close(bounds.high(), highest)
      expect bounds.is_exact() == (lowest == highest)
      low_sum += lowest
      high_sum += highest
    }

    expect is_close(evaluation.mean.low(), low_sum / 2.0)
    expect is_close(evaluation.mean.high(), high_sum / 2.0)
  }
}

test "a new judgment never widens the bounds" (world: World, item: Item, grade: Level) {
  results = world.results(case => case.baseline)
  earlier = world.judgments()
  var later = world.judgments()
  later.add("0", item.name, grade) catch :already_judged(_, _, _) {}
  for metric in world.metrics() {
    before = evaluate(results, earlier, metric).mean
    after = evaluate(results, later, metric).mean
    expect before.low() <= after.low() <= after.high() <= before.high()
  }
}

fn expect_near(bounds: Bounds, truth: TrueBounds) {
  expect (bounds.low() - truth.low).abs() <= truth.low_slack
  expect (bounds.high() - truth.high).abs() <= truth.high_slack
  expect 0.0 <= bounds.low() <= bounds.high()
  expect bounds.is_exact() == (truth.low == truth.high)
}

test "on any scale and at any rank, the bounds are the true ones to 12 places" (study: Study) {
  queries = study.queries()
  for metric in study.metrics() {
    evaluation = evaluate(study.baseline(), study.judgments(), metric)
    expect evaluation.queries.map(row => row.query) == queries.map(query => query.name)
    truths = queries.map(query => study.true_bounds(query.baseline, query.grades, metric))
    for at, truth in truths { expect_near(evaluation.queries[at].score, truth) }
    expect_near(evaluation.mean, true_mean(truths))
  }
}
