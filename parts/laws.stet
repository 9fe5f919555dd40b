// Rules about several calls. Each function makes the real calls, and is only here to be proved.
part of relevance

// More judgments never widen the bounds of any metric, for a query or for the mean. If `later`
// grades every item, this says that the true score is within the earlier bounds.
fn judging_only_narrows(
  results: Results,
  earlier: Judgments,
  later: Judgments,
  metric: Metric,
) -> (Evaluation, Evaluation) {
  proved require later.includes(earlier)

  claim if succeeds {
    (before, after) = result
    after.mean.are_within(before.mean)
      and after.queries.size == before.queries.size
      and every at, row in after.queries { row.score.are_within(before.queries[at].score) }
  }

  before = evaluate(results, earlier, metric)
  after = evaluate(results, later, metric)
  prove every at in 0..after.queries.size {
    after.queries[at].score.are_within(before.queries[at].score)
  } by {
    one_query_narrows(
      before.queries[at].score,
      after.queries[at].score,
      metric,
      results.rankings.key_at(at),
      results.rankings.value_at(at),
      earlier,
      later,
    )
  }

  proof sums_narrow(before.queries.map(row => row.score), after.queries.map(row => row.score))
  (before, after)
}
