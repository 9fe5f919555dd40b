// The queries that matter most. Each list has at most `count`, and keeps those that tie in order.
part of relevance

// The queries that do worst even if their unjudged items are all good, worst first.
pub fn Evaluation.weakest_queries(self, count: Size) -> List<QueryScore> {
  claim are_first_of(result, @queries, count, (a, b) => a.score.are_weaker_than(b.score))

  var rows = copy @queries
  rows.sort_by(row => (row.score.high_points, row.score.low_points))
  rows.truncate(count)
  rows
}

// The queries that are certainly better, with the largest sure gain first.
pub fn Comparison.gains(self, count: Size) -> List<QueryComparison> {
  claim every row in result { row.verdict is :better }
  claim are_first_of(
    result,
    @rows_that_are(:better),
    count,
    (a, b) => a.sure_gain() > b.sure_gain(),
  )

  @top_queries(:better, count, row => row.candidate.low_points - row.baseline.high_points)
}

// The queries that are certainly worse, with the largest sure loss first.
pub fn Comparison.losses(self, count: Size) -> List<QueryComparison> {
  claim every row in result { row.verdict is :worse }
  claim are_first_of(result, @rows_that_are(:worse), count, (a, b) => a.sure_loss() > b.sure_loss())

  @top_queries(:worse, count, row => row.baseline.low_points - row.candidate.high_points)
}

// The queries that are undecided, with the widest bounds first.
pub fn Comparison.open_queries(self, count: Size) -> List<QueryComparison> {
  claim every row in result { row.verdict is :undecided }
  claim are_first_of(result, @rows_that_are(:undecided), count, (a, b) => a.doubt() > b.doubt())

  @top_queries(:undecided, count, row => row.baseline.width() + row.candidate.width())
}

fn Comparison.top_queries(
  self,
  verdict: Verdict,
  count: Size,
  importance: fn(QueryComparison) -> i128,
) -> List<QueryComparison> {
  var rows = @queries.filter(row => row.verdict == verdict)
  rows.sort_by(row => -importance(row))
  rows.truncate(count)
  rows
}
